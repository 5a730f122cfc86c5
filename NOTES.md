# Notes

## Open questions
None.

## Rules that must always hold
A student's *question* is a topic, with or without company, or else a private visit. A slot is *in reach* if it starts at least 60 minutes from now.

### Who may see and do what
- A **visitor** can only sign in, join as a student or reset a password. If SCHOOL_DOMAINS names any domains, an address that it doesn't admit can't join, and is mailed nothing.
- A **student** sees a course only after entering its code. They book, edit, cancel and wait only for themselves.
- A **professor** creates courses. Only a course's professor changes its topics and slots, sees its sheet and its roster, and moves its groups.
- An **admin** invites people, gives out roles and disables accounts, and may teach too.
- An invitation belongs to whoever sent it last, even if another admin changes its role. It works only while that sender is an admin who can sign in, and disabling or demoting them withdraws it for good.
- Students never see who booked a private or no-company visit, who else is waiting, or why. A note is seen only by the professor and whoever wrote it.
- No professor or admin learns anything of a student's visits or waits in a course that they don't teach.

### Slots and bookings
- Nobody can be added to a private visit, or to a slot whose student wants no company.
- A shared slot keeps its topic until its last student leaves. Then it's empty again, for any question.
- Topics that differ only in capitals or white space are one topic everywhere.
- A slot never has more students than seats, and nobody has two seats in one.
- Once a slot has started, who is in it can't change, until the whole course is deleted.
- A professor never has two slots at once, even in different courses.
- A student is offered the slots where their topic is already being discussed, and then the empty ones.
- In each course, a student holds at most three visits and waits that haven't ended, and one for each question. If an earlier release, or a clock that's set back, leaves them with more, they keep those and gain no others.
- A student can't book two visits at the same time, even in different courses. Visits that only touch don't overlap.
- A student who leaves a course, or is removed, gives up their waits and the slots that haven't started.
- Two groups merge only if they're on the same topic and day, and everyone fits. Nobody is left behind.
- Nobody is moved to an earlier slot that isn't in reach, and the sheet suggests no such move.
- Nobody loses their slot, is moved, is given a new place or is seated from the waiting list without being told.
- A move, or a seat from the list, may overlap the student's visit in another course. Their message and email then say so, and their home screen marks both visits for as long as they overlap.

### Editing a visit
- A visit can be edited until it starts. It keeps its time, its place, its question and its position in its group, and nobody else's seat or note changes. Its student gets no message or email for that.
- The note and the choice of company are saved together or not at all. From then on the visit is treated as if it had been booked that way, so turning company on makes room.
- Only a student who is alone in their slot can turn company off, and a private visit never takes company.

### The waiting list
- A student can wait, with a current topic or privately, for a day that has slots in reach but none that their question would be offered.
- Whenever room appears in reach, waits are served in that same change, oldest first, so nobody loses such a seat to someone who asked later. Each gets its question's first offer in reach that day. Room that isn't in reach is left for anyone to book.
- A wait keeps its place, and holds up no other, while nothing suits it or while its student has a visit for that question that hasn't ended. Waiting again puts a student last.
- Nobody is seated from the list without having asked. The visit has the wait's question, choice of company and note, and nobody else's seat changes.
- One student's wait never makes someone else's change fail.
- Disabling an account ends its waits in every course for good, with a message for each and no email, so nobody is seated while they're disabled.
- A wait ends with a message and an email if its topic is removed, the course pauses, or the professor's canceling leaves its day with no slot still to start.
- A wait ends with no message if its student books that question for any day, stops waiting, leaves or is removed. It also does when its day ends in the course's time zone, or the course is deleted.

### Paused courses
- A course is paused exactly while its professor is disabled or may not teach.
- Nobody is offered a slot in a paused course, books in it, edits a visit in it, waits in it or joins it.
- Neither pausing nor resuming changes who is in any slot. Visits on hold count for limits and clashes, and their students can cancel or leave.
- When a course pauses or resumes, each student with a visit there that hasn't started gets one message and email about that, and nobody else does.

## Other rules that a user would notice

### Booking and editing
- If two students who welcome company pick the same empty slot for the same topic, they share it.
- Nobody is told when a classmate joins or leaves their group.
- A slot that clashes with a student's visit in another course is offered, and booking it is refused. It also counts as a free time, so they can't wait for its day.
- A visit that's under way in a course that a student has left doesn't count as a clash, unless they rejoin.
- A visit can be edited even if its topic has been removed, or it overlaps another visit.
- An Edit form stays open if its visit starts, moves or goes, and saving it then says why it can't, in the words that Cancel would use. If the student has the same slot again for the same question, that counts as the same visit.
- A student who cancels or is moved may get that same slot back, for another question that they were waiting for.
- Students aren't shown their place on the waiting list, or how long it is. A wait stays even once no slot is in reach, since the professor may post more.
- A paused course's screen says so, and each of its visits says "On hold", and not "Now", even once its time has come.

### Topics and hours
- A course has up to 20 topics, no two alike, and a new one is listed with single spaces. A topic can't be reworded, since its groups chose it by its words. Removing one stops new bookings, and its groups stay and can merge.
- A slot keeps the spelling of its topic, whoever joins it, except that turning company on gives it the spelling that classmates now see. A topic that's added again before its groups meet is listed as one of them spells it.
- A slot has 1 to 12 seats. Minutes left over after the last whole slot aren't posted.
- Hours begin within the next year and repeat for up to 16 weeks, and a course has at most 600 upcoming slots. If one slot can't be posted, none is.
- Times are shown in the course's time zone, which is fixed when it's created. Weekly hours keep their time across daylight saving, and no slot starts at a time that the clocks skip or repeat.

### The sheet
- A professor can change a slot's seats or place, or cancel it, until it starts.
- A move or a cancellation is refused if anyone has booked or left one of its slots since the professor looked.
- The sheet shows the topic of a no-company visit, though classmates can't tell that visit from a private one.
- With "Hide private details" on, the sheet shows no notes, and says only "Booked" or "Waiting" for a visit or a wait that's private or without company. It then counts visits and not students. A group's names still show.

### Messages and email
- Messages and emails give times and places, and never a topic or a note. A message stays until its student dismisses it.
- An email has the course's title, the message, and then a link to the app. Messages that one change gives a student share an email.
- An email is tried for three days. One that's still waiting is sent at the top of the student's next, so their newest email ends with the latest news, and may repeat some.

### Courses and accounts
- A course's code has 12 letters and digits. Its case doesn't matter, and nor do white space and dashes of any kind, even those that don't show.
- A student who leaves a course, or is removed, can join again until the professor replaces the code.
- A professor sees their students' email addresses. Classmates never do.
- A course can be deleted once all of its slots are over or canceled. That erases its sheets, its roster, its waits and its notes.
- A student whose account is disabled keeps their seats.
- An account can save 2,000 changes in a day.
