# Notes

## Open questions
None.

## Rules that must always hold

### Who may see and do what
- A **visitor** can only sign in, join or reset a password. Everyone who joins is a student. If SCHOOL_DOMAINS names any domains, they can only join with an address that's at exactly one of those and has no "+", and anyone else is mailed nothing.
- A **student** sees a course only after entering its code. They book, edit, cancel and wait only for themselves.
- A **professor** creates courses. Only a course's professor changes its topics and slots, sees its sheet and its roster, and moves its groups.
- An **admin** invites people, gives out roles and disables accounts, and may teach too. Being an admin shows them nothing of anyone else's course.
- An invitation works only while whoever sent it last is an admin who can sign in. Disabling or demoting them withdraws, for good, each one that nobody has accepted. README.md says which older ones this leaves out.
- No professor or admin learns anything of a student's visits or waits in a course that they don't teach, from a move, a pause, a resumption, the waiting list or disabling their account.

### Bookings
- Students never see who booked a private visit, or why.
- Nobody can be added to a private visit, or to a slot whose student wants no company.
- A shared slot keeps its topic until its last student leaves. Then it's empty again, and the waiting list may refill it at once, for any question.
- Topics that differ only in capitals or spacing are one topic everywhere: on the list, and for limits, waits, offers, moves and edits.
- A slot never has more students than seats, and nobody has two seats in one.
- Two groups merge only if they're on the same topic and everyone fits. Nobody is left behind.
- A group only moves within its day, and needn't agree. Nobody is moved to an earlier slot that starts in less than 60 minutes, and the sheet suggests no such move.
- A student may be moved, or seated from the waiting list, onto their visit in another course. Their message and email then say so, and their list of visits in all courses marks both, until one is canceled, moves or ends. Visits that only touch don't overlap.
- A student is offered the slots where their topic is already being discussed, and then the empty ones.
- Nobody loses their slot, is moved or is given a new place without being told what happened.
- In each course, a student holds at most three visits and waits that haven't ended, with one for each topic and one private. They can't book two at the same time, even in different courses. If an earlier release, or a clock that's set back, leaves them with more, they keep those, and gain no others.
- A student who leaves a course, or is removed, gives up the slots that haven't started.
- A note to the professor is seen only by the professor and whoever wrote it.
- Once a slot has started, who is in it can't change, until the whole course is deleted.
- A professor never has two slots at once, even in different courses.

### Editing a visit
- A student edits only their own visit, before it starts and while its course isn't paused. It keeps its time, its place, its question and its position in its group, and nobody else's seat or note changes.
- The note and the choice of company are saved together, and a refused edit changes nothing.
- From then on the visit is treated as if it had been booked that way. So turning company on makes room, which the waiting list has first.
- Only a student who is alone in their slot can turn company off. Once someone has joined, turning it off refuses the whole edit. A private visit never takes company.
- A student gets no message or email for their own edit.

### The waiting list
- A slot is *in reach* if it starts at least 60 minutes from now. A student can wait for a day that has slots in reach, but none that their question would be offered. The topic must be current, and the course not paused.
- One student's wait never makes someone else's change fail.
- A wait is passed over, and keeps its place, while its student has a visit for that question that hasn't ended. README.md says how that can come about.
- Otherwise, nobody is left waiting while a slot in reach that day suits them, or loses such a seat to someone who asked later. Room that isn't in reach is left for anyone to book.
- Whenever room appears, waits are served in that same change, oldest first. Each gets its question's first offer in reach that day. One that nothing suits keeps its place, and holds up no other. Waiting again puts a student last.
- Nobody is seated from the list without having asked, having an hour's notice and being told. The visit has the wait's question, choice of company and note, and nobody else's seat changes.
- Nobody is seated from the list while their account is disabled. Disabling it ends their waits in every course, with a message for each and no email. Enabling it doesn't bring them back.
- Students never see who else is waiting, or why.
- A student can book the question that they're waiting for, on any day, which ends that wait.
- A wait ends with a message and email if its topic is removed, the course pauses, or the professor's canceling leaves its day with no slot still to start. It ends with none when its day ends in the course's time zone, its student stops waiting, leaves or is removed, or the course is deleted.

### Paused courses
- A course is paused exactly while its professor is disabled or may not teach. Nobody takes it over.
- Nobody is offered a slot in a paused course, books in it, edits a visit in it, waits in it or joins it.
- Neither pausing nor resuming changes who is in any slot. Visits on hold still count for limits and clashes, and students can still cancel or leave.
- When a course pauses or resumes, each student with a visit there that hasn't started gets one message and email about that. Nobody else does, though a pause tells of each wait that it ends.

## Other rules that a user would notice
- Students aren't shown slots that are private, closed to company or full.
- A topic without company is as closed as a private visit, and other students can't tell the two apart. But the professor sees its topic.
- Students see a group's topic and size, and its names once they're in it. A classmate may join, read the names and cancel, and nobody is told.
- A slot that clashes with a student's visit in another course is still offered, and booking it is refused. A visit that's under way in a course that they've left doesn't count as a clash, even if they then rejoin.
- If two students who welcome company pick the same empty slot for the same topic, they share it.
- A visit can be edited even if its topic has been removed, or it overlaps another visit. A wait can't be edited.
- An Edit form stays open if its visit starts, moves or goes, and saving it then says why it can't, in the words that Cancel would use. If the student has the same slot again for the same question, that counts as the same visit.
- If a no-company visit's topic was removed and added again in other capitals, turning company on gives it the spelling that classmates now see. Otherwise a slot keeps the spelling that it began with, whoever joins it.
- Turning company on is refused while the student has another visit or a wait for that topic.
- A topic is one question with or without company, so booking it either way ends a wait for it.
- A student who cancels or is moved may get that same slot back, for another question that they were waiting for.
- A day whose only suitable slot clashes with a student's visit in another course still has "a free time", so they can't wait for it.
- Students aren't shown their place on the list, or how long it is. A wait stays until its day ends, even once no slot is in reach, since the professor may post more.
- A course's code has 12 letters and digits, and its case doesn't matter. Nor do white space and dashes of any kind, even those that don't show. An older course's code of 8 works until its professor replaces it, which they should, since a stranger could guess it.
- A course has up to 20 topics, no two alike. A topic can't be reworded, since its groups chose it by its words. Removing one stops new bookings, and its groups stay and can still merge. If it's added again before they meet, however it's typed, it's listed as one of them spells it.
- A slot lasts 5 to 60 minutes and has 1 to 12 seats. Minutes left over after the last whole slot aren't posted.
- Hours begin within the next year and repeat for up to 16 weeks, and a course has at most 600 upcoming slots. If one slot can't be posted, none is.
- Times are shown in the course's time zone, which is fixed when it's created. Weekly hours keep their time across daylight saving, and no slot starts at a time that the clocks skip or repeat.
- If a professor was disabled or demoted under an earlier release, their courses pause when this one first starts, and their students are told then. Likewise, the waits of a student who was disabled earlier end then.
- If an earlier release listed one topic in two spellings, only the first shows, and moving or removing it covers both. A wait that a spelling kept from its group is served when this release starts.
- A paused course's screen says so, and each of its visits says "On hold" wherever its student sees it, and not "Now", even once its time has come.
- "Overlaps another visit" shows on the home screen, and not on a course's own screen, which lists only one of the two.
- A professor can change a slot's seats or place, or cancel it, until it starts.
- A merge or a cancellation is refused if someone has booked, left or edited their visit since the professor looked.
- An email has the course's title, the message, and then a link to the app.
- Messages and emails give times and places, and never a topic or a note. A message stays until its student dismisses it.
- An email is tried for three days. One that's still waiting is sent at the top of the student's next, so their newest email ends with the latest news, and may repeat some. Messages that one change gives a student share an email.
- With "Hide private details" on, the sheet shows no notes, and says only "Booked" for a private or no-company visit. It then counts visits and not students. A group's names still show. Likewise, a private or no-company wait says only "Waiting".
- A professor sees their students' email addresses. Classmates never do.
- A student who leaves a course, or is removed, can join again until the professor replaces the code. Disabling an account doesn't free its seats.
- A course can be deleted once all of its slots are over or canceled. That erases its sheets, its roster, its waits and its notes.
- An account can save 2,000 changes in a day.
