# Office Hours by Question

This is a web app for a professor's office hours. Students with the same question share a slot, so a popular problem uses up only one of the professor's times.

A professor posts slots and topics, and gives the class a code. A student picks a topic, and is offered the groups that are already on it before the empty slots. They can also ask for no company, or book a private visit, and classmates never see who booked either. Until a visit starts, its student can edit its note, and whether company is welcome.

If a day has no room, a student can wait for it. A seat that comes free at least an hour ahead goes to the oldest wait that it suits.

The professor sees each day as a sheet of topics and names, with its waiting list, and can move one group into another on the same topic. A course is paused while its professor is disabled or may not teach. Students who get a seat from the list, or whose visit is moved, canceled or put on hold, are told in the app and by email.

## Trying it
You need Stet, and Node 22.15 or later. Start the server from this folder:

    ADMIN_EMAIL=you@example.com ADMIN_PASSWORD=a-long-password stet run --watch

The first build takes a minute or two. The server keeps its data in data/, and prints its mail in the terminal instead of sending it.

1. Open http://127.0.0.1:8081, and sign in as `you@example.com` with `a-long-password`. You're an admin, so you may teach.
2. Press **New course**, give it the title `Algebra`, and press **Create**.
3. Press **Post hours**. The form suggests tomorrow from 2:00 PM until 4:00 PM, so press **Post 8 slots**.
4. Under **Topics**, type `Rings` and press **Add topic**. Under **Students**, note the course's code.
5. Open the same address in a private window, and press **Create an account**. Enter `ann@example.com`, the name `Ann` and the password `a-long-password`, and press **Join**. Enter the code that the terminal prints under "Your code to join", and press **Join** again.
6. Enter the course's code, press **Join a course**, and pick **Rings**. Press **2:00 PM** and then **Book it**, and sign out.
7. Do steps 5 and 6 again as `bo@example.com`, named `Bo`, as far as picking **Rings**. Ann's slot now comes first, under "Already on this topic". Press **Join** and then **Join the group**.
8. Go back to the first window, and open **Sheet**. At 2:00 PM it shows Rings with Ann and Bo, in 2 of 4 seats.

Students always make their own accounts. An admin invites other professors under **People**.

## What's proved and what's tested
Stet proves some rules for every possible input. The server checks others before it saves each change, and the rest are only tested. This runs the proofs and the tests, which takes several minutes and needs Node and Chromium:

    stet prove --thorough && stet test --thorough --scripts

Two terms are used below. A slot is *in reach* if it starts at least an hour from now. A student is *from the list* if their slot is in reach, and they were waiting for its day with that question, choice of company and note.

These gaps apply to all of the proofs:
- **"The same topic" means that `topic_key` in share/requests.stet gives the same answer.** Which spellings it takes as one is only tested.
- **"Succeeds" means that the request passes its own tests.** That the checks before saving don't then refuse it is only tested.
- It's only tested that the page draws what it's given, and that the store lists no slot twice, which would repeat an offer or count a visit double.
- They assume that Stet's store works as documented, and say nothing of data that another build saved.

**Proved for every change,** including any kind that's added later, and checked again before each is saved (`State.rules`):
- Nobody is added to a private visit, or to a student who asked for no company, unless that student turns company on first. A visit that stays private or without company through its student's own edit keeps just that student. That a new one begins with one student is checked as it's made, and isn't proved.
- A slot's topic never changes while anyone is in it, though turning company on may respell it. Only a student who has a slot to themselves turns company on or off. For this rule and the last, a slot counts as emptied and refilled if everyone who ends up in it is from the list.
- A slot never gets more students than seats, and lasts from 5 to 60 minutes.
- A student changes only their own seat, in a course that they've joined, though students from the list may be seated in the same change. A start only seats students from the list. Only a course's professor changes its topics and slots.
- Who is in a slot can't change once it has started, unless it's over and its course is being deleted.
- A student can't book a fourth seat in a course, a second for one topic, a second private one, or one at the same time as a visit in any of their courses. Visits that have ended don't count. This covers only booking, and not a move or a seat from the list.
- A student who leaves a course, or is removed, keeps no seat in a slot that hasn't started.
- Nobody but a student can add a wait of theirs or alter what it asks for, and only in a course that they've joined.
- No student joins, books, edits a visit or starts to wait in a paused course. Pausing or resuming leaves everyone in their slots. That the right courses are paused is checked (see below), and isn't proved.

**Proved of what people can do today:**
- **Booking** succeeds exactly when the student is in the course and within their limits, the course isn't paused, the topic is current, and the slot hasn't started and is empty or has a group that they can join. Their waits for other questions count toward those limits. It adds them with their note, ends their wait for that question, and changes nobody else's seat or wait.
- **Canceling** an upcoming visit from an up-to-date screen succeeds, and gives up that seat. Neither canceling nor leaving a course unseats anyone else, and any newcomer is from the list.
- **Editing** succeeds exactly when the visit is the student's own and hasn't started, the course isn't paused, the form is up to date, and the choice of company is allowed. Company can't be turned on for a private visit, or turned off once someone has joined. Nor can it be turned on while the student has another visit or a wait on that topic, though finding their waits is only tested.
- **An edit** saves the note and the choice of company as they were typed, and a refused one changes nothing. Everyone keeps their slot and position, no other note changes, and any newcomer is from the list. A new note alone sends no message, and turning company on serves the waiting list. It's only tested that switching company sends its student nothing, and which spelling of the topic the visit then takes.
- **A merge** succeeds exactly when the professor's sheet is up to date, both groups welcome company on one topic and day, neither slot has started, nobody is in both, and everyone fits. A move to an earlier slot also needs that slot to be in reach. Both groups are then saved in one slot with their notes, no third slot loses anyone, and anyone else who is seated is from the list. That a new booking makes an open sheet out of date is only tested.
- **Waiting** succeeds exactly when the student is in the course and within their limits, the course isn't paused, the topic is current, and that day has slots in reach but none that suits them. It saves what they asked for. Stopping removes just the wait that they name.
- **Serving the waiting list** seats only students who are from the list, behind those already there, and within the slot's seats. Afterward, unless the course is paused, no slot in reach suits anyone who is still waiting for its day and has no visit for that question. The rest is checked (see below), and isn't proved: that it's served whenever room appears, that the oldest wait goes first, that a classmate's wait isn't just dropped, and that students are told.
- **Ending disabled students' waits** leaves them none in any course, and changes nobody else's. That it's done when an account is disabled, and at each start, is only tested.
- **Joining** puts a student only in the course whose code they gave, and no code outside src/state.stet can enroll anyone in another way. That the right code works, however it's typed, and that a code is hard to guess, are only tested.
- **A student is sent** just the upcoming slots that are empty or have someone else's group with room, whether or not their limits let them book those. In a paused course they're sent none. They're also sent every visit of theirs that hasn't ended, and no others.
- **The offers for a question** are just the openings that suit it, with groups before empty slots, and each kind in order of time.
- **The sheet and the roster** are sent only to the course's professor.

**Proved to be secret** from a student (src/secrecy.stet):
- who booked a classmate's private or no-company visit, and why
- who is in a group that the student hasn't joined
- anyone else's note, even in their own group
- whether a classmate is waiting, and for what

None of those makes a difference to the student's course screen, visits, waits, courses, messages, account or invitations, or to the answer or refusal when they book, edit, cancel, wait, stop waiting or leave.

Each of those proofs covers one reply, and not what a student can learn over several. A slot's being taken isn't a secret, and nor are a group's topic and size. So a student can see that a freed seat was refilled. They can also join a group, read its names and cancel, and will still know them if its last student then turns company off. Nothing covers how long a reply takes, and a pause, a cancellation, turning company on or disabling an account takes longer when more students are waiting or are told.

The rest of secrecy is only tested, by playing a scene with two different secrets and comparing them. That includes any other request, what a student is sent after someone's change, and what can be read on the sheet with "Hide private details" on. It also includes that a professor or an admin learns nothing of a visit or a wait in someone else's course from a move, a seat from the list, a pause, a resumption or disabling a student.

**Checked before each change is saved, but not proved:**
- A student is only moved with their whole group, within its topic and day, and stays within their limits in that course. No way of moving them, even a new one, puts them in an earlier slot with less than an hour's notice.
- Anyone who is moved, or whose slot is canceled or gets a new place, is saved a message that names that visit and what became of it, and says so if a move makes it overlap another of theirs. A student who loses a slot by being removed is told of the removal.
- After a change that makes room, no slot in reach suits a wait that's left, and nobody who is still waiting was passed over for someone who asked later, unless they have a visit for that question. A clock that's set back can bring a free slot back into reach, and it then stays free until the next such change, or a restart.
- Nobody is seated from the list while their account is disabled.
- Anyone who is seated from the list is saved a message with the time and place, which says so if it overlaps another of their visits. Nobody else's change ends a wait without a seat or a message, unless it takes its student off the roster.
- Visits and waits together stay within a student's limits, however they get a seat, or at least go no further over them. A wait only begins on a full day, and doesn't outlast its topic, its student's place in the course, or a pause's start, unless its day had ended by then and the clock is set back.
- After an admin's change, a course is paused exactly if its professor is disabled or may not teach. Each student with a visit to come is saved a message when it pauses or resumes. That a start pauses the courses that an earlier release left open is only tested.
- After an admin's change, each open invitation whose sender was recorded is from an admin who can sign in. That sending one records its sender is only tested.
- Nobody has two seats in one slot, and a professor's slots never overlap.
- A topic that's added is spelled as one of its upcoming groups has it.
- A deleted course leaves no slots, bookings, waits or students behind.

**Only tested:**
- The screens are only tested, along with their fit on a phone and the marks on visits.
- So is what the sheet lists and counts, and which merges it suggests. So are a visit's note and companions, and the list of a student's own waits.
- It's only tested which of the slots that suit a wait it gets, that a new wait goes last, and that no wait makes someone else's change fail. The same goes for a wait's ending at midnight, or when its day's slots are canceled.
- It's only tested that a start opens an earlier release's data, and serves the waits that are left.
- The wording of messages, email and its order, times and time zones, accounts and SCHOOL_DOMAINS are only tested. So are the limits on topics, on posted hours and on an account's changes in a day.

The tests include races, stale screens, lost replies and crashes. They also compare the server with a plain model (src/plain_model.tests) over two random days in two courses. In those, time passes, the clock is set back, slots and topics change, students come, go, edit and wait, accounts are disabled, and professors are given other roles.

## Limits
- Topics that differ only in capitals or in white space are one topic. Other look-alikes stay distinct, such as a hyphen and a dash, a Latin and a Cyrillic "a", or a topic with a zero-width character in it.
- Hours can't end at midnight. The latest that they can end is 11:59 PM.
- After a student's edit, a move or a cancellation from an older sheet is refused with "Someone has booked or left since you looked.", though nobody did. It succeeds from a fresh sheet.
- A time in a toast or a confirmation may wrap between "2:00" and "PM".
- A domain in SCHOOL_DOMAINS that's written with "@" admits nobody.
- Setting the server's clock back can revive a visit that had ended. If its student has since begun to wait for the same question, that wait is passed over, and keeps its place. Once the visit is over, the wait is served by the next change that makes room in its course, or by a restart. Until then anyone can book a free seat, including its student.
- Whoever runs the server can read its data files, including private visits.

## Putting it online
Stet's pages are experimental. Nobody can teach until there's an admin, and a built server needs the mail settings below before anyone can join.

For a hosting service, run `stet release --verify --target x86_64-linux-gnu` and then `stet deploy docker`, which adds a Dockerfile and out/backup. Ship everything in out/, and give it these settings. `stet doc DEPLOY BACKUPS` has the rest.
- HOST=0.0.0.0 serves other machines, and PORT is 8080 by default. HOSTS lists the names that people call it by, separated by commas, such as notes.example.com or a router's nas.lan or nas.fritz.box. The server refuses any other, apart from an address or a local name such as localhost.
- STET_BEHIND_PROXY=https says that a proxy in front of it handles TLS. With no proxy, as on a local network, set it to `none`. Passwords and cookies then travel unencrypted.
- DATA is the folder that it saves in, which has to be on a disk that lasts. After the first start, set DATA_THERE=1, so that it won't start empty if that disk is missing. Back it up with `out/backup --from FOLDER --to NEW_FOLDER`, and never with cp.
- ADMIN_EMAIL and ADMIN_PASSWORD add an admin. Use an address that's yours, since its mail can reset the password. If no admin can sign in, a new address adds another.
- SCHOOL_DOMAINS is optional, and we recommend it, since otherwise a stranger can make any number of accounts, and each has its own limits. List the school's domains with commas, as in `school.example, grad.school.example`, with no "@". People can then make their own account only with an address that's at exactly one of those, in any capitals, and has no "+". Invitations and existing accounts aren't affected. It can't tell when one person has two school addresses.
- SMTP is the mail relay's HOST:PORT, and SMTP_LOGIN is user:password@HOST if it needs a login. MAIL_FROM is the sender's address, and SITE_URL is where a mail's links lead.

### Shutting out an admin
Any admin can demote or disable another under People. That withdraws the invitations that they sent last and nobody has accepted. It doesn't undo the roles that they gave, so look through People for those. An account that has accepted stays, and so does someone else's invitation whose role they changed.

### Upgrading
A new release opens the data that an earlier one saved. When it first starts, it does these things by itself:
- It pauses the courses of any professor who was disabled or demoted earlier, and tells their students.
- It ends the waits of any student who was disabled earlier.
- It serves any wait that was kept from its group because their topic was spelled in two ways. If a student was left with a visit and a wait for one topic, that wait is passed over, as it is when the clock is set back.

If a course listed one topic in two spellings, only the first shows, and moving or removing it covers both.

Two jobs are left to people:
- An invitation from a release that didn't record its sender stays when that sender is shut out. Withdraw those under People, or send them again.
- An older course's code of 8 characters still works, but a stranger could guess it. Its professor should replace it under Students.

## Reading the code
NOTES.md has the rules that must always hold, and AGENTS.md says where things are and how to add to them. Start at src/booking.stet, which says who can be in a slot.

The page uses Stet's look, data tables, sortable list, dialogs, menus, tabs, toasts and combobox. It leaves three parts that might have fit:
- The sheet isn't a data table, since it's a timeline with one order and no columns to sort. Nor is its waiting list, whose order is the point.
- Groups aren't dragged with extra/sortable, which puts one row in order. A merge moves a whole group and emails it, so it goes through a dialog.
- A course's sections are links and not tabs, since each has its own address.
