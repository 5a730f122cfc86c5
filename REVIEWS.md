# Reviews

The seven bugs below have since been fixed, and so has the admin who came back by an earlier invitation.

## 2027-01-08, after "Let a student edit their visit"

There are three bugs, none of which loses or leaks data. Each needs a topic that's removed and added again in other capitals, which is how a professor would correct one, since a topic can't be reworded.

### What was tried
- The Edit form, in scenes: Back and reopening, a reload, lost replies, an outage, a second tab, and being removed or disabled while typing. Also odd notes, names and topics, pictures at a phone's width, and random clicks in Chromium.
- 40 random days of 500 steps in two courses, with edits, waits, moves, disabled accounts and respelled topics. No step got a server error, so no check refused a change that an export had allowed.
- The built server, with 600 students, 563 slots, notes of 500 emoji and 16 callers at once. Posting hours that seated 599 waits took 1.1 s, and an edit took 3 ms. The sheet was the same after a restart, and a stranger's edit was refused.
- Not tried: a clock that's set back, reply times as a leak, a real mail relay, and data from an earlier release.

### Bugs
All three start from TICKET.md's day, where Di has Fields without company at 2:30, and 2:45 is empty. **Noether then removes "Fields" and adds "FIELDS".**

**1. A student gets two visits on one topic.**
- Input: Di picks FIELDS on the course's screen, and books 2:45.
- Right answer: "You already have a visit for this." NOTES.md allows "one for each topic", and the app elsewhere counts the two spellings as one topic. It won't list both, and refuses to open Di's first visit while she has "another visit or a wait for this topic".
- What happened: FIELDS wasn't marked "Booked", and the booking succeeded. The sheet had Di at 2:30 for Fields and at 2:45 for FIELDS, so one question used two of the professor's times. On a full day she could also wait for it, and was given a second slot from the list.

**2. Turning company on can leave two groups on one topic that can't be merged, and one that isn't offered.**
- Input: Eve, Ann and Bo book FIELDS at 2:45, which fills it. Noether removes FIELDS. Di turns company on. Ann cancels 2:45, which leaves room for Di.
- Right answer: the sheet offers to move either group to the other. NOTES.md says that a removed topic's "groups stay and can still merge", and that a visit that opens takes "the spelling that classmates now see".
- What happened: the sheet had "Fields: Di" and "FIELDS: Eve, Bo", with no Move. A merge that was sent anyway got "Those groups are on different topics." When Noether added FIELDS again it was listed as "Fields", and Cy, who picked it, was offered only 2:30, though 2:45 had a free seat.

**3. An Edit form says that a visit has gone when it hasn't.**
- Input: Di opens Edit and types a note. She turns company on in another tab, and then saves the first form.
- Right answer: the form points out the other change and then saves, as it does when the topic wasn't respelled. NOTES.md says that the same slot for the same question "counts as the same visit".
- What happened: each Save got "You don't have a visit at that time. It may have been moved or canceled.", with the 2:30 visit still listed behind the form.

### For the owner to decide
Each of these was seen, and may well be what you want.
- **A classmate can learn who has a no-company visit, and its topic, if it used to welcome company.** Ann joined Eve's group, read her name and canceled. Eve then turned company off, and was never told that Ann had looked. For as long as Ann stayed, Eve couldn't turn it off at all, which is NOTES.md's open question.
- **A student can be able neither to book a day nor to wait for it.** If its only free slot clashes with their visit in another course, booking says "You already have a visit at that time.", and waiting says "There's a free time that day. Please book it."
- **One click, with no confirmation, ends waits for good.** Removing a topic ends its waits, even if it's only to correct it. "Make student" on a professor ended the course's whole list, and undoing it two seconds later brought none back.
- **A move to a later time needs no notice.** At 1:59:59, a 2:00 group was moved to 7:00 PM, when they'd be at the door.
- **A disabled student's visit looks like any other on the sheet,** so the professor keeps the time for someone who can't cancel it or be emailed.
- **The home screen doesn't name a visit's time zone.** With courses in UTC and New York, it listed "2:30 PM" and then "10:00 AM" for one day.
- **A note follows a student to another question.** One that was typed for a private visit and left by Back was already filled in when they went to join a Rings group. Only the professor would read it.

## 2027-01-08, a second look at the same code

There are four more bugs. All are small, and none loses or leaks data. The three above still stand, since no code has changed.

### What was tried
- Data from three earlier releases, with a disabled professor and student and unsent mail. Each upgraded with its sheet intact. Going back either worked, or refused to start and said what it would lose.
- The built server with an SMTP relay on the same machine, which refused, deferred or stalled some students' mail. The others got theirs at once, and a stalled email didn't arrive after a newer one.
- Two admins demoting each other, and a professor creating a course while being demoted, 100 times or more each. Also a second server on the same data, a log cut in half and a missing data folder, each of which refused to start.
- The professor's screens, in scenes and Chromium: dialogs that are open while their subject changes, double clicks, a session that ends, odd time zones and a phone's width. With "Hide private details" on, a slow reload never showed a private note.
- 900 bookings in under a second, while 300 students fetched their course's screen every second. Canceling that day's 144 slots from the page emailed all 300.
- Reply times, for one case: a classmate's wait added about 0.05 ms to a cancellation, where the usual spread was 0.4 ms.
- Not tried: a relay with TLS or a login, and `stet deploy docker` and out/backup, whose tool isn't installed here.

### Bugs
**1. Two topics that look exactly the same split their students.**
- Input: Noether adds `Problem 2`, and then adds it again with two spaces, or with a no-break space (U+00A0), as pasted text may have. Ann books the first at 2:00, and Bo the second at 2:15.
- Right answer: "That topic is already on the list." NOTES.md says that a course's topics are "no two alike".
- What happened: both were listed, and were drawn with the same words. The sheet had two "Problem 2" groups with no Move, and a merge that was sent anyway got "Those groups are on different topics."
- It also happens with just one on the list. Noether removed the pasted topic after Ann had booked it, and typed it again. Bo picked it, and was offered only empty slots, though Ann's group had room.

**2. The right course code is refused if it has another kind of space.**
- Input: for the code `X2KP HA8M HDRB`, a student pastes it with no-break spaces (U+00A0) between the fours, or just one at the end. The wide space of a Chinese or Japanese keyboard (U+3000) does the same.
- Right answer: they join. NOTES.md says that a code's "case, spaces and hyphens don't matter".
- What happened: "No course has that code. Ask your professor for the current one."

**3. After the server's clock is set back, one student's wait can make other people's changes fail.**
- Input: today is full. Cy has a private visit from 2:15 to 2:30, and Ivy has one at 6:00 PM. At 2:31, Cy waits for another private visit today. The clock is then set back two minutes, and Ivy cancels.
- Right answer: her visit is canceled. She has nothing to do with Cy's limits, and README.md says that canceling an upcoming visit succeeds. It names a clock that's set back only as a way for a free seat to go unserved.
- What happened: she got a 500, "Something went wrong.", and kept the visit. Noether's posting more hours for that day failed in the same way. Ivy could cancel once the clock had passed 2:30 again.

**4. On a phone, a meeting link as the place breaks the layout.**
- Input: at a width of 375 pixels, the place is `https://meet.example.com/j/93847561029?pwd=dGhpc2lzYXZlcnlsb25ncGFzc3dvcmQxMjM0NTY3ODkw`. Noether then changes a booked slot's place to a similar link.
- Right answer: the link wraps, and the rest can be read. A place may have 120 characters.
- What happened: the student's message made the page 548 pixels wide, with its "Got it" past the right edge. The link ran off the side of the booking dialog. The sheet broke each time across three lines, as in "2:1", "5" and "PM".

### For the owner to decide
Each of these was seen, and may well be what you want.
- **A disabled admin can come back by an invitation that they sent earlier.** Bea invited a second address of hers as an admin, and was then disabled. The link still worked, and that account was an admin. So check People for open invitations when an admin leaves.
- **Canceling can book a student straight back into the time that they can't make.** Cy canceled his private 2:15 while waiting for Rings, and was given 2:15 for Rings. NOTES.md allows this, and he was told, but he has to cancel twice.
- **A student may never hear that a pause is over.** Ann was told "please don't come until you hear more". Her visit passed before the course resumed, so that stayed her last message.
- **Nobody can erase the notes in a course whose professor has left.** Only its professor can delete it, so an admin would have to let them back in.
- **A student can take a classmate's name.** Bo renamed himself "Ann", and the sheet, which shows no addresses, had his private visit and note under that name.
- **A campus that shares one network address shares one limit on password links.** After 60 requests in a row, the rest got "There have been too many attempts."
- **A slip in SCHOOL_DOMAINS shuts everyone out.** With `@school.example`, the server started, and refused `x@school.example`. Domains separated by spaces were refused too.
- **Hours can't end at midnight.** 10:00 PM until 12:00 AM gets "That doesn't leave time for a slot.", and until 11:59 PM loses the last slot.
- **One line of NOTES.md says more than the app does.** A visit that's under way in a course that a student has left does count as a clash for a new booking once they rejoin, which seems right.
