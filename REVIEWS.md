# Reviews

## 2027-01-08, after "Let a student edit their visit"

There are three bugs, none of which loses or leaks data. Each needs a topic that's removed and added again in other capitals, which is how a professor would correct one, since a topic can't be reworded.

### What was tried
- The Edit form, in scenes: Back and reopening, a reload, lost replies, an outage, a second tab, and being removed or disabled while typing. Also odd notes, names and topics, pictures at a phone's width, and random clicks in Chromium.
- 40 random days of 500 steps in two courses, with edits, waits, moves, disabled accounts and respelled topics. No step got a server error, so no check refused a change that an export had allowed.
- The built server, with 600 students, 563 slots, notes of 500 emoji and 16 callers at once. Posting hours that seated 599 waits took 1.1 s, and an edit took 3 ms. The sheet was the same after a restart, and a stranger's edit was refused.
- Not tried: a clock that's set back, reply times as a leak, a real mail relay, and data from an earlier release.

### Bugs
All three start from TICKET.md's day, where Di has Fields without company at 2:30, and 2:45 is empty. **Noether then removes "Fields" and adds "FIELDS".**

**1. A student gets two visits on one topic.**
- Input: Di picks FIELDS on the course's screen, and books 2:45.
- Right answer: "You already have a visit for this." NOTES.md allows "one for each topic", and the app elsewhere counts the two spellings as one topic. It won't list both, and refuses to open Di's first visit while she has "another visit or a wait for this topic".
- What happened: FIELDS wasn't marked "Booked", and the booking succeeded. The sheet had Di at 2:30 for Fields and at 2:45 for FIELDS, so one question used two of the professor's times. On a full day she could also wait for it, and was given a second slot from the list.

**2. Turning company on can leave two groups on one topic that can't be merged, and one that isn't offered.**
- Input: Eve, Ann and Bo book FIELDS at 2:45, which fills it. Noether removes FIELDS. Di turns company on. Ann cancels 2:45, which leaves room for Di.
- Right answer: the sheet offers to move either group to the other. NOTES.md says that a removed topic's "groups stay and can still merge", and that a visit that opens takes "the spelling that classmates now see".
- What happened: the sheet had "Fields: Di" and "FIELDS: Eve, Bo", with no Move. A merge that was sent anyway got "Those groups are on different topics." When Noether added FIELDS again it was listed as "Fields", and Cy, who picked it, was offered only 2:30, though 2:45 had a free seat.

**3. An Edit form says that a visit has gone when it hasn't.**
- Input: Di opens Edit and types a note. She turns company on in another tab, and then saves the first form.
- Right answer: the form points out the other change and then saves, as it does when the topic wasn't respelled. NOTES.md says that the same slot for the same question "counts as the same visit".
- What happened: each Save got "You don't have a visit at that time. It may have been moved or canceled.", with the 2:30 visit still listed behind the form.

### For the owner to decide
Each of these was seen, and may well be what you want.
- **A classmate can learn who has a no-company visit, and its topic, if it used to welcome company.** Ann joined Eve's group, read her name and canceled. Eve then turned company off, and was never told that Ann had looked. For as long as Ann stayed, Eve couldn't turn it off at all, which is NOTES.md's open question.
- **A student can be able neither to book a day nor to wait for it.** If its only free slot clashes with their visit in another course, booking says "You already have a visit at that time.", and waiting says "There's a free time that day. Please book it."
- **One click, with no confirmation, ends waits for good.** Removing a topic ends its waits, even if it's only to correct it. "Make student" on a professor ended the course's whole list, and undoing it two seconds later brought none back.
- **A move to a later time needs no notice.** At 1:59:59, a 2:00 group was moved to 7:00 PM, when they'd be at the door.
- **A disabled student's visit looks like any other on the sheet,** so the professor keeps the time for someone who can't cancel it or be emailed.
- **The home screen doesn't name a visit's time zone.** With courses in UTC and New York, it listed "2:30 PM" and then "10:00 AM" for one day.
- **A note follows a student to another question.** One that was typed for a private visit and left by Back was already filled in when they went to join a Rings group. Only the professor would read it.
