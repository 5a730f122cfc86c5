# Notes

## Open questions
The brief leaves these open. Each says what the app does today.

- **Is a topic without company the same as a private visit?** No. It has a topic, which the professor sees. But it's just as closed, and other students can't tell the two apart.
- **May students see who is in a shared slot?** Only once they're in it. Until then they see its topic and how many are coming.
- **Does a group have to agree to be moved?** No. So a group only moves within its day, and everyone in it is told.
- **Who takes over a course whose professor is disabled or made a student?** Nobody, since that would hand over its private visits. Its slots stay, so the professor should cancel them first.

## Rules that must always hold

### Who may see and do what
- A **visitor** can only sign in, join or reset a password. Everyone who joins is a student.
- A **student** sees a course only after entering its code. They book and cancel only for themselves.
- A **professor** creates courses. Only a course's professor changes its topics and slots, sees its sheet and its roster, and moves its groups.
- An **admin** invites people, gives out roles and disables accounts, and may teach too. Being an admin shows them nothing of anyone else's course.

### Bookings
- Students never see who booked a private visit, or why.
- Nobody can be added to a private visit, or to a slot whose student asked for no company.
- A shared slot keeps its topic until its last student leaves. Then it's empty again.
- A slot never has more students than seats, and nobody has two seats in one.
- Two groups merge only if they're on the same topic and everyone fits. Nobody is left behind.
- A student is offered the slots where their topic is already being discussed, and then the empty ones.
- Nobody loses their slot, or is moved, without being told.
- A note to the professor is seen only by the professor and whoever wrote it.
- Once a slot has started, who is in it can't change, until the whole course is deleted.
- A professor never has two slots at once, even in different courses.
