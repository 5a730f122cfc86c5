# Office Hours by Question

An office hours sheet where students with the same question share a slot. A professor posts slots and topics, and gives the class a code. A student picks a topic, and is offered the groups that are already on it before the empty slots, or books a private visit. The professor sees each day as topics and names, and can move one group into another. Students whose visit is moved or canceled are told in the app and by email.

    ADMIN_EMAIL=you@example.com ADMIN_PASSWORD=a-long-password stet run --watch

Open http://127.0.0.1:8081, sign in as that admin, and create a course, or invite professors under People. Students make their own accounts, and `stet run` prints the mail that it would send. The server also starts with no settings, but nobody can teach until there's an admin, and a built server needs the mail settings below before anyone can join. Any admin can demote or disable another. `--watch` and the tests need Node 22.15 or later, and the tests need Chromium.

## What's proved and what's tested

    stet prove --thorough && stet test --thorough --scripts

**Proved for every mutation,** and checked again before each change is saved:
- Nobody is added to a private visit, or to a student who asked for no company.
- A slot's topic never changes while anyone is in it.
- A slot never gets more students than seats.
- A student changes only their own seat, in a course that they've joined. Only a course's professor changes its topics and slots.
- Who is in a slot can't change once it has started, unless it's over and its course is being deleted.

**Proved of one function:**
- A student or a group can join a slot exactly when both welcome company on the same topic, nobody is in both, and everyone fits. Nobody is then left out (`Booking.joined_by`). That booking and merging save its answer is tested.
- What a student is sent for a course's screen is the same whoever booked a classmate's private visit, and whatever the reason (src/secrecy.stet). The other replies are only tested, by playing a scene with two different secrets and comparing them.
- Of the openings that it's given, `offers_for` picks just those that suit the student, with groups before empty slots. Finding the openings and drawing them is only tested.

**Checked before each change is saved, but not proved:** a student is only moved with their whole group, within its topic and day; a message is saved for anyone who loses a slot; nobody has two seats in one slot; and a professor's slots never overlap.

**Only tested:** the screens, times and time zones, limits, course codes and email. The tests include races, stale screens, lost replies and crashes, and compare random afternoons with a plain model.

Whoever runs the server can read its data files, including private visits.

## Reading the code

NOTES.md has the rules and the open questions. Start at src/booking.stet, which says who can be in a slot. src/state.stet has the saved data and its rules, and src/access.stet says who may see what. Most other files in src/ export what the screens in site/src/ call, and share/ has what both sides use.

The page uses Stet's look, data tables, sortable list, dialogs, menus, tabs, toasts and combobox. It leaves three parts that might have fit:
- The sheet isn't a data table, since it's a timeline with one order and no columns to sort.
- Groups aren't dragged with extra/sortable, which puts one row in order. A merge moves a whole group and emails it, so it goes through a dialog.
- A course's sections are links and not tabs, since each has its own address.

## Putting it online
Stet's pages are experimental.

For a hosting service, run `stet release --verify --target x86_64-linux-gnu` and then `stet deploy docker`, which adds a Dockerfile and out/backup. Ship everything in out/, and give it these settings. `stet doc DEPLOY BACKUPS` has the rest.
- HOST=0.0.0.0 serves other machines, and PORT is 8080 by default. HOSTS lists the names that people call it by, separated by commas, such as notes.example.com or a router's nas.lan or nas.fritz.box. The server refuses any other, apart from an address or a local name such as localhost.
- STET_BEHIND_PROXY=https says that a proxy in front of it handles TLS. With no proxy, as on a local network, set it to `none`. Passwords and cookies then travel unencrypted.
- DATA is the folder that it saves in, which has to be on a disk that lasts. After the first start, set DATA_THERE=1, so that it won't start empty if that disk is missing. Back it up with `out/backup --from FOLDER --to NEW_FOLDER`, and never with cp.
- ADMIN_EMAIL and ADMIN_PASSWORD add an admin. Use an address that's yours, since its mail can reset the password. If no admin can sign in, a new address adds another.
- SMTP is the mail relay's HOST:PORT, and SMTP_LOGIN is user:password@HOST if it needs a login. MAIL_FROM is the sender's address, and SITE_URL is where a mail's links lead.
