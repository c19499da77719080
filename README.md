# Agenda That Fits

A meeting agenda that shares out its own minutes. Colleagues add topics, each with a minimum and an ideal. The chair drags them into order, sets the finish, and pins those that have to start at a fixed time for a visitor. Everyone sees the start times, and what has dropped off, as they change.

Whoever sets up a meeting chairs it, and invites the others by a link. A topic's form says what it would get before it's saved. During the meeting the page shows what's on and how long is left. An agenda can be printed or copied as text, and a topic's owner can copy it to another meeting. NOTES.md has the rules, and the questions that the brief left open.

    stet run --watch    # serves it at http://127.0.0.1:8081, and prints the code for creating an account
    stet test           # checks the code and runs its tests
    stet prove          # proves its claims
    stet accept         # records the stored types, after they change

It needs no settings or data to start. The tests and `--watch` need Node 22.15 or later. Some tests need Chromium, and `stet test --scripts` needs Python 3.

## What's proved
**The times,** for any topics whose pins are in order (share/timetable.stet):
- A topic that stays gets from its minimum to its ideal, inside the meeting's hours, and overlaps no other.
- If it's pinned, it starts exactly at its pin. Otherwise it follows straight on from the topic ahead, or opens the meeting.
- A topic stays just if its minimum, and those ahead of it in its stretch, fit in that stretch. So the last ones drop first, and none drops needlessly.

**The dealing,** for the function that shares out one stretch (share/sharing.stet). No minute is left free while a topic that stays wants it. A topic that wants more has as many spare minutes as any later one, and at most one fewer than any earlier one. That the timetable uses those shares unchanged is only tested, against a plain model.

**Who changes what,** for every mutation (src/state.stet):
- Only its owner adds or edits a topic, and only they or the chair remove it. They have to be in the meeting.
- Only the chair changes the saved order, the pins or the hours, hands over, deletes the meeting, or adds or removes someone else.
- Once a meeting's saved end has passed, its topics, order and pins don't change, unless the chair deletes it or gives it a later end. Working out that end from the clock times and the zone is only tested.

**Who can look.** A query or a mutation can only open a meeting and its topics for someone who is in it. The exception is the function behind invitations, which is proved to need the link's current code.

## What's only checked or tested
These are checked on every save: that pins are in order and inside the hours, that the chair is in the meeting, and that a deleted meeting leaves nothing behind.

These are only tested:
- That joining takes the link, and that a link shows no topics. That an outsider can't tell what's on an agenda from any reply.
- That saved topics reach the timetable in the chair's order, with new ones last, and with their own minutes and pins.
- That what's allowed is accepted, and what each refusal says.
- Stale screens, races, lost replies and crashes.
- All that the page shows, including the free minutes and how short a dropped topic is.

## Finding your way
- share/ works out the times. The server and the page both use it.
- src/ is the server. Start at state.stet, which has the data and its rules, and access.stet, which says who may do what.
- site/ is the page, which starts in site/src/app.stet.
- package.stet limits what the server and the page can access.

The page uses Stet's look, sortable, data_table, dialog, menus, toasts, tooltips, MultiSelect, avatar and icons. The agenda isn't a data_table, since its order is the chair's and sortable can't drag a table's rows. The staff's list of accounts is the starter's own. There are no tabs, since a topic's form is meant to be beside the agenda. The timeline is drawn by hand, since there's no part for charts.

## Accounts
Anyone can create an account, with a code that's mailed to their address, unless share/joining.stet says otherwise. Forgotten passwords go by mail too. Staff can invite people to the app and disable them. Admins give roles, and can demote or disable each other.

## Putting it online
Stet's pages are experimental, and `stet doc KNOWN.pages` lists their known bugs.

For a hosting service, run `stet release --verify --target x86_64-linux-gnu` and then `stet deploy docker`, which adds a Dockerfile and out/backup. Ship everything in out/, and give it these settings. `stet doc DEPLOY BACKUPS` has the rest.
- HOST=0.0.0.0 serves other machines, and PORT is 8080 by default. HOSTS lists the names that people call it by, separated by commas, such as notes.example.com or a router's nas.lan or nas.fritz.box. The server refuses any other, apart from an address or a local name such as localhost.
- STET_BEHIND_PROXY=https says that a proxy in front of it handles TLS. With no proxy, as on a local network, set it to `none`. Passwords and cookies then travel unencrypted.
- DATA is the folder that it saves in, which has to be on a disk that lasts. After the first start, set DATA_THERE=1, so that it won't start empty if that disk is missing. Back it up with `out/backup --from FOLDER --to NEW_FOLDER`, and never with cp.
- ADMIN_EMAIL and ADMIN_PASSWORD add an admin. Use an address that's yours, since its mail can reset the password. If no admin can sign in, a new address adds another.
- SMTP is the mail relay's HOST:PORT, and SMTP_LOGIN is user:password@HOST if it needs a login. MAIL_FROM is the sender's address, and SITE_URL is where a mail's links lead. Without them a built server starts, but nobody can create an account. To try it on your own machine, SMTP=log prints the mail.
