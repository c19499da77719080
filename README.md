# Agenda That Fits

A meeting agenda that shares out its own minutes. Colleagues add topics, each with a minimum and an ideal. The chair drags them into order, sets the finish, and pins those that have to start at a fixed time for a visitor. Everyone sees the start times, and what has dropped off, as they change.

Whoever sets up a meeting chairs it, and invites the others by a link. A topic's form says what it would get before it's saved. During the meeting the page shows what's on and how long is left. An agenda can be printed or copied as text, and a topic's owner can copy it to another meeting. NOTES.md has the rules.

The chair can run the meeting as it really goes, with Start, Next and Undo beside the banner. The topic that's on keeps its minutes, and may run over. The waiting ones share the time that's left, so they shrink, drop and come back, and a done one shows what it really took. “Take now”, in a topic's menu, starts it out of turn in one press, unless a pin or a lack of time is in the way. What has started can't be rearranged. Presses go by the server's clock and each page by its own device's, so a device with the wrong time shows the wrong minutes left.

While a meeting is on and nobody has started it, a change is refused if it would put a topic that's owed time wholly into the past. A topic is owed time if it has dropped off, is still to come, or has been on for less than its minimum. The app then goes by the clock, and doesn't know what was really discussed. So a change can still move part of a topic into the past, and that part then counts as time that it has had. A new topic can land in the past too.

    stet run --watch    # serves it at http://127.0.0.1:8081, and prints the code for creating an account
    stet test           # checks the code and runs its tests
    stet prove          # proves its claims
    stet accept         # records the stored types, after they change

It needs no settings or data to start. The tests and `--watch` need Node 22.15 or later. Some tests need Chromium, and `stet test --scripts` needs Python 3.

## What's proved
The proofs say what a call gives if it returns, and not that it never panics. Those about saved rows take the store's word for how its tables work.

**The times,** for any topics whose pins are in order (share/timetable.stet). Once a meeting has been started, these hold for the waiting topics and the time that's left, and a pin that has come counts as now:
- A topic that stays gets from its minimum to its ideal, inside the meeting's hours, and overlaps no other. It never runs past a later pin, even if the pinned topic has dropped off.
- If it's pinned, it starts exactly at its pin. Otherwise it follows straight on from the topic ahead, or opens the meeting.
- A topic stays just if its minimum, and those ahead of it in its stretch, fit in that stretch. So the last ones drop first, and none drops needlessly.
- No minute of a stretch is left free while a topic that stays in it wants more. Such a topic has as many spare minutes as any later one in its stretch, and at most one fewer than any earlier one.
- A dropped topic is said to be short by just the minutes that its stretch would need to hold it.

**The order that people see,** from the saved rows to what `agendas.get` and `coming` return (src/agendas.stet):
- An agenda has its meeting's hours and presses, and each of its topics once, with that topic's own words, minutes and pin. Those that the chair has placed come first, in the chair's order, and then the rest by their ids.
- Whatever anyone but the chair does, by any mutation, the topics that remain keep their order and their pins. Adding, editing or removing a topic changes no other, even if the chair does it (src/topics.stet).
- A move that's accepted puts its topic just where it was sent, and leaves the rest in order, with every pin as it was. So does the page's preview of a drag. Pinning moves nothing, and changes no other pin (src/arranging.stet).
- A list of meetings gives at most 12 coming ones, or 500 past ones, at a time.

**The figures that the page is given** (share/agenda.stet):
- It gets a line for each topic, in order. Their times keep all the rules above, for the topics' own minutes and pins.
- In a started meeting, the topics that share the time are just the waiting ones that aren't ahead of a pin which has come, and none once it's over. None is given a minute that has gone by the clock that's passed in, or one that belongs to the topic that's on.
- Each of the others is on with the minutes that its press gave it, or done from its press until the next one or the finish, or else not reached because it was never started.
- No minutes that are still to be given start before their topic's pin, or run past a later pin or the finish.
- A minute of the time that's shared is in a free gap just if no topic has it. The total of free minutes is the sum of those gaps, and the list of dropped topics has just those that got no time.

**The presses** (src/presses.stet, main.stet and state.stet):
- Only Next and “Take now” add a press, and only Undo takes one back. Whatever the mutation, a record changes by at most one press, made by the chair, from the meeting's saved start until its finish.
- A press is only accepted for the record's current version, and moves that on by one. So it's never accepted twice.
- If Next starts a topic, that's the first waiting one which isn't ahead of a pin that has come. It doesn't start before its own pin, and is given from its minimum to its ideal, and nothing past a later pin or the finish.
- “Take now” is only accepted in a started meeting, for a topic that hasn't been started. Then that topic is on, and no other is. It's just behind the last started one, the others keep their order, and every pin is as it was. Its minutes keep the same limits as Next's. If it's refused, nothing changes.
- No mutation removes a started topic, short of deleting its meeting, or changes its minutes, or the meeting's date or start time. None leaves the finish, or a waiting topic's pin in the saved order, before the planned end of the topic that's on.

**Who changes what,** for every mutation, including one that's added later (src/state.stet):
- Only its owner adds or edits a topic, and only they or the chair remove it. They have to be in the meeting.
- Only the chair changes the saved order, the pins or the hours, hands over, deletes the meeting, or adds or removes someone else.
- Someone only gets a seat by setting up the meeting, by being added by its chair, or with its link's current code, which is saved in the seat. `invitations.accept` succeeds just if the caller sent that code.
- The chair isn't handed to an account that's disabled at the time.
- A meeting's row and its topics are always saved as that meeting's private rows.
- Once a meeting's saved end has passed, its topics, order, pins, presses, hours and zone don't change, unless the chair deletes it or gives it a later end. Working out that end from the clock times and the zone is only tested.

**Changes in mid-meeting,** while nobody has started it, also for every mutation (src/state.stet and skipping.stet):
- From a meeting's saved start until its finish, no change but a press puts a topic that's owed time wholly into the past. This goes by the times that people are given before the change and after it.
- So after a change, a topic that was still to come has some of its time ahead, or else has dropped off or been removed.
- The check finds a topic just if the meeting is on and unstarted, and there is such a topic, and then it finds the first in the new order.

**Who can look.** A query or a mutation can only open a meeting and its topics for someone who is in it. The exception is the function behind invitations, which is proved to need the link's current code. `agendas.get` and `coming` give that code only to the chair. Only `meetings.create`, `attendees.add` and `invitations.accept` can seat anyone, even for a moment.

That stops a slip in a later export, but not one that's written to cheat, as by forging a meeting's row and calling `accept` on it. Nor would a proof stop one from showing who is in a meeting, since seats aren't private, or from showing the code to someone who is in it.

## What's only checked or tested
These are checked on every save: that pins are in order and inside the hours, that the chair is in the meeting, that removing someone replaces the link, that a started topic keeps its pin and its place with nothing moved ahead of it, and that a deleted meeting leaves nothing behind.

These are only tested:
- That a new topic comes last, which rests on its id sorting after the earlier ones. That saving a meeting's hours leaves its order and pins alone, and that an edit or a pin saves what was sent. Generated changes are compared with a plain list for these.
- That the lists have each of someone's meetings, in order, on one of their pages. Whose name is beside each topic.
- That what's allowed is accepted, who is offered “Take now” and when, and what each refusal says.
- That the refusal of a change in mid-meeting shows on the page and keeps what was typed, and that such a drag isn't previewed. Which changes are refused, and the times after the others, are compared with a plain model on generated meetings.
- That a press records the right minute, that Next does start a topic that's due, that Next and “Take now” give a topic just its share, and that Undo brings back the times before and moves no topic. Generated presses and changes are compared with a plain model, for what's accepted and for every topic's times.
- Turning clock times into minutes and back, for every minute of the day.
- That the page draws the figures that it's given. Its rows and free minutes are compared with a plain model on generated agendas. The timeline, the now/next banner, a form's forecast and the copied text are read back on fixed ones, and so is all that a started meeting shows.
- That a link shows no topics, and that an outsider can't tell what's on an agenda from any reply.
- That a link's code stays out of the address that a server is asked for, and that a replaced link stops working.
- That typing can still be read when its form goes away.
- Stale screens, races, lost replies and crashes.

## Finding your way
- share/ works out the times. The server and the page both use it.
- src/ is the server. Start at state.stet, which has the data and its rules, and access.stet, which says who may do what.
- site/ is the page, which starts in site/src/app.stet.
- package.stet limits what the server and the page can access.

The page uses Stet's look, sortable, data_table, dialog, menus, toasts, tooltips, MultiSelect, avatar and icons. The agenda isn't a data_table, since its order is the chair's and sortable can't drag a table's rows. The staff's list of accounts is the starter's own. There are no tabs, since a topic's form is meant to be beside the agenda. The timeline is drawn by hand, since there's no part for charts.

## Accounts
Anyone can create an account, with a code that's mailed to their address, unless share/joining.stet says otherwise. Forgotten passwords go by mail too. Staff can invite people to the app and disable them. Admins give roles, and can demote or disable each other.

## Putting it online
Stet's pages are experimental, and `stet doc KNOWN.pages` lists their known bugs.

For a hosting service, run `stet release --verify --target x86_64-linux-gnu` and then `stet deploy docker`, which adds a Dockerfile and out/backup. Ship everything in out/, and give it these settings. `stet doc DEPLOY BACKUPS` has the rest.
- HOST=0.0.0.0 serves other machines, and PORT is 8080 by default. HOSTS lists the names that people call it by, separated by commas, such as notes.example.com or a router's nas.lan or nas.fritz.box. The server refuses any other, apart from an address or a local name such as localhost.
- STET_BEHIND_PROXY=https says that a proxy in front of it handles TLS. With no proxy, as on a local network, set it to `none`. Passwords and cookies then travel unencrypted.
- DATA is the folder that it saves in, which has to be on a disk that lasts. After the first start, set DATA_THERE=1, so that it won't start empty if that disk is missing. Back it up with `out/backup --from FOLDER --to NEW_FOLDER`, and never with cp.
- A release from before Start, Next and Undo won't start on data that a later one has saved. Its log says how to go back, which loses the presses.
- ADMIN_EMAIL and ADMIN_PASSWORD add an admin. Use an address that's yours, since its mail can reset the password. If no admin can sign in, a new address adds another.
- SMTP is the mail relay's HOST:PORT, and SMTP_LOGIN is user:password@HOST if it needs a login. MAIL_FROM is the sender's address, and SITE_URL is where a mail's links lead. Without them a built server starts, but nobody can create an account. To try it on your own machine, SMTP=log prints the mail.
