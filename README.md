# Agenda That Fits

A meeting agenda that shares out its own minutes. Colleagues add topics, each with a minimum and an ideal. The chair drags them into order, sets the finish, and pins those that have to start at a fixed time for a visitor. Everyone sees the start times, and what has dropped off, as they change.

Whoever sets up a meeting chairs it, and invites the others by a link. A topic's form says what it would get before it's saved. During the meeting the page shows what's on and how long is left. An agenda can be printed or copied as text, and a topic's owner can copy it to another meeting. NOTES.md has the rules.

The chair can run the meeting as it really goes, with Start, Next and Undo beside the banner. The topic that's on keeps its minutes, and may run over. The waiting ones share the time that's left, so they shrink, drop and come back, and a done one shows what it really took. “Take now”, in a topic's menu, starts it out of turn in one press, unless a pin or a lack of time is in the way. What has started can't be rearranged. Presses and pages both go by the server's clock, so a device with the wrong time shows the same as the others. A page keeps counting while it's offline, and checks its time every 20 seconds while it's online.

The finish ends the topic that's on. The app can't tell a break from running over, so it goes by when the chair reopens the meeting with a later finish. Less than 15 minutes after the finish, that topic is on again. Any later, it stays done, as if one press had ended it at the old finish and started nothing. Undo takes that back like any other press.

While a meeting is on and nobody has started it, a change is refused if it would put a topic that's owed time wholly into the past. A topic is owed time if it has dropped off, is still to come, or has been on for less than its minimum. The app then goes by the clock, and doesn't know what was really discussed. So a change can still move part of a topic into the past, and that part then counts as time that it has had. A new topic can land in the past too. Reopening such a meeting is refused if it would put a dropped topic wholly into the past. A later start makes room, or a later date if a topic is pinned.

If Start is refused because the first topic is too long for the time that's left, it says what to move so that a shorter one can start. If any topic is pinned, it only names the topic and its minutes, since no one piece of advice is sure to work.

    stet run --watch    # serves it at http://127.0.0.1:8081, and prints the code for creating an account
    stet test           # checks the code and runs its tests
    stet prove          # proves its claims
    stet accept         # records the stored types, after they change

It needs no settings or data to start. The tests and `--watch` need Node 22.15 or later. Some tests need Chromium, and `stet test --scripts` needs Python 3.

## What's proved
The proofs cover the times that are worked out and the changes that are saved. They don't cover how the page draws them, or show that the app never stops with an error. They trust the store to keep what it's given, and the sign-in to say who is calling.

Two gaps are shared by several rules. Working out when a meeting starts and ends, from its date, clock times and zone, is only tested. And most rules about a change say what's true if it's accepted. That an allowed change is accepted is only tested.

**The times** (share/timetable.stet). A stretch is the time from the start or a pin until the next pin or the finish. Once a meeting has been started, these rules are about the waiting topics and the time that's left, and a pin that has come counts as now.
- A topic that stays gets from its minimum to its ideal, inside the meeting's hours, and overlaps no other. It gets no minutes past a later pin, even if the pinned topic has dropped off.
- If it's pinned, it starts exactly at its pin. Otherwise it follows straight on from the topic ahead, or opens the meeting.
- A topic drops off exactly when its minimum won't fit in its stretch after the minimums ahead of it. So the last ones drop first.
- No minute of a stretch is left free while a topic that stays in it is short of its ideal.
- Spare minutes are dealt evenly. A topic that's short of its ideal has at least as many as any later one in its stretch, and at most one fewer than any earlier one.
- A dropped topic's “min short” is exactly how much longer its stretch would have to be.

**The order** (src/agendas.stet, topics.stet and arranging.stet):
- An agenda has its meeting's hours and presses, and each of its topics once, with that topic's own words, minutes and pin. The topics that the chair has placed come first, in the chair's order.
- Whatever anyone but the chair does, the topics that remain keep their order and their pins. That's also so when the chair adds, edits or removes a topic.
- A move puts its topic where it was sent, and leaves the rest in order, with every pin as it was. So does the preview of a drag.
- Pinning moves no topic in the order, and changes no other pin.
- A page of meetings has at most 12 coming ones, or 500 past ones.

**The figures that the page is given** (share/agenda.stet). “Now” here is whatever time the page has. That it's the server's is only tested.
- There's a line for each topic, in order, whose times keep the rules above.
- In a started meeting, the waiting topics share the time that's left, apart from any that are ahead of a pin which has come. None is given a minute that has gone, or one that belongs to the topic that's on.
- The topic that's on has the minutes that its press gave it. A done one ran from its press until the next press or the finish. Any other topic that has no part in the sharing is “not reached”, as is every unstarted one once that meeting is over.
- No waiting topic is due before its own pin.
- Each minute that's shared is either given to a topic or listed as free, and the total of free minutes matches that list.
- The list of dropped topics has exactly those that dropped off or weren't reached.

**The presses** (src/presses.stet, meetings.stet, main.stet and state.stet):
- Only the chair presses, from the meeting's start until its finish. Only Next, “Take now” and reopening after a break record a press, and only Undo takes one back, one at a time. Start is the first Next.
- A press says how many came before it, and is refused if that's out of date. So the same press is never accepted twice. That a double click sends only one is only tested.
- If Next starts a topic, that's the first waiting one which isn't ahead of a pin that has come.
- The reason that's worked out for a Start or a Next with nothing to do is “No waiting topic fits” just if none has a minimum that fits before the finish. That the chair is given it, and the topic and minutes in any other reason, are only tested.
- If advice is worked out for a refused Start, following it in that minute puts no topic in the past, and Start then puts the new first topic on if its minimum fits before the finish.
- “Take now” only works in a started meeting, on a topic that hasn't been started. That topic is then the only one on, just behind the last started one. The others keep their order, and no pin changes. If it's refused, nothing changes.
- A topic that a press starts never starts before its own pin. It's given from its minimum to its ideal, and nothing past a later pin or the finish. That it gets its exact share is only tested.
- Once a meeting has been over for 15 minutes, reopening it leaves what each topic took as it was. If one was on at the finish, a single press ends it then, and starts nothing. Any other change of hours leaves the presses as they were.
- A started topic can't be given another minimum or ideal, or be removed unless its meeting is deleted. A started meeting keeps its date and start time.
- No change leaves the finish, or a waiting topic's pin, before the planned end of the topic that's on.

**Who changes what,** for every kind of change, even one that's programmed later (src/state.stet):
- Only its owner adds or edits a topic, and only they or the chair remove it. They have to be in the meeting.
- Only the chair changes the order, the pins or the hours. But an owner can remove their own pinned topic, and its pin goes with it.
- Only the chair hands over, deletes the meeting, or adds or removes someone else. The chair isn't handed to an account that's disabled at the time.
- Someone only gets into a meeting by setting it up, by being added by its chair, or with its current link. That link always lets them in, even once the meeting is over.
- Once a meeting is over, its topics, order, pins, presses, hours and zone don't change, unless the chair deletes it or gives it a finish that's still to come.

**Changes in mid-meeting, and reopening,** while nobody has started it, also for every kind of change (src/state.stet and skipping.stet):
- From a meeting's start, no change but a press puts a topic that's owed time wholly into the past.
- Reopening a meeting never gives a dropped topic a time that's wholly in the past. That's so for a started meeting too.
- So after a change, a topic that was still to come has at least a minute ahead of it, or else has dropped off or been removed. That may be less than its minimum.
- The check for this objects to no other change, and picks out the first such topic in the new order.

**Who can look** (src/main.stet, access.stet and agendas.stet):
- Only the people in a meeting can read it and its topics, except that its current link opens the invitation. That the invitation shows no topics is only tested.
- An agenda has the link only when it's sent to the chair.

These two guard against a slip in later code, but not against code that's written to cheat. Nor would they stop later code from showing outsiders who is in a meeting, or from showing the link to someone who is in it.

## What's only checked or tested
These are checked on every save: that pins are in order and inside the hours, that the chair is in the meeting, that removing someone replaces the link, that a started topic keeps its pin and its place with nothing moved ahead of it, and that a deleted meeting leaves nothing behind.

These are only tested:
- That a new topic comes last, which rests on its id sorting after the earlier ones. That saving a meeting's hours leaves its order and pins alone, and that an edit or a pin saves what was sent. Generated changes are compared with a plain list for these.
- That the lists have each of someone's meetings, in order, on one of their pages. Whose name is beside each topic.
- Who is offered “Take now” and when, and what each refusal says.
- When a refused Start gives advice, how it's worded, and that nothing else refuses a chair who follows it. Its words are followed on generated meetings.
- That the refusal of a change in mid-meeting, or of a reopening, shows on the page and keeps what was typed, and that such a drag isn't previewed. Which changes are refused, and the times after the others, are compared with a plain model on generated meetings.
- That a press records the right minute, that Next does start a topic that's due, that Next and “Take now” give a topic just its share, that Undo brings back the topic that was on, and that neither Next nor Undo moves a topic. Generated presses and changes are compared with a plain model, for what's accepted, for why Next is refused, and for every topic's times.
- That a page follows the server's clock, on a device that's fast or slow, is offline, gets slow replies or has its clock changed. The compiler checks that only site/src/server_time.stet reads the device's.
- Turning clock times into minutes and back, for every minute of the day.
- That the page draws the figures that it's given. Its rows and free minutes are compared with a plain model on generated agendas. The timeline, the now/next banner, a form's forecast and the copied text are read back on fixed ones, and so is all that a started meeting shows.
- That a link shows no topics, and that an outsider can't tell what's on an agenda from any reply.
- That a link's code stays out of the address that a server is asked for, and that a replaced link stops working.
- That a good link is never said to have stopped working, however slowly the page's script or the next screen comes. The compiler checks that no screen calls `router.fragment`, which forgets a link's code as soon as someone starts to leave.
- That typing can still be read when its form goes away, is back after a session has ended by itself, is erased by signing out, and is shown to nobody else. The compiler checks that the page only signs out through site/src/signing_out.stet.
- Stale screens, races, lost replies and crashes.

## Finding your way
- share/ works out the times. The server and the page both use it.
- src/ is the server. Start at state.stet, which has the data and its rules, and access.stet, which says who may do what.
- site/ is the page, which starts in site/src/app.stet.
- package.stet limits what the server and the page can access.

The page uses Stet's look, sortable, data_table, dialog, menus, toasts, tooltips, MultiSelect, avatar and icons. The agenda isn't a data_table, since its order is the chair's and sortable can't drag a table's rows. The staff's list of accounts is the starter's own. There are no tabs, since a topic's form is meant to be beside the agenda. The timeline is drawn by hand, since there's no part for charts.

## Accounts
Anyone can create an account, with a code that's mailed to their address, unless share/joining.stet says otherwise. Forgotten passwords go by mail too. Staff can invite people to the app and disable them. Admins give roles, and can demote or disable each other.

An unsaved topic, edit or pin stays on the device if a session expires or the password is changed elsewhere, and is back at that account's next sign-in. The app shows it to nobody else, but it's in the browser's storage, unencrypted. Signing out erases it, so do that on a shared device.

## Putting it online
Stet's pages are experimental, and `stet doc KNOWN.pages` lists their known bugs.

For a hosting service, run `stet release --verify --target x86_64-linux-gnu` and then `stet deploy docker`, which adds a Dockerfile and out/backup. Ship everything in out/, and give it these settings. `stet doc DEPLOY BACKUPS` has the rest.
- HOST=0.0.0.0 serves other machines, and PORT is 8080 by default. HOSTS lists the names that people call it by, separated by commas, such as notes.example.com or a router's nas.lan or nas.fritz.box. The server refuses any other, apart from an address or a local name such as localhost.
- STET_BEHIND_PROXY=https says that a proxy in front of it handles TLS. With no proxy, as on a local network, set it to `none`. Passwords and cookies then travel unencrypted.
- DATA is the folder that it saves in, which has to be on a disk that lasts. After the first start, set DATA_THERE=1, so that it won't start empty if that disk is missing. Back it up with `out/backup --from FOLDER --to NEW_FOLDER`, and never with cp.
- A release from before Start, Next and Undo won't start on data that a later one has saved. Its log says how to go back, which loses the presses.
- ADMIN_EMAIL and ADMIN_PASSWORD add an admin. Use an address that's yours, since its mail can reset the password. If no admin can sign in, a new address adds another.
- SMTP is the mail relay's HOST:PORT, and SMTP_LOGIN is user:password@HOST if it needs a login. MAIL_FROM is the sender's address, and SITE_URL is where a mail's links lead. Without them a built server starts, but nobody can create an account. To try it on your own machine, SMTP=log prints the mail.
