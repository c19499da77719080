# Agenda That Fits

This is a web app for meetings that have more to discuss than time to do it in. Colleagues add topics, each with a minimum and an ideal number of minutes. The chair puts them in order, and pins any that has to start at a fixed time for a visitor. The app shares out the minutes, and everyone sees when each topic starts and which have dropped off.

## Running it
    stet run --watch

This serves the app at http://127.0.0.1:8081, and prints any mail in the terminal. It needs no settings or data, but it does need Node 22.15 or later. The first build takes about a minute.

### An example
1. Open that address, and press **Create an account**. Enter `ann@example.com`, the name `Ann` and the password `a-long-password`, and press **Join**.
2. The terminal prints a mail, whose code is on the line after “Your code to join”. Enter that code, and press **Join** again.
3. Press **New meeting**. Call it `Planning`, choose tomorrow's date, with a start of 10:00 AM and a finish of 11:00 AM, and press **Create meeting**. You are its chair.
4. Under **Add a topic**, add these four topics. Each goes at the end of the agenda.

   | Topic | Minimum minutes | Ideal minutes |
   |-|-|-|
   | Roadmap | 15 | 25 |
   | Budget | 10 | 20 |
   | Hiring | 10 | 15 |
   | Audit | 15 | 20 |

5. Open the **⋯** menu on Audit's row, and choose **Pin to a time**. Enter 10:30 AM and the visitor `Dana`, and press **Save pin**.

The agenda now has these times:

    10:00 AM  Roadmap   18 min
    10:18 AM  Budget    12 min
    Dropped   Hiring    5 min short
    10:30 AM  Pinned for Dana
    10:30 AM  Audit     20 min
    10:50 AM  10 min free
    11:00 AM  Finish

The time from the start or a pin until the next pin or the finish is called a *stretch*, and each stretch shares out its own minutes. The first three topics need 35 minutes and have 30, so the last of them drops off. Roadmap and Budget get their minimums, and the 5 spare minutes are dealt to them in turn. If you drag Hiring below Audit, it's back, with 12 minutes from 10:48.

**Invite** gives you a link for your colleagues. An agenda can be printed or copied as text, and a topic's owner can copy it to another meeting.

### On the day
The page shows what's on and how long is left. The chair can run the meeting as it really goes, with **Start**, **Next** and **Undo**, or start a topic out of turn with **Take now** in its menu. These are called *presses*. The topic that's on keeps its minutes and may run over, while the waiting ones share the time that's left. If the meeting is over too soon, the chair can *reopen* it by giving it a later finish. NOTES.md has the exact rules.

## Limits
- Until the chair presses Start, the app goes by the clock, and doesn't know what was really discussed. A topic is *owed time* if it has dropped off, is still to come, or has been on for less than its minimum. The app refuses a change that would put such a topic wholly into the past. But part of a topic can still move into the past, and then counts as time that it has had. A new topic can land in the past too.
- The app can't tell a break from running over. If a meeting is reopened less than 15 minutes after its finish, the topic that was on is on again. Any later, it stays done.
- If Start is refused because the first topic is too long, it says what to move. But if any topic is pinned, it only names the topic and its minutes, since no one piece of advice is sure to work.
- Time zones' rules are fixed when the server is built. When a country changes its clocks, rebuild the server with newer rules, or meetings there may run an hour off with no warning. `stet doc tzdata` says how.
- A page keeps counting while it's offline, but only checks its time against the server's while it's online, every 20 seconds.
- An unsaved topic, edit or pin is kept in the browser's storage, unencrypted, even after its session has ended. Signing out erases it, so do that on a shared device.

## What's proved
The proofs cover the times that are worked out and the changes that are saved. They don't cover how the page draws them, or show that the app never stops with an error. They trust the store to keep what it's given, and the sign-in to say who is calling. Most rules about a change say what's true if it's accepted, and it's only tested that an allowed change is accepted.

**The times** (share/timetable.stet and share/agenda/)
- A topic that stays gets from its minimum to its ideal, inside the meeting's hours. It overlaps no other, and gets no minutes past a later pin. It starts at its pin, or else follows straight on.
- A topic drops off exactly when its minimum won't fit in its stretch after those ahead of it. Its “min short” is how much longer the stretch would have to be.
- Spare minutes are dealt evenly, and none is left free while a topic that stays in its stretch wants it. Every minute that's shared is given to a topic or listed as free.
- In a started meeting, those rules are about the waiting topics and the time that's left. A pin that has come counts as now, and any waiting topic ahead of it is “not reached”. No waiting topic gets a minute that has gone, or one of the topic that's on. A done topic ran from its press until the next press or the finish.

**The order** (src/agendas.stet, topics.stet and arranging.stet)
- An agenda has each of its meeting's topics once, with its own minutes and pin. Those that the chair has placed come first, in the chair's order.
- A move, and a drag's preview of it, moves just that topic. Pinning moves none, and changes no other pin. Adding, editing or removing a topic leaves the others' order and pins alone.

**The presses** (src/presses.stet, press_refusals.stet, advice.stet and reopening.stet)
- Only the chair presses, from the meeting's start until its finish, and the same press is never accepted twice.
- If Next starts a topic, that's the first waiting one which isn't ahead of a pin that has come. “Take now” makes the chosen topic the only one on, or else changes nothing. Either way the topic doesn't start before its pin, and gets from its minimum to its ideal, with nothing past a later pin or the finish.
- A started topic isn't removed or given other minutes, and a started meeting keeps its date and start. No change leaves the finish, or a waiting topic's pin, before the planned end of the topic that's on.
- The reason that's worked out for a Start or a Next with nothing to do is “No waiting topic fits” just if none has a minimum that fits before the finish. Following the advice that's worked out for a refused Start, in that minute, puts no topic in the past, and Start then starts the new first topic if it fits.
- Once a meeting has been over for 15 minutes, reopening it leaves what each topic took as it was.

**Every change,** even one that's programmed later (src/rules.stet and skipping.stet)
- Only its owner adds or edits a topic, and only they or the chair remove it. Only the chair changes the order or the hours, or pins or unpins a topic.
- Only the chair hands over, deletes the meeting, or adds or removes someone else. The chair isn't handed to a disabled account. Someone only gets into a meeting by setting it up, by being added, or with its current link.
- Once a meeting is over, its agenda doesn't change, unless the chair deletes or reopens it.
- From the start of a meeting that nobody has started, no change but a press puts a topic that's owed time wholly into the past. Nor does reopening any meeting give a dropped topic a time that's wholly in the past. The check for these objects to no other change.

**Who can look** (src/main.stet, access.stet and agendas.stet)
- Only the people in a meeting can read it and its topics, except that its current link opens the invitation. An agenda has that link only when it's sent to the chair.
- That guards against a slip in later code, but not against code that's written to cheat. Nor would it stop later code from showing outsiders who is in a meeting, or showing the link to someone who is in it.

## What's only checked or tested
Every save is checked for these rules, which aren't proved. Pins are in order and inside the hours, and the chair is in the meeting. Removing someone replaces the link. A started topic keeps its pin and its place, and a deleted meeting leaves nothing behind.

The rest is only tested, much of it against plain models on generated meetings:
- Tests cover working out when a meeting starts and ends, from its date, clock times and zone, and that a page follows the server's clock.
- They check that a new topic comes last, that new hours leave the order and pins alone, that an edit or a pin saves what was sent, and that the lists have each of someone's meetings in order.
- They check that a press records the right minute and gives its topic just its share, that Next does start a topic that's due, and that Undo brings back the one that was on. They also check that neither Next nor Undo moves a topic, and that a double click counts once.
- They check what each refusal says, when Start gives advice, and that nothing else refuses a chair who follows it.
- They read back what the page shows and offers, and what becomes of unsaved typing.
- They check that a link shows no topics, keeps its code out of the address that a server is asked for, and is never called dead while it works. They also check that an outsider can't tell what's on an agenda.
- They try stale screens, races, lost replies and crashes, and they follow the example above.

## Working on it
    stet test      # checks the code and runs its tests
    stet prove     # proves its claims
    stet accept    # records the stored types, after they change

Some tests need Chromium, and `stet test --scripts` needs Python 3.

The server is in src/, the page is in site/, and both use share/ to work out the times. AGENTS.md says where to start reading, and package.stet limits what the app can access.

The page uses Stet's look, sortable, data_table, dialog, menus, toasts, tooltips, MultiSelect, avatar and icons. The agenda isn't a data_table, since its order is the chair's and sortable can't drag a table's rows. The staff's list of accounts is the starter's own. There are no tabs, since a topic's form is meant to be beside the agenda. The timeline is drawn by hand, since there's no part for charts.

## Accounts
Anyone can create an account, with a code that's mailed to their address, unless share/joining.stet says otherwise. Forgotten passwords go by mail too. Staff can invite people to the app and disable them. Admins give roles, and can demote or disable each other.

## Putting it online
Stet's pages are experimental, and `stet doc KNOWN.pages` lists their known bugs.

For a hosting service, run `stet release --verify --target x86_64-linux-gnu` and then `stet deploy docker`, which adds a Dockerfile and out/backup. Ship everything in out/, and give it these settings. `stet doc DEPLOY BACKUPS` has the rest.
- HOST=0.0.0.0 serves other machines, and PORT is 8080 by default. HOSTS lists the names that people call it by, separated by commas, such as notes.example.com or a router's nas.lan or nas.fritz.box. The server refuses any other, apart from an address or a local name such as localhost.
- STET_BEHIND_PROXY=https says that a proxy in front of it handles TLS. With no proxy, as on a local network, set it to `none`. Passwords and cookies then travel unencrypted.
- DATA is the folder that it saves in, which has to be on a disk that lasts. After the first start, set DATA_THERE=1, so that it won't start empty if that disk is missing. Back it up with `out/backup --from FOLDER --to NEW_FOLDER`, and never with cp.
- A release from before Start, Next and Undo won't start on data that a later one has saved. Its log says how to go back, which loses the presses.
- ADMIN_EMAIL and ADMIN_PASSWORD add an admin. Use an address that's yours, since its mail can reset the password. If no admin can sign in, a new address adds another.
- SMTP is the mail relay's HOST:PORT, and SMTP_LOGIN is user:password@HOST if it needs a login. MAIL_FROM is the sender's address, and SITE_URL is where a mail's links lead. Without them a built server starts, but nobody can create an account. To try it on your own machine, SMTP=log prints the mail.
