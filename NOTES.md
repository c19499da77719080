# Notes

## Rules that always hold
### Sharing out the time
- No topic is given less than its minimum or more than its ideal. What a done topic really took may be anything, even 0.
- A stretch that can't fit drops its last topics first, and no more of them than it has to. So everything behind a dropped topic in its stretch drops too, however short, even if minutes are left free.
- Spare minutes are dealt one at a time, in the agenda's order, to the topics that are short of their ideal. A minute is only left free if no topic that stays in its stretch wants it.
- A pinned topic never starts early, and is only late in a started meeting. If its minimum doesn't fit, even because its owner raised that, it drops off, and its pin still ends the stretch before.
- Topics never overlap, run outside the meeting's hours, or get minutes past a later pin.
- Pins are inside the meeting's hours, and their times go up along the agenda. A pin, a move or new hours that would break this are refused, and pinning never moves a topic.

### If nobody has started a meeting
- From its start on, no change but a press puts a topic that's owed time wholly into the past, and nor does reopening. One that would end at this very moment counts as past. A change may still drop such a topic.
- A topic is owed time if it has dropped off, or if its start before the change, plus its minimum after it, is still to come. The topic that's being added or removed isn't.

### The presses
- Only the chair's presses record a time or take one back. Apart from reopening after a break, they're made from the meeting's start until its finish. They go by the server's clock, rounded down to the minute.
- Next ends the topic that's on, if any, shares out the time from now, and starts the first waiting topic that fits, unless its pin is still to come. Start is the first Next. A press with nothing to end or start is refused.
- If a refused Start says what to move, the chair can do that within the same minute, and Start then works, so long as the shorter topic's minimum fits before the finish.
- In a started meeting, "Take now" moves any unstarted topic to just behind the last started one, and starts it as Next would. The others keep their order. Either that topic is then on, or nothing has changed.
- "Take now" never gets past a pin, even if its visitor is late. It's refused, naming the topic to unpin, if the topic's own pin is still to come or is earlier than a started topic's, or if another waiting topic's pin has come.
- Undo takes back the latest press that still stands, and moves no topic. Undoing Start leaves the meeting unstarted.
- One press never moves on twice, and a double click counts as one. A press that arrives again, or from a screen that missed another, is refused with a notice, even if the one that it missed was undone.

### Once a meeting has been started
- The topic that's on keeps the minutes that it was given, and stays on until a press or the finish ends it. Nothing, not even Undo, leaves the finish or a waiting topic's pin before its planned end.
- The topics behind the last started one are waiting. They share the time from now, or from the planned end of the one that's on if that's later.
- Once a waiting topic's pin has come, its stretch opens now. An unstarted topic is "not reached" if it's ahead of such a pin or of a started topic, or if the meeting is over.
- A started topic, on or done, isn't removed, moved, pinned, unpinned or given other minutes, though its words may change. Nothing moves to any place ahead of it, even after Undo. So a topic that wasn't reached can only move behind the last started one, and it keeps any pin.
- The meeting's date and start are fixed, so it can only be reopened on its own day.

### Once a meeting is over
- Its topics, order, pins, hours and presses stay as they were, unless the chair deletes it, or reopens it with a finish that's still to come. Reopening doesn't let them unpin.
- If it's reopened less than 15 minutes after the finish, the topic that was on is on again. Any later, one press ends that topic at the old finish and starts nothing, and Undo takes that back like any other. Otherwise reopening never changes what a topic took.

### Who sees and does what
- Everyone sees the same times and the same topic on, whatever their device's clock says. A page that has loaded follows the server's clock to within 10 seconds.
- Anyone who is signed in may set up a meeting, and chairs it. Only the people in it see it or add topics to it. Staff and admins see no more of it than anyone else, and someone who isn't signed in sees nothing.
- Nobody adds a topic in someone else's name, and only its owner changes its minutes or words. Only they or the chair remove it, and its pin goes with it.
- Only the chair changes the order, the pins or the hours, hands over the chair, or deletes the meeting.
- Nobody gets into a meeting without its current link, unless the chair adds them. Only the chair sees the link or removes someone else, and removing someone replaces the link.
- Nobody is told that a link no longer works while it does.
- The chair is always in the meeting, so has to hand over before leaving, and never hands over to a disabled account.
- Nobody is shown someone else's unsaved typing, and signing out erases someone's own from the device.

## Other rules
### Meetings and topics
- A meeting starts and finishes on one day, in the time zone of the device that set it up. Its times are shown in that zone, and someone elsewhere is also told when it starts for them. Hours are refused if they're already over, or if the clocks change during them.
- An agenda holds 100 topics, of 1 to 1,440 minutes each. A title, a place or a visitor's name has up to 100 characters, and a note up to 500. An account has no quota, so one person can fill an agenda, or set up any number of meetings.
- If a topic's words, minutes or pin have changed since someone saw them, removing it or deleting its meeting is stopped once, so that they can look.
- Copying a topic to another meeting leaves the original where it is, and doesn't copy its pin.
- Coming meetings are listed 12 to a page, and past ones 500. The table of past meetings searches and sorts one page at a time.

### Refusals
- A change that would put topics in the past is refused where it was made, naming the first of them in the new order, unless something else is wrong with it too. What was typed stays. For a reopening, the refusal adds that a later start would make room, on a later date if a topic is pinned.
- Start or Next only says that no waiting topic fits if none has a minimum that fits before the finish. Otherwise, unless it's just too early for a pin, it names the first waiting topic that isn't ahead of a pin which has come, with the minutes that it needs and those that its stretch has.
- That refusal says to move a shorter topic ahead. Next says to unpin the long one first if it's pinned. Start, if it gives advice, says to move the meeting's start to now first if that's before the present minute.
- "Take now" is offered even where it would be refused, and then says why. Besides a pin, the reason may be that the topic's minimum doesn't fit before the next pin or the finish.

### What the page shows
- A topic's form forecasts the times that it would give, even if saving it would be refused for putting a topic in the past.
- In a started meeting, only minutes that are still to come count as free. Topics that weren't reached count as dropped off, in the list of past meetings too. A topic is only shown as late while it's waiting, and one whose minutes have just run out has "0 min left".
- If a device's clock is changed, its page is right again within a minute of being online. A started meeting's time is never taken to be before its latest press, on a page or on the server.

### Unsaved typing
- What's typed for a topic or a pin stays on the device until it's saved, canceled or discarded, or the person signs out there, or hasn't opened it for six months. If its form goes, as when the meeting ends, it's shown there to copy.
- If a session expires or a password is changed elsewhere, that typing is back at the account's next sign-in, even if others have used the device. "Sign in with it", after a password is set from a mailed link, signs out whoever is signed in there, and so erases theirs.

### People and links
- Before someone joins, a link shows them the meeting's title, time and present chair. It never stops working by itself, even once the meeting is over or the chair has changed.
- An invitation stays on the screen until the next screen has come. Once someone has joined, its button says "Open the agenda". A replaced link's refusal isn't shown to someone who has since opened another link to the meeting in that tab.
- The chair can add by name only those who are in another meeting with them. Names are self-chosen and addresses are hidden, so two people with one name look alike. Nobody has to accept being added, or being made chair.
- Someone who leaves can come back by the link until it's replaced, even if they left just before the chair could remove them. The topics of someone who leaves or is removed stay until the chair removes them.
- Nobody takes over if the chair's account is disabled. The others can still edit their topics, or copy them to a new meeting.
