# Notes

## Open questions
None.

## Rules that always hold
### Sharing out the time
- No topic is given less than its minimum or more than its ideal. What a done topic really took may be anything, even 0.
- A stretch that can't fit drops its last topics first, and no more of them than it has to.
- Spare minutes are dealt one at a time, in the agenda's order, to the topics that are short of their ideal, so the earlier topic gets the odd one. A minute is only left free if no topic that fits in its stretch wants it.
- A pinned topic never starts early. It starts exactly at its time or else drops off, except that in a started meeting it may be late.
- Topics never overlap, and none runs outside the meeting's hours. None is given minutes past a later pin.
- Pins are inside the meeting's hours, and their times go up along the agenda.

### Once a meeting's time has come, if nobody has started it
- From its start until its finish, no change but a press puts a topic that's owed time wholly into the past, whoever makes it. One that would end at this very moment counts as past.
- Nor does reopening the meeting put a dropped topic wholly into the past.
- Reopening doesn't let the chair unpin. If a pin would hold a dropped topic in the past, the refusal sends them to a later date.
- A topic is owed time if it has dropped off, or if its start before the change, plus its minimum after it, is still to come. The topic that's being added or removed isn't.
- A change that's accepted gives the same times as it would before the meeting. It may drop a topic.

### The presses
- Only the chair's presses record a time or take one back, from the meeting's start until its finish. They go by the server's clock, rounded down to the minute. Reopening after a break counts as a press too.
- Next ends the topic that's on, if any, shares out the time from now, and starts the first waiting topic that fits, unless its pin is still to come. Start is the first Next. A press with nothing to end or start is refused.
- If a refused Start says what to move, the chair can do that within the same minute, and Start then works. The shorter topic has to be one whose minimum fits before the finish.
- "Take now" is a press too, in a started meeting, for any topic that hasn't been started. It ends the topic that's on, if any, moves the chosen one to just behind the last started topic, and starts it with its share as the first in line. The other topics keep their order.
- "Take now" doesn't get past a pin, even if its visitor is late. It's refused, and names the topic to unpin first.
- After "Take now", either the chosen topic is on or nothing has changed.
- Undo takes back the latest press that still stands, and moves no topic. Undoing Start leaves the meeting unstarted.
- One press never moves on twice. One that arrives again, or comes from a screen that missed another press, changes nothing.

### Once a meeting has been started
- The topic that's on keeps the minutes that it was given, and stays on until a press or the finish ends it.
- Reopening less than 15 minutes after the finish puts that topic on again. Reopening any later leaves it done, as if one press had ended it at the old finish and started nothing. Undo takes that back like any other press.
- Reopening never changes what a topic took, unless it's put on again.
- The topics behind the last started one are waiting. They share the time from now, or from the planned end of the one that's on if that's later. So none is given a minute that has gone, or one that belongs to the topic that's on.
- Once a waiting topic's pin has come, its stretch opens now. An unstarted topic is "not reached" if it's ahead of such a pin or of a started topic, or if the meeting is over.
- A started topic, on or done, isn't removed, moved, pinned, unpinned or given other minutes, and nothing moves ahead of it, even after Undo. Its words may change.
- A topic that wasn't reached can only be moved behind the last started topic, and not to another place that's still ahead of one.
- Such a topic keeps its pin when it's moved. Pins stay in order, so the chair has to unpin it before it can go behind a later pin, even a started topic's.
- The meeting's date and start are fixed.
- Nothing, not even Undo, leaves the finish or a waiting topic's pin before the planned end of the topic that's on.

### The time
- Everyone sees the same times and the same topic on, whatever their device's clock says. Once a page has loaded, it follows the server's clock to within 10 seconds.

### Who may do what
- A visitor who isn't signed in sees nothing. Anyone who is signed in may set up a meeting.
- Only the people in a meeting see it or add topics to it. Staff and admins look after accounts, and see no more of a meeting than anyone else.
- Nobody is shown someone else's unsaved typing, and signing out erases someone's own from the device.
- Nobody adds a topic in someone else's name.
- Only a topic's owner changes its minutes or its words.
- Only its owner or the chair removes a topic.
- Only the chair changes the order, the pins or the meeting's hours, hands over the chair, or deletes the meeting.
- Nobody gets into a meeting without its current link, unless the chair adds them. Only the chair removes someone else, and that replaces the link.
- Nobody is told that a link no longer works while it does.
- The chair is always in the meeting, and never hands over to a disabled account.
- Once a meeting is over, its topics, order, pins and recorded times stay as they were, unless the chair deletes it or reopens it with a finish that's still to come.

## Other rules
- A new topic goes at the end of the agenda.
- A short topic never takes the place of a long one that dropped off ahead of it. Everything behind a dropped topic in its stretch drops too, even if minutes are left free. The chair can move the short one up.
- A pinned topic whose minimum doesn't fit before the next pin or the finish drops off, with the rest of its stretch. Its pin still ends the stretch before it. So an owner who raises their minimum can cost a visitor their slot.
- A meeting starts and finishes on one day, in the time zone of the device that set it up. Its times are always shown in that zone, and someone elsewhere is also told when it starts for them.
- Hours are refused if they're already over, if the clocks change during them, or if they'd leave a pin outside the meeting.
- A pin or a move that would put two pins out of order is refused. Pinning never moves a topic.
- A change that would put topics in the past is refused where it was made, with the name of the first of them in the new order. What was typed stays. If something else is wrong with the change too, such as hours that are already over, the refusal says that instead.
- A reopening that's refused for that says that a later start would make room. If a topic is pinned, it adds that this takes a later date.
- A press that's out of date is refused with a notice, even if the presses that it missed were undone. A double click counts as one press.
- Start or Next only says that no waiting topic fits if none behind the last started one has a minimum that fits before the finish. If one has, and it isn't just too early for a pin, the refusal names the first topic in line, with the minutes that it needs and those that its stretch has. Next then says to move a shorter one ahead, after unpinning it if it's pinned.
- Start says to move a shorter one ahead too, but to move the meeting's start to now first if that's before the present minute. If any topic is pinned, it gives no advice.
- "Take now" is offered even where it would be refused, and then says why. It's refused if the topic's own pin is still to come or is earlier than a started topic's, if another waiting topic's pin has come, or if its minimum doesn't fit before the next pin or the finish.
- A page keeps counting while it's offline. If its device's clock is changed, it's right again within a minute of being online.
- A started meeting's time is never taken to be before its latest press, on a page or on the server.
- In a started meeting, only minutes that are still to come count as free. Topics that weren't reached count as dropped off, in the list of past meetings too.
- A topic is shown as late only while it's waiting. One whose minutes have just run out has "0 min left".
- A started meeting can only be reopened on its own day, since its date is fixed.
- A topic's form forecasts the times that it would give, even if saving it would be refused for putting a topic in the past.
- Removing a pinned topic removes its pin, even if its owner does that.
- If a topic's words, minutes or pin have changed since someone saw them, removing it or deleting its meeting is stopped once, so that they can look.
- An agenda holds 100 topics, of 1 to 1,440 minutes each. A title, a place or a visitor's name has up to 100 characters, and a note up to 500.
- What's typed for a topic or a pin stays on the device until it's saved, canceled or discarded, or the person signs out there, or hasn't opened it for six months. If its form goes, as when the meeting ends, it's shown there to copy.
- If a session expires or a password is changed elsewhere, that typing is back at the same account's next sign-in, even if others have used the device. Until then it's in the browser's storage, unencrypted.
- "Sign in with it", after a password is set from a mailed link, signs out whoever is signed in there, and so erases their typing.
- Coming meetings are listed 12 to a page, and past ones 500. The table of past meetings searches and sorts one page at a time.
- An account has no quota. One person can take all of an agenda's places, or set up any number of meetings.
- Whoever sets up a meeting chairs it. Its colleagues are those who open its invitation link, or whom the chair adds.
- Nobody has to accept being added to a meeting, or being made its chair. A link names whoever chairs the meeting now, even if an earlier chair sent it.
- Only the chair sees the invitation link. Before someone joins, it shows them the meeting's title, time and chair.
- An invitation stays on the screen until the next screen has come. Once someone has joined, its button says "Open the agenda".
- If "Join the meeting" is refused because its link was replaced, that isn't shown to someone who has since opened another link to the meeting in that tab.
- A link never stops working by itself, even once the meeting is over or the chair has changed.
- The chair can add by name only those who are in another meeting with them. There's no directory of accounts.
- Names are self-chosen and addresses are hidden, so a chair can't tell two people with one name apart.
- Someone who leaves by themselves can come back by the link until it's replaced, even if they left just before the chair could remove them.
- The topics of someone who leaves or is removed stay until the chair removes them.
- The chair has to hand over before leaving.
- Nobody takes over if the chair's account is disabled. The others can still edit their topics, or copy them to a new meeting.
- Copying a topic to another meeting leaves the original where it is, and doesn't copy its pin.
