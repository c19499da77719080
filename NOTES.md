# Notes

## Open questions
The brief leaves these open. Each says what the app does today.

1. **May a short topic take the place of a long one that dropped off ahead of it?** No. A stretch drops its last topics first, so everything behind a dropped topic in that stretch drops too, even if minutes are left free. The chair can move the short one up.
2. **What if a pinned topic's own minimum doesn't fit before the next pin or the finish?** It drops off, with the rest of its stretch, since no topic gets less than its minimum. Its pin still ends the stretch before it. So an owner who raises their minimum can cost a visitor their slot, and one who removes their topic removes the chair's pin.
3. **Who gets the odd spare minute?** They're dealt from the top of the stretch, so the earlier topic does.
4. **Who is the chair, and who are the colleagues?** Whoever sets up a meeting chairs it. Its colleagues are those who open its invitation link, or whom the chair adds.
5. **May the chair remove someone's topic?** Yes, but never edit it.
6. **What if something changes while the meeting is on?** The whole agenda is worked out again, including the topics that have had their turn. The app doesn't record how long they really took. So if a 20-minute topic is removed once it's done, the next can move wholly into the past, and never be shown as on or as dropped. The alternative is to fix the times of topics that have started.
7. **Who takes over if the chair's account is disabled?** Nobody, since only the chair changes the order. The others can still edit their topics, or copy them to a new meeting.
8. **Should someone have to accept being added to a meeting, or being made its chair?** They don't today. So a colleague can fill their list with meetings, which they leave one at a time. A colleague can also hand one over and send out its link, which then says that the new chair invites the reader.
9. **How does a chair tell two people with one name apart?** They can't, since names are self-chosen and addresses are hidden. A colleague could bring in a namesake for the chair to add by mistake. The alternative is to show chairs the addresses.
10. **Should a link stop working by itself?** It doesn't, even once the meeting is over or the chair has changed. Someone who leaves just before they're removed can still come back by it, until the chair presses Replace link.
11. **Should one account have a quota?** It has none. One person can take all of an agenda's 100 places, or set up meetings until the server slows and its memory is full. A quota would do little while anyone can create accounts.

## Rules that always hold
### Sharing out the time
- No topic gets less than its minimum or more than its ideal.
- A stretch that can't fit drops its last topics first, and no more of them than it has to.
- Spare minutes are dealt one at a time, in the agenda's order, to the topics that are short of their ideal. A minute is only left free if no topic that fits in its stretch wants it.
- A pinned topic starts exactly at its time, or else drops off.
- Topics never overlap, and none runs outside the meeting's hours.
- Pins are inside the meeting's hours, and their times go up along the agenda.

### Who may do what
- A visitor who isn't signed in sees nothing. Anyone who is signed in may set up a meeting.
- Only the people in a meeting see it or add topics to it. Staff and admins look after accounts, and see no more of a meeting than anyone else.
- Nobody adds a topic in someone else's name.
- Only a topic's owner changes its minutes or its words.
- Only its owner or the chair removes a topic.
- Only the chair changes the order, the pins or the meeting's hours, hands over the chair, or deletes the meeting.
- Nobody gets into a meeting without its current link, unless the chair adds them. Only the chair removes someone else, and that replaces the link.
- The chair is always in the meeting, and never hands over to a disabled account.
- Once a meeting is over, its topics, order and pins stay as they were, unless the chair deletes it or reopens it with a finish that's still to come.

## Other rules
- A new topic goes at the end of the agenda.
- A meeting starts and finishes on one day, in the time zone of the device that set it up. Its times are always shown in that zone, and someone elsewhere is also told when it starts for them.
- Hours are refused if they're already over, if the clocks change during them, or if they'd leave a pin outside the meeting.
- A pin or a move that would put two pins out of order is refused. Pinning never moves a topic.
- Removing a pinned topic removes its pin, even if its owner does that.
- If a topic's words, minutes or pin have changed since someone saw them, removing it or deleting its meeting is stopped once, so that they can look.
- An agenda holds 100 topics, of 1 to 1,440 minutes each. A title, a place or a visitor's name has up to 100 characters, and a note up to 500.
- What's typed for a topic or a pin stays on the device until it's saved, canceled or discarded, or the person signs out. If its form goes, as when the meeting ends, it's shown there to copy.
- Coming meetings are listed 12 to a page, and past ones 500. The table of past meetings searches and sorts one page at a time.
- Only the chair sees the invitation link. Before someone joins, it shows them the meeting's title, time and chair.
- The chair can add by name only those who are in another meeting with them. There's no directory of accounts.
- Someone who leaves by themselves can come back by the link.
- The topics of someone who leaves or is removed stay until the chair removes them.
- The chair has to hand over before leaving.
- Copying a topic to another meeting leaves the original where it is, and doesn't copy its pin.
