# Notes

## Open questions
The brief leaves these open. Each says what the app does today.

1. **May a short topic take the place of a long one that dropped off ahead of it?** No. A stretch drops its last topics first, so everything behind a dropped topic in that stretch drops too, even if minutes are left free. The chair can move the short one up.
2. **What if a pinned topic's own minimum doesn't fit before the next pin or the finish?** It drops off, with the rest of its stretch, since no topic gets less than its minimum. Its pin still ends the stretch before it.
3. **Who gets the odd spare minute?** They're dealt from the top of the stretch, so the earlier topic does.
4. **Who is the chair, and who are the colleagues?** Whoever sets up a meeting chairs it. Its colleagues are those who open its invitation link, or whom the chair adds.
5. **May the chair remove someone's topic?** Yes, but never edit it.

## Rules that always hold
### Sharing out the time
- No topic gets less than its minimum or more than its ideal.
- A stretch that can't fit drops its last topics first, and no more of them than it has to.
- Spare minutes are dealt one at a time, in the agenda's order, to the topics that are short of their ideal. A minute is only left free if no topic that fits in its stretch wants it.
- A pinned topic starts exactly at its time, or else drops off.
- Topics never overlap, and none runs outside the meeting's hours.
- Pins are inside the meeting's hours, and their times go up along the agenda.

### Who may do what
- A visitor who isn't signed in sees nothing. Anyone who is signed in may set up a meeting.
- Only the people in a meeting see it or add topics to it. Staff and admins look after accounts, and see no more of a meeting than anyone else.
- Nobody adds a topic in someone else's name.
- Only a topic's owner changes its minutes or its words.
- Only its owner or the chair removes a topic.
- Only the chair changes the order, the pins or the meeting's hours, hands over the chair, or deletes the meeting.
- Nobody gets into a meeting without its current link, unless the chair adds them. Only the chair removes someone else.
- The chair is always in the meeting.
- Once a meeting is over, its topics, order and pins stay as they were.

## Other rules
- A new topic goes at the end of the agenda.
- A meeting starts and finishes on one day, in the time zone of the device that set it up.
