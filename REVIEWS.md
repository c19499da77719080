# Reviews

## 2027-01-08, of bc573cb (after “Take now”)
**No bug was found.**

### What was tried
All of this was on the built server and in Chromium, apart from the cases that need the clock moved on, which were scenes.
- About 10,000 random presses, moves, pins, edits and changes of hours, some from three callers at once. None caused a server error. An open page's minutes agreed with a separately written model at all 744 checks.
- Double clicks and double taps on Start, Next, Undo and “Take now”, and a held Enter on Start. Each moved on once. Dragging back after Undo, and a press in mid-drag.
- A form that's open while its topic is taken or moved, the chair changes, another device saves, or its person is removed. No typing was lost, and nobody's change was overwritten.
- A stranger, a signed-out visitor, and another meeting's link. Odd time zones, the year 9999, and markup or control characters in titles.
- Starting and deleting a meeting of 100 of the longest topics. With 200 such past meetings, their list took 31 ms.
- A kill and restart with pages open, data from before there were presses, a second server on the same data (refused), and a log cut short (it starts with what's left, and warns).

### Gaps for the owner to decide
None of these breaks a rule in NOTES.md, but each could hurt someone. The meetings in 2 to 4 run from 10:00 to 11:00, with A 5–10, B 10–20, C 5–15, V 10–20 pinned at 10:30, and D 5–15.

1. **A wrong clock on the chair's device takes the buttons away.** README.md only warns of the wrong minutes left. With the device 5 minutes slow, there was no Start a minute into the meeting. With it 5 minutes fast and 4 minutes to go, the page said “This meeting is over”, had no Next or Undo, and showed the topic that was on as done and the next as not reached. Should the page go by the server's clock?
2. **A visitor who never comes holds up the rest.** B has been on since 10:08. At 10:51, V has dropped off, and taking D is refused until V is unpinned, though D's 5 minutes would fit. Next ends B and starts nothing. Pressed again, it says “No waiting topic fits in the time that's left”, and doesn't mention the pin. This is the first open question in NOTES.md.
3. **Undo can't fully take back a mistaken “Take now”.** C wasn't reached, and V is on. After taking C and pressing Undo, C is waiting ahead of D and takes some of its minutes. It can't be dragged back ahead of V. This is the second open question.
4. **Reopening counts the break as time that a topic took.** B was on from 10:08 until the finish, and showed “took 52”. The meeting was reopened at 15:00, and after Next it showed “took 292”.

The owner has already chosen to keep the following. Each was tried again, and is as NOTES.md says.

5. **An old link and a borrowed name can get a stranger into a private meeting.** A new account called “bo” joined a meeting that was over, by its link, and read its topics. That chair's Invite dialog for another meeting then offered “bo” and “bo”.
6. **Leaving beats being removed.** Bo left, the chair's removal was refused, and Bo came back by the same link.
7. **A disabled chair can't be replaced.** In a started meeting, neither a colleague nor an admin could press Next, so the topic that's on stays on until the finish.
8. **One colleague can crowd others out.** Adding Ann to 12 meetings pushed her own off her first page. One person's 100 topics kept an agenda full after he was removed from the meeting.
9. **An owner can cost a visitor their slot.** Raising V's minimum to 31 dropped V and D. Removing V removed the chair's pin.
10. **In a meeting that nobody has started, minutes can land in the past.** At 10:21, cutting the first topic from 20 minutes to 12 left the second, of 10, with one minute to go. A topic that was added at 10:55 was listed at 10:42, and not as dropped.
