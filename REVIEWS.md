# Reviews

## 2027-01-08, of bc573cb (after “Take now”)
**No bug was found.**

### What was tried
All of this was on the built server and in Chromium, apart from the cases that need the clock moved on, which were scenes.
- About 10,000 random presses, moves, pins, edits and changes of hours, some from three callers at once. None caused a server error. An open page's minutes agreed with a separately written model at all 744 checks.
- Double clicks and double taps on Start, Next, Undo and “Take now”, and a held Enter on Start. Each moved on once. Dragging back after Undo, and a press in mid-drag.
- A form that's open while its topic is taken or moved, the chair changes, another device saves, or its person is removed. No typing was lost, and nobody's change was overwritten.
- A stranger, a signed-out visitor, and another meeting's link. Odd time zones, the year 9999, and markup or control characters in titles.
- Starting and deleting a meeting of 100 of the longest topics. With 200 such past meetings, their list took 31 ms.
- A kill and restart with pages open, data from before there were presses, a second server on the same data (refused), and a log cut short (it starts with what's left, and warns).

### Gaps for the owner to decide
None of these breaks a rule in NOTES.md, but each could hurt someone. The meetings in 2 to 4 run from 10:00 to 11:00, with A 5–10, B 10–20, C 5–15, V 10–20 pinned at 10:30, and D 5–15.

1. **A wrong clock on the chair's device takes the buttons away.** README.md only warns of the wrong minutes left. With the device 5 minutes slow, there was no Start a minute into the meeting. With it 5 minutes fast and 4 minutes to go, the page said “This meeting is over”, had no Next or Undo, and showed the topic that was on as done and the next as not reached. Should the page go by the server's clock?
2. **A visitor who never comes holds up the rest.** B has been on since 10:08. At 10:51, V has dropped off, and taking D is refused until V is unpinned, though D's 5 minutes would fit. Next ends B and starts nothing. Pressed again, it says “No waiting topic fits in the time that's left”, and doesn't mention the pin. This is the first open question in NOTES.md.
3. **Undo can't fully take back a mistaken “Take now”.** C wasn't reached, and V is on. After taking C and pressing Undo, C is waiting ahead of D and takes some of its minutes. It can't be dragged back ahead of V. This is the second open question.
4. **Reopening counts the break as time that a topic took.** B was on from 10:08 until the finish, and showed “took 52”. The meeting was reopened at 15:00, and after Next it showed “took 292”.

The owner has already chosen to keep the following. Each was tried again, and is as NOTES.md says.

5. **An old link and a borrowed name can get a stranger into a private meeting.** A new account called “bo” joined a meeting that was over, by its link, and read its topics. That chair's Invite dialog for another meeting then offered “bo” and “bo”.
6. **Leaving beats being removed.** Bo left, the chair's removal was refused, and Bo came back by the same link.
7. **A disabled chair can't be replaced.** In a started meeting, neither a colleague nor an admin could press Next, so the topic that's on stays on until the finish.
8. **One colleague can crowd others out.** Adding Ann to 12 meetings pushed her own off her first page. One person's 100 topics kept an agenda full after he was removed from the meeting.
9. **An owner can cost a visitor their slot.** Raising V's minimum to 31 dropped V and D. Removing V removed the chair's pin.
10. **In a meeting that nobody has started, minutes can land in the past.** At 10:21, cutting the first topic from 20 minutes to 12 left the second, of 10, with one minute to go. A topic that was added at 10:55 was listed at 10:42, and not as dropped.

## 2027-01-08, of bccd4bc (a second look at the same code)
**One small bug was found.** It loses unsaved typing. Nothing that had been saved was lost or wrong.

### Bug: unsaved typing is erased when a session ends by itself
- **Input.** Bo types “Budget”, 5, 9 and a note under “Add a topic” on his laptop, and closes the tab without saving. He changes his password on another device. Back on the laptop, he opens the meeting and signs in.
- **Right answer.** His typing is back in the form. NOTES.md says that it “stays on the device until it's saved, canceled or discarded, or the person signs out”, and he did none of those.
- **What happened.** The form was empty, and the text was gone from the device. A notice said “Your last change may not have been saved before you left. Please check.”, but didn't quote it. An unsaved edit of a topic and an unsaved pin went the same way, and a reload did the same as closing the tab.
- **It needs no change of password.** A session ends 30 days after signing in, even if it's used daily. In a scene, Bo used the app every day and typed a topic on day 29. It was there if he came back 12 hours later, and gone if he came back 36 hours later.
- The typing survived if he signed in again on the page that was still open.

### What was tried
This went where the first review didn't. It was on the built server and in Chromium, apart from the cases that need the clock moved on, which were scenes.
- Unsaved typing across meetings, tabs, reloads, Escape and sign-out, and with another person signing in on the same browser, who saw none of it. Edits from two devices that are only wrong together, such as a higher minimum and a lower ideal.
- Accounts: joining from a link, an address that's invited or taken, staff acting on an invited admin, being disabled with a page open, and ADMIN_EMAIL set to a member's address.
- A plain HTTP address on a local network, ten tabs at once, a frozen tab, 40 seconds offline, and presses on a slow line. Moves by keyboard, moves made while offline, and Back while Delete is asking.
- All 418 of Chromium's time zones, in February and July, against the server's start times. Eight locales, odd numbers and addresses, and printing in dark mode.
- 510 past meetings of 100 topics, with minutes chosen to be slow to share out. Their first page took 0.18 s.

Backups weren't tried, since this machine's toolchain can't make out/backup.

### More gaps for the owner to decide
11. **If the server and a device disagree about a zone's rules, the meeting runs an hour off with no warning.** The server's rules are fixed when it's built, and it and this Chromium differ on Havana this winter. On a device there, at 9:37, a new meeting for 10:07 to 11:07 was already on, with Start offered and no note about time zones. Chromium's other zones all agreed. Should the page say so, and README.md say to rebuild when a country changes its clocks?
12. **Reopening an unstarted meeting for a dropped topic puts that topic in the past.** The meeting runs from 10:00 to 11:00, with A 30–30, B 25–25 and F 10–10, which has dropped. At 11:10 the chair moves the finish to 11:30, and F is listed at 10:55, as if it had been held. Start then says “No waiting topic fits in the time that's left”, though F's 10 minutes would fit in the 20. It works once F is moved to the top, but nothing suggests that.
