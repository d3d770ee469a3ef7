# Reviews

## 2027-01-08, at 369e841

I found two small bugs, and no break of SPEC.md's three rules or of TICKET.md's two.

### What I tried

- **On the page:** 16 entries for Get ready; the timer's keys while getting ready, in a menu and in
  a dialog; removing, restoring, moving and correcting an appointment while getting ready for it;
  **5 more minutes** twice, then **It's over** and Undo; a meeting past the day's end; two tabs; full
  storage; a saved day cut short and then put back; odd and long titles on a phone; and 100 due
  tasks with 20 appointments, which stayed usable.
- **On the rules:** 2,000 generated days, with overlapping, extended and ended appointments, new
  rhythms and corrections, some starting or ending at 4:00. At each minute I checked the minimum gap,
  Not before and getting ready by plain counting, and that the timer, the plan and the log agree.
  Each day's log was the same when it caught up from the presses alone.
- I didn't listen to the chime, and saw alerts only as notifications in Chromium.

### Bugs

**1. A Rhythm dialog that's left open makes one day's end the usual end.**

- Input: with the usual end of 5:30 PM, add a task and start the day. In Rhythm, set the end to
  12:00 and save. Open Rhythm again, and leave it open. In a second tab, finish the day and plan a
  new one, which ends at 5:30 PM. In the first tab, change only Get ready, to 10, and save.
- Right answer: the new day still ends at 5:30 PM. README.md says that an end which is set once the
  day has started "is for that day alone", and the dialog said so as it opened. Only one tab had the
  dialog open, so "the later save wins" doesn't apply.
- What it did: the dialog stayed open with 12:00 in it, and dropped its note about today. After the
  save, the new day ended at 12:00, and so did the day after it.

**2. There's no alert when an appointment follows another with the same title.**

- Input: turn on notifications, add a task, set Get ready to 1, and add Interview from 9:02 to 9:04
  and Interview from 9:04 to 9:06. Start at 9:00, and leave the page open until 9:07.
- Right answer: an alert at 9:04, as there is if the second is called "Interview 2". The countdown
  runs out and another appointment begins. Back-to-back appointments get no time to get ready, so
  that alert is her only warning.
- What it did: it alerted at 9:01, 9:02 and 9:06, and not at 9:04.

### For the owner to decide

Each of these looks deliberate and follows from README.md, but could hurt. Get ready is 5.

1. **A call straight after lunch gets no warning.** With lunch until 9:07 and Call at 9:07, the timer
   says Lunch throughout, and the first alert is at 9:07, when she may be away from her desk. Should
   getting ready take the end of an appointment that counts as rest?
2. **A call just after the day's end gets only its first alert.** With an end of 9:04 and Call at
   9:06, the timer counts down to 9:06, but says "That's the day" at 9:04 and nothing at 9:06.
   TICKET.md asks for an alert when the appointment begins.
3. **Marking an appointment as rest afterward turns its getting ready into rest.** In the ticket's
   case 2, doing that at 9:30 takes the rest owed from 5 minutes to 0 at once. TICKET.md says that
   those minutes neither earn nor pay.
4. **After a change of time zone, work runs across a real appointment.** With the device an hour on,
   at 10:35 the timer says Mail during a Call that was entered for 10:30. The page does show its
   notice about the clock.
5. **A clock that's set back takes logged minutes with it.** Half an hour back, 40 minutes of Mail
   became 10, with the same notice. I tried this by moving the saved day's start.
6. **A closed page times a whole period.** Starting a 5-minute task and closing the page for an hour
   logs 50 minutes to it, which stay in the comparison unless she corrects them.

## 2027-01-08, a second look, at 8b7e8b5

I found three more bugs, and no break of SPEC.md's three rules or of TICKET.md's two. The code is
the same as in the review above, so its two bugs are still open.

### What I tried

- **On the built page, in Chromium:** the evening's comparison and corrections to it; planning a new
  day that evening and the next morning; double-booked and nested appointments; a dialog or an Undo
  that outlives another change; held keys and double clicks; typing a time key by key; 13 estimates;
  reordering by keyboard; changing the sample as it plays; blocked storage; Back after another tab's
  presses; and 2,400 random clicks, entries, waits and reloads, with no panic.
- **On the clock, with the page open:** a new time zone, both changes of daylight saving, and a
  clock that's set forward and back. I did this by replacing the page's `Date`, and not the device's.
- **On the rules:** 1,500 generated days. Renaming, saving the same rhythm, a correction that changes
  nothing, and removing and restoring an appointment or another task all left the plan alone. A pick
  took effect, and the plan held when a break or an appointment ran out. **Start focusing** and
  **I'm back** gave the plan on show, but for once, by a minute of break, straight after a correction.
- The chime's tones start with each alert, but I didn't listen to them. I tried no other browser.

### Bugs

Each day starts at 9:00, with the usual rhythm and Get ready at 0.

**1. A task that's done and then removed is reported as unfinished.**

- Input: add Invoice, 20 minutes and due by 10:00, and Mail, 10 minutes. Press **Done** at 9:10 and
  at 9:30. Tidy the list with **Remove** on the ticked Invoice, and finish the day.
- Right answer: Invoice was in time and 10 minutes under, and "You finished 2 timed tasks in 30m,
  just as you estimated", as the page says without the removal. She finished it 50 minutes early,
  and the comparison still lists it.
- What it did: Invoice was unticked, with the warning "due by 10:00 AM: unfinished". The headline
  was "You finished 1 timed task in 20m, 100% more than you estimated."

**2. With two appointments that begin together, 5 more minutes can switch her to the other one.**

- Input: add a task, and Client and Team, both from 9:00 to 9:30. At 9:28, when the timer says
  Client, press **5 more minutes** twice.
- Right answer: Client until 9:40, and Team still ends at 9:30. README.md says that what you add
  "goes to the meeting".
- What it did: after one press, the timer said Team, until 9:30. The second press added its minutes
  to Team, so that both ended at 9:35, and 9:35 to 9:40 was logged as a break.
- It can also pay off rest that she never had. Work until 9:50, with Call from 9:50 to 10:20 and
  Lunch, which counts as rest, from 9:50 to 10:35. At 10:18, press it four times. The fourth press
  turned the timer to Lunch. The log gave 10:18 to 10:35 to Lunch, though she was still in Call, and
  the 10 minutes that she was owed went to 0.

**3. Renaming an appointment takes back what another tab did to it meanwhile.**

- Input: add a task, and Call from 9:00 to 9:30. At 9:28, open Call's **Edit**. In a second tab,
  press **5 more minutes** twice. In the first, change only the title, and save.
- Right answer: it still ends at 9:40. README.md says that "an edit that leaves an appointment's
  times alone keeps its usual time and its added minutes". Only one tab had the dialog open, so "the
  later save wins" doesn't apply.
- What it did: it ended at 9:30 again. At 9:35 the timer said "Ready when you are", and had logged 5
  minutes of the call as a break. If the second tab removes the appointment, the save brings it back.

### For the owner to decide

1. **Following the page's advice one evening changes her usual end.** After **Plan a new day** at
   5:40 PM, it says "That time has passed. Choose a later one to work now." She chooses 9:00 PM and
   starts, and the next day ends at 9:00 PM too. A one-off appointment that she had entered for the
   next morning is gone by then.
2. **The next morning, Rhythm's "for today alone" means yesterday.** With Monday's summary still up
   on Tuesday, she saves an end of 3:00 PM and plans the new day. It ends at 5:30 PM.
3. **A task that outlasts its estimate alerts her only once.** For a 5-minute task, the alert came at
   9:05. The countdown ran out again at 9:15 and 9:25 with none, and the next was the break at 9:50.
4. **Removing a daily appointment removes it from every later day,** and the notice says only that
   it was removed. There's no way to skip just today's before it begins.
5. **Undo of It's over also undoes an edit made since.** A new title and "It happens every day",
   saved while Undo was still on offer, were both lost.
6. **"No long enough gap is left for it" can show on a day with no appointments.** It did for Essay,
   60 minutes, behind Report, 600, both needing concentration. She may blame her minimum gap, when
   it's Report that fills the day.
