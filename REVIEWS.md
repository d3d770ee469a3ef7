# Reviews

## 2027-01-08, at 369e841

I found two small bugs, and no break of SPEC.md's three rules or of TICKET.md's two.

### What I tried

- **On the page:** 16 entries for Get ready; the timer's keys while getting ready, in a menu and in
  a dialog; removing, restoring, moving and correcting an appointment while getting ready for it;
  **5 more minutes** twice, then **It's over** and Undo; a meeting past the day's end; two tabs; full
  storage; a saved day cut short and then put back; odd and long titles on a phone; and 100 due
  tasks with 20 appointments, which stayed usable.
- **On the rules:** 2,000 generated days, with overlapping, extended and ended appointments, new
  rhythms and corrections, some starting or ending at 4:00. At each minute I checked the minimum gap,
  Not before and getting ready by plain counting, and that the timer, the plan and the log agree.
  Each day's log was the same when it caught up from the presses alone.
- I didn't listen to the chime, and saw alerts only as notifications in Chromium.

### Bugs

**1. A Rhythm dialog that's left open makes one day's end the usual end.**

- Input: with the usual end of 5:30 PM, add a task and start the day. In Rhythm, set the end to
  12:00 and save. Open Rhythm again, and leave it open. In a second tab, finish the day and plan a
  new one, which ends at 5:30 PM. In the first tab, change only Get ready, to 10, and save.
- Right answer: the new day still ends at 5:30 PM. README.md says that an end which is set once the
  day has started "is for that day alone", and the dialog said so as it opened. Only one tab had the
  dialog open, so "the later save wins" doesn't apply.
- What it did: the dialog stayed open with 12:00 in it, and dropped its note about today. After the
  save, the new day ended at 12:00, and so did the day after it.

**2. There's no alert when an appointment follows another with the same title.**

- Input: turn on notifications, add a task, set Get ready to 1, and add Interview from 9:02 to 9:04
  and Interview from 9:04 to 9:06. Start at 9:00, and leave the page open until 9:07.
- Right answer: an alert at 9:04, as there is if the second is called "Interview 2". The countdown
  runs out and another appointment begins. Back-to-back appointments get no time to get ready, so
  that alert is her only warning.
- What it did: it alerted at 9:01, 9:02 and 9:06, and not at 9:04.

### For the owner to decide

Each of these looks deliberate and follows from README.md, but could hurt. Get ready is 5.

1. **A call straight after lunch gets no warning.** With lunch until 9:07 and Call at 9:07, the timer
   says Lunch throughout, and the first alert is at 9:07, when she may be away from her desk. Should
   getting ready take the end of an appointment that counts as rest?
2. **A call just after the day's end gets only its first alert.** With an end of 9:04 and Call at
   9:06, the timer counts down to 9:06, but says "That's the day" at 9:04 and nothing at 9:06.
   TICKET.md asks for an alert when the appointment begins.
3. **Marking an appointment as rest afterward turns its getting ready into rest.** In the ticket's
   case 2, doing that at 9:30 takes the rest owed from 5 minutes to 0 at once. TICKET.md says that
   those minutes neither earn nor pay.
4. **After a change of time zone, work runs across a real appointment.** With the device an hour on,
   at 10:35 the timer says Mail during a Call that was entered for 10:30. The page does show its
   notice about the clock.
5. **A clock that's set back takes logged minutes with it.** Half an hour back, 40 minutes of Mail
   became 10, with the same notice. I tried this by moving the saved day's start.
6. **A closed page times a whole period.** Starting a 5-minute task and closing the page for an hour
   logs 50 minutes to it, which stay in the comparison unless she corrects them.
