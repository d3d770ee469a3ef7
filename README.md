# Pacer

A work timer that fits focus periods between the day's appointments, credits the breaks that you
really take, and mends the plan after an interruption. It's a web page with no server, and your day
is saved only in your browser. It's written in Stet, whose pages are experimental.

    stet run --watch    # serves it at http://127.0.0.1:8080, and needs Node 22.15 or later
    stet test           # some of the page tests need Chromium
    stet prove

## Using it

**Watch a sample day** plays a whole day in about a minute. For your own:

1. List your tasks with rough estimates, and mark those that need concentration. Add your
   appointments. **Rhythm** sets the lengths of focus, breaks, warm-ups and the shortest gap.
2. Press **Start the day**, and do what the timer says. Tell it when you're **Done** (D), when
   you're **Interrupted** (I), when you **Step away** (A), and when you start again (S).
3. If you forgot to say, correct those minutes under **So far**.
4. When the day ends, it compares your estimates with the time that you spent. **Plan a new day**
   keeps the unfinished tasks and the daily appointments, and clears the log.

## How it decides

- **A gap** is the time between two appointments, or the start or end of your day, and includes the
  breaks in it. A new one begins after an interruption, or once you've been away for ten minutes
  with no rest owed.
- **You stay with a task,** through breaks and interruptions, until it's done, it no longer fits or
  an appointment comes.
- **Long gaps go to concentration,** in the order of your list. Once you've worked since the last
  appointment, a tail end that's under your minimum is only a scrap. A scrap, or a gap that no
  concentration task can use, goes to the first small task that fits whole, or else the first
  concentration task that does, or else to part of the first small task.
- **No task is begun for under ten minutes,** warm-up included, unless that finishes it or you pick
  it. One that won't be finished needs ten minutes of its gap after the warm-up.
- **Work earns rest,** at first 10 minutes for 50. Any time away pays it off, and so does an
  appointment such as lunch that you mark as rest. Meetings and interruptions neither earn nor pay.
  Rest can't be saved up, and a break that you put off is longer.
- **A break is put off only for the task that you go on with,** and for ten minutes at most. That's
  over once the task stops: it's done, postponed, removed or no longer allowed in its gap, an
  appointment begins, you step away or are interrupted, or a correction says that you've left it.
  Then the usual rules for breaks apply. The plan shows this by the estimate, but a task that
  outlasts its estimate still gets the whole ten minutes. Picking another task meanwhile leaves the
  ten minutes running, now for that task.
- **Once a break has come,** which is whenever **Coming up** begins with one, **Work instead** or
  picking a task puts it off for a fresh ten minutes. You get longer only where the usual rules
  allow it, as when you've taken most of the break.
- **After a break or an appointment, the timer waits for you,** and logs the wait as a break. It
  can't see your desk, so a period that has begun runs to its end even if the page is closed.
- **A warm-up** follows each interruption, and counts as time spent on the task that you go back to.
  Correcting all of an interruption's minutes takes it back, along with its warm-up.
- **A task that outlasts its estimate** gets ten minutes at a time until you say that it's done.
- **Keep working,** pressed at or after the day's end, moves the end to 30 minutes from then, plus
  your minimum gap if any open task needs concentration, and never past 4:00. Appointments and
  interruptions cut that time into gaps as usual, even if nothing then fits. Pressed earlier, it
  leaves the end alone. Tomorrow keeps your usual end.
- **A minute** belongs to whatever you were doing as it ended.
- **A day runs from 4:00 to 4:00,** so you can work past midnight, but not through 4:00.

## The rules, and what's proved

1. **No focus period is scheduled across an appointment.** It's proved that neither the plan nor the
   running timer gives a task any minute of an appointment, even a task that you pick by hand.
2. **A concentration task never goes into a gap shorter than your minimum.** That's proved for the
   plan and the timer too, and so is that a gap holds no appointment and no logged interruption.
   That a long absence or an interruption of a few seconds also ends a gap is only tested.
3. **Every elapsed minute belongs to exactly one task, break, appointment or interruption.** It's
   proved that the log gets one such entry for each minute of a running day, that nothing but a
   correction changes an entry before the next day is planned, and that the log's rows and the four
   totals cover each minute once. Turning the device's clock into minutes is only tested.

The first two rules are about what's scheduled. A correction records what you say happened, even if
you worked through a meeting.

It's also proved that a minute of break pays off a minute of the rest that's owed, that work and
interruptions pay off none, and that the planner never goes to full focus while a warm-up is due.
And the timer is proved to reach "Ready when you are", where it says that you're rested, only when no
rest is owed.

Everything else is only tested: that the planner fills the gaps at all and which task it chooses,
when breaks come and how they're put off, the length of overtime, the comparison with your
estimates, saving, and all that the page draws. Generated tests check that following the morning's
plan gives a log that's the same as that plan, that no task is begun for too short a time, and that
overtime has room for each of your tasks. No test listens to the chime, and the page has only been
tried in Chromium. A browser may delay an alert while the tab is hidden.

## The code

- site/src/rules/ has plain functions and their claims. Begin with planner.stet and day.stet.
- site/src/today.stet has the clock and the saved day, and alerts.stet the chime and notifications.
- site/src/views/ draws the page.

It uses Stet's look, icons, data table, sortable list, dialogs, menus, tabs, toasts, tooltips and
shortcuts. It leaves two parts that might have fitted. extra/undo restores an earlier copy of a
value, which here would take back what has been logged since. And the schedule and the log are
ordered lists and not data tables, since they only make sense in order of time.
