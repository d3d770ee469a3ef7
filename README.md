# Pacer

Pacer is a work timer for a day that's broken up by appointments. You list your tasks and your
appointments, and it tells you what to work on and when to rest. It saves the long stretches for
tasks that need concentration, credits the breaks that you really take, and mends the plan after an
interruption. In the evening it compares your estimates with the time that you spent.

It's a web page with no server, and your day is saved only in your browser. It's written in Stet,
whose pages are experimental. To run it, you need Stet and Node 22.15 or later:

    stet run --watch    # then open http://127.0.0.1:8080

## Getting through a day

Pacer plans *periods*, which are unbroken runs of work on one task, and the breaks between them. It
fits those into *gaps*, which are the stretches of free time between your appointments. What's still
to come is the *plan*, shown under **Coming up**. What has happened is the *log*, under **So far**.

1. List your tasks with rough estimates, and mark those that need concentration. You can also give a
   task a **Not before** time, a **Due by** time or both. It's *open* until it's done, removed or
   left for tomorrow. Then add your appointments.
2. If you like, open **Rhythm**. At first it gives you 10 minutes of break for 50 of focus, and a
   5-minute *warm-up* to get back into your work after an interruption. It keeps concentration out
   of any gap under 45 minutes, which is your *minimum*. It can also stop work a few minutes before
   each appointment, so that you can **Get ready**.
3. Press **Start the day**, and do what the timer says. Tell it when you're **Done** (D), when
   you're **Interrupted** (I), when you **Step away** (A), and when you start again (S). If you
   forget, correct those minutes in the log.
4. When the day ends, read the comparison. **Plan a new day** then keeps your unfinished tasks and
   daily appointments, and clears the log.

**Watch a sample day** plays all of that in about a minute.

### An example

At 9:00 AM, on a page with nothing entered, add these:

- the task Essay, for 70 minutes, with **Needs concentration** ticked
- the task Mail, for 15 minutes
- the appointment Stand-up, from 9:20 to 9:30 AM
- the appointment Review, from 11:00 AM to 12:00 PM

**Coming up** then shows this plan. It starts from the present minute, so it differs at other times.

     9:00 AM  Mail      15m
     9:15 AM  Break     3m
     9:18 AM  Free      2m
     9:20 AM  Stand-up  10m
     9:30 AM  Essay     50m
    10:20 AM  Break     10m
    10:30 AM  Essay     20m
    10:50 AM  Break     4m
    10:54 AM  Free      6m
    11:00 AM  Review    1h
    12:00 PM  Free      5h 30m

Essay is first on your list, but the 20 minutes before Stand-up are under your minimum. So Mail gets
them, and Essay gets the next gap.

## What you can trust

What's *proved* has been checked by Stet for every possible day. What's *tested* has been tried on
examples, or on days that were made up at random. The proofs cover the rules that make the plan, the
log and the timer's instructions. The page that shows those is only tested.

### What's proved

These three promises matter most:

1. **No work is scheduled across an appointment.** The plan and the timer give each booked minute to
   an appointment that's on just then, and never to a task, even one that you pick by hand. A
   period's countdown never runs past an appointment's start.
2. **A concentration task never goes into a gap shorter than your minimum.** A gap holds no
   appointment and no interruption, however short, and leaves out a break that's owed as it opens.
3. **Every elapsed minute belongs to exactly one task, break, appointment or interruption.**
   Whatever you press, a running day's log has one entry for each minute up to the present. Until
   you plan the next day, only a correction changes an entry, and just in the minutes that it names.
   The log's rows cover each minute once, and the evening's four totals add up to it.

The first two are about what's scheduled, by what the page knew at the time, and hold even when a
closed page catches up. A correction records what you say happened, even if you worked through a
meeting. These are proved too:

- **No task is planned, timed or picked before its Not before, or while you're getting ready.** The
  timer counts those minutes down to the appointment, and logs them to it.
- **No task is begun for under ten minutes,** warm-up included, unless that finishes it by its
  estimate or you pick it. A change that you make afterward can still cut a period short.
- **Gaps are filled.** If an open task fits, the plan has you work, and so does the timer while
  you're at work. A break comes first only if rest is owed, and you're on one already, have just
  left an appointment or are within ten minutes and a warm-up of earning a whole one. Here a
  concentration task that can't be finished in its gap only counts if your whole minimum is left.
- **Breaks come.** Left alone, the timer stays on one task until its gap ends, or until you've
  earned a whole break and aren't putting it off. It logs no work after that. Only you can put a
  break off, and for ten minutes at most.
- **Each minute of work earns its share of rest, and each minute away pays off one.** The timer only
  says "Ready when you are" if none is owed, and does say so once you've rested and a task fits.
- **A minute is logged as an interruption exactly when you're interrupted.** That costs a whole
  warm-up, which only work shortens, and a minute of work is a warm-up exactly when one is due.
- **Saving a rhythm** changes neither the whole minutes of rest that you're owed nor a warm-up
  that's due.
- **If taking the due tasks first would finish them all in time, so does the plan,** by your
  estimates. An open task gets a warning exactly when the plan misses its due time, and the timer's
  is for the earliest of those. The evening judges a done task by its last logged minute.
- **Adding minutes to the appointment that you're in** never changes which one that is, by the rule
  for overlaps. That rule gives it those minutes, unless another began during its booked time and is
  still on.
- **Your lists hold what you entered,** and a change to them loses nothing else. Saving a task, an
  appointment or the five lengths in Rhythm takes just the fields that you changed.
- **The comparison has every done task.** Removing a task doesn't change whether you finished it, or
  how it did against its estimate and its due time.
- **A new day** has your rhythm, your usual end, each unfinished task and each daily appointment.

### What's only tested

- **Which task is chosen is only tested,** against a plain model on random days. That includes
  giving long gaps to concentration, and taking the earliest due time first.
- **Rest, warm-ups and the start of a gap are proved a minute at a time.** Adding them up over a
  whole log, each by the rhythm of its time, is only tested.
- **The page is only tested.** That's its words, buttons, forms, alerts and Undo, saving in the
  browser, and reading the device's clock. So it's only tested that a dialog gives the rules what it
  opened with, and that **5 more minutes** reaches the timer, the plan and the log.
- **Take any other rule below as only tested.** Among them are which changes end a putting off, that
  an interruption outlasts an edit, how much time **Keep working** adds, the evening's headline,
  reordering your list, and when a new Get ready or a new end of the day applies.

The proofs don't rule out a panic, and don't cover a clock that's set back between presses. Those
about breaks and saving a rhythm suppose that nobody has edited the saved day by hand. If an earlier
version saved your day in the middle of a period, the minutes that the period has gained since are
only proved to keep off appointments and to be logged once.

The page has only been tried in Chromium, and no test listens to the chime. The random days that the
model checks have presses, edits and corrections, but no **5 more minutes** or **It's over**, which
have their own tests. The notice about the clock is tested only on a page that opens after a change.

## The rules in detail

### Gaps

- **A gap** runs between two appointments, or the start or end of your day, and leaves out any time
  to get ready. A new one also opens after an interruption, and once you've been idle for ten
  minutes with no rest owed.
- **A break that's owed as a gap opens is no part of it.** The gap begins once that rest is paid or
  you start work, whichever is first. Later breaks do count, and so does being idle for under ten
  minutes once you're rested, even after a long lunch.
- **A scrap** is the tail end of a gap: what's left of it, once that's under your minimum and you've
  worked since the last appointment.

### Choosing a task

A task is *small* unless it needs concentration, and it's *waiting* until its Not before.

- **A task fits** if it's allowed at that time and in that gap, and can either be finished there or
  have ten minutes after its warm-up.
- **You stay with a task,** through breaks and interruptions, until it's done, it no longer fits, an
  appointment comes or a due task has to go first.
- **Otherwise the usual choice** is the first concentration task on your list that fits. A scrap, or
  a gap that no concentration task can use, goes to the first small task that fits whole, or else
  the first concentration task that does, or else to part of the first small task.
- **You can pick another** from your list, if it's allowed at that time and in that gap.
- **A task that outlasts its estimate** gets ten minutes at a time until you say that it's done.

### Rest and breaks

- **Work earns rest.** Any time away pays it off, and so does an appointment such as lunch that you
  mark as rest. Meetings and interruptions neither earn nor pay, and rest can't be saved up.
- **A break is due** when you're owed a whole one, or would be before the next task had had its
  warm-up and ten minutes, or finished. Any rest that's owed after an appointment is taken then, and
  a break lasts until nothing is owed.
- **After a break or an appointment, the timer doesn't start until you do,** and logs the time
  between as a break.
- **Once a break has come,** which is whenever **Coming up** begins with one, **Work instead** or
  picking a task puts it off for a fresh ten minutes, and it's longer when it comes. You get more
  only where the usual rules allow it, as when you've taken most of the break. In a break's first
  minute, **Work instead** goes on with the same period.
- **It's put off only for the task that you go on with.** That's over once the task is done, left
  for tomorrow, removed, made to wait or no longer allowed in its gap. It's also over if an
  appointment begins, you step away or are interrupted, or a correction says that you've left the
  task. The plan shows this by the estimate, but a task that outlasts its estimate still gets the
  whole ten minutes. Picking another task meanwhile leaves them running, now for that task.

### Interruptions and the log

- **A minute** belongs to whatever you were doing as it ended, so a period's first minute isn't
  settled until then.
- **An interruption** lasts until you say that it's over, you have an appointment or get ready for
  one, or the day ends. An edit or a correction doesn't end it.
- **Its warm-up** is part of the next period, and counts as time spent on that task.
- **A correction** can give any past minute to a task, even one that was waiting. Giving all of an
  interruption's minutes to something else takes it back, along with any warm-up that's still to
  come. For one of a few seconds, that's the minute that it fell in.
- **An appointment that you enter afterward** doesn't change the log.

### Not before and Due by

- **Both are times in today's day,** and may be past or after your day's end. Due by has to be the
  later. Not before 4:00 is the day's start, and due by 4:00 is its end.
- **A task that you make wait stops at once.** Its wait opens no gap. Neither a due time nor the end
  of another task's wait cuts a period short.
- **Going due first** gives a period to the open task with the earliest due time that fits, even in
  a scrap. Ties go by your list, and a time that has passed still counts. If a break is too near to
  begin that task, the break comes first. With no such task, the choice is as usual.
- **Between periods, Pacer looks ahead.** It makes the usual choice if, after that one period, going
  due first would finish every open due task at least 15 minutes early. Otherwise this period goes
  due first. So while one due task can't be finished that early, or today at all, every period does.
  Where the usual choice is to do nothing until a longer gap, its period is the one in that gap.
- **An open due task's row says when the plan finishes it,** and warns you if that's after its due
  time or not today. Exactly at the due time is in time. If two with a warning are due together, the
  timer names the first on your list. A warning doesn't chime.

### Appointments

- **Where appointments overlap,** the one that began last has the minute. Of two that begin
  together, it's the one that was booked to end first, or else the one that you entered first. But
  one that begins during what you've added with **5 more minutes** is held up by those minutes. The
  other always keeps its end, and takes over if it's still on when yours runs out or you say **It's
  over**. Editing an appointment's times makes its added minutes ordinary ones.
- **A daily appointment** keeps its usual time when today's runs short or long. Only editing its
  times changes that.
- **Get ready stops work that many minutes before each appointment,** except one that counts as
  rest. It's 0 until you set it. The end of your day needs no getting ready, but an appointment that
  begins then or just after still has whichever of its minutes fall in your day.
- **You only get ready in time that's free,** since an appointment that's on keeps its minutes. If
  two are near, you get ready for the one that you'll be in first.
- **Getting ready counts as that appointment's time,** in the log, in the totals and in every rule
  here. So it neither earns nor pays rest, and it ends a gap, a break and a putting off. But **It's
  over** and **5 more minutes** aren't offered until the appointment has really begun.
- **The page shows it apart.** The timer says "Get ready for" and the title, **Coming up** gives it
  a row, and **Next** gives both times, as in "Get ready at 9:40 AM for Call at 9:45 AM". Your list
  of appointments keeps the times that you entered.

### Changing your mind

- **A new rhythm applies from when you save it,** as do a new minimum and a new Get ready. A part of
  a minute of rest may be rounded in your favor, and your next break comes when you're owed a whole
  new one. Each past minute goes by the rhythm of its time, even one that you correct later or that
  **Keep working** adds to the log.
- **An end that you set in Rhythm** once the day has started is for that day alone.
- **Unticking a task** makes it what it was when you ticked it: open, left for tomorrow or removed.
- **Removing a done task** only takes it off your list. The comparison keeps it as it was, even if
  it wasn't timed, and notes that it was removed. Unticked there, it's unfinished and stays removed.
  It never reaches a new day. An unfinished task that you remove is only compared if it took time.
- **Undo** is offered for ten seconds when you remove something or say **It's over**. It can't reach
  back once you've planned a new day.
- **With two tabs,** the later save wins only where both changed the same field, and what one has
  removed stays removed. From and To count as one field, and so do Not before and Due by. A
  correction that you save unchanged does nothing. A dialog closes unsaved when another tab plans a
  new day.
- **A number of minutes that's refused** stays as you typed it, nothing is saved, and the form gives
  its range. That's 10 to 180 for focus, 1 to 60 for a break, 5 to 480 for your minimum, 1 to 30 for
  a warm-up, 0 to 15 for Get ready and 1 to 1440 for an estimate.
- **What you've typed** stays when the day ends or you watch the sample, but not after a reload.

### Alerts and the end of the day

- **An alert** comes whenever the clock changes what the timer says, as when getting ready begins,
  or moves it to another appointment or task, even one with the same title. Your own presses and
  edits cause none.
- **A day runs from 4:00 to 4:00,** so you can work past midnight, but not through 4:00.
- **Keep working,** pressed at or after the day's end, moves the end to 30 minutes from then, and
  never past 4:00. If an open task needs concentration, it also adds your minimum and any rest owed
  beyond 30 minutes. It counts from the day's time if your device is behind that. Appointments and
  interruptions cut that time into gaps as usual, even if nothing then fits. Pressed earlier, it
  leaves the end alone. Tomorrow keeps your usual end.
- **The comparison** says that a due task was in time, how late it was, or that it's unfinished. It
  says nothing of a done one that has no logged minutes.
- **An unfinished task carries over** with what's left of its estimate, or ten minutes if its focus
  has used that up. It loses its Not before and Due by.

## Limits

- **The timer can't see your desk,** so a period that has begun runs to its end even if the page is
  closed. Those minutes stay in the comparison unless you correct them.
- **An appointment straight after lunch gets no warning,** since lunch keeps its minutes.
- **One that begins just after your day's end** has the alert to get ready, but none as it begins.
- **Marking an appointment as rest afterward** makes rest of all its logged minutes, including those
  of getting ready.
- **A task that outlasts its estimate alerts you once,** and not after each further ten minutes.
- **A browser may delay an alert** while the tab is hidden, and after a reload it plays no chime
  until you click or press a key.
- **An end that you choose before starting becomes your usual end,** even if it's only to work that
  evening. The day that you start then is that evening's, so a one-off appointment that you entered
  for the morning is gone by the next.
- **"For today alone" in Rhythm means the day on show,** which is yesterday until you plan the next.
- **Removing a daily appointment removes it from every later day.** You can't skip just today's
  before it begins.
- **Undoing It's over** also undoes any edit that you've made to that appointment since.
- **"No long enough gap is left for it"** can also mean that your other tasks fill the day.
- **A running day keeps the clock that it started on,** through a new time zone or daylight saving,
  so that every minute is logged once. Enter appointments by the day's time, or focus can run across
  the real ones. A new day follows the device again.
- **The log follows a clock that's set back, as far as your last press,** since only presses are
  saved. If you press anything before it catches up, those minutes go to whatever you do next.
  Further back than that, the timer waits for the clock. While the day's time differs from your
  device's, for this reason or the last, the page and its forms for times give the day's.
- **A day that an earlier version saved** keeps its log, up to when this one first opens it, even if
  a period was running in a gap that would now be too short. Today's rules apply from then on. But
  if you were double-booked and had added minutes, those since your last press go by today's rule.
- **A saved day is refused** if its log names a task or an appointment that isn't there.
- **Many due tasks make it slow.** Measured by hand in Chromium, a press with 50 of them takes about
  45 ms on a usual day, and about 200 ms on one of 24 hours with ten-minute periods. With 18
  appointments to get ready for, that's about 300 ms. No test times the page.

## The code

    stet test site/src/rules    # the rules' tests, in seconds
    stet test                   # the page's too, which take minutes and need Chromium
    stet prove                  # the claims

All of it is in site/src. rules/ has plain functions and their claims, and is best read in this
order:

| In rules/ | What it has |
|-|-|
| minutes, todo, calendar | Times of day, tasks and appointments, with what editing or removing one means. A `Calendar` adds getting ready, and finds gaps |
| agenda, edits | All that has been entered, each change to it, and how a dialog's save is merged |
| timeline, pace | A plan or a log, and the rest and warm-up that its minutes lead to |
| planner, look_ahead | What each minute is for, and when to go due first |
| day | One day's state. Its parts in day/ are `replay`, `plan`, `clock`, `commands`, `interruptions`, `put_off`, `saving`, and `old_gaps` for early saves |
| cue, forecast, review | What the timer says, the warnings, and the comparison and the next day |
| sample | The sample day |
| promised, proofs/ | The numbers that the claims use, apart from the code's constants, and the lemmas |

today.stet has the clock and the saved day, alerts.stet has the chime and notifications, and views/
draws the page. The folder saved/, at the top, records what browsers have saved, so run
`stet accept` after you change a saved type.

Tests sit beside what they test. The rules' tests share fixtures.tests, and the page's share
steps.tests. day.tests checks what holds on any day, on days from generated_days.tests, and against
the plain models in choice.tests and ledger.tests. Keep those models and each `spec fn` apart from
the code that they check, or one slip would change both.

The page uses Stet's look, icons, data table, sortable list, dialogs, menus, tabs, toasts, tooltips
and shortcuts. It leaves two parts that might have fitted. extra/undo restores an earlier copy of a
value, which here would take back what has been logged since. And the schedule and the log are
ordered lists and not data tables, since they only make sense in order of time.
