# Pacer

A work timer that fits focus periods between the day's appointments, credits the breaks that you
really take, and mends the plan after an interruption. It's a web page with no server, and your day
is saved only in your browser. It's written in Stet, whose pages are experimental.

    stet run --watch    # serves it at http://127.0.0.1:8080, and needs Node 22.15 or later
    stet test           # some of the page tests need Chromium
    stet prove

## Using it

**Watch a sample day** plays a whole day in about a minute. For your own:

1. List your tasks with rough estimates, and mark those that need concentration. A task can also
   have a **Due by** time, a **Not before** time or both. Add your appointments. **Rhythm** sets the
   lengths of focus, breaks, warm-ups and the shortest gap, and the time to **Get ready** for an
   appointment.
2. Press **Start the day**, and do what the timer says. Tell it when you're **Done** (D), when
   you're **Interrupted** (I), when you **Step away** (A), and when you start again (S).
3. If you forgot to say, correct those minutes under **So far**.
4. When the day ends, it compares your estimates with the time that you spent. **Plan a new day**
   keeps the unfinished tasks and the daily appointments, and clears the log.

## How it decides

- **A gap** is the time between two appointments, or the start or end of your day. A new one opens
  after an interruption, or once you've waited ten minutes with no rest owed. It leaves out any time
  to get ready.
- **A break that's owed as a gap opens is no part of it.** The gap begins once that rest is paid or
  you start work, whichever is first. Later breaks do count, and so does a wait of under ten minutes
  once you're rested, even after a long lunch.
- **You stay with a task,** through breaks and interruptions, until it's done, it no longer fits, an
  appointment comes or a due task can't wait.
- **Long gaps go to concentration,** in the order of your list. Once you've worked since the last
  appointment, a tail end that's under your minimum is only a scrap. A scrap, or a gap that no
  concentration task can use, goes to the first small task that fits whole, or else the first
  concentration task that does, or else to part of the first small task.
- **No task is begun for under ten minutes,** warm-up included, unless that finishes it or you pick
  it. One that won't be finished needs ten minutes of its gap after the warm-up.
- **Work earns rest,** at first 10 minutes for 50. Any time away pays it off, and so does an
  appointment such as lunch that you mark as rest. Meetings and interruptions neither earn nor pay.
  Rest can't be saved up, and a break that you put off is longer.
- **A new rhythm applies from when you save it.** The rest that you're owed, and any warm-up that's
  due, stay as they were, though a part of a minute may be rounded in your favor. Each past minute,
  even one that you correct later, earns and costs by the rhythm of its time. Your next break comes
  when you're owed a whole new one. A new minimum gap applies at once.
- **A break is put off only for the task that you go on with,** and for ten minutes at most. That's
  over once the task stops: it's done, postponed, removed, made to wait or no longer allowed in its
  gap, an appointment begins, you step away or are interrupted, or a correction says that you've
  left it. Then the usual rules for breaks apply. The plan shows this by the estimate, but a task
  that outlasts its estimate still gets the whole ten minutes. Picking another task meanwhile leaves
  the ten minutes running, now for that task.
- **Once a break has come,** which is whenever **Coming up** begins with one, **Work instead** or
  picking a task puts it off for a fresh ten minutes. You get longer only where the usual rules
  allow it, as when you've taken most of the break.
- **After a break or an appointment, the timer waits for you,** and logs the wait as a break. It
  can't see your desk, so a period that has begun runs to its end even if the page is closed.
- **A warm-up** follows each interruption, and counts as time spent on the task that you go back to.
  Giving all of an interruption's minutes to something else takes it back, along with any of its
  warm-up that's still to come. For one of a few seconds, that's the minute that it fell in.
- **A task that outlasts its estimate** gets ten minutes at a time until you say that it's done.
  Once its focus has reached the estimate, it carries over to a new day with ten minutes. Any other
  unfinished task carries what's left.
- **Unticking a task** puts it back as it was when you ticked it: open, left for tomorrow or removed.
- **Removing a done task** only takes it off your list. The comparison keeps it as it was, even if
  it wasn't timed, and notes that it was removed. Unticked there, it's unfinished and stays removed.
  It never reaches a new day. An unfinished task that you remove is only compared if it took time.
- **Keep working,** pressed at or after the day's end, moves the end to 30 minutes from then, plus
  your minimum gap and any rest owed beyond 30 minutes if an open task needs concentration, and
  never past 4:00. It counts from the day's time if your device is behind that. Appointments and
  interruptions cut that time into gaps as usual, even if nothing then fits. Pressed earlier, it
  leaves the end alone. Tomorrow keeps your usual end.
- **An end that you set in Rhythm** once the day has started is for that day alone, as the dialog
  then says.
- **Where appointments overlap,** the one that began last has the minute. But what you add with
  **5 more minutes** goes to the meeting, over any appointment that begins during those minutes.
  That one keeps its end, and takes over when they run out or you say **It's over**. Editing the
  meeting's times makes it an ordinary overlap.
- **Of two that begin together,** the one that was booked to end first comes first, or else the one
  that you entered first. Added minutes never change that. The other keeps its end, and takes over
  if it's still on when yours runs out or you say **It's over**.
- **A daily appointment** keeps its usual time when today's runs short or long. Only editing its
  times changes that.
- **An alert** comes whenever the clock changes what the timer says, or moves it to another
  appointment or task, even one with the same title. Your own presses and edits cause none.
- **Undo** is offered for ten seconds when you remove something or say **It's over**. It can't reach
  back once you've planned a new day.
- **What you've typed** stays when the day ends or you watch the sample, but not after a reload.
- **A number of minutes that's refused** stays as you typed it, nothing is saved, and the form gives
  its range. That's 10 to 180 for focus, 1 to 60 for a break, 5 to 480 for the shortest gap, 1 to 30
  for a warm-up, 0 to 15 for Get ready and 1 to 1440 for an estimate.
- **Save changes only the fields that you changed,** in Rhythm and both Edit dialogs. From and To
  count as one field, and so do Not before and Due by. The later save wins only where two tabs
  changed the same field, and what another tab removed stays removed. A correction that you save
  unchanged does nothing. These dialogs all close unsaved when another tab plans a new day.
- **A day that an earlier version saved** keeps its log, up to when this one first opens it, even if
  a period was running in a gap that would now be too short. Today's rules apply from then on. But
  if you were double-booked and had added minutes, those since your last press go by today's rule.
- **A minute** belongs to whatever you were doing as it ended.
- **A day runs from 4:00 to 4:00,** so you can work past midnight, but not through 4:00.

### Due by and Not before

- **Both are times in today's day,** and may be past or after your day's end. Due by has to be the
  later. Not before 4:00 is the day's start, and due by 4:00 is its end. A new day clears both.
- **Until its Not before,** a task isn't planned or timed and you can't pick it, so the one that
  you're doing stops at once if you make it wait. Its wait opens no gap. A correction can still give
  it any past minute.
- **A period** is an unbroken run on one task, with its warm-up. Neither a due time nor the end of
  another task's wait cuts one short, and you can still pick a task by hand. Like any other, a
  period's first minute isn't settled until it ends. **Work instead,** in a break's first minute,
  goes on with the same period.
- **Due first** gives each period to the open task with the earliest due time that may be begun
  then, even in the tail end of a long gap. Ties go by your list, and a time that has passed still
  counts. If a break is too near to begin that task, the break comes first. With no such task, the
  choice is as usual. Breaks, warm-ups, appointments, the minimum gap and the ten-minute rule all
  still hold.
- **Between periods, Pacer looks ahead.** It makes the usual choice if, after that one period, going
  due first would finish every open due task at least 15 minutes early. Otherwise this period goes
  due first. So while one due task can't be finished that early, or today at all, every period does.
  Where the usual choice is to wait, as for a longer gap, its period is the one after the wait.
- **An open due task's row says when the plan finishes it,** and warns you if that's after its due
  time or not today. Exactly at the due time is in time. While the day runs, the timer names the
  earliest due of those with a warning, and a tie goes by your list. A warning doesn't chime.
- **The comparison** says that a due task was in time, how late it was, or that it's unfinished. A
  done task was finished when its last logged minute ended, and gets no verdict if it has none.

### Get ready

- **Work stops that many minutes before each appointment,** from 0 to 15. It's 0 at first and in a
  day that an earlier version saved, and at 0 it changes no plan and no log. An appointment that
  counts as rest needs no getting ready, and nor does the end of your day. One that begins as your
  day ends, or just after, still has whichever of its minutes fall in your day.
- **The timer says "Get ready for" and the title,** and counts down to the appointment's start. It
  alerts you when those minutes begin, and again when the appointment does. You can't pick a task,
  and **It's over** and **5 more minutes** wait until it has really begun. Beforehand, **Next**
  gives both times, as in "Get ready at 9:40 AM for Call at 9:45 AM". **Coming up** gives those
  minutes their own row, and your list of appointments keeps the times that you entered.
- **They count as that appointment's time,** in the log, in the totals and in every rule above. So
  they neither earn nor pay rest, and they end an interruption, a break and a putting off. They end
  the gap too, so your minimum, the ten-minute rule and the due times all go by when work stops. If
  you mark the appointment as rest afterward, all of its logged minutes count as rest.
- **An appointment that's on keeps its minutes,** even lunch or one that you've added minutes to. So
  you only get ready in the time that's free, and between back-to-back appointments there's none. If
  two are near, you get ready for the one that begins first, or the shorter if they begin together.
- **A new value applies from when you save it,** and changes no minute that's already logged. Nor
  does it reach back into the time that **Keep working** adds to the log.

### Limits

- **An appointment straight after lunch gets no warning,** since lunch keeps its minutes.
- **One that begins just after your day's end** has the alert to get ready, but none as it begins.
- **A task that outlasts its estimate alerts you once,** and not after each further ten minutes.
- **An end that you choose before starting becomes your usual end,** even if it's only to work that
  evening. The day that you start then is that evening's, so a one-off appointment that you entered
  for the morning is gone by the next.
- **"For today alone" in Rhythm means the day on show,** which is yesterday until you plan the next.
- **Removing a daily appointment removes it from every later day.** You can't skip just today's
  before it begins.
- **Undoing It's over** also undoes any edit that you've made to that appointment since.
- **"No long enough gap is left for it"** can also mean that your other tasks fill the day.

### Limits of the clock

- **A running day keeps the clock that it started on,** through a new time zone or daylight saving,
  so that every minute is logged once. Enter appointments by the day's time, or focus can run across
  the real ones. A new day follows the device again.
- **The log follows a clock that's set back, as far as your last press,** since only presses are
  saved. If you press anything before it catches up, those minutes go to whatever you do next.
  Further back than that, the timer waits for the clock.

While a running day's time differs from your device's for either reason, the page and the forms
for an appointment and for a task's times say so, and give the day's time.

## The rules, and what's proved

1. **No focus period is scheduled across an appointment.** It's proved that the plan and the timer
   give each booked minute to an appointment that's on just then, and so never to a task, even one
   that you pick by hand. A period's countdown never runs past an appointment's start.
2. **A concentration task never goes into a gap shorter than your minimum.** That's proved for the
   plan and for each minute that's logged, even when a closed page catches up. It's also proved that
   a gap holds no appointment and no interruption, however short, and leaves out a break that's owed
   as it opens. A long absence ends a gap, but once you've worked in it, a break of under ten
   minutes doesn't.
3. **Every elapsed minute belongs to exactly one task, break, appointment or interruption.** It's
   proved that whatever you press, a running day's log has one such entry for each minute up to the
   present. Until the next day is planned, only a correction changes an entry, and it changes just
   the minutes that it names. The log's rows cover each minute once, and the four totals add up to
   it. A minute is logged as an interruption exactly when you're interrupted. If you press nothing,
   that lasts until you have an appointment or get ready for one, or the day ends. It also lasts
   through an edit or a correction, but that isn't proved.

Each rule on when you work is about what's scheduled, by what the page knew at the time. A
correction records what you say happened, even if you worked through a meeting or before a task's
time. An appointment that you enter afterward doesn't change the log.

These are proved too:

- **No task is planned or timed before its Not before,** even when a closed page catches up, and you
  can't pick it.
- **No work is planned or timed while you're getting ready,** even when a closed page catches up,
  and you can't pick a task. With Get ready at 5, say, that's whichever of the five minutes before
  an appointment are free, and none if it counts as rest. They're logged to that appointment, and
  neither earn nor pay rest as they pass. The timer counts down to its start, and doesn't treat it
  as begun until then. That a new value applies from when you save it is only tested.
- **With Get ready at 0,** no minute goes to getting ready, and a gap runs right up to its
  appointment. That the whole plan and log are then as they used to be is only tested, by the
  earlier tests and by comparing 3,000 generated days once with the earlier code.
- **If going due first would finish every open due task in time, so does the plan,** by the
  estimates. The plan makes the usual choice when looking ahead leaves every due task 15 minutes
  early, and otherwise goes due first. That going due first takes the earliest due task is only
  tested, and so is which task the usual choice takes.
- **Warnings.** A task gets one exactly when it's open and the plan doesn't finish it by its due
  time. Its finish and its lateness come from the plan, and the one that's chosen for the timer is
  the earliest due of those with a warning.
- **A due task's verdict** is by the end of its last logged minute if it's done, and is otherwise
  "unfinished".
- **Removing a task** never changes whether you finished it, its difference or its verdict, and the
  comparison has every done task. The headline, and that the task leaves your list, are only tested.
- **Added minutes.** By the rule for overlaps, adding minutes to the appointment that you're in
  never changes which one that is. The rule gives those minutes to it, and not to the next
  appointment or one that began with it. That the button, the timer, the plan and the log follow
  this rule is only tested. So is what happens if another began later, during the meeting's own
  time, and is still on.
- **Saving a dialog.** The rules for saving a task, an appointment and the five lengths in Rhythm
  take each field that you changed, and leave every other as it is by then. A removed appointment
  stays removed, and one whose times you leave alone keeps its usual time and its added minutes.
  That the dialogs give those rules what they opened with is only tested, and so are the day's end
  and corrections.
- **Rest.** A minute of work earns its share. A minute of break or of lunch pays off one minute, and
  none is saved up. Meetings and interruptions neither earn nor pay. The timer only says "Ready when
  you are" if no rest is owed, and does say so once you've rested and a task fits.
- **Saving a rhythm** changes neither the rest that you're owed, in whole minutes as it's shown, nor
  the warm-up that's due.
- **Warm-ups.** A minute of interruption costs a whole one, and only work shortens it. A minute of
  work is a warm-up exactly when one is due, as it is straight after even the shortest interruption.
- **Gaps are filled.** If an open task fits, the plan has you work or take a break, and so does the
  timer while you're at work. It's a break only if rest is owed, and then only if you're on one
  already, have just left an appointment, or are within ten minutes and any warm-up of earning a
  whole one. A task fits if it's allowed then and can be finished in its gap. It also fits if it can
  have ten minutes after its warm-up, though concentration then needs your whole minimum to be left.
- **No task is begun for under ten minutes,** warm-up included, unless by its estimate that finishes
  it, or you pick it. That covers the plan, the timer and **Work instead**. It supposes that you
  change nothing afterward, since a new appointment, say, can still cut a period short.
- **Breaks come.** Left alone, the timer stays on one task until its gap ends, or until you've
  earned a whole break and any putting off has run out, whatever is due or stops waiting meanwhile.
  It logs no work after that. Only asking to work or picking a task puts a break off, and for ten
  minutes at most.
- **Your list** and your appointments hold what a change says, and neither lose nor gain anything
  else. Unticking gives a task the status that it had when it was ticked, unless you've removed it
  since, in which case it stays removed.
- **A new day** has your rhythm, your usual end, each unfinished task with what's left of it or else
  ten minutes, and each daily appointment at its usual time. No task keeps its Due by or Not before.
  That an end which you set for today leaves your usual end alone is only tested.

### Where the proofs stop

- They cover the rules in site/src/rules/, and not the page's words, buttons, forms or alerts. They
  don't rule out a panic.
- They take the time as given, so they don't cover a clock that's set back between presses.
- Rest, warm-ups, long absences and the timer's opening breaks are proved a minute at a time. Adding
  them up over the whole log, each by the rhythm of its time, is only tested.
- If an earlier version saved your day in the middle of a period, the minutes that the period has
  gained since then are only proved to keep off appointments and to be logged once.
- The proofs about breaks and saving a rhythm suppose that nobody has edited the saved day by hand.
  A saved day is checked as it's read, and refused if its log names a task or an appointment that
  isn't there.

Everything else is only tested.

- **On generated days,** plain models check which task is chosen, where the breaks fall, the rest
  that's owed and where each gap begins. So they check that long gaps go to concentration, that the
  earliest due goes first and that you go back to a task that you picked. There are second checks of
  the minimum gap, Not before, getting ready, the ten-minute rule and which tasks you can pick.
  Those days have random presses, edits and corrections, but no **5 more minutes** or **It's over**.
- **On other generated days:** a break that has come is put off for the whole ten minutes, following
  the morning's plan gives a log that matches it, and overtime has room for each task that isn't
  waiting. Removing tasks leaves the headline's figures alone, and none of them carries over.
  However you're booked, **5 more minutes** leaves the timer on its appointment. With one title for
  everything, each move to another task or appointment still counts as news for an alert.
- **On examples:** which changes end a putting off, reordering your list, the length of overtime,
  the comparison with your estimates, which total each minute goes to, what a new day leaves behind,
  which rhythm a warm-up goes by, which of two near appointments you get ready for, saving, an
  earlier version's log, Undo, the forms, buttons and alerts, all that the page draws, and turning
  the device's clock into minutes. The notice about the clock is tested on a page that opens after
  the clock or the zone has changed, and not one that's open then.

No test times the page. Measured by hand in Chromium, a press with 50 due tasks takes about 45 ms on
a usual day, and about 200 ms on one of 24 hours with ten-minute periods. With 18 appointments to
get ready for, that's about 300 ms.

No test listens to the chime, and the page has only been tried in Chromium. A browser may delay an
alert while the tab is hidden, and after a reload it plays no chime until you click or press a key.

## The code

- site/src/rules/ has plain functions and their claims. Begin with planner.stet and day.stet.
  Their lemmas are in its proofs/ folder. look_ahead.stet decides when to go due first, and
  forecast.stet when to warn. edits.stet says what a dialog's save changes.
- site/src/today.stet has the clock and the saved day, and alerts.stet the chime and notifications.
- site/src/views/ draws the page.

It uses Stet's look, icons, data table, sortable list, dialogs, menus, tabs, toasts, tooltips and
shortcuts. It leaves two parts that might have fitted. extra/undo restores an earlier copy of a
value, which here would take back what has been logged since. And the schedule and the log are
ordered lists and not data tables, since they only make sense in order of time.
