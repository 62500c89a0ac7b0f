# Nightwatch

Nightwatch is for operators who look after nightly batch jobs. You tell it when each job runs, which
holiday calendar it follows, and which files it reads and writes. It works out a year of runs, and
lists the nights when a job will run without the input it expects. Before you add a holiday or
retire a job, it shows you the new problems that this would cause.

It's a web page with no server, and keeps your catalog of jobs, files and calendars in the browser.
It's written in Stet, whose pages are experimental.

    stet run --watch    # serves it at http://127.0.0.1:8080 (needs Node 22.15 or later)
    stet test           # runs the tests, some of them in Chromium
    stet prove          # proves the claims
    stet release        # writes site/dist, whose host has to serve index.html for every path

It's proved that the runs follow the schedules and exceptions, that each warning is true, that no
absent or stale file or collision goes without one, and that a dialog doesn't undo another tab's
save. Holiday dates, how far a preview searches, and all that the page reads or draws are only
tested.

A newcomer needs only the next three sections. After them come the [rules](#rules-that-always-hold),
the details of the [proofs](#whats-proved-and-whats-only-tested), and a guide to the
[code](#the-code).

## Nights, deliveries and warnings

A **night** runs from noon to the next noon, and is named by the business date on which it began. So
a run at 01:30 on Tuesday, or even at 11:59, belongs to Monday's night.

A job is **due** on the dates that its schedule names, such as "last Friday". If one of those is a
day off in the job's calendar, the run may be **shifted** to a working day.

Each time that a run writes a file, it makes a **delivery**, which replaces the one before. A job
that reads the file either needs **each delivery** exactly once, as when it posts claims, or just
wants **the latest version**, as of exchange rates. It also has a limit on how old the file may be.

There are four kinds of warning.

- A file is **missing** if no run has written it, or if its reader needs each delivery and has
  already had the last one.
- A file is **stale** if it's older than its reader's limit.
- A delivery is **overwritten** if it's replaced before a job that needs each one has read it.
- Two runs have a **collision** if they share a night, at least one was shifted there, and they're
  of one job or write the same file.

## An example

A first visit shows a sample insurer with offices in England, Scotland and Bavaria. If you've
changed it, export your own from **Catalog**, and choose **Load the sample…** there. These steps
give the same answers whatever today's date is.

1. **Read a warning.** Open <http://127.0.0.1:8080/nights/2027-03-29>. Below the night's runs, it
   says that claims_daily.dat is missing:

   > Fraud screening starts at 23:15, and has already had the last delivery.
   >
   > Last written by: Claims intake, night of Thu 25 Mar 2027, 20:20

   That night is Easter Monday, a holiday in England but not in Scotland. Claims intake follows
   England's calendar, so it writes nothing. Fraud screening follows Scotland's, so it runs anyway.

2. **Preview a holiday.** Open <http://127.0.0.1:8080/nights/2027-06-16>, which has no warnings, and
   choose **Make it a holiday…**. England is ticked. The preview says "1 new problem", which is that
   claims_daily.dat would be missing for Fraud screening on Wed 16 Jun 2027.

3. **Avoid the problem.** Tick Scotland too, and the preview says "No new problems", since both jobs
   would have the night off. Nothing is saved unless you choose **Add holiday**, and **Undo** takes
   that back.

## The screens

- **Year** marks the troubled nights of twelve months, and lists their warnings, also as CSV. Choose
  a night to see its timeline, and a chart of the runs that led up to each warning.
- **Runs** charts a month of every job, with what was shifted or skipped.
- **Jobs**, **Files** and **Calendars** hold the catalog. A job is retired from its menu on Jobs.
  Any change to a job or a calendar first previews the problems that it would cause or clear.
- **Exceptions** lists the runs that have been skipped, moved or added by hand. They can be made
  there, on a night's page, or from one of its warnings. A night's page can also **delay** its runs
  in one go.
- **Catalog** exports the catalog, imports one, or starts afresh.

## Rules that always hold

1. **A run belongs to the business date on which its night began,** even after midnight.
2. **No due date ever runs twice.** Runs that collide both still take place.
3. **Every warning names the date, the file and the last run that wrote it,** or says that none has.
   No two warnings read alike.
4. **A preview always says which nights it checked,** and names each exception that its change would
   lapse or revive, whatever its date.
5. **An exception changes only its own run.** Removing it gives exactly the runs that there'd be
   without it.
6. **Every job has a calendar and at least one file,** so neither can be deleted while it's in use.
7. **No two jobs have the same name,** whatever its case, and nor do two files or two calendars.
8. **A dialog never undoes what another tab has saved since it opened,** unless it replaces the
   whole catalog.
9. **Saving a job untouched never changes its runs,** even if another tab has edited it meanwhile.
10. **A list's search never hides a row that shows the words searched for.**

## The other rules, by subject

### Dates and times

- Dates are from 2000 to 2099, and a job with no first night counts as running since 1999. A run
  takes up to 12 hours, and an age limit is up to 366.
- All jobs share one clock, with no time zones or clock changes.
- Until 06:00, "tonight" is yesterday's date. A page that's left open follows the date, and its
  twelve months move on with it.

### Schedules

A schedule is typed in words, and its next dates show as it's typed. It's due on just the dates that
its words name. A month that's too short for a date, as in "31st" or "30th of February", uses its
last day, but one with no 23rd working day has no such run. These forms are understood, in capitals
or not, and anything else is refused and can't be saved.

| Due on | As in |
|-|-|
| Each working day | "every working day" |
| Every night | "every night", "every day", "nightly", "daily" |
| Some weekdays | "every Monday and Thursday", "Mon, Wed-Fri", "weekdays" |
| A working day of the month | "third working day", "12th working day" |
| The same, from the end | "last working day", "second-last working day", "2nd to last working day" |
| A weekday of the month | "first Monday" up to "fourth Monday", "last Friday" |
| A day of the month | "15th", "15th day", "last day" |

Any of them may end with "of the month", or with "of" or "in" and some months, as in "15th of March
and September" or "every working day in Nov-Feb". A list is separated by commas, "and" or spaces. A
weekday or a month may be cut to three letters or more. Numbers are "first" to "tenth", or "1st" to
"31st". "Business" may stand for "working", "each" for "every", and a hyphen for the space between
two words, unless it could be a range. "On" and "the" may open a schedule or an item of a list.

Two weekdays, or two months, that are joined by a hyphen, an en dash or "to" are a **range**, with
or without spaces around the dash. It takes in both ends and all between, going forward, and may run
past Sunday or December. It may stand in a list, as in "Mon, Wed-Fri". A range is refused if it
lacks an end, if its ends are the same, or if it's a chain such as "Mon-Wed-Fri".

Words that leave a doubt are refused. That covers two dates of a month ("1st and 15th", "first and
last working day", "first to last working day"), a dash that's loose and isn't in a range ("-1st
working day", "2nd - last working day"), a schedule that's cut short ("Monday and"), and "every
second Tuesday", which may mean once a fortnight.

"Friday of the month" is refused, since it doesn't say which. So is any single weekday, or "day",
"working day", "weekday" or "night", that's in the singular, is followed by "of", and has no number,
"last", "every" or "each" before it. "Fridays of the month", "Mon-Fri of the month" and "Friday in
March" mean all such days.

### Days off

- A run that's due on a day off shifts to the next or the previous working day, is skipped, or runs
  anyway, as its job says. It's skipped if there's no working day within 31 days.
- A holiday may have a substitute, which is the next working day. It gets one whenever its date is
  off already, even for another holiday. A holiday that recurs does so in earlier years too.
- Calendars lists a holiday once, even if it comes twice in the twelve months. Year marks both.

### Warnings

- A run reads its inputs as it starts, and its outputs appear as it ends. A job with a warning still
  runs and writes its files, so a warning doesn't spread to the jobs after it.
- A file's age is counted between business dates, in nights or in the reader's working days.
- A job that needs each delivery is owed every one that's written on a night when it's in service,
  and none from before its first night or from its retirement on. A job that wants the latest
  version is owed none, so nothing is overwritten for it.
- An overwritten delivery is dated by the night of the run that replaces it, even if that run ends
  after noon. So **a delivery that's never replaced gets no warning,** even if it's never read. If
  the reader has retired by the time that it's replaced, the warning says from what date.
- A collision has a warning for each file that its runs write, or for a job that writes nothing, one
  under its first input. It's put down to the shifted run that ends first, and names the last write
  before that run starts.
- Where a warning names a run that its calendar shifted, as the reader, the replacer or the last
  write, it gives the due date: "Claims intake (due Fri 26 Mar)". It does so for a moved run too,
  and calls an extra one an "extra run".
- A write is given by its run's night and the time that it ends. So for a run that ends after noon,
  "night of Wed 10 Mar 2027, 12:20" means 12:20 on the Thursday.
- "The next warning" is the first from tonight on. But from 06:00 until noon, it's for the night
  that began yesterday if one of that night's warnings is about a run that hasn't started, even on
  the first of a month. That run is the reader of a missing or stale file, the one that replaces an
  overwritten file, or any in a collision. An open page moves on within a minute of its start.

### What a preview calls new or cleared

- A problem isn't new if only its details change, such as the file's age or a run's time.
- A collision is new only if one of its runs didn't collide over that file before, and is cleared
  only if none of them still does.
- A stale file that goes missing is a new problem and doesn't clear the old one, and likewise the
  reverse.
- An overwritten delivery is called cleared if nothing would replace it any more, though it's still
  never read.

### How far a preview looks

Every preview checks the twelve months that begin with this one, and those that are shown. It also
checks around each date in its change, from the month before until a year (366 days) after. For a
date that's moved, that includes the old one. For an exception, and any that it replaces, the dates
are its due date, its chosen night and the night that its run would have had.

If a job is retired, deleted or edited, the preview makes three promises to each reader of its
files.

1. It checks on until that reader has run with a file that would be too old. It does so from the
   change, and from each later retirement of the file's other writers.
2. It searches the year after each of those later retirements, and has the reader's earliest run in
   those years that loses a good file.
3. **Once the file's other writers have all retired, it has the reader's first run that's newly left
   with a stale or missing file, whatever else it lists.** If that run's file only goes from stale
   to missing, or the reverse, it also has the first run that loses a good file. It searches until
   the end of 2099. It searches the months before this one only for a retirement that's dated in
   them, and only from that date.

For each run that a search finds, it checks up to a year of nights that ends with that run. With
hundreds of jobs on one file, some of whose writers retire, all this can take about two seconds.

A retirement's preview also checks on to the night when a delivery that the job leaves unread is
replaced. So does that of a job that would have replaced what a retired one has left unread.

**A preview looks no further.** So it may miss what a new job, a new working week or a yearly
holiday causes more than a year on. Removing a yearly holiday can preview as harmless, if its next
date isn't checked. A preview may also miss what a change to a writer causes only in some later
year, if the file has no other writer, or one that never retires.

### Exceptions

An exception is for one job, and needs a reason. It **skips** the run that's due on a date,
**moves** that run to another night or start time, at most 31 days from its due date, or adds an
**extra run**.

- A job has at most one skip or move for each due date, and one extra run for each night. Saving
  another replaces it, and the dialog says so first.
- A moved or extra run happens on its chosen night, even a day off, and is never shifted. It starts
  when its job does, unless it has a time of its own. It reads and writes like any run, and ages
  count from its night. A job that skips a run is still owed each delivery.
- For collisions, an extra run counts as shifted, and so does a moved one that's not on its due
  date.
- Runs of one job that start in the same minute take a delivery in the order that they were due, and
  an extra run comes last.
- A skip **lapses** when there'd be no run to skip, and a move when its job is no longer due on that
  date. A move or an extra run also lapses when its chosen night is out of service, and then there's
  no run on either night. A lapsed exception stays listed, says why, and is **revived** if the cause
  goes.
- An exception that would be lapsed as soon as it's saved is refused. So a lapsed one's reason can't
  be edited until its dates are put right, though it can always be removed.
- A skip is refused if the job's calendar skips that run already. Such a run can still be moved. A
  skip is then still refused, and the run goes ahead until its move is removed.
- A job can be due on a date when it's out of service. So a run that's moved from 25 to 23 June
  still takes place if its job retires from the 24th.
- An exception shows on the pages of its due date, its chosen night and the night that its run would
  have had. The list is in order of due date, which for an extra run is its night.
- Editing a job keeps its exceptions, duplicating it doesn't copy them, and deleting it removes
  them.

"Make an exception…" on a warning opens with a first choice. Where that would skip an extra run, it
offers to remove it.

| Warning | First choice |
|-|-|
| Missing | Skip the reader's run |
| Stale | An extra run of the last writer, that night |
| Overwritten | An extra run of the reader, on the night that the lost delivery was written |
| Collision | Skip the run that it's put down to |

### Delays

A night's page has "Delay runs…", unless nothing runs that night. It asks for the first run to
delay, which begins as the night's earliest, a whole number of minutes from 1 to 720, and a reason.

- That run, and each of the night's runs that starts in the same minute or later, starts exactly
  that many minutes later than it does now. No other run changes, nor one that was skipped or moved
  away. The dialog lists them with their old and new times, beside one preview of the whole delay.
- A delay is saved, and undone, as one change. It's recorded as ordinary exceptions, which can then
  be changed or removed singly. A moved or extra run keeps its kind, and the new reason follows its
  old one after "; ".
- A scheduled run gets a move, even one that its calendar shifted there. So it still takes place if
  its night is later made a holiday, unless its job is then no longer due.
- A run that's delayed to noon or later joins the next night, and the list says so. Its files' ages
  and its collisions count from that night.
- If any run can't be recorded at its new time, the whole delay is refused, and the dialog names
  that run. That's when it would be on a night that its job is out of service, more than 31 days
  from its due date, or a second extra run on its night, or when it would need a date outside 2000
  to 2099.

### Forms and Undo

- An exception or a delay is previewed before it has a reason, but can't be saved without one.
- The next nights on a job's form take its exceptions into account.
- Under Reads and Writes, Enter takes a file's name as it's typed, and the arrows pick a longer one.
  The job can't be saved while a name is half entered, since the preview wouldn't have it.
- If a job's form differs from how it opened, Escape asks whether to discard the changes or keep
  editing. Keeping is the default, is what another Escape does, and leaves every field as it was. An
  untouched form, Cancel and the other dialogs close at once.
- The last 100 changes can be undone, until the page is reloaded or another tab makes one. A new
  order of a job's files is a change, and saving a job untouched isn't.

### Other tabs

- A dialog whose subject another tab has changed says so, and has to be opened again.
- A job's form is stopped by a change to any of its fields, even to the order or the names of the
  job's files. It can still be saved after a retirement or an exception, and a calendar's form after
  a new holiday, since it keeps those.
- A job's form, even for a new job or a duplicate, is also stopped while it lists a file that
  another tab has deleted or renamed since it opened. That includes one that the other tab added
  meanwhile.
- A delay's dialog follows what other tabs do to the night's runs. It has to be opened again if one
  of them saves a move or an extra run that it would delay.

### Imports

- An import is refused if it repeats a name, or has a blank reason, a repeated exception or a move
  past 31 days.
- If the browser already holds a catalog that repeats a name, the later ones get a number, as in
  "Intake (2)".

### Lists and charts

- A search for "Thu 6 May 2027" or "2027-05-06" finds that date. Its words needn't be together, so
  other rows may be listed too.
- Where so many jobs write a file that a night's charts would have over 300 extra rows, each waits
  for **Show chart**.
- Long file names don't wrap, so a night's page or a job's form may scroll sideways.

## What's proved, and what's only tested

The proofs are about the rules in site/src/rules. They hold for every catalog, though those about
warnings cover just the nights that are being checked. None shows that the work finishes, or how
soon.

Three things around them are only tested. The first is working days: a date's weekday, a holiday's
date, its substitute, and that no other day is off. The second is what goes in: reading the clock, a
schedule's words and each form, and handing the rules the right catalog, nights and change. The
third is what comes out: the page's sentences, lists, totals and charts, undo, and the browser's
storage.

### Runs

**These are proved.** A holiday is never a working day, from 1998 to 2101. A schedule is due on just
the dates that it names, and only in its months. Each due date that isn't skipped, and each extra
run, gives one run if it lands on a night when its job is in service. There are no other runs, and
no due date runs twice. A shift goes to the nearest working day in its direction, and a moved or
extra run has its chosen night and time. No other run is on a day off, unless its job runs anyway. A
run starts within its own night, at the time that it's given, which before noon is on the next
calendar date.

**It's only tested** that a job with no first night began in 1999, and that a shift's limit is 31
days.

### Exceptions and delays

**These are proved.** An exception changes only its own run, so removing it gives the runs that
there'd be without it. One that has lapsed gives no run, and can't be saved. Once a delay is saved,
each of its night's runs from the first one's minute on starts exactly that many minutes later. An
extra run is still one, and any other keeps its due date. No other run changes, and none is added or
lost.

**It's only tested** which cause is given for a lapse, what a warning's first choice is, just when a
delay is refused, and which reasons it records.

### Warnings that are true and complete

**These are proved.** Each warning is about real runs, and its night, file, kind and age are right.
So is its job, which for a collision is that of a shifted run. A missing or stale file, or a
collision, names the last run to have written the file, however long ago, or none if no run has. An
overwritten delivery was owed to its job, and none of that job's runs started in time to read it.

Each run whose input is absent or too old gets a warning, and so does each collision. If no two of a
file's writes end in one minute, a delivery that a job is owed is never replaced unread without a
warning, whenever that job retires. "The next warning" passes over no warning from tonight on, nor
any about a run that hasn't started, and it names a night that has one of those.

Three more are proved only among the runs that a forecast looks at, which are every run from the
night before the checked nights to the night after, and each job's last one before that. An
overwritten delivery is the last write before its replacement. It gets its warning even if two
writes end in one minute. A job that needs each delivery is warned when it would read one twice.

**It's only tested** that older runs would make no difference to those three, that a collision is
put down to the shifted run that ends first, that no warning is listed twice, and which is the last
of two writes that end in one minute. For the next warning, it's only tested that "tonight" changes
at 06:00, which runs a warning is about, and that last night counts on the first of a month.

### Previews

**These are proved.** A preview is refused just when its save would be, and is about the catalog
that the save would give. It checks the coming year, the year that's shown, and the nights around
each date that it finds in the change. A warning is called new if its night had none of its kind
about its file. A collision that only loses runs isn't called new. Nothing is called cleared while
one of its runs still lacks that file or still collides over it. A preview names just the exceptions
that its change would lapse or revive, on any date, apart from those that the change itself alters
or removes.

**It's only tested** that a preview finds those dates, keeps its three promises to a file's readers,
and goes on until an unread delivery is replaced. So is the rest of what counts as new or cleared,
as for a second reader of one file, or for a lost delivery.

### Saving

**These are proved.** No job ever lacks its calendar or its files, and no name is there twice. A
single change does what it says, and nothing else. A save, such as a delay, is made whole or not at
all. A catalog that's loaded or imported is **checked each time that it's read.** That check lets in
no job that lacks its calendar or its files and no repeated name, and passes whatever the page
saves.

A dialog never alters or removes a job, a retirement, an exception, a file, a calendar or a holiday
that another tab has added or edited since it opened. That covers each field on a job's form. It
leaves out importing, starting afresh, loading the sample and undo, which replace the whole catalog.
A job's form passes its check on files only if each name that it lists still means any file that the
form has seen under that name. It fails only if a file that it has seen has been deleted or renamed.

**It's only tested** which names count as the same, that a save other than a delay makes each of its
changes in turn, that it isn't refused without cause, and which cause is given. So are the catalog's
JSON, the numbering of repeated names, and refusing a bad exception in an import. It's also only
tested that a dialog remembers the catalog that it opened on, and that a job's form notices a new
name or order of the job's files, remembers each file that it has seen, makes its check before it
saves, and isn't stopped by a change to a file that neither it nor its job has.

### How it's tested

- A separate model plays out every run of generated catalogs. Each field of each warning is compared
  with it, and so are the previews of generated changes, and the runs and warnings after generated
  delays. Its jobs may have run since 1999, be limited to some months or write nothing, and its
  calendars may close for 45 days. They have exceptions of every kind, lapsed or not. No two of a
  catalog's warnings may read alike.
- Previews of stopping a file's writer are compared with twenty years of forecasts, and those of
  leaving a delivery unread with seven. Those of stopping or editing a writer whose file's other
  writers retire are compared with forecasts to the end of 2099, also among jobs that cover for each
  other, so that a reader is harmed both before the last retirement and after it.
- Generated holidays are compared with a model that walks through the days, and Easter with another
  formula.
- Reading a schedule is tried on generated lists and ranges, and on every short mix of a few
  numbers, marks and small words. Saving a job untouched is tried on generated jobs.
- Page tests read back what the page draws and saves, and try undo and Escape. Two have 325 jobs,
  and some have two tabs. Each list is searched for all that each of its rows shows.
- A night is opened with 300 writers of one file, and its page's size is bounded for generated
  numbers of them. A job's form is tried against generated changes that another tab makes to the
  files, and undo against generated runs of saves.

## The code

The code and its tests are under site/src.

- **rules/** has the plain functions that work everything out, and their claims. `Forecast.new`
  claims the promises about warnings in promises.stet. Those about exceptions are in
  exception_promises.stet, those about delays in delay_promises.stet, and those about changes in
  effects.stet, unseen.stet and open_form.stet. reach.stet decides how far a preview looks.
- **rules/tables/** makes the rows of each table, and **rules/model/** has the tests' slow model.
- **store.stet** holds the catalog, the clock and Undo.
- **screens/** has a file for each address, and uses **dialogs/** and **parts/**. The steps that
  page tests share are in screens/steps.tests.

Of Stet's own parts, the page uses the look, icons, data_table, dialog, toasts, tabs, menus,
tooltips, shortcuts, combobox, uploads and undo. The year planner, the run chart and the timeline
are drawn by hand and not with data_table, since they're charts whose columns are dates, with
nothing to sort or search. Nothing here is put in order by hand, nested, zoomed or compared as text,
so it doesn't use sortable, tree_view, zoomable, code_view or diff_view. It doesn't use panes,
because a dialog's form and its preview have no need of resizing, and stack on a phone.

The question that Escape asks is an AlertDialog and not `dialog.confirm`, which in Chromium came
straight back when Escape was pressed several times running.
