# Nightwatch

A catalog of nightly jobs, files and business calendars. It expands a year of runs, and finds the
nights when a job will run without the input it expects. It's a web page with no server, written in
Stet, whose pages are experimental.

    stet run --watch    # serves it at http://127.0.0.1:8080 (needs Node 22.15 or later)
    stet test           # runs the tests, some of them in Chromium
    stet prove          # proves the claims
    stet release        # writes site/dist, whose host has to serve index.html for every path

## Using it

A first visit shows a sample insurer with offices in England, Scotland and Bavaria.

- **Year** marks the troubled nights of twelve months, and lists their warnings, also as CSV. Choose
  a night to see its timeline, and the runs that led up to each warning. Where so many jobs write a
  file that the night's charts would have over 300 extra rows, each waits for **Show chart**.
- **Runs** charts a month of every job, with what was shifted or skipped.
- **Exceptions** lists the runs that have been skipped, moved or added by hand. They can be made there,
  on a night's page, or from one of its warnings. A night's page can also **delay** its runs in one go.
- **Jobs**, **Files** and **Calendars** hold the catalog. A schedule is typed in words, such as
  "third working day", "last Friday" or "Mon-Fri", and its next dates show as it's typed. Under
  Reads and Writes, Enter takes a file's name as it's typed, and the arrows pick a longer one.
  The job can't be saved while a name is half entered, since the preview wouldn't have it.
- If a job's form differs from how it opened, **Escape** asks whether to discard the changes or keep
  editing. Keeping is the default, is what another Escape does, and leaves every field as it was. An
  untouched form, Cancel and the other dialogs close at once.
- Adding a holiday, retiring a job, or any other change to a job or a calendar first **previews** the
  problems that it would cause or clear. The last 100 changes can be undone, until the page is
  reloaded or another tab makes one. A new order of a job's files is a change, and saving a job
  untouched isn't.
- A list's **search** never hides a row that shows the words searched for, such as "Thu 6 May 2027".
  The words needn't be together, so other rows may be listed too. "2027-05-06" also finds that date.
- The catalog is kept in the browser. **Catalog** exports it, imports one, or starts afresh.

## Schedules

A schedule is due on just the dates that its words name, except that a month that's too short for a
date, as in "31st" or "30th of February", uses its last day. These forms are understood, in capitals
or not, and anything else is refused and can't be saved.

| Due on | As in |
|-|-|
| Each working day | "every working day" |
| Every night | "every night", "every day", "nightly", "daily" |
| Some weekdays | "every Monday and Thursday", "Mon, Wed-Fri", "weekdays" |
| A working day of the month | "third working day", "12th working day" |
| The same, from the end | "last working day", "second-last working day", "2nd to last working day" |
| A weekday of the month | "first Monday" up to "fourth Monday", "last Friday" |
| A day of the month | "15th", "15th day", "last day" |

Any of them may end with "of the month", or with "of" or "in" and some months, as in "15th of March
and September" or "every working day in Nov-Feb". A list is separated by commas, "and" or spaces. A
weekday or a month may be cut to three letters or more. Numbers are "first" to "tenth", or "1st" to
"31st". "Business" may stand for "working", "each" for "every", and a hyphen for the space between
two words, unless it could be a range. "On" and "the" may open a schedule or an item of a list.

Two weekdays, or two months, that are joined by a hyphen, an en dash or "to" are a **range**, with
or without spaces around the dash. It takes in both ends and all between, going forward, and may run
past Sunday or December. It may stand in a list, as in "Mon, Wed-Fri". A range is refused if it
lacks an end, if its ends are the same, or if it's a chain such as "Mon-Wed-Fri".

Words that leave a doubt are refused. That covers two dates of a month ("1st and 15th", "first and
last working day", "first to last working day"), a dash that's loose and isn't in a range ("-1st
working day", "2nd - last working day"), a schedule that's cut short ("Monday and"), and "every
second Tuesday", which may mean once a fortnight.

"Friday of the month" is refused, since it doesn't say which. So is any single weekday, or "day",
"working day", "weekday" or "night", that's in the singular, is followed by "of", and has no number,
"last", "every" or "each" before it. "Fridays of the month", "Mon-Fri of the month" and "Friday in
March" mean all such days.

## The rules

- A run after midnight belongs to the business date on which its night began. A night ends at noon,
  so a job at 11:59 belongs to the date before. All jobs share one clock, with no time zones or clock
  changes.
- A run reads its inputs as it starts, and its outputs appear as it ends. A job with a warning still
  runs and writes its files, so a warning doesn't spread to the jobs after it.
- A run that's due on a day off moves to the next or the previous working day, is skipped, or runs
  anyway, as its job says. It's skipped if there's no working day within 31 days. A month with no
  23rd working day has no such run, and one with no 31st uses its last day.
- A holiday may have a substitute, which is the next working day. It gets one whenever its date is
  off already, even for another holiday. A holiday that recurs does so in earlier years too.
- **Missing:** no run has written the file, or the job needs each delivery and has had the last one.
- **Stale:** the file is older than the job's limit. Age is counted between business dates, in
  nights or in the reader's working days.
- **Overwritten:** a delivery is replaced before a job that needs each one has read it. It's never
  reported for a job that wants the latest version, as of exchange rates. The warning is dated by the
  night of the run that replaces it, even if that run ends after noon. So **a delivery that's never
  replaced gets no warning**, even if it's never read.
- Such a job is owed every delivery that's written on a night when it's in service, and none from
  before its first night or from its retirement on. If it has retired by the time that one is
  replaced, the warning says from what date.
- **Collision:** two runs share a night, and at least one was shifted there. They collide only if
  they're of one job, or write the same file. Both still run. There's a warning for each file that
  they write, or for a job that writes nothing, under its first input. It's put down to the shifted
  run that ends first, and names the last write before that run starts.
- Every warning names the date, the file and the last run that wrote it, or says that none has. So a
  job has to have a file, and a file or a calendar that's in use can't be deleted.
- Where a warning names a run that its calendar shifted, as the reader, the replacer or the last
  write, it gives the due date: "Claims intake (due Fri 26 Mar)". So no two warnings read alike.
- No two jobs have the same name, whatever its case, and nor do two files or two calendars. An
  import that repeats one is refused. If the browser already holds such a catalog, the later names
  get a number, as in "Intake (2)".
- Opening a job and saving it untouched never changes its runs, even if another tab has edited it
  meanwhile.
- Unless it replaces the whole catalog, a dialog never undoes what another tab has saved since it
  opened. It says that its subject has changed, and has to be opened again. A job's form can still be
  saved after a retirement or an exception, and a calendar's after a new holiday, since it keeps those.
  A change to any of the fields on a job's form stops it, even to the order of its files.
- A job's form, even for a new job or a duplicate, is also stopped while it lists a file that another
  tab has deleted or renamed since it opened. That includes one that the other tab added meanwhile.
- A preview checks the twelve months that begin with this one, and those that are shown. For a
  change with a date, it also checks from the month before that date until a year (366 days) after
  it, and for a date that's moved, around the old one too.
- If a job is retired, deleted or edited, its preview checks on until each reader of its files has run
  with one that would be too old. It does the same from each later retirement of their other writers.
- **Once a file's other writers have all retired, the first run of each reader that such a change
  newly leaves with a stale or missing file is in the preview, whatever else is.** It searches for that
  run until the end of 2099. If that run's file only goes from stale to missing, or the reverse, it also
  has the first run that loses a good file. It searches the months before this one only for a
  retirement that's dated in them, and only from that date.
- It also searches for a year after each of those later retirements, and has each reader's earliest
  run in those years that loses a good file. For each run that a search finds, it checks up to a year
  of nights that ends with that run.
- A retirement's preview also checks on to the night when a delivery that the job leaves unread is
  replaced. So does that of a job that would have replaced what a retired one has left unread.
- A preview looks no further, and always says which nights it checked. So it may miss what a new job,
  a new working week or a yearly holiday causes more than a year on. It may also miss what a change to
  a writer causes only in some later year, if the file has no other writer, or one that never retires.
- A problem isn't new if only its details change, such as the file's age or a run's time. A
  collision is new only if one of its runs didn't collide over that file before, and is cleared only
  if none of them still does. A stale file that goes missing is a new problem and doesn't clear the
  old one, and likewise the reverse.
- Dates are from 2000 to 2099, and a job with no first night counts as running since 1999. A run
  takes up to 12 hours, and an age limit is up to 366. Until 06:00, "tonight" is yesterday's date. A
  page that's left open follows the date, and its twelve months move on with it.
- "The next warning" is the first from tonight on. But from 06:00 until noon, it's for the night that
  began yesterday if one of that night's warnings is about a run that hasn't started, even on the
  first of a month. That run is the reader of a missing or stale file, the one that replaces an
  overwritten file, or any in a collision. An open page moves on within a minute of its start.

## Exceptions

An exception is for one job, and needs a reason. It **skips** the run that's due on a date, **moves**
that run to another night or start time, at most 31 days from its due date, or adds an **extra run**.

- A job has at most one skip or move for each due date, and one extra run for each night. Saving
  another replaces it, and the dialog says so first.
- A moved or extra run happens on its chosen night, even a day off, and is never shifted. It starts
  when its job does, unless it has a time of its own. It reads and writes like any run, and ages
  count from its night. A job that skips a run is still owed each delivery.
- For collisions, an extra run counts as shifted, and so does a moved one that's not on its due date.
  A warning calls the first an "extra run", and gives the second's due date.
- Runs of one job that start in the same minute take a delivery in the order that they were due, and
  an extra run comes last.
- An exception changes only its own run. No due date ever runs twice, and removing an exception gives
  exactly the runs that there'd be without it.
- A skip **lapses** when there'd be no run to skip, and a move when its job is no longer due on that
  date. A move or an extra run also lapses when its chosen night is out of service, and then there's
  no run on either night. A lapsed exception stays listed, says why, and takes effect again if the
  cause goes. One that would be lapsed as soon as it's saved is refused.
- A job can be due on a date when it's out of service. So a run that's moved from 25 to 23 June still
  takes place if its job retires from the 24th.
- A skip is refused if the job's calendar skips that run already. Such a run can still be moved.
- A lapsed exception's reason can't be edited by itself. The dialog refuses it until its dates are put
  right. It can always be removed.
- Every preview names each exception that its change would lapse or revive, whatever its date.
- An exception is previewed around its due date, its chosen night and the night that its run would
  have had, and likewise for one that it replaces. It shows on the pages of those nights. The list is
  in order of due date, which for an extra run is its night.
- The dialog previews an exception before it has a reason, but can't save it. The next nights on a
  job's form take its exceptions into account.
- Editing a job keeps its exceptions, duplicating it doesn't copy them, and deleting it removes them.
  An import with a blank reason, a repeated exception or a move past 31 days is refused.

"Make an exception…" on a warning opens with a first choice. Where that would skip an extra run, it
offers to remove it.

| Warning | First choice |
|-|-|
| Missing | Skip the reader's run |
| Stale | An extra run of the last writer, that night |
| Overwritten | An extra run of the reader, on the night that the lost delivery was written |
| Collision | Skip the run that it's put down to |

## Delays

A night's page has "Delay runs…", unless nothing runs that night. It asks for the first run to delay,
which begins as the night's earliest, a whole number of minutes from 1 to 720, and a reason.

- That run, and each of the night's runs that starts in the same minute or later, starts exactly that
  many minutes later than it does now. No other run changes, nor one that was skipped or moved away.
- The dialog lists them with their old and new times, beside one preview of the whole delay. It
  previews a delay before it has a reason, but can't save it.
- A delay is saved, and undone, as one change. It's recorded as ordinary exceptions, which can then be
  changed or removed singly. A scheduled run gets a move, even one that its calendar shifted there. A
  moved or extra run keeps its kind, and the new reason follows its old one after "; ".
- A run that's delayed to noon or later joins the next night, and the list says so. Its files' ages
  and its collisions count from that night.
- If any run can't be recorded at its new time, the whole delay is refused, and the dialog names that
  run. That's when it would be on a night that its job is out of service, more than 31 days from its
  due date, or a second extra run on its night, or when it would need a date outside 2000 to 2099.
- An open dialog follows what other tabs do to the night's runs. It has to be opened again if one of
  them saves a move or an extra run that it would delay.

## Known limits

- A preview calls an overwritten delivery cleared if nothing would replace it any more, though it's
  still never read.
- A yearly holiday is previewed for only about a year. Removing one can preview as harmless, if its
  next date is outside the nights that are checked.
- With hundreds of jobs on one file, some of whose writers retire, a preview of a change to one of
  those writers can take about two seconds.
- A delayed run is a moved run, so it still takes place if its night is later made a holiday.
- A write is given by its run's night and the time that it ends. So for a run that ends after noon,
  "night of Wed 10 Mar 2027, 12:20" means 12:20 on the Thursday.
- Calendars lists a holiday once, even if it comes twice in the twelve months. Year marks both.
- If a run that its calendar would skip has been moved, "Skip…" is refused as already skipped. The run
  goes ahead until its move is removed.
- Long file names don't wrap, so a night's page or a job's form may scroll sideways.

## What's proved, and what's only tested

The proofs are about the rules in site/src/rules. They hold for every catalog, though those about
warnings cover just the nights that are being checked. None shows that the work finishes, or how soon.

They all rest on these, which are **only tested**:

- **Working days:** a date's weekday, a holiday's date, its substitute, and that no other day is off.
- **What goes in:** reading the clock, a schedule's words and each form, and handing the rules the
  right catalog, nights and change.
- **What comes out:** the page's sentences, lists, totals and charts, undo, and the browser's storage.

| Runs: what's proved | What's only tested |
|-|-|
| A holiday is never a working day, from 1998 to 2101. | |
| A schedule is due on just the dates that it names, and only in its months. | |
| Each due date that isn't skipped, and each extra run, gives one run if it lands on a night when its job is in service. There are no other runs, and no due date runs twice. | That a job with no first night began in 1999. |
| A shift goes to the nearest working day in its direction. A moved or extra run has its chosen night and time. No other run is on a day off, unless its job runs anyway. | That a shift's limit is 31 days. |
| A run starts within its own night, at the time that it's given. Before noon, that's on the next calendar date. | |
| An exception changes only its own run, so removing it gives the runs that there'd be without it. One that has lapsed gives no run, and can't be saved. | Which cause is given for a lapse, and a warning's first choice. |
| Once a delay is saved, each of its night's runs from the first one's minute on starts exactly that many minutes later. An extra run is still one, and any other keeps its due date. No other run changes, and none is added or lost. | That a delay is refused just when the rules above say so, and the reasons that it records. |

| Warnings: what's proved | What's only tested |
|-|-|
| **No false alarms.** Each warning is about real runs, and its night, file, kind and age are right. So is its job, which for a collision is that of a shifted run. | That a collision is put down to the shifted run that ends first, and that no warning is listed twice. |
| A missing or stale file, or a collision, names the last run to have written the file, however long ago, or none if no run has. | Which of two writes that end in the same minute is the last. |
| An overwritten delivery was owed to its job, and none of that job's runs started in time to read it. | That it's the last write before its replacement.\* |
| **No silence.** Each run whose input is absent or too old gets a warning, and so does each collision. | That a job that needs each delivery is warned when it would read one twice.\* |
| A delivery that a job is owed is never replaced unread without a warning, whenever that job retires. | The same, where two of the file's writes end in one minute.\* |
| "The next warning" passes over no warning from tonight on, nor any about a run that hasn't started. It names a night that has one of those. | That "tonight" changes at 06:00, which runs a warning is about, and that last night counts on the first of a month. |

\* This is proved among the runs that a forecast looks at. Those are every run from the night before
the checked nights to the night after, and each job's last one before that. That older runs would
make no difference is only tested.

| Previews: what's proved | What's only tested |
|-|-|
| A preview is refused just when its save would be, and is about the catalog that the save would give. | |
| It checks the coming year, the year that's shown, and the nights around each date that it finds in the change. | Finding those dates, and going on until a reader misses its file, even after its other writers retire, or until an unread delivery is replaced. |
| A warning is called new if its night had none of its kind about its file. A collision that only loses runs isn't called new. Nothing is called cleared while one of its runs still lacks that file or still collides over it. | The rest of what counts as new or cleared, as for a second reader of one file, or for a lost delivery. |
| It names just the exceptions that its change would lapse or revive, on any date, apart from those that the change itself alters or removes. | |

| Saving: what's proved | What's only tested |
|-|-|
| No job ever lacks its calendar or its files, and no name is there twice. | Which names count as the same. |
| A single change does what it says, and nothing else. | That a save makes each of its changes in turn, unless it's a delay. |
| A save, such as a delay, is made whole or not at all. | That a save isn't refused without cause, and which cause is given. |
| A dialog never alters or removes a job, a retirement, an exception, a file, a calendar or a holiday that another tab has added or edited since it opened. That covers each field on a job's form. | That a dialog remembers the catalog that it opened on, and that a job's form notices a new name or order of the job's files. |
| A job's form passes its check on files only if each name that it lists still means any file that the form has seen under that name. It fails only if a file that it has seen has been deleted or renamed. | That the form remembers each file that it has seen, and makes that check before it saves. That a change to a file that it doesn't list leaves it free to save. |

The proof about dialogs leaves out importing, starting afresh, loading the sample and undo, which
replace the whole catalog.

A catalog that's loaded or imported is **checked each time that it's read**. That check is proved to
let in no job that lacks its calendar or its files and no repeated name, and to pass whatever the page
saves. Its JSON, the numbering of repeated names, and refusing a bad exception are only tested.

The promises about warnings are in promises.stet, and `Forecast.new` claims them. Those about
exceptions are in exception_promises.stet, those about delays in delay_promises.stet, and those about
changes in effects.stet and unseen.stet.

The **tests** work in these ways:

- A separate model plays out every run of generated catalogs. Each field of each warning is compared
  with it, and so are the previews of generated changes, and the runs and warnings after generated
  delays. Its jobs may have run since 1999, be limited to some months or write nothing, and its
  calendars may close for 45 days. They have exceptions of every kind, lapsed or not. No two of a
  catalog's warnings may read alike.
- Previews of stopping a file's writer are compared with twenty years of forecasts, and those of
  leaving a delivery unread with seven. Those of stopping or editing a writer whose file's other
  writers retire are compared with forecasts to the end of 2099, also among jobs that cover for each
  other, so that a reader is harmed both before the last retirement and after it.
- Generated holidays are compared with a model that walks through the days, and Easter with another
  formula.
- Reading a schedule is tried on generated lists and ranges, and on every short mix of a few numbers,
  marks and small words. Saving a job untouched is tried on generated jobs.
- Page tests read back what the page draws and saves, and try undo and Escape. Two have 325 jobs, and
  some have two tabs. Each list is searched for all that each of its rows shows.
- A night is opened with 300 writers of one file, and its page's size is bounded for generated numbers
  of them. A job's form is tried against generated changes that another tab makes to the files, and
  undo against generated runs of saves.

## Stet's parts

It uses the look, icons, data_table, dialog, toasts, tabs, menus, tooltips, shortcuts, combobox,
uploads and undo. The year planner, the run chart and the timeline are drawn by hand and not with
data_table, since they're charts whose columns are dates, with nothing to sort or search. Nothing
here is put in order by hand, nested, zoomed or compared as text, so it doesn't use sortable,
tree_view, zoomable, code_view or diff_view. It doesn't use panes, because a dialog's form and its
preview have no need of resizing, and stack on a phone.

The question that Escape asks is an AlertDialog and not `dialog.confirm`, which in Chromium came
straight back when Escape was pressed several times running.
