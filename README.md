# Nightwatch

A catalog of nightly jobs, files and business calendars. It expands a year of runs, and finds the
nights when a job will run without the input it expects. It's a web page with no server, written in
Stet, whose pages are experimental.

    stet run --watch    # serves it at http://127.0.0.1:8080 (needs Node 22.15 or later)
    stet test           # runs the tests, some of them in Chromium
    stet prove          # proves the claims
    stet release        # writes site/dist, whose host has to serve index.html for every path

## Using it

A first visit shows a sample insurer with offices in England, Scotland and Bavaria.

- **Year** marks the troubled nights of twelve months, and lists their warnings, also as CSV. Choose
  a night to see its timeline, and the runs that led up to each warning.
- **Runs** charts a month of every job, with what was shifted or skipped.
- **Jobs**, **Files** and **Calendars** hold the catalog. A schedule is typed in words, such as
  "third working day", "last Friday" or "Mon-Fri", and its next dates show as it's typed.
- Adding a holiday, retiring a job, or any other change to a job or a calendar first **previews** the
  problems that it would cause or clear. The last 100 changes can be undone, until the page is
  reloaded or another tab makes one.
- The catalog is kept in the browser. **Catalog** exports it, imports one, or starts afresh.

## Schedules

A schedule is due on just the dates that its words name, except that a month that's too short for a
date such as the 31st uses its last day. These forms are understood, in capitals or not, and
anything else is refused and can't be saved.

| Due on | As in |
|-|-|
| Each working day | "every working day" |
| Every night | "every night", "every day", "nightly", "daily" |
| Some weekdays | "every Monday and Thursday", "Mon, Wed-Fri", "weekdays" |
| A working day of the month | "third working day", "12th working day" |
| The same, from the end | "last working day", "second-last working day", "2nd to last working day" |
| A weekday of the month | "first Monday" up to "fourth Monday", "last Friday" |
| A day of the month | "15th", "15th day", "last day" |

Any of them may end with "of the month", or with "of" or "in" and some months, as in "15th of March
and September" or "every working day in Nov-Feb". A list is separated by commas, "and" or spaces. A
weekday or a month may be cut to three letters or more. Numbers are "first" to "tenth", or "1st" to
"31st". "Business" may stand for "working", "each" for "every", and a hyphen for the space between
two words, unless it could be a range. "On" and "the" may open a schedule or an item of a list.

Two weekdays, or two months, that are joined by a hyphen, an en dash or "to" are a **range**, with
or without spaces around the dash. It takes in both ends and all between, going forward, and may run
past Sunday or December. It may stand in a list, as in "Mon, Wed-Fri". A range is refused if it
lacks an end, if its ends are the same, or if it's a chain such as "Mon-Wed-Fri".

Words that leave a doubt are refused. That covers two dates of a month ("1st and 15th", "first and
last working day", "first to last working day"), a dash that's loose and isn't in a range ("-1st
working day", "2nd - last working day"), a schedule that's cut short ("Monday and", "day of the
month"), and "every second Tuesday", which may mean once a fortnight.

## The rules

- A run after midnight belongs to the business date on which its night began. A night ends at noon,
  so a job at 11:59 belongs to the date before. All jobs share one clock, with no time zones or clock
  changes.
- A run reads its inputs as it starts, and its outputs appear as it ends. A job with a warning still
  runs and writes its files, so a warning doesn't spread to the jobs after it.
- A run that's due on a day off moves to the next or the previous working day, is skipped, or runs
  anyway, as its job says. It's skipped if there's no working day within 31 days. A month with no
  23rd working day has no such run, and one with no 31st uses its last day.
- **Missing:** no run has written the file, or the job needs each delivery and has had the last one.
- **Stale:** the file is older than the job's limit. Age is counted between business dates, in
  nights or in the reader's working days.
- **Overwritten:** a delivery is replaced before a job that needs each one has read it. It's never
  reported for a job that wants the latest version, as of exchange rates. The warning is dated the
  night that it's replaced. A job isn't owed deliveries while it's out of service.
- **Collision:** two runs share a night, and at least one was shifted there. They collide only if
  they're of one job, or write the same file. Both still run. There's a warning for each file that
  they write, or for a job that writes nothing, under its first input.
- Every warning names the date, the file and the last run that wrote it, or says that none has. So a
  job has to have a file, and a file or a calendar that's in use can't be deleted.
- Opening a job and saving it untouched never changes its runs, even if another tab has edited it
  meanwhile.
- A preview checks the twelve months that are shown. For a change with a date, it also checks from
  the month before that date until a year after it. A problem isn't new if only its details change,
  such as the file's age.
- Dates are from 2000 to 2099, and a job with no first night counts as running since 1999. A run
  takes up to 12 hours, and an age limit is up to 366. Until 06:00, "tonight" is yesterday's date.

## What's proved, and what's only tested

The rules are in site/src/rules, which has no vars or views. These are proved for every input, for
calls that return, and about the span of nights that's being checked:

- A run starts within the night that it belongs to, at the time on its clock, and on the next
  calendar date if that's before noon.
- "Third working day", "last working day" and "last Friday" find just that date in a month, given
  which days are worked.
- A shift goes to the nearest working day in its direction. No run is on a day off unless its job
  runs anyway, or on or after its job's retirement. Given the dates that a job is due, each that
  lands in the span while the job is in service gets a run, and no run is made up.
- Given the runs that write a file and those of a job that reads it, a run is warned about exactly
  when the file is absent, too old or used up. The warning has that night, that file, and the last
  write to have finished. A delivery that the job is owed is never lost or read twice without a
  warning, and one that it got is never reported as lost.
- Given the runs that mustn't share a night, each night on which a shifted one does is reported with
  all of its runs, and no other night is.
- Given the warnings before and after a change, the preview has just those that don't match an
  earlier one.
- No job ever lacks its calendar or its files, and a change that's refused changes nothing. A catalog
  that's loaded or imported is checked for the first of these as it's read.

The rest is only tested. That includes holiday dates, reading a schedule's words, listing a job's due
dates month by month, when a job is in service or is owed a delivery, whether a bad input is called
missing or stale, and which warnings a preview counts as matching. It includes gathering the right
runs for each check, which is compared with a separate model that plays out every run of generated
catalogs. And it includes what the page draws and saves, which page tests read back, once with 325
jobs. Reading a schedule is tried on generated lists and ranges, and on every short mix of a few
numbers, marks and small words. Saving a job untouched is tried on generated jobs.

## Stet's parts

It uses the look, icons, data_table, dialog, toasts, tabs, menus, tooltips, shortcuts, combobox,
uploads and undo. The year planner, the run chart and the timeline are drawn by hand and not with
data_table, since they're charts whose columns are dates, with nothing to sort or search. Nothing
here is put in order by hand, nested, zoomed or compared as text, so it doesn't use sortable,
tree_view, zoomable, code_view or diff_view. It doesn't use panes, because a dialog's form and its
preview have no need of resizing, and stack on a phone.
