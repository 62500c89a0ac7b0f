# Reviews

The four bugs below have since been fixed, and so has the preview of retiring one of two writers. The
owner has accepted the other cases, and README.md gives their limits.

## 9 January 2027, of dae3abd

**Tried, with nothing wrong.** A year's warnings for 30 generated catalogs with exceptions, before and
after a delay made in the dialog, matched a model that was written for this review (37,692 rows of
the CSV). So I found no wrong warning. Also: odd minutes in French and Arabic, half-typed dates and
times, punctuation in names, imports with a repeated id or a byte-order mark, ids above 1,000, and
Ctrl+Z in a dialog. Unless it says otherwise, each case below starts from the sample on 1 March 2027.

### Bugs, worst first

1. **A night's page freezes when many jobs write one file.** Import 300 jobs that run every working
   day, a minute apart from 18:00, and all write postings.dat. Add one at 02:00 that needs each
   delivery of it. Open /nights/2027-03-09, which has 299 warnings.
   - Right: it opens in a second or two, as Year, Runs and Jobs do for this catalog (under 1 s each).
     It's the page that explains those warnings, and README.md names a test with 325 jobs.
   - Seen, in the built page in Chromium: it took 86 s to appear. With 200 writers it took 36 s, with
     100 it took 9 s, and with 50 it took 2.5 s.

2. **A job's form undoes another tab's deletion or renaming of a file.** Add the file audit.log. Open
   Claims intake, and enter audit.log under Writes. In another tab, delete that file. Save the job.
   - Right: the form says that another tab has changed this. The ticket has "A job's form never undoes
     what another tab has saved since it opened", and README.md says so of every dialog.
   - Seen: it saves, and audit.log is back.
   - Likewise, choose Duplicate… on FX rates load and name the copy. In another tab, rename
     fx_rates.csv to fx_close.csv. The preview says "No new problems", and the copy is saved writing a
     second file, fx_rates.csv, that no job reads. The only sign was "(new)" beside the name.

3. **A save that only reorders a job's files is no step for Undo, which takes back the one before too.**
   Delete Renewal letters. Open Solvency report, take general_ledger.dat off Reads, enter it again with
   the same limit (10 working days), and save. Jobs now shows "bordereau.xml, general_ledger.dat".
   Press Undo once.
   - Right: the old order is back, and Renewal letters is still deleted. README.md says that the last
     100 changes can be undone, and counts a new order of files as a change.
   - Seen: the order is back, and so is Renewal letters. If the reordering is the only change so far,
     Undo stays disabled.

### For the owner to decide

These follow rules that you've settled, but could hurt.

- **Retiring the second of two writers can preview as harmless.** Duplicate FX rates load as FX rates
  v2, and retire the original from 1 July 2028. Then retire v2 from 1 April 2027. The preview says "No
  new problems", having checked to 1 April 2028. But from July 2028 nothing writes fx_rates.csv, and the
  next twelve months go from 8 stale files to 182. Should a preview go on past the retirement of a
  file's other writers? README.md read as if it did.
- **A delivery that's never read can be called cleared.** Retire Broker commission from 20 June, which
  warns that June's premiums are never read. Retire Premium collection from 20 June too, and the preview
  says "It clears 1 problem". Those premiums are still never read, but now nothing replaces them.
- **A ten-minute delay keeps a run on a later holiday.** Delay 15 March by 10 minutes, and then make it
  a holiday in England. Premium collection, which would have shifted to the 16th, still runs on the
  holiday, since it's now a moved run. The preview names only the two moves that lapse.
- **A yearly holiday is previewed for about a year.** "Every 11 September" in England previews 1 new
  problem, having checked to 11 September 2028. It isn't said that 11 September 2029 has one too.

## 9 January 2027, a second review, of 37e2b30

This one looked where the first didn't, in the built page in Chromium. The first one's bugs are still
open, and aren't repeated. Unless it says otherwise, each case starts from the sample on 1 March 2027.

**Tried, with nothing wrong.** Full storage, and saving once there's room again. Going Back to the
page after another tab's change. Undo and redo after 105 changes. Double clicks on a file's Delete and
on "Delay runs". Enter and Tab while Due suggests another schedule. A five-digit year, odd addresses,
and the nights at both ends of the century. Emptying and restoring the catalog under 13 open dialogs.
Speed with 1,300 jobs, 18,750 exceptions, 150 more holidays in each calendar, and 300 readers of one
file. The slowest step took 6 s, to preview retiring that file's writer from 2007.

### Bug

1. **Searching for a date as it's shown hides that night's warnings.** On Year, type "Thu 6 May 2027"
   in the search box, just as the Night column has it.
   - Right: the stale fx_rates.csv of that night is listed. Those words are in its row, and someone
     who's checking a night would take an empty list to mean that it's clear.
   - Seen: "No results". "Tue 3 Aug 2027" lists the collision, but not the overwritten
     claims_daily.dat, so the list looks complete and isn't. Searching for each of the year's 17
     troubled nights in this way missed 14 of the 19 warnings. "6 May 2027" does find its warning.
   - Likewise on Exceptions: delay 9 March by 90 minutes, and search for "Tue 9 Mar". None of the 7
     moves is found, though each shows that date twice.

### For the owner to decide

- **A write that ends after noon reads as a day earlier than it is.** Move the run of Claims intake
  that's due on 10 March to 11:30 that night, so that it ends at 12:20 on Thursday the 11th. Warnings
  give that write as "night of Wed 10 Mar 2027, 12:20". But that night's 12:20 is on Wednesday, before
  the two runs that are warned of missing the file. Now skip Fraud screening on 9 and 10 March too. Its
  lost delivery is dated the 10th, though README.md has "dated the night that it's replaced", and that
  night ended at noon. A delay of 720 on 9 March gives such a time too. Should these name the day?
- **Removing a holiday can preview as harmless, because it isn't in the twelve months.** In April 2027,
  remove Easter Monday from England. The preview says "No new problems", having checked to 31 March
  2028. But the next one is 17 April 2028, and fx_rates.csv is then stale. Should a preview always
  reach the holiday's next date?
- **A holiday that comes twice in twelve months is listed once.** For April 2028 to March 2029,
  Calendars gives Good Friday as 14 April, and leaves out 30 March. Year marks both.
- **"Skip…" on a run that will take place can say that it's already skipped.** Have Premium collection
  skip days off, and move its run of Saturday 15 May to the 17th. "Skip…" on that run is refused, as
  "the job's calendar already skips that run". That follows a settled rule, but the run goes ahead
  until its move is removed, and the dialog doesn't say so.
- **Long file names don't wrap.** With paths of about 70 characters, a night with warnings is 667
  pixels wide on a 360-pixel phone, and a job's form scrolls sideways even on a laptop.
