# Reviews

## 9 January 2027, of dae3abd

**Tried, with nothing wrong.** A year's warnings for 30 generated catalogs with exceptions, before and
after a delay made in the dialog, matched a model that was written for this review (37,692 rows of
the CSV). So I found no wrong warning. Also: odd minutes in French and Arabic, half-typed dates and
times, punctuation in names, imports with a repeated id or a byte-order mark, ids above 1,000, and
Ctrl+Z in a dialog. Unless it says otherwise, each case below starts from the sample on 1 March 2027.

### Bugs, worst first

1. **A night's page freezes when many jobs write one file.** Import 300 jobs that run every working
   day, a minute apart from 18:00, and all write postings.dat. Add one at 02:00 that needs each
   delivery of it. Open /nights/2027-03-09, which has 299 warnings.
   - Right: it opens in a second or two, as Year, Runs and Jobs do for this catalog (under 1 s each).
     It's the page that explains those warnings, and README.md names a test with 325 jobs.
   - Seen, in the built page in Chromium: it took 86 s to appear. With 200 writers it took 36 s, with
     100 it took 9 s, and with 50 it took 2.5 s.

2. **A job's form undoes another tab's deletion or renaming of a file.** Add the file audit.log. Open
   Claims intake, and enter audit.log under Writes. In another tab, delete that file. Save the job.
   - Right: the form says that another tab has changed this. The ticket has "A job's form never undoes
     what another tab has saved since it opened", and README.md says so of every dialog.
   - Seen: it saves, and audit.log is back.
   - Likewise, choose Duplicate… on FX rates load and name the copy. In another tab, rename
     fx_rates.csv to fx_close.csv. The preview says "No new problems", and the copy is saved writing a
     second file, fx_rates.csv, that no job reads. The only sign was "(new)" beside the name.

3. **A save that only reorders a job's files is no step for Undo, which takes back the one before too.**
   Delete Renewal letters. Open Solvency report, take general_ledger.dat off Reads, enter it again with
   the same limit (10 working days), and save. Jobs now shows "bordereau.xml, general_ledger.dat".
   Press Undo once.
   - Right: the old order is back, and Renewal letters is still deleted. README.md says that the last
     100 changes can be undone, and counts a new order of files as a change.
   - Seen: the order is back, and so is Renewal letters. If the reordering is the only change so far,
     Undo stays disabled.

### For the owner to decide

These follow rules that you've settled, but could hurt.

- **Retiring the second of two writers can preview as harmless.** Duplicate FX rates load as FX rates
  v2, and retire the original from 1 July 2028. Then retire v2 from 1 April 2027. The preview says "No
  new problems", having checked to 1 April 2028. But from July 2028 nothing writes fx_rates.csv, and the
  next twelve months go from 8 stale files to 182. Should a preview go on past the retirement of a
  file's other writers? README.md read as if it did.
- **A delivery that's never read can be called cleared.** Retire Broker commission from 20 June, which
  warns that June's premiums are never read. Retire Premium collection from 20 June too, and the preview
  says "It clears 1 problem". Those premiums are still never read, but now nothing replaces them.
- **A ten-minute delay keeps a run on a later holiday.** Delay 15 March by 10 minutes, and then make it
  a holiday in England. Premium collection, which would have shifted to the 16th, still runs on the
  holiday, since it's now a moved run. The preview names only the two moves that lapse.
- **A yearly holiday is previewed for about a year.** "Every 11 September" in England previews 1 new
  problem, having checked to 11 September 2028. It isn't said that 11 September 2029 has one too.
