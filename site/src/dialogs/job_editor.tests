import test_tabs { BrowserTab, css, open_tab, role }
import ../rules/forecast { Forecast }
import ../rules/helpers { day, on }
import ../rules/night { Span }
import ../rules/sample
import ../rules/words
import ../screens/steps {
  choose, edit_job, enter_file, retire, sample_totals, store_catalog, totals, verdict,
}

with test_tabs

test "the form says what's still needed, until a new job can be saved" {
  tab = open_tab("/jobs")
  tab.click("Add a job")
  expect verdict(tab) == "Give the job a name." and tab.is_disabled("Save job")
  tab.type("Name", "ledger close")
  tab.type("Due", "now and then")
  expect verdict(tab).starts_with("Say when the job is due")

  tab.type("Due", "the last friday")
  expect tab.is_visible(
    "Next: Tue 30 Mar 2027 · Fri 30 Apr 2027 · Fri 28 May 2027 · Fri 25 Jun 2027"
  )
  tab.type("On a day off", "skip")
  expect tab.is_visible(
    "Next: Fri 30 Apr 2027 · Fri 28 May 2027 · Fri 25 Jun 2027 · Fri 30 Jul 2027"
  )
  expect verdict(tab) == "That name is already taken."

  tab.type("Name", "Audit")
  expect verdict(tab) == "A job has to read or write at least one file."
  enter_file(tab, "Reads", "audit.log")
  expect verdict(tab) == "11 new problems"
  expect tab.texts(css(".introduced summary"))
    == ["Missing audit.log Audit · 11 times, from Fri 30 Apr 2027"]

  tab.type("Minutes to run", "0")
  expect verdict(tab) == "A run takes from 1 to 720 minutes."
  tab.type("Minutes to run", "5")
  tab.type("Age limit for audit.log", "")
  expect verdict(tab) == "The age limit for audit.log has to be from 0 to 366."
  tab.type("Age limit for audit.log", "3")
  tab.click("Save job")
  expect totals(tab) == "13 8 3 6"
}

test "loosening an age limit clears the warnings that it allows" {
  tab = edit_job("Claims valuation")
  tab.type("Age limit for fx_rates.csv", "1")
  expect tab.is_visible("It clears 3 problems")
  tab.type("Age unit for fx_rates.csv", "working_days")
  expect tab.is_visible("It clears 5 problems")
  tab.click("Save job")
  expect totals(tab) == "2 3 3 6"
}

test "moving a job to another calendar, and before its input is written" {
  tab = edit_job("Reinsurance return")
  expect tab.is_visible("That's after midnight, so Monday's run starts at 03:00 on Tuesday.")
  tab.type("Calendar", "England")
  tab.type("Due", "third working day")
  expect verdict(tab) == "No new problems"

  // Ledger close ends at 02:00.
  tab.type("Starts at", "01:59")
  expect verdict(tab) == "12 new problems"
}

test "a form that's abandoned leaves nothing behind" {
  tab = edit_job("Claims intake")
  tab.type("Name", "Renamed")
  enter_file(tab, "Writes", "extra.dat")
  tab.click("Cancel")
  expect tab.is_disabled("Undo")
  tab.click("Claims intake")
  expect tab.value("Name") == "Claims intake" and tab.count(css(".chip")) == 1
}

test "a duplicate is a second job, and a double click saves it once" {
  tab = open_tab("/jobs")
  choose(tab, "Solvency report", "Duplicate…")
  tab.type("Name", "Board report")
  tab.double_click("Save job")
  expect tab.count(css("tbody tr")) == 14
  expect totals(tab) == sample_totals
}

test "a known file is picked from the list, and can be taken off again" {
  tab = edit_job("Solvency report")
  tab.type("Reads", "fx")
  tab.click(role(:option, "fx_rates.csv"))
  expect tab.texts(css(".chip .file-name"))
    == ["general_ledger.dat", "bordereau.xml", "fx_rates.csv"]
  expect tab.value("Age limit for bordereau.xml") == "10" and tab.count(css(".chip small")) == 0

  tab.click(css(".chip:first-child .chip-remove"))
  expect tab.texts(css(".limit .file-name")) == ["bordereau.xml", "fx_rates.csv"]
  tab.click("Save job")
  expect tab.is_visible("bordereau.xml, fx_rates.csv")
}

test "a job has no runs before its first night, which its form remembers" {
  tab = edit_job("Renewal letters")
  tab.type("First night, if any", "2027-07-01")
  expect tab.is_visible("Next: Mon 5 Jul 2027 · Tue 6 Jul 2027 · Mon 12 Jul 2027 · Tue 13 Jul 2027")
  expect tab.is_visible("Checked 1 Mar 2027 to 1 Jul 2028")
  tab.click("Save job")
  tab.click("Renewal letters")
  expect tab.value("First night, if any") == "2027-07-01"
  tab.click("Cancel")
  expect totals(tab) == "2 8 3 4"
}

fn upcoming(tab: BrowserTab) -> Text { tab.texts(css("#upcoming")).join("") }

test "a job that's due from Monday to Friday runs on five nights a week" {
  set_time_limit(120s)
  tab = edit_job("Claims intake")
  tab.type("Due", each("Mon-Fri", "Mon–Fri", "every Mon - Fri", "Monday to Friday"))
  tab.type("On a day off", "next")
  expect upcoming(tab) == "Next: Mon 1 Mar 2027 · Tue 2 Mar 2027 · Wed 3 Mar 2027 · Thu 4 Mar 2027"
  expect verdict(tab) == "22 new problems"
  tab.click("Save job")
  expect tab.is_visible("Every Monday, Tuesday, Wednesday, Thursday and Friday")
  expect totals(tab) == "2 8 19 12"
}

test "Monday to Friday, skipping days off, is every working day" {
  tab = edit_job("Claims intake")
  tab.type("Due", "Mon-Fri")
  tab.type("On a day off", "skip")
  expect verdict(tab) == "No new problems"
  tab.click("Save job")
  expect totals(tab) == sample_totals
}

test "a range may run past Sunday or December, or stand in a list" {
  tab = edit_job("Claims intake")
  tab.type("Due", "Sun-Thu")
  tab.type("On a day off", "stay")
  expect upcoming(tab) == "Next: Mon 1 Mar 2027 · Tue 2 Mar 2027 · Wed 3 Mar 2027 · Thu 4 Mar 2027"
  tab.type("First night, if any", "2027-03-03")
  expect upcoming(tab) == "Next: Wed 3 Mar 2027 · Thu 4 Mar 2027 · Sun 7 Mar 2027 · Mon 8 Mar 2027"

  tab.type("First night, if any", "")
  tab.type("Due", "Mon, Wed-Fri")
  expect upcoming(tab) == "Next: Mon 1 Mar 2027 · Wed 3 Mar 2027 · Thu 4 Mar 2027 · Fri 5 Mar 2027"
  tab.type("Due", "Monday and Friday")
  expect upcoming(tab) == "Next: Mon 1 Mar 2027 · Fri 5 Mar 2027 · Mon 8 Mar 2027 · Fri 12 Mar 2027"
  tab.type("Due", "last working day of Nov-Feb")
  expect upcoming(tab)
    == "Next: Tue 30 Nov 2027 · Fri 31 Dec 2027 · Mon 31 Jan 2028 · Tue 29 Feb 2028"
}

fn is_refused(tab: BrowserTab, due: Str) -> Bool {
  tab.type("Due", due)
  upcoming(tab).starts_with("Try “every working day”") and tab.is_disabled("Save job")
}

test "a broken range can't be saved" {
  tab = edit_job("Claims intake")
  for due in ["Mon-", "Mon-Mon", "Mon-Wed-Fri"] { expect is_refused(tab, due) }
}

test "a job can't be saved as due on two dates of a month, or on a count below zero" {
  unclear = [
    "first and last working day",
    "2nd and last working day",
    "1st, last working day",
    "-1st working day",
  ]
  tab = edit_job("Claims intake")
  for due in unclear { expect is_refused(tab, due) }
}

test "a job can't be saved as due on a Friday of the month, without saying which" {
  unclear = [
    "Friday of the month",
    "the Friday of each month",
    "Fri of March",
    "weekday of the month",
    "night of the month",
  ]
  tab = edit_job("Claims intake")
  for due in unclear { expect is_refused(tab, due) }
}

test "working days are counted back from the end of the month" {
  tab = edit_job("Claims intake")
  for nth in ["Second-last", "second-to-last", "second to last"] {
    tab.type("Due", "{nth} working day")
    expect upcoming(tab)
      == "Next: Tue 30 Mar 2027 · Thu 29 Apr 2027 · Thu 27 May 2027 · Tue 29 Jun 2027"
  }
}

test "with nothing to suggest, the next dates or the hint can be read while typing" {
  tab = open_tab("/jobs")
  tab.resize(each(390, 1280), 800)
  tab.click("Claims intake")
  tab.type("Due", "last")
  expect tab.is_visible(css(".floating-panel"))

  for (due, start) in [("3rd Tuesday", "Next: Tue 16 Mar 2027"), ("Mon-", "Try ")] {
    tab.type("Due", due)
    expect tab.is_focused("Due") and upcoming(tab).starts_with(start)
    expect not tab.has_text(css("body"), "No matches")
    expect not tab.is_visible(css(".floating-panel"))
  }
}

test "a retired job's form doesn't list runs that it won't have" {
  tab = open_tab("/jobs")
  retire(tab, "Claims intake")
  tab.click("Claims intake")
  expect upcoming(tab) == "It has no more runs before it's retired, from Mon 1 Mar 2027."
}

test "the next dates of any job are the nights that the forecast gives it" {
  set_time_limit(120s)
  tab = open_tab("/jobs")
  for from in ["2027-03-03", "2027-05-01"] {
    var insurer = sample.insurer()
    for id in insurer.jobs.keys() { insurer.apply(:retire_job(id, day(from))) }
    store_catalog(tab, insurer)

    outlook = Forecast(insurer, Span { first: on("2027-03-01"), last: on(from) + 31 })
    for id, entry in insurer.jobs {
      dates = outlook.runs_of(id).map(run => words.day_and_year(run.night))
      tab.click(entry.name)
      shown = upcoming(tab).strip_prefix("Next: ").map(text => "{text}") else ""
      expect shown == dates[..min(4, dates.size)].join(" · ")
      tab.click("Cancel")
    }
  }
}
