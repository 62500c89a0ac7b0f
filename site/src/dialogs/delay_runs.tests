import test_tabs { BrowserTab, css, open_tab }
import ../rules/exception { Extra }
import ../rules/exception_form
import ../rules/helpers { day, extra, move, skip }
import ../screens/steps {
  open_with, outcome, outdated, sample_totals, save_exception, search, stored_catalog, totals,
  verdict,
}

with test_tabs

fn begin(tab: BrowserTab, minutes: Str, from: Str? = none) {
  tab.click("Delay runs…")
  if from is some(run) { tab.type(css("dialog select"), run) }
  tab.type("Minutes", minutes)
}

fn save(tab: BrowserTab, reason: Str) {
  tab.type("Reason", reason)
  tab.click("Delay runs")
}

fn listed(tab: BrowserTab) -> List<Text> {
  tab.texts(css("dialog tbody td")).chunks(3).map(row => row.join(" | "))
}

// When each run on the night's timeline starts.
fn starts(tab: BrowserTab) -> List<Text> {
  tab.texts(css(".lane.run .job small")).map(text => "{text[..5]}")
}

// Each exception that's saved, with its due date or an extra run's night.
fn recorded(tab: BrowserTab) -> List<Text> {
  saved = stored_catalog(tab)
  saved.jobs.values().flat_map(entry => entry.exceptions.by_slot.values().map(it => {
    at = it.own_start().map(time => " at {words.clock_time(time)}") else ""
    "{exception_form.kind_of(it).name} {entry.name} {words.day(it.slot().date)}{at}: {it.reason()}"
  }))
}

test "a whole night is delayed as seven moves, which one undo removes" {
  tab = open_tab("/nights/2027-03-09")
  begin(tab, "90")
  expect listed(tab) == [
    "FX rates load | 18:00 | 19:30",
    "Policy extract | 18:30 | 20:00",
    "Claims intake | 19:30 | 21:00",
    "Renewal letters | 20:00 | 21:30",
    "Claims valuation | 21:00 | 22:30",
    "Fraud screening | 23:15 | 00:45",
    "Claim payments | 01:30 | 03:00",
  ]
  expect outcome(tab) == "No new problems"

  save(tab, "Late close")
  delayed: List<Text> = ["19:30", "20:00", "21:00", "21:30", "22:30", "00:45", "03:00"]
  expect starts(tab) == delayed and tab.is_visible("Delayed 7 runs.")
  expect recorded(tab).map(line => line.starts_with("move ")) == List.filled(7, true)

  tab.click("Undo")
  expect recorded(tab) == [] and tab.is_disabled("Undo")
  tab.click("Redo")
  expect starts(tab) == delayed
}

test "a second delay counts from the new times, and adds its reason to the first" {
  tab = open_tab("/nights/2027-03-09")
  begin(tab, "90")
  save(tab, "Late close")
  begin(tab, "30", from: "22:30 Claims valuation (moved run, due Tue 9 Mar)")
  save(tab, " Disk full ")
  expect recorded(tab) == [
    "move FX rates load Tue 9 Mar at 19:30: Late close",
    "move Policy extract Tue 9 Mar at 20:00: Late close",
    "move Claims intake Tue 9 Mar at 21:00: Late close",
    "move Claims valuation Tue 9 Mar at 23:00: Late close; Disk full",
    "move Fraud screening Tue 9 Mar at 01:15: Late close; Disk full",
    "move Claim payments Tue 9 Mar at 03:30: Late close; Disk full",
    "move Renewal letters Tue 9 Mar at 21:30: Late close",
  ]
}

test "a delay that waits just long enough for a late file clears its problems" {
  tab = open_with("/", [("Claims intake", move("2027-03-10", "2027-03-10", at: "20:45"))])
  expect totals(tab) == "3 8 4 6"
  tab.visit("/nights/2027-03-10")
  begin(tab, "34", from: "21:00 Claims valuation")
  expect outcome(tab) == "No new problems"
  tab.type("Minutes", "35")
  expect outcome(tab) == "No new problems; It clears 2 problems"

  save(tab, "Late feed")
  expect starts(tab) == ["18:00", "18:30", "20:45", "21:35", "23:50"]
  expect totals(tab) == sample_totals
}

test "two runs that start together are both delayed, and a shifted one keeps its due date" {
  tab = open_tab("/nights/2027-08-03")
  begin(tab, "30", from: each("20:00 Renewal letters (due Mon 2 Aug)", "20:00 Renewal letters"))
  expect outcome(tab) == "No new problems"
  save(tab, "Late")
  expect recorded(tab) == [
    "move Claims valuation Tue 3 Aug at 21:30: Late",
    "move Fraud screening Tue 3 Aug at 23:45: Late",
    "move Claim payments Tue 3 Aug at 02:00: Late",
    "move Renewal letters Mon 2 Aug at 20:30: Late",
    "move Renewal letters Tue 3 Aug at 20:30: Late",
  ]
  expect tab.is_visible("8 runs, 2 warnings") and totals(tab) == sample_totals
}

test "an extra run stays one, and a skip is left alone" {
  tab = open_with("/nights/2027-05-06", [
    ("FX rates load", :extra(Extra { night: day("2027-05-06"), starts: none, reason: "Rates" })),
    ("Policy extract", skip("2027-05-06")),
  ])
  begin(tab, "60")
  expect outcome(tab) == "No new problems"
  save(tab, "Late")
  expect recorded(tab) == [
    "extra FX rates load Thu 6 May at 19:00: Rates; Late",
    "skip Policy extract Thu 6 May: Agreed",
    "move Claims intake Thu 6 May at 20:30: Late",
    "move Claims valuation Thu 6 May at 22:00: Late",
    "move Fraud screening Thu 6 May at 00:15: Late",
    "move Ledger close Thu 6 May at 00:00: Late",
  ]
}

test "the preview finds what a delay causes on the next night" {
  tab = open_with("/nights/2027-06-03", [
    ("Reinsurance return", move("2027-06-04", "2027-06-04", at: "13:00")),
  ])
  begin(tab, "660", from: "23:00 Ledger close")
  expect outcome(tab) == "No new problems"
  tab.type("Minutes", "661")
  expect outcome(tab) == "1 new problem"
  expect tab.texts(css(".introduced summary"))
    == ["Stale general_ledger.dat Reinsurance return · Fri 4 Jun 2027"]
}

test "a holiday lapses the delayed runs that are no longer due, and the rest still take place" {
  tab = open_tab("/nights/2027-03-15")
  begin(tab, "10")
  save(tab, "Late")
  tab.click("Make it a holiday…")
  expect tab.is_checked("England") and outcome(tab) == "1 new problem; 2 exceptions lapse"
  expect tab.texts(css(".introduced summary"))
    == ["Missing claims_daily.dat Fraud screening · Mon 15 Mar 2027"]

  tab.click("Add holiday")
  expect tab.texts(css(".lane.run .job b")) == [
    "FX rates load", "Policy extract", "Renewal letters", "Premium collection", "Fraud screening",
  ]
  expect starts(tab) == ["18:10", "18:40", "20:10", "22:10", "23:25"]
  expect totals(tab) == "3 8 3 6"
}

test "a delay needs a whole number of minutes from 1 to 720, and a reason" {
  tab = open_tab("/nights/2027-03-06")
  begin(tab, "")
  tab.type("Reason", "Late")
  for minutes in ["0", "721", "1.5", "-5", ""] {
    tab.type("Minutes", "1")
    expect not tab.is_disabled("Delay runs")
    tab.type("Minutes", minutes)
    expect verdict(tab) == "Give a whole number of minutes, from 1 to 720."
    expect tab.is_disabled("Delay runs") and listed(tab) == ["Policy extract | 18:30 | –"]
  }

  tab.type("Minutes", "720")
  tab.type("Reason", "  ")
  expect tab.is_visible("Give a reason.") and tab.is_disabled("Delay runs")
  save(tab, "Late")
  expect starts(tab) == ["06:30"]
}

test "a night whose only run is skipped has nothing to delay" {
  tab = open_with("/nights/2027-03-06", [("Policy extract", skip("2027-03-07"))])
  expect tab.is_visible("Delay runs…")
  tab.click("The night after")
  expect not tab.is_visible("Delay runs…")
}

test "the list says when a run would pass into the next night" {
  tab = open_tab("/nights/2027-03-09")
  begin(tab, "629", from: "01:30 Claim payments")
  expect listed(tab) == ["Claim payments | 01:30 | 11:59"]
  tab.type("Minutes", "630")
  expect listed(tab) == ["Claim payments | 01:30 | 12:00 night of Wed 10 Mar"]
  expect outcome(tab) == "2 new problems"

  save(tab, "Late")
  tab.click("The night after")
  expect tab.is_visible("12:00–12:45 · moved run, due Tue 9 Mar")
}

test "the dialog names a run that can't pass into the next night" {
  tab = open_with("/nights/2027-03-06", [
    ("Claim payments", extra("2027-03-06")), ("Claim payments", extra("2027-03-07")),
  ])
  begin(tab, "720")
  tab.type("Reason", "Late")
  expect verdict(tab)
    == "Claim payments (extra run) would start at noon or later, on the night of Sun 7 Mar 2027, when its job already has an extra run."
  expect tab.is_disabled("Delay runs")
}

test "a delay isn't saved over another tab's, but follows its skips" {
  (slow, quick) = (open_tab("/nights/2027-03-09"), open_tab("/nights/2027-03-09"))
  begin(slow, "10", from: "21:00 Claims valuation")
  slow.type("Reason", "Mine")
  quick.click("Skip Claims valuation (due Tue 9 Mar)")
  save_exception(quick)
  expect verdict(slow) == "Another tab has taken that run off this night. Choose another."
  slow.type(css("dialog select"), "23:15 Fraud screening")
  expect not slow.is_disabled("Delay runs")

  begin(quick, "20", from: "01:30 Claim payments")
  save(quick, "Theirs")
  expect verdict(slow) == outdated
  expect slow.is_disabled("Delay runs")
}

test "on a phone, the list shows both times without scrolling sideways" {
  tab = open_tab("/nights/2027-08-03")
  tab.resize(each(320, 390), 740)
  begin(tab, "700")
  for part in ["dialog form", "dialog .fields", "dialog .delayed"] {
    expect not tab.overflows_horizontally(css(part))
  }

  expect tab.texts(css("footer .gist")) == ["2 new problems"]
  save(tab, "Late")
  expect tab.is_visible("Delayed 8 runs.")
}

test "a delay's moves are found on Exceptions by their date as it's shown" {
  tab = open_tab("/nights/2027-03-09")
  begin(tab, "90")
  save(tab, "Late")
  tab.click("Exceptions")
  expect search(tab, "Tue 9 Mar").count(row => row.starts_with("Tue 9 Mar 2027")) == 7
}
