import test_tabs { BrowserTab, css, open_tab }
import ../rules/helpers { extra, move, skip }
import ../screens/steps {
  cells, open_with, outcome, outdated, press_in_row, retire, sample_totals, save_exception, totals,
  verdict,
}

with test_tabs

fn begin(tab: BrowserTab, kind: Str, name: Str) {
  tab.click("Exceptions")
  tab.click("Add an exception")
  tab.click(kind)
  tab.type(css("dialog select"), name)
}

test "a run is moved by its due date, to a night at most 31 days from that" {
  tab = open_tab("/")
  begin(tab, "Move", "Renewal letters")
  tab.type("Due date", "2027-08-02")
  for date in ["2027-08-02", "2027-08-04", "2027-09-02"] {
    tab.type("Night to run", date)
    expect outcome(tab) == "No new problems; It clears 1 problem"
    expect tab.texts(css(".resolved summary"))
      == ["Collision renewal_letters.pdf Renewal letters · Tue 3 Aug 2027"]
  }

  tab.type("Night to run", "2027-08-09")
  expect outcome(tab) == "1 new problem; It clears 1 problem"
  expect tab.texts(css(".introduced summary"))
    == ["Collision renewal_letters.pdf Renewal letters · Mon 9 Aug 2027"]

  tab.type("Reason", "Agreed")
  tab.type("Night to run", "2027-09-03")
  expect verdict(tab) == "A run can be moved at most 31 days from its due date."
  expect tab.is_disabled("Save exception")

  tab.click("Skip")
  tab.type("Due date", "2027-08-04")
  expect verdict(tab) == "The job isn't due on that date, so there's no run to skip or move."
  expect tab.is_disabled("Save exception")
}

test "a run that's moved to a later time misses its reader, and doesn't collide" {
  tab = open_tab("/")
  begin(tab, "Move", "Claims intake")
  for field in ["Due date", "Night to run"] { tab.type(field, "2027-03-10") }
  tab.type("Start time, if any", "21:00")
  expect outcome(tab) == "2 new problems"
  expect tab.texts(css(".introduced summary")) == [
    "Missing claims_daily.dat Claims valuation · Wed 10 Mar 2027",
    "Overwritten claims_daily.dat Claims valuation · Thu 11 Mar 2027",
  ]
}

test "a moved run that ends after noon is still given by its own night" {
  tab = open_tab("/")
  begin(tab, "Move", "Claims intake")
  for field in ["Due date", "Night to run"] { tab.type(field, "2027-03-10") }
  tab.type("Start time, if any", "11:30")
  expect outcome(tab) == "4 new problems"
  expect tab.texts(css(".introduced summary")) == [
    "Missing claims_daily.dat Claims valuation · Wed 10 Mar 2027",
    "Missing claims_daily.dat Fraud screening · Wed 10 Mar 2027",
    "Overwritten claims_daily.dat Claims valuation · Thu 11 Mar 2027",
    "Overwritten claims_daily.dat Fraud screening · Thu 11 Mar 2027",
  ]

  save_exception(tab)
  expect totals(tab) == "4 8 5 6"
  tab.click(css(".tile[data-kind=overwritten]"))
  write = "Claims intake (moved run, due Wed 10 Mar), night of Wed 10 Mar 2027, 12:20"
  for row in [1, 2] {
    expect cells(tab, row: row).starts_with("Thu 11 Mar 2027 | Overwritten | claims_daily.dat |")
    expect cells(tab, row: row).ends_with("| {write}")
  }
}

test "a skip is previewed at once, needs a reason to be saved, and can be undone" {
  tab = open_tab("/")
  begin(tab, "Skip", "Ledger close")
  tab.type("Due date", "2027-06-03")
  expect tab.texts(css(".introduced summary")) == [
    "Stale general_ledger.dat Reinsurance return · Fri 4 Jun 2027",
    "Overwritten broker_commission.csv Ledger close · Fri 25 Jun 2027",
    "Overwritten reserves.dat Ledger close · Wed 30 Jun 2027",
  ]

  tab.type("Reason", " \u{a0}")
  tab.press("enter")
  expect tab.is_disabled("Save exception") and tab.is_visible("Give a reason.")

  save_exception(tab)
  expect totals(tab) == "2 9 5 6"
  tab.click("Undo")
  expect totals(tab) == sample_totals
}

test "a night that's out of service is refused" {
  tab = open_tab("/")
  begin(tab, "Move", "Broker commission")
  tab.type("Due date", "2027-06-25")
  tab.type("Night to run", "2027-06-29")
  expect outcome(tab) == "No new problems"
  expect tab.is_visible(
    "It starts at the job's usual 00:30 the next morning, on Wednesday 30 June 2027."
  )
  save_exception(tab)

  tab.click("Jobs")
  retire(tab, "Broker commission", from: "2027-06-28")

  begin(tab, "Extra run", "Broker commission")
  tab.type("Night to run", "2027-06-28")
  expect verdict(tab).starts_with("The job isn't in service on that night.")
  tab.type("Night to run", "9999-12-31")
  expect verdict(tab) == "Choose a night from 2000 to 2099."
}

test "the dialog says that it would replace an exception, and then does" {
  tab = open_with("/", [("Ledger close", skip("2027-06-03"))])
  begin(tab, "Extra run", "Ledger close")
  tab.type("Night to run", "2027-06-03")
  expect tab.count(css(".notice")) == 0

  tab.click("Move")
  tab.type("Due date", "2027-06-03")
  expect tab.texts(css(".notice"))
    == ["For Ledger close, this replaces the skip of the run due on Thu 3 Jun 2027 (“Agreed”)."]
  save_exception(tab, reason: " Audit ")
  expect tab.count(css("tbody tr")) == 1
  expect cells(tab).ends_with("Move | Thu 3 Jun 2027 | 23:00 as usual | Audit | In effect")
}

test "an exception that's changed to another date leaves nothing on the old one" {
  tab = open_with("/exceptions", [("FX rates load", extra("2027-05-06", at: "19:00"))])
  press_in_row(tab, "Change")
  expect outcome(tab) == "No new problems" and tab.count(css(".notice")) == 0

  tab.type("Night to run", "2027-05-17")
  expect outcome(tab) == "1 new problem; It clears 1 problem"
  tab.click("Save exception")
  expect cells(tab).ends_with("Extra run | Mon 17 May 2027 | 19:00 | Agreed | In effect")

  press_in_row(tab, "Remove")
  expect outcome(tab) == "1 new problem"
  tab.click("Remove exception")
  expect totals(tab) == sample_totals
  tab.click("Undo")
  expect totals(tab) == "2 7 3 6"
}

test "a dialog doesn't undo another tab's change to an exception, or its removal" {
  slow = open_with("/exceptions", [("Ledger close", move("2027-06-03", "2027-06-04"))])
  quick = open_tab("/exceptions")
  press_in_row(slow, each("Change", "Remove"))
  press_in_row(quick, "Change")
  save_exception(quick, reason: "Audit")
  expect verdict(slow) == outdated

  press_in_row(quick, "Remove")
  quick.click("Remove exception")
  expect verdict(slow) == "Something that this refers to has been deleted."
}

test "two tabs can add exceptions to one job at once, but not for one run" {
  (slow, quick) = (open_tab("/"), open_tab("/"))
  begin(slow, "Skip", "Claims intake")
  begin(quick, "Move", "Claims intake")
  save_exception(quick)
  expect verdict(slow) == outdated

  slow.type("Due date", "2027-03-02")
  save_exception(slow)
  expect quick.count(css("tbody tr")) == 2
}
