import test_tabs { css, open_tab }
import ./steps {
  choose, move_first_file_last, preview_retirement, retire, sample_totals, totals, verdict,
}

with test_tabs

test "a job's row has its schedule, its files and its warnings" {
  tab = open_tab("/jobs")
  expect tab.count(css("tbody tr")) == 13
  expect tab.texts(css("tbody tr:nth-child(10) td"))[..7] == [
    "Claim payments",
    "Every Tuesday and Friday On a day off: previous working day",
    "England",
    "01:30–02:15",
    "claims_valued.dat, fraud_flags.csv",
    "bacs_payments.txt",
    "3",
  ]
}

test "retiring a job previews its problems, and changes nothing until it's accepted" {
  tab = open_tab("/jobs")
  preview_retirement(tab, "Ledger close", from: "2027-12-01")

  // From December to the next November, Reinsurance return runs 12 times and Solvency report 4.
  // Ledger close also leaves November's commission and reserves unread.
  expect verdict(tab) == "18 new problems"
  expect tab.is_visible("Checked 1 Mar 2027 to 1 Dec 2028")
  expect tab.texts(css(".introduced summary small")) == [
    "Reinsurance return · 12 times, from Mon 6 Dec 2027",
    "Ledger close · Fri 31 Dec 2027",
    "Ledger close · Fri 31 Dec 2027",
    "Solvency report · 4 times, from Mon 17 Jan 2028",
  ]
  tab.click("Cancel")
  expect totals(tab) == sample_totals

  tab.click("Jobs")
  retire(tab, "Ledger close", from: "2027-12-01")
  expect tab.is_visible("Retired from Wed 1 Dec 2027")
  tab.reload()
  expect totals(tab) == "2 12 5 6"

  tab.click("Jobs")
  choose(tab, "Ledger close", "Reinstate…")
  expect verdict(tab) == "No new problems" and tab.is_visible("It clears 18 problems")
  tab.click("Reinstate job")
  expect totals(tab) == sample_totals
}

test "a job can't be retired without a date that the page can plan for" {
  tab = open_tab("/jobs")
  preview_retirement(tab, "Ledger close")
  for date in ["", "0027-12-01", "2100-01-01"] {
    tab.type("First night without it", date)
    expect verdict(tab) == "Choose a date from 2000 to 2099." and tab.is_disabled("Retire job")
  }
}

test "a deletion can be undone and redone" {
  tab = open_tab("/jobs")
  expect tab.is_disabled("Undo")
  choose(tab, "Renewal letters", "Delete…")
  expect tab.is_visible("It clears 5 problems")
  tab.click("Delete job")
  expect totals(tab) == "2 8 3 1"
  tab.press("control+z")
  expect totals(tab) == sample_totals
  tab.click("Redo")
  expect totals(tab) == "2 8 3 1"
}

test "two tabs share the catalog, and neither undoes the other's work" {
  (first, second) = (open_tab("/jobs"), open_tab("/jobs"))
  choose(first, "Solvency report", "Delete…")
  first.click("Delete job")
  preview_retirement(first, "Renewal letters")
  choose(second, "Renewal letters", "Delete…")
  second.click("Delete job")

  expect verdict(first) == "Something that this refers to has been deleted."
  first.click("Cancel")
  expect first.count(css("tbody tr")) == 11 and first.is_disabled("Undo")
}

test "a save that only reorders a job's files is a step of its own" {
  tab = open_tab("/jobs")
  deletes_first = each(true, false)
  if deletes_first {
    choose(tab, "Renewal letters", "Delete…")
    tab.click("Delete job")
  }

  tab.click("Solvency report")
  move_first_file_last(tab, "Reads")
  tab.click("Save job")
  expect tab.is_visible("bordereau.xml, general_ledger.dat") and not tab.is_disabled("Undo")

  tab.click("Undo")
  expect tab.is_visible("general_ledger.dat, bordereau.xml")
  expect tab.is_visible("Actions for Renewal letters") == not deletes_first
  tab.click("Redo")
  expect tab.is_visible("bordereau.xml, general_ledger.dat")
}
