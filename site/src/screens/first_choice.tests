// Makes exceptions from the warnings on a night's page.
import test_tabs { BrowserTab, css, open_tab, wait }
import ../rules/helpers { extra, move }
import ./steps {
  cells, import_text, open_with, outcome, press_in_row, sample_totals, save_exception, totals,
}

with test_tabs

fn make_exception_for(tab: BrowserTab, kind: Str) {
  tab.click(css(".warning-card[data-kind={kind}] button"))
}

test "a missing file offers to skip its reader, which outlasts a reload, an export and an import" {
  tab = open_tab("/nights/2027-03-29")
  tab.click("Make an exception…")
  expect outcome(tab) == "No new problems; It clears 1 problem"
    and tab.is_disabled("Save exception")

  save_exception(tab, reason: "London is closed")
  listed = "Mon 29 Mar 2027 | Fraud screening | Skip | – | – | London is closed | In effect"
  expect cells(tab) == listed and totals(tab) == "1 8 3 6"
  tab.reload()
  expect totals(tab) == "1 8 3 6"

  tab.click("Catalog")
  tab.click("Export")
  other = open_tab("/exceptions", browser: "other")
  other.click("Catalog")
  import_text(other, tab.downloads()[0].text())
  other.click("Replace")
  expect cells(other) == listed and totals(other) == "1 8 3 6"

  other.visit("/nights/2027-03-29")
  press_in_row(other, "Remove")
  expect outcome(other) == "1 new problem"
}

test "a stale file offers an extra run of its writer, which has to end in time" {
  tab = open_tab("/nights/2027-05-06")
  tab.click("Make an exception…")
  expect tab.is_visible("It starts at the job's usual 18:00 on Thursday 6 May 2027.")
  expect outcome(tab) == "No new problems; It clears 1 problem"

  tab.type("Start time, if any", "20:40")
  expect outcome(tab) == "No new problems; It clears 1 problem"
  tab.type("Start time, if any", "20:41")
  expect outcome(tab) == "No new problems"

  save_exception(tab)
  expect cells(tab).starts_with("Thu 6 May 2027 | FX rates load | Extra run")
}

test "a lost delivery offers an extra run of its reader, on the night that it was written" {
  tab = open_tab("/nights/2027-08-03")
  make_exception_for(tab, "overwritten")
  expect tab.is_checked("Extra run") and tab.value("Night to run") == "2027-08-02"
  expect outcome(tab) == "No new problems; It clears 1 problem"

  tab.type("Night to run", "2027-08-03")
  tab.type("Start time, if any", "19:45")
  expect outcome(tab) == "1 new problem; It clears 1 problem"
  expect tab.texts(css(".introduced summary"))
    == ["Collision fraud_flags.csv Fraud screening · Tue 3 Aug 2027"]
  expect tab.has_text(
    css(".introduced"),
    "Fraud screening has 2 runs on this night: an extra run, and the one due on Tue 3 Aug.",
  )
}

test "a collision offers to skip the shifted run that ends first" {
  tab = open_with("/nights/2027-08-03", [
    ("Renewal letters", move("2027-08-09", "2027-08-03", at: "19:45")),
  ])
  for due in ["2027-08-09", "2027-08-02"] {
    make_exception_for(tab, "collision")
    expect tab.is_checked("Skip") and tab.value("Due date") == due
    save_exception(tab)
  }
}

test "where the first choice would skip an extra run, it's to remove it, and can be changed" {
  tab = open_with("/nights/2027-03-10", [("Fraud screening", extra("2027-03-10"))])
  make_exception_for(tab, each("missing", "collision"))
  expect tab.is_checked("Remove the extra run")
  expect tab.texts(css(".notice")) == [
    "For Fraud screening, this removes the extra run on the night of Wed 10 Mar 2027 (“Agreed”).",
  ]
  expect outcome(tab) == "No new problems; It clears 2 problems"

  if each(true, false) {
    tab.click("Remove exception")
    expect cells(tab) == ""
  } else {
    tab.click("Skip")
    save_exception(tab)
    expect tab.count(css("tbody tr")) == 2
  }

  expect totals(tab) == sample_totals
}

test "the first choices, and one move, leave the year with no warning" {
  set_time_limit(180s)
  tab = open_tab("/")
  for _ in 0..17 {
    tab.click(css("tbody tr:first-child a"))
    tab.click(css(".warning-card:first-of-type button"))
    if tab.address() == "/nights/2027-12-31" {
      expect outcome(tab) == "1 new problem; It clears 1 problem"
      expect tab.has_text(css(".introduced summary"), "Overwritten")
      expect tab.has_text(css(".introduced"), "Premium collection (extra run)")
      tab.click("Move")
      tab.type(css("dialog select"), "Broker commission")
      tab.type("Night to run", "2027-12-30")
    }

    save_exception(tab)
    tab.click("Year")

    // The clock stands still otherwise, and the toasts would pile up.
    wait(20s)
  }

  expect totals(tab) == "0 0 0 0"
  tab.click("Exceptions")
  kinds = tab.texts(css("tbody td:nth-child(3)"))
  expect ["Skip", "Move", "Extra run"].map(kind => kinds.count(it => it == kind)) == [8, 1, 8]
}
