import test_tabs { css }
import ../rules/helpers { extra, move, skip }
import ./steps {
  cells, choose, open_with, outcome, press_in_row, preview_retirement, save_exception, totals,
}

with test_tabs

test "one list has every exception, in date order" {
  tab = open_with("/exceptions", [
    ("Claims intake", move("2031-03-10", "2031-03-08")),
    ("Ledger close", skip("2027-06-03")),
    ("FX rates load", extra("2027-05-16", at: "11:00")),
  ])

  expect [1, 2, 3].map(row => cells(tab, row: row)) == [
    "Sun 16 May 2027 | FX rates load | Extra run | Sun 16 May 2027 | 11:00 on Mon 17 May | Agreed | In effect",
    "Thu 3 Jun 2027 | Ledger close | Skip | – | – | Agreed | In effect",
    "Mon 10 Mar 2031 | Claims intake | Move | Sat 8 Mar 2031 | 19:30 as usual | Agreed | In effect",
  ]
}

test "a holiday lapses a skip, which takes effect again when the holiday is removed" {
  tab = open_with("/", [("Ledger close", skip("2027-06-03"))])
  expect totals(tab) == "2 9 5 6"

  tab.visit("/nights/2027-06-02")
  tab.click("Make it a holiday…")
  named = "Ledger close: the skip of the run due on Thu 3 Jun 2027 (“Agreed”)"
  expect outcome(tab) == "1 new problem; 1 exception lapses; It clears 3 problems"
  expect tab.texts(css(".exceptions p")) == ["{named} The job is no longer due on that date."]

  tab.click("Add holiday")
  expect totals(tab) == "3 8 3 6"
  tab.visit("/nights/2027-06-04")
  expect tab.texts(css(".timeline .job b")).has("Ledger close")
  tab.click("Exceptions")
  expect cells(tab).ends_with("Lapsed The job is no longer due on that date.")

  tab.click("Calendars")
  tab.click("Remove Holiday")
  expect outcome(tab) == "3 new problems; 1 exception takes effect again; It clears 1 problem"
  expect tab.texts(css(".exceptions p")) == [named]
  tab.click("Remove holiday")
  expect totals(tab) == "2 9 5 6"
}

test "a retirement lapses a move, and then there's no run on either night" {
  tab = open_with("/jobs", [("Broker commission", move("2027-06-25", "2027-06-29"))])
  preview_retirement(tab, "Broker commission", from: "2027-06-28")
  expect outcome(tab).starts_with("13 new problems; 1 exception lapses")
  expect tab.texts(css(".introduced summary"))
    .has("Overwritten premiums_collected.dat Broker commission · Thu 15 Jul 2027")
  expect tab.has_text(
    css(".exceptions p"),
    "Broker commission: the move of the run due on Fri 25 Jun 2027 to the night of Tue 29 Jun 2027",
  )

  tab.click("Retire job")
  expect totals(tab) == "10 7 4 6"
  tab.click("Exceptions")
  expect cells(tab).ends_with("Lapsed The job is out of service on that night, so there's no run.")
  for date in [25, 29] {
    tab.visit("/nights/2027-06-{date}")
    expect not tab.texts(css(".timeline .job b")).has("Broker commission")
  }
}

test "on a phone, a lapse is named beside the button, even with no new problem" {
  tab = open_with("/jobs", [("Solvency report", extra("2035-01-09"))])
  tab.resize(360, 740)
  preview_retirement(tab, "Solvency report")
  expect tab.texts(css("footer .gist")) == ["No new problems · 1 exception lapses"]
}

test "editing a job keeps its exceptions, a duplicate has none, and deleting it removes them" {
  tab = open_with("/jobs", [("Ledger close", extra("2027-06-05"))])
  for (action, name) in [("Duplicate…", "Second close"), ("Edit…", "First close")] {
    choose(tab, "Ledger close", action)
    tab.type("Name", name)
    tab.type("Starts at", "22:00")
    tab.click("Save job")
  }

  tab.click("Exceptions")
  expect cells(tab).contains("First close | Extra run | Sat 5 Jun 2027 | 22:00 as usual")
  expect tab.count(css("tbody tr")) == 1

  tab.click("Jobs")
  choose(tab, "First close", "Delete…")
  expect tab.is_visible("That also removes its 1 exception.")
  tab.click("Delete job")
  tab.click("Exceptions")
  expect tab.is_visible("There are no exceptions, so every job keeps to its schedule.")
}

test "a job's form gives its next nights with its exceptions" {
  tab = open_with("/jobs", [
    ("Ledger close", skip("2027-03-03")), ("Ledger close", extra("2027-04-10")),
  ])
  tab.click("Ledger close")
  expect tab.texts(css("#upcoming"))
    == ["Next: Mon 5 Apr 2027 · Sat 10 Apr 2027 (extra run) · Thu 6 May 2027 · Thu 3 Jun 2027"]
}

test "an exception is made, listed and removed on a phone or a tablet" {
  set_time_limit(120s)
  tab = open_with("/nights/2027-08-03", [])
  tab.resize(each(360, 820), 740)
  tab.click("Move Renewal letters (due Mon 2 Aug)")
  expect not tab.overflows_horizontally(css("dialog form"))

  save_exception(tab, reason: "CHG0012345/".repeat(20))
  for address in ["/nights/2027-08-03", "/exceptions"] {
    tab.visit(address)
    expect tab.count(css("tbody tr")) == 1 and not tab.overflows_horizontally(css("html"))
  }

  press_in_row(tab, "Remove")
  expect not tab.overflows_horizontally(css("dialog .fields"))
  tab.click("Remove exception")
}

test "nothing breaks under random clicks and typing among exceptions" {
  set_time_limit(180s)
  tab = open_with(each("/exceptions", "/nights/2027-08-03"), [
    ("Claim payments", skip("2027-08-03")),
    ("Renewal letters", move("2027-08-02", "2027-08-05")),
    ("Fraud screening", extra("2027-08-03")),
  ])

  tab.run_random_steps(40)
}
