import test_tabs { BrowserTab, css, open_tab, role }
import ../rules/helpers { extra, move, skip }
import ./steps { open_with, retire }

with test_tabs

// The days of the month on which a job's row has a mark.
fn days_with(tab: BrowserTab, job: Str, mark: Str) -> List<Int> {
  List.filled_by(31, index => index + 1).filter(day => {
    tab.count(css(`.chart-row[aria-label="` + job + `"] > :nth-child(` + "{day + 1}){mark}")) > 0
  })
}

test "the chart has each job's runs, in the order that they start during a night" {
  tab = open_tab("/runs")
  expect tab.texts(css("h1")) == ["Runs in March 2027"]
  expect tab.is_visible("140 runs, with 1 warning. Choose a date to see its night.")
  expect tab.texts(css(".chart-row[role=group] .job"))[6..9]
    == ["Ledger close England", "Fraud screening Scotland", "Broker commission Scotland"]

  expect days_with(tab, "Ledger close", " .run") == [3]
  expect days_with(tab, "Claim payments", " .run") == [2, 5, 9, 12, 16, 19, 23, 25, 30]
  expect days_with(tab, "Claim payments", " .shifted") == [25]
  expect days_with(tab, "Claims intake", ".holiday") == [26, 29]
  expect days_with(tab, "Fraud screening", "[data-kind=missing]") == [29]
}

test "a cell says where its run went, or where it came from" {
  tab = open_tab("/runs")
  tab.click("A month later")
  tab.click("A month later")
  expect tab.address() == "/runs?month=2027-05"
  expect tab.is_visible(role(:img, "Mon 3 May: moved to Tue 4 May, Early May bank holiday"))
  expect tab.is_visible(
    role(:img, "Tue 4 May: runs at 20:00 for Mon 3 May, runs at 20:00, Collision")
  )
  expect tab.is_visible(role(:img, "Mon 31 May: moved to Tue 1 Jun, Spring bank holiday"))

  tab.click("Back to now")
  expect tab.is_visible("Runs in March 2027")
}

test "an arrow points the way that a run moved, and a cross marks one that's skipped" {
  tab = open_tab("/runs")
  good_friday = css(`.chart-row[aria-label="Claim payments"] > :nth-child(27)`)
  expect tab.texts(good_friday) == ["←"]

  tab.click("Jobs")
  tab.click("Claim payments")
  tab.type("On a day off", "skip")
  tab.click("Save job")
  tab.click("Runs")
  expect tab.texts(good_friday) == ["×"]
  expect days_with(tab, "Claim payments", " .run") == [2, 5, 9, 12, 16, 19, 23, 30]
}

test "exceptions have marks and words of their own, unlike the calendar's shifts" {
  tab = open_with("/runs", [
    ("Claim payments", skip("2027-03-02")),
    ("Claim payments", move("2027-03-05", "2027-03-06")),
    ("Claim payments", move("2027-03-09", "2027-03-09", at: "02:00")),
    ("Claim payments", extra("2027-03-10")),
    ("Claim payments", move("2027-03-12", "2027-03-11")),
  ])

  expect days_with(tab, "Claim payments", " .moved") == [6, 9, 11]
  expect days_with(tab, "Claim payments", " .extra") == [10]
  expect days_with(tab, "Claim payments", " .shifted") == [25]
  signs = css(`.chart-row[aria-label="Claim payments"] .cell`)
  expect tab.texts(signs).join("") == "⊘⇒⇐←"
  for label in [
    "Tue 2 Mar: skipped by exception",
    "Fri 5 Mar: moved by exception to Sat 6 Mar",
    "Wed 10 Mar: extra run at 01:30",
    "Thu 11 Mar: runs at 01:30 by exception for Fri 12 Mar",
  ] {
    expect tab.is_visible(role(:img, label))
  }

  tab.click("Jobs")
  retire(tab, "Claim payments", from: "2027-03-06")
  tab.click("Runs")
  expect days_with(tab, "Claim payments", " .run") == []
  expect tab.is_visible(role(:img, "Fri 5 Mar: no run, as its move has lapsed"))
}
