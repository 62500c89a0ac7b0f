import test_tabs { BrowserTab, css, open_tab }
import ../screens/steps { sample_totals, totals, verdict }

with test_tabs

fn holiday_on(date: Str) -> BrowserTab {
  tab = open_tab("/nights/{date}")
  tab.click("Make it a holiday…")
  tab
}

test "a holiday previews exactly the warnings that it then adds" {
  tab = holiday_on("2027-06-16")
  expect verdict(tab) == "1 new problem"
  expect tab.texts(css(".introduced li:has(b)")) == [
    "Wed 16 Jun 2027: Fraud screening starts at 23:15, and has already had the last delivery. Last written by: Claims intake, night of Tue 15 Jun 2027, 20:20",
  ]

  tab.type("Name", "Coronation")
  tab.click("Add holiday")
  expect tab.is_visible("3 runs, 1 warning · Coronation (England)")
  expect totals(tab) == "3 8 3 6"
}

test "a holiday that both regions share does no harm, and is one step to undo" {
  tab = holiday_on("2027-06-16")
  tab.click("Scotland")
  expect verdict(tab) == "No new problems"
  tab.click("Add holiday")
  expect tab.is_visible("2 runs, 0 warnings · Holiday (England and Scotland)")
  expect totals(tab) == sample_totals
  tab.click("Undo")
  expect tab.is_visible("Wed 16 Jun 2027") and tab.is_disabled("Undo")
}

test "a holiday needs a calendar that doesn't have it yet" {
  tab = holiday_on("2027-12-25")
  tab.type("Repeats", "Every 25 December")
  expect verdict(tab) == "This calendar already has that holiday."
  tab.click("England")
  expect verdict(tab) == "Choose at least one calendar." and tab.is_disabled("Add holiday")
}

test "a way of repeating that a new date rules out isn't kept" {
  tab = holiday_on("2027-06-30")
  tab.type("Repeats", "The last Wednesday of every June")
  tab.type("Date", "2027-06-16")
  expect tab.value("Repeats") == "once"
}

test "a holiday on a Saturday matters only if it has a substitute" {
  tab = holiday_on("2027-06-19")
  expect verdict(tab) == "No new problems"
  tab.click("If it falls on a day off, take the next working day off too")
  expect tab.texts(css(".introduced summary small")) == ["Fraud screening · Mon 21 Jun 2027"]
}

test "a holiday in a later year is previewed in that year too" {
  tab = holiday_on("2031-06-18")
  expect verdict(tab) == "1 new problem"
  expect tab.is_visible("Checked 1 Mar 2027 to 29 Feb 2028 and 1 May 2031 to 18 Jun 2032")
}

test "so is one that recurs" {
  tab = holiday_on("2031-06-18")
  tab.type("Repeats", "Every 18 June")
  expect tab.is_visible("Checked 1 Mar 2027 to 29 Feb 2028 and 1 May 2031 to 18 Jun 2032")
}
