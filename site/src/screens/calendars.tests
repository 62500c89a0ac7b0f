import test_tabs { css, open_tab, role }
import ./steps { cells, sample_totals, totals, verdict }

with test_tabs

test "a calendar shows its week, its jobs and its holidays' dates" {
  tab = open_tab("/calendars")
  tab.click(role(:tab, "Scotland"))

  // The twelve months have 262 weekdays, and Scotland takes nine of them off.
  expect tab.texts(css("dd")) == [
    "Mon, Tue, Wed, Thu and Fri",
    "253",
    "Fraud screening, Renewal letters and Broker commission",
  ]
  expect tab.texts(css("tbody td:nth-child(2)")) == [
    "Fri 26 Mar 2027", "Mon 3 May 2027", "Mon 31 May 2027", "Mon 2 Aug 2027", "Tue 30 Nov 2027",
    "Sat 25 Dec 2027 Taken on Mon 27 Dec", "Sun 26 Dec 2027 Taken on Tue 28 Dec",
    "Sat 1 Jan 2028 Taken on Mon 3 Jan", "Sun 2 Jan 2028 Taken on Tue 4 Jan",
  ]
  expect not tab.is_visible("Delete calendar…")
}

test "a yearly holiday is added to the calendar that's shown" {
  tab = open_tab("/calendars")
  tab.click(role(:tab, "Scotland"))
  tab.click("Add a holiday")
  tab.type("Date", "2027-03-29")
  tab.type("Name", "Easter Monday")
  tab.type("Repeats", "1 day after every Easter Sunday")
  expect tab.texts(css(".resolved summary"))
    == ["Missing claims_daily.dat Fraud screening · Mon 29 Mar 2027"]
  tab.click("Add holiday")
  tab.click("A year later")
  expect tab.is_visible("Mon 17 Apr 2028")
}

test "removing a holiday is previewed too" {
  tab = open_tab("/calendars")
  tab.click(role(:tab, "Bavaria"))
  tab.click("Remove Whit Monday")
  expect verdict(tab) == "No new problems" and tab.is_visible("It clears 1 problem")
  tab.click("Remove holiday")
  expect totals(tab) == "2 7 3 6"
}

test "a calendar can be added from a template, and deleted while it's unused" {
  tab = open_tab("/calendars")
  tab.click("Add a calendar")
  tab.type("Name", "Wales")
  for day in ["Mon", "Tue", "Wed", "Thu", "Fri"] { tab.click(day) }
  expect verdict(tab) == "Choose at least one working day."
  tab.click("Sun")
  tab.click("Mon")
  tab.type("Holidays to start with", "England")
  tab.click("Save calendar")

  expect tab.is_visible("Mon and Sun") and tab.count(css("tbody a")) == 8
  tab.click("Delete calendar…")
  tab.click("Delete calendar")
  expect tab.texts(role(:tab)) == ["England", "Scotland", "Bavaria"]
  expect totals(tab) == sample_totals
}

test "a calendar can't take another's name, and keeps its holidays and jobs under a new one" {
  tab = open_tab("/calendars")
  tab.click("Edit calendar")
  tab.type("Name", "scotland")
  expect verdict(tab) == "That name is already taken." and tab.is_disabled("Save calendar")
  tab.type("Name", "London")
  expect verdict(tab) == "No new problems"

  tab.click("Save calendar")
  expect tab.texts(role(:tab)) == ["London", "Scotland", "Bavaria"]
  expect tab.count(css("tbody tr")) == 8
  tab.click("Jobs")
  expect cells(tab, row: 3).starts_with("Claims intake | Every working day | London |")
  expect totals(tab) == sample_totals
}

test "a shorter working week is previewed" {
  tab = open_tab("/calendars")
  tab.click(role(:tab, "Bavaria"))
  tab.click("Edit calendar")
  tab.click("Fri")

  // Of the 52 Fridays, only Good Friday is also off in England.
  expect tab.texts(css(".introduced summary small"))[0]
    == "Claims valuation · 51 times, from Fri 5 Mar 2027"
}

test "removing a holiday of a later year is previewed in that year too" {
  tab = open_tab("/calendars")
  tab.click("Add a holiday")
  tab.type("Date", "2031-06-18")
  tab.type("Name", "Jubilee")
  tab.click("Add holiday")
  tab.click("Remove Jubilee")
  expect verdict(tab) == "No new problems" and tab.is_visible("It clears 1 problem")
}
