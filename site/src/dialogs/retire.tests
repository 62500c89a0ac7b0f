import test_tabs { BrowserTab, css, open_tab }
import ../screens/steps { choose, edit_job, preview_retirement, retire, totals, verdict }

with test_tabs

// The headings of the preview's new warnings of lost deliveries.
fn losses(tab: BrowserTab) -> List<Text> {
  tab.texts(css(".introduced summary")).filter(text => text.starts_with("Overwritten"))
}

const june_premiums = "Overwritten premiums_collected.dat Broker commission · Thu 15 Jul 2027"

test "retiring a job warns of the delivery that it leaves unread" {
  tab = open_tab("/jobs")
  preview_retirement(tab, "Broker commission", from: "2027-06-20")
  expect verdict(tab) == "13 new problems" and losses(tab) == [june_premiums]

  tab.click("Retire job")
  expect totals(tab) == "10 7 4 6"
  tab.click(css(".tile[data-kind=overwritten]"))
  expect tab.texts(css("tbody tr:first-child td")) == [
    "Thu 15 Jul 2027",
    "Overwritten",
    "premiums_collected.dat",
    "Premium collection replaces it at 00:00, before Broker commission has read it. Broker commission is retired from Sun 20 Jun 2027.",
    "Premium collection, night of Tue 15 Jun 2027, 00:00",
  ]
}

// The premiums are written on 15 June, and read on the 25th.
test "a delivery is left unread only by a retirement between its writing and its reading" {
  tab = open_tab("/jobs")
  for (from, problems, is_lost) in [
    (15, 12, false), (16, 13, true), (25, 13, true), (26, 11, false),
  ] {
    preview_retirement(tab, "Broker commission", from: "2027-06-{from}")
    expect verdict(tab) == "{problems} new problems"
    expect losses(tab).join("") == if is_lost { june_premiums } else { "" }
    tab.click("Cancel")
  }
}

test "each of a retired job's inputs can be left unread" {
  tab = open_tab("/jobs")
  preview_retirement(tab, "Ledger close", from: "2027-06-04")
  expect verdict(tab) == "15 new problems" and losses(tab) == []

  tab.type("First night without it", "2027-06-02")
  expect verdict(tab) == "18 new problems"
  expect losses(tab) == [
    "Overwritten broker_commission.csv Ledger close · Fri 25 Jun 2027",
    "Overwritten reserves.dat Ledger close · Wed 30 Jun 2027",
  ]

  tab.click("Retire job")
  tab.visit("/?kind=overwritten")
  expect tab.texts(css("tbody td:last-child"))[..2] == [
    "Broker commission, night of Fri 28 May 2027, 01:50",
    "Month-end reserves, night of Fri 28 May 2027, 05:30",
  ]
}

test "a lost delivery isn't cleared by retiring the job that was owed it" {
  tab = open_tab("/jobs")
  preview_retirement(tab, "Fraud screening", from: "2027-08-03")
  expect verdict(tab) == "103 new problems" and tab.is_visible("It clears 4 problems")

  tab.click("Retire job")
  tab.visit("/nights/2027-08-03")
  expect tab.texts(css(".warning-card[data-kind=overwritten] h2 .file-name"))
    == ["claims_daily.dat"]
}

test "an unread delivery that's never replaced gets no warning" {
  tab = open_tab("/jobs")
  for (name, warnings) in [("Broker commission", 1), ("Premium collection", 0)] {
    tab.click("Jobs")
    preview_retirement(tab, name, from: "2027-06-20")
    expect tab.is_visible("Checked 1 Mar 2027 to 20 Jun 2028")
    tab.click("Retire job")
    tab.click("Year")
    expect tab.count(css("tbody .file-name", text: "premiums_collected.dat")) == warnings
  }
}

test "a preview goes on to the night that an unread delivery is replaced, and only then" {
  tab = edit_job("Premium collection")
  tab.type("Due", "third Tuesday of June")
  tab.click("Save job")

  preview_retirement(tab, "Broker commission", from: "2027-06-16")
  expect losses(tab) == ["Overwritten premiums_collected.dat Broker commission · Tue 20 Jun 2028"]
  expect tab.is_visible("Checked 1 Mar 2027 to 20 Jun 2028")

  tab.type("First night without it", "2027-06-15")
  expect losses(tab) == [] and tab.is_visible("Checked 1 Mar 2027 to 15 Jun 2028")
}

// FX rates v2 is a duplicate of FX rates load.
fn with_two_writers(original_retires: Str?) -> BrowserTab {
  tab = open_tab("/jobs")
  choose(tab, "FX rates load", "Duplicate…")
  tab.type("Name", "FX rates v2")
  tab.click("Save job")
  if original_retires is some(from) { retire(tab, "FX rates load", from: from) }

  tab
}

test "stopping one of a file's two writers is previewed from the other's retirement" {
  set_time_limit(120s)
  (year, monday, month_end) =
    each((2028, "Mon 3 Jul", "Mon 31 Jul"), (2035, "Mon 2 Jul", "Tue 31 Jul"))
  tab = with_two_writers("{year}-07-01")
  stale = [
    "Stale fx_rates.csv Claims valuation · {if year == 2028 { 21 } else { 22 }} times, from {monday} {year}",
    "Stale fx_rates.csv Month-end reserves · {month_end} {year}",
  ]

  preview_retirement(tab, "FX rates v2", from: "2027-04-01")
  expect tab.texts(css("aside summary")) == stale and tab.count(css(".resolved")) == 0
  expect tab.is_visible("Checked 1 Mar 2027 to 1 Apr 2028 and 1 Jul {year} to 31 Jul {year}")

  tab.click("Cancel")
  choose(tab, "FX rates v2", "Delete…")
  expect tab.texts(css("aside summary")) == stale and tab.count(css(".resolved")) == 0
}

test "retiring one of a file's two writers is harmless if the other goes on" {
  tab = with_two_writers(none)
  preview_retirement(tab, "FX rates v2", from: "2027-04-01")
  expect verdict(tab) == "No new problems" and tab.is_visible("Checked 1 Mar 2027 to 1 Apr 2028")
}
