// Previews of a change to one of the three jobs that write fraud_flags.csv.
import test_tabs { BrowserTab, css, open_tab }
import ../screens/steps { choose, preview_retirement, retire, verdict }

with test_tabs

fn with_three_writers(original_retires: Str, munich_retires: Str?) -> BrowserTab {
  tab = open_tab("/jobs")
  for (name, region) in [
    ("Fraud screening v2", "Scotland"),
    ("Fraud screening Munich", "Bavaria"),
  ] {
    choose(tab, "Fraud screening", "Duplicate…")
    tab.type("Name", name)
    tab.type("Calendar", region)
    tab.click("Save job")
  }

  retire(tab, "Fraud screening", from: original_retires)
  if munich_retires is some(from) { retire(tab, "Fraud screening Munich", from: from) }
  tab
}

// The nights that are listed as newly stale, with what's said of each.
fn stale(tab: BrowserTab) -> List<Text> {
  tab.texts(css(".introduced details:has([data-kind=stale]) li"))
}

fn stale_on(date: Str, age: Str, writer: Str, written: Str) -> Text {
  "{date}: Claim payments starts at 01:30, when the file is {age} old. It has to be from the same night. Last written by: {writer}, night of {written}, 00:50"
}

fn bavarian_holiday() -> Text {
  stale_on("Tue 15 Aug 2028", "1 night", "Fraud screening Munich", "Mon 14 Aug 2028")
}

test "one bad night doesn't hide that deleting or retiring a writer stops its file for good" {
  set_time_limit(120s)
  tab = with_three_writers("2028-07-01", "2029-01-01")
  nights = [
    bavarian_holiday(),
    stale_on("Fri 5 Jan 2029", "7 nights", "Fraud screening Munich", "Fri 29 Dec 2028"),
  ]

  later = "1 Jul 2028 to 15 Aug 2028 and 1 Jan 2029 to 5 Jan 2029"
  choose(tab, "Fraud screening v2", "Delete…")
  expect verdict(tab) == "2 new problems" and stale(tab) == nights
  expect tab.is_visible("Checked 1 Mar 2027 to 29 Feb 2028, {later}")

  tab.click("Cancel")
  preview_retirement(tab, "Fraud screening v2", from: "2027-04-01")
  expect verdict(tab) == "2 new problems" and stale(tab) == nights
  expect tab.is_visible("Checked 1 Mar 2027 to 1 Apr 2028, {later}")
}

test "one bad night doesn't hide that a file stops years later" {
  set_time_limit(120s)
  tab = with_three_writers("2028-07-01", "2035-01-01")
  choose(tab, "Fraud screening v2", "Delete…")
  expect stale(tab) == [
    bavarian_holiday(),
    stale_on("Fri 5 Jan 2035", "7 nights", "Fraud screening Munich", "Fri 29 Dec 2034"),
  ]
}

test "one bad night doesn't hide what an edit does once the other writers have retired" {
  set_time_limit(120s)
  tab = with_three_writers("2028-07-01", "2029-01-01")
  tab.click("Fraud screening v2")
  tab.type("Due", "every working day in Sep-Jul")
  tab.click(css(".introduced summary:has([data-kind=stale])"))
  expect stale(tab) == [
    bavarian_holiday(),
    stale_on("Fri 3 Aug 2029", "3 nights", "Fraud screening v2", "Tue 31 Jul 2029"),
  ]

  expect tab.is_visible(
    "Checked 1 Mar 2027 to 29 Feb 2028, 1 Jul 2028 to 15 Aug 2028, 1 Jan 2029 to 2 Jan 2029 and 2 Jul 2029 to 3 Aug 2029"
  )
}

test "if the other writers retire together, the preview stops at the first night newly stale" {
  set_time_limit(120s)
  tab = with_three_writers("2029-01-01", "2029-01-01")
  choose(tab, "Fraud screening v2", "Delete…")
  expect verdict(tab) == "1 new problem" and stale(tab)[0].starts_with("Fri 5 Jan 2029:")
  expect tab.is_visible("Checked 1 Mar 2027 to 29 Feb 2028 and 1 Jan 2029 to 5 Jan 2029")
}

test "if another writer never retires, the preview stops at the first night newly stale" {
  set_time_limit(120s)
  tab = with_three_writers("2028-07-01", none)
  choose(tab, "Fraud screening v2", "Delete…")
  expect verdict(tab) == "1 new problem" and stale(tab) == [bavarian_holiday()]
  expect tab.is_visible("Checked 1 Mar 2027 to 29 Feb 2028 and 1 Jul 2028 to 15 Aug 2028")
}
