// A test's clock starts on 1 March 2027, so the year that's shown ends on 29 February 2028.
import test_tabs { BrowserTab, css, open_tab, wait }
import time
import ../rules/helpers { skip }
import ./steps { edit_job, open_with, search, totals }

with test_tabs

fn marked(tab: BrowserTab, month: Str) -> List<Text> {
  tab.texts(css(`[aria-label="` + month + `"] .troubled`))
}

test "the first visit shows the sample's year" {
  tab = open_tab("/")
  expect tab.texts(css("h1")) == ["17 nights need attention"]
  expect tab.texts(css(".tile b")) == ["2 Missing", "8 Stale", "3 Overwritten", "6 Collision"]
  expect tab.count(css("a.day")) == 366
  expect marked(tab, "May 2027") == ["4", "6", "17", "27"]
  expect tab.is_visible("Monday 29 March 2027")
  expect tab.is_visible("Mon 29 Mar 2027: Missing, Easter Monday (England and Bavaria)")
  expect tab.is_visible("Tue 3 Aug 2027: Overwritten, Collision")
}

test "a tile narrows the planner to its kind, until it's pressed again" {
  tab = open_tab("/")
  tab.click(css(".tile[data-kind=stale]"))
  expect marked(tab, "May 2027") == ["6", "17", "27"]
  tab.click(css(".tile[data-kind=stale]"))
  expect marked(tab, "May 2027") == ["4", "6", "17", "27"]
}

test "another year has its own holidays" {
  tab = open_tab("/")
  tab.click("A year later")
  expect tab.is_visible("Mar 2028 – Feb 2029")
  expect marked(tab, "April 2028") == ["17"]
  tab.click("Back to now")
  expect tab.is_visible("Mar 2027 – Feb 2028")
}

test "the twelve months go back as far as 2000, and on as far as 2099" {
  set_time_limit(180s)
  tab = open_tab("/")
  tab.click("A year earlier")
  expect tab.is_visible("Mar 2026 – Feb 2027") and totals(tab) == "2 5 3 6"

  for _ in 0..30 { tab.click("A year earlier") }
  expect tab.is_visible("Mar 2000 – Feb 2001") and totals(tab) == "2 8 3 6"

  tab.click("Back to now")
  for _ in 0..75 { tab.click("A year later") }
  expect tab.is_visible("Mar 2098 – Feb 2099") and totals(tab) == "2 9 3 4"
}

test "each listed warning names its date, its file and the last run that wrote it" {
  tab = open_tab("/")
  expect tab.count(css("tbody tr")) == 19
  tab.click(css(".tile[data-kind=missing]"))
  expect tab.texts(css("tbody tr:first-child td")) == [
    "Mon 29 Mar 2027",
    "Missing",
    "claims_daily.dat",
    "Fraud screening starts at 23:15, and has already had the last delivery.",
    "Claims intake, night of Thu 25 Mar 2027, 20:20",
  ]
  expect tab.texts(css("tbody .row-link")) == ["Mon 29 Mar 2027", "Mon 30 Aug 2027"]
}

test "a night's warnings are found by its date, as it's shown or as the download has it" {
  tab = open_tab("/")
  rows = tab.texts(css("tbody tr"))
  for date in ["Thu 6 May 2027", "2027-05-06"] {
    expect search(tab, date).any(row => row.starts_with("Thu 6 May 2027 Stale fx_rates.csv"))
  }

  both = rows.filter(row => row.starts_with("Tue 3 Aug 2027"))
  expect both.size == 2 and search(tab, "Tue 3 Aug 2027").filter(row => both.has(row)) == both
}

test "the download has the warnings that match the search" {
  tab = open_tab("/")
  tab.type(css("input[type=search]"), "bacs")
  wait(1s)
  tab.click("Download CSV")
  [sheet] = tab.downloads() else panic("there should be one download")
  expect sheet.body.starts_with("\u{feff}")
  expect sheet.text().lines() == [
    "Night,Warning,File,Job,What happens,Last written by",
    `2027-12-24,Collision,bacs_payments.txt,Claim payments,"Claim payments has 2 runs on this night, which were due on Fri 24 Dec and Tue 28 Dec.","Claim payments, night of Tue 21 Dec 2027, 02:15"`,
  ]
}

test "each month's days are lined up under their weekdays" {
  tab = open_tab("/")
  mondays =
    ["Mon 1 Mar 2027", "Mon 5 Apr 2027", "Mon 7 Jun 2027"].map(day => tab.bounding_box(day).x)
  expect mondays[1] == tab.bounding_box("Mon 8 Mar 2027").x and mondays[2] == mondays[1]
  expect mondays[0] == tab.bounding_box(css(".weekdays > :nth-child(2)")).x
}

test "the next warning is never one whose night has passed" {
  // A wait that comes before the test's first tab is counted twice on the page's clock.
  open_tab("/").close()
  wait(24h * 29)
  tab = open_tab("/")
  expect tab.attribute(css("a.today"), "href") == "/nights/2027-03-30"
  expect tab.is_visible("Tuesday 4 May 2027")
}

test "on a phone, a warning's sentence takes three lines at most" {
  tab = open_tab("/")
  tab.resize(390, 800)
  sentence = "Renewal letters has 2 runs on this night, which were due on Mon 3 May and Tue 4 May."

  // A line is 20 pixels high, and the cell has one more for its label.
  expect tab.bounding_box(css("td", text: sentence)).height <= 4.0 * 20.0
  expect not tab.overflows_horizontally(css("html"))
}

test "on any phone, every warning's sentence has its row's whole width" {
  tab = open_tab("/")
  for width in [320, 390, 480] {
    tab.resize(width, 800)
    rows = tab.bounding_boxes(css("tbody tr"))
    sentences = tab.bounding_boxes(css("tbody td:nth-child(4)"))
    expect rows.size == 19 and sentences.map(box => box.width) == rows.map(box => box.width)
    expect not tab.overflows_horizontally(css("html"))
  }
}

// It's open from 21:00 on 31 March until a day later.
fn left_open(address: Str) -> BrowserTab {
  open_tab("/").close()
  wait(24h * 30 + 12h)
  tab = open_tab(address)
  wait(24h)
  tab
}

test "a page that's left open moves on with the month, and still names the next warning" {
  tab = left_open("/")
  expect tab.is_visible("Apr 2027 – Mar 2028") and tab.is_visible("Tuesday 4 May 2027")
}

test "every screen that's left open shows what it would if it were opened afresh" {
  set_time_limit(120s)
  address = each("/", "/runs", "/jobs", "/files", "/calendars", "/nights/2028-03-01")
  tab = left_open(address)
  expect tab.screen() == open_tab(address).screen()
}

// Claim payments has a stale input on the nights of 30 November and 4 January.
fn open_with_payments_at(starts: Str, now: Str) -> BrowserTab {
  editor = edit_job("Claim payments")
  editor.type("Starts at", starts)
  editor.click("Save job")
  editor.close()
  wait((time.parse(now) else panic("that isn't a time")) - Clock.now())
  open_tab("/")
}

fn next_warning(tab: BrowserTab) -> Text? {
  tab.attribute(css(`hgroup a[href^="/nights"]`), "href")
}

test "the next warning is last night's, until its run starts" {
  tab = open_with_payments_at("08:00", "2028-01-05T06:30:00Z")
  expect tab.is_visible("Tuesday 4 January 2028") and next_warning(tab) == "/nights/2028-01-04"
  expect tab.attribute(css("a.today"), "href") == "/nights/2028-01-05"

  wait(89m + 50s)
  expect next_warning(tab) == "/nights/2028-01-04"
  wait(70s)
  expect tab.is_visible("Wednesday 5 January 2028") and next_warning(tab) == "/nights/2028-01-05"
}

test "the next warning may be for a night that has just left the twelve months" {
  tab = open_with_payments_at("08:00", "2027-12-01T06:30:00Z")
  expect tab.is_visible("Dec 2027 – Nov 2028") and next_warning(tab) == "/nights/2027-11-30"
  tab.click("Tuesday 30 November 2027")
  expect tab.texts(css(".warning-card h2 .file-name")) == ["fraud_flags.csv"]
}

test "the next warning isn't last night's if its run was in the small hours" {
  tab = open_with_payments_at("01:30", "2028-01-05T06:30:00Z")
  expect tab.is_visible("Wednesday 5 January 2028") and next_warning(tab) == "/nights/2028-01-05"
}

test "two deliveries that one job loses on a night are told apart, wherever warnings appear" {
  tab = edit_job("Claims intake")
  tab.type("Due", "Mon-Fri")
  tab.type("On a day off", "next")
  tab.click(
    css(
      ".introduced summary",
      text: "Overwritten claims_daily.dat Claims valuation · 8 times, from Tue 30 Mar 2027",
    )
  )
  previewed = tab.texts(css(".introduced li"))
  tab.click("Save job")
  tab.visit("/")
  tab.click("Download CSV")
  sheet = tab.downloads()[0].text()
  rows = tab.texts(css("tbody tr"))
  tab.visit("/nights/2027-03-30")
  cards = tab.texts(css(".warning-card p")).chunks(2).map(card => card.join(" "))

  for reader in ["Claims valuation", "Fraud screening"] {
    for (lost, by) in [("Fri 26 Mar", " (due Mon 29 Mar)"), ("Mon 29 Mar", "")] {
      sentence = "Claims intake{by} replaces it at 20:20, before {reader} has read it."
      write = "Claims intake (due {lost}), night of Tue 30 Mar 2027, 20:20"
      expect cards.has("{sentence} Last written by: {write}")
      expect rows.has("Tue 30 Mar 2027 Overwritten claims_daily.dat {sentence} {write}")
      expect sheet.contains(
        "2027-03-30,Overwritten,claims_daily.dat,{reader},\"{sentence}\",\"{write}\""
      )
      expect reader != "Claims valuation"
        or previewed.has("Tue 30 Mar 2027: {sentence} Last written by: {write}")
    }
  }
}

test "the sample's warnings name just one shifted run, apart from a collision's own sentence" {
  tab = open_tab("/")
  expect tab.texts(css("tbody td")).filter(text => text.contains("(due"))
    == ["Renewal letters (due Tue 28 Dec), night of Wed 29 Dec 2027, 22:30"]
}

test "two runs of one job that find a stale file are told apart" {
  tab = open_with("/nights/2027-08-03", [("Policy extract", skip("2027-08-03"))])
  expect tab.texts(css(".warning-card[data-kind=stale] p"))
      .filter(text => text.starts_with("Renewal letters"))
      .map(text => "{text.cut(',').0}")
    == ["Renewal letters (due Mon 2 Aug) starts at 20:00", "Renewal letters starts at 20:00"]
}
