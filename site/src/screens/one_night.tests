import test_tabs { BrowserTab, css, open_tab, role }
import ../rules/catalog { Catalog }
import ../rules/helpers { catalog_of, claims, job_at, move, reading, writing }
import ../rules/job { Job }
import ../rules/words
import ./steps { cells, open_with, save_exception, store_catalog, verdict }

with test_tabs

test "a night lists its runs through midnight, and explains each warning" {
  tab = open_tab("/")
  tab.click("Tue 3 Aug 2027: Overwritten, Collision")
  expect tab.texts(css("hgroup > *"))
    == ["The night of Tuesday 3 August 2027", "8 runs, 2 warnings"]
  expect tab.texts(css(".timeline .job b")) == [
    "FX rates load", "Policy extract", "Claims intake", "Renewal letters", "Renewal letters",
    "Claims valuation", "Fraud screening", "Claim payments",
  ]
  expect tab.texts(css(".lane[data-kind] small"))
    == ["19:30–20:20", "20:00–22:30 · due Mon 2 Aug", "20:00–22:30"]
  expect tab.texts(css(".warning-card[data-kind=overwritten] p")) == [
    "Claims intake replaces it at 20:20, before Fraud screening has read it.",
    "Last written by: Claims intake, night of Mon 2 Aug 2027, 20:20",
  ]
  expect tab.attribute(css(".warning-card[data-kind=overwritten] .cell:has(.ringed)"), "aria-label")
    == "Mon 2 Aug: runs at 19:30"
  expect tab.is_visible(role(:img, "Mon 2 Aug: no run, Summer bank holiday"))
}

test "a run after midnight is drawn on the night that it belongs to" {
  tab = open_tab("/nights/2027-03-05")
  expect tab.is_visible("01:30–02:15")
  (track, bar) = (
    tab.bounding_box(css(".lane:last-child .track")),
    tab.bounding_box(css(".lane:last-child .bar")),
  )
  expect ((bar.x - track.x) / track.width * 720.0).round() == 450.0
  expect (bar.width / track.width * 720.0).round() == 45.0

  tab.click("The night after")
  expect tab.texts(css(".timeline .job b")) == ["Policy extract"]
}

test "Next warning steps from one troubled night to the next" {
  tab = open_tab("/nights/2027-03-29")
  expect tab.is_visible("3 runs, 1 warning · Easter Monday (England and Bavaria)")
  tab.click("Next warning")
  expect tab.address() == "/nights/2027-05-04"
}

test "the earliest and latest nights open, and those beyond them don't" {
  for (date, is_found) in [
    ("1999-12-31", false), ("2000-01-01", true), ("2099-12-31", true), ("2100-01-01", false),
  ] {
    expect open_tab("/nights/{date}").is_visible("Policy extract") == is_found
  }
}

test "a shifted run is moved from its night's page, and shows on each night that it touches" {
  tab = open_tab("/nights/2027-08-03")
  tab.click("Move Renewal letters (due Mon 2 Aug)")
  tab.type("Night to run", "2027-08-05")
  save_exception(tab)
  expect tab.is_visible("7 runs, 1 warning")
  expect tab.texts(css(".lane.taken")) == ["Renewal letters Moved by exception to Thu 5 Aug"]

  for (date, is_touched) in [(1, false), (2, true), (3, true), (4, false), (5, true)] {
    tab.visit("/nights/2027-08-0{date}")
    expect cells(tab).starts_with("Mon 2 Aug 2027 | Renewal letters | Move | Thu 5 Aug 2027")
      == is_touched
  }

  expect tab.is_visible("20:00–22:30 · moved run, due Mon 2 Aug")
  tab.click("Skip Renewal letters (moved run, due Mon 2 Aug)")
  expect tab.has_text(css(".notice"), "this replaces the move of the run due on Mon 2 Aug 2027")
  save_exception(tab)
  tab.visit("/nights/2027-08-03")
  expect tab.texts(css(".lane.taken")) == ["Renewal letters Skipped by exception"]
}

test "a run that's moved only in time stays in its lane, and keeps that time if it's moved again" {
  tab = open_with("/nights/2027-03-10", [
    ("Claims intake", move("2027-03-10", "2027-03-10", at: "21:00")),
  ])
  expect tab.is_visible("21:00–21:50 · moved run, due Wed 10 Mar") and tab.count(css(".taken")) == 0
  tab.click("Move Claims intake (moved run, due Wed 10 Mar)")
  expect tab.is_visible("It starts at 21:00 on Wednesday 10 March 2027.")
}

test "an extra run before noon is on the next morning, and its file's age counts from its night" {
  tab = open_tab("/nights/2027-05-17")
  expect tab.has_text(css(".warning-card"), "when the file is 3 nights old")

  tab.click("The night before")
  tab.click("Add a run…")
  expect verdict(tab) == "Choose a job."
  tab.type(css("dialog select"), "FX rates load")
  tab.type("Start time, if any", "11:00")
  expect tab.is_visible("It starts at 11:00 the next morning, on Monday 17 May 2027.")
  save_exception(tab)
  expect tab.is_visible("11:00–11:20 · extra run") and tab.count(css(".bar.excepted")) == 1

  tab.click("The night after")
  expect tab.texts(css(".warning-card p")) == [
    "Claims valuation starts at 21:00, when the file is 1 night old. It has to be from the same night.",
    "Last written by: FX rates load (extra run), night of Sun 16 May 2027, 11:20",
  ]

  tab.click("The night before")
  tab.click("Remove FX rates load (extra run)")
  tab.click("Remove exception")
  expect tab.texts(css(".timeline .job b")) == ["Policy extract"]
}

// The writers start a minute apart from 18:00, and each reader needs every delivery at 02:00.
fn crowded(writers: Int, readers: Int) -> Catalog {
  var jobs = List<Job>()
  for i in 0..writers {
    writer = job_at("Writer {i + 1}", "every working day", words.clock(18 * 60 + i))
    jobs.push(writing(claims, Job { ..writer, minutes: 10 }))
  }

  for i in 0..readers {
    reader = job_at("Reader {i + 1}", "every working day", "02:00")
    jobs.push(reading(claims, reader, need: :each_delivery))
  }

  catalog_of(jobs)
}

fn open_night(catalog: Catalog) -> BrowserTab {
  tab = open_tab("/nights/2027-03-09")
  store_catalog(tab, catalog)
  tab
}

test "a night on which 300 jobs write one file opens, and an exception can be made from its last warning" {
  set_time_limit(60s)
  tab = open_night(crowded(300, 1))
  expect tab.texts(css("hgroup p")) == ["301 runs, 299 warnings"]
  expect tab.count(css(".warning-card")) == 299
  expect tab.texts(css(".warning-card:last-of-type p")) == [
    "Writer 300 replaces it at 23:09, before Reader 1 has read it.",
    "Last written by: Writer 299, night of Tue 9 Mar 2027, 23:08",
  ]

  tab.click(css(".warning-card:last-of-type button", text: "Make an exception…"))
  tab.type("Start time, if any", "23:08")
  save_exception(tab)
  expect tab.is_visible("23:08–23:38 · extra run")
}

type Writers = Int where 1 <= it <= 60
type Readers = Int where 1 <= it <= 4

// A browser draws some 15,000 elements in well under a second.
test "a night's page has every warning, and grows only in step with its runs and warnings" (
  writers: Writers,
  readers: Readers,
) {
  set_time_limit(60s)
  tab = open_night(crowded(writers, readers))
  warnings = (writers - 1) * readers
  expect tab.count(css(".warning-card p")) == 2 * warnings
  expect tab.count(css(".warning-card button", text: "Make an exception…")) == warnings
  expect tab.count(css("main *")) <= 15_000 + 25 * (writers + readers + warnings)
}

test "on a crowded night, a warning's chart waits until it's asked for" {
  tab = open_night(crowded(17, 1))
  expect tab.count(css(".run-chart")) == 16 and not tab.is_visible("Show chart")

  store_catalog(tab, crowded(19, 1))
  expect tab.count(css(".run-chart")) == 0
  tab.click(css(".warning-card:last-of-type button", text: "Show chart"))
  expect tab.count(css(".run-chart")) == 1 and tab.count(css(".chart-row[role=group]")) == 20
  expect tab.attribute(css(".chart-row:has(.ringed)"), "aria-label") == "Writer 18"
  tab.click("Hide chart")
  expect tab.count(css(".run-chart")) == 0

  tab.click(css(".warning-card:last-of-type button", text: "Show chart"))
  tab.click("The night after")
  expect tab.count(css(".warning-card")) == 18 and tab.count(css(".run-chart")) == 0
}
