import test_tabs { css, open_blank_tab, open_tab, wait }
import ./rules/catalog { Catalog }
import ./rules/job_form { JobForm }
import ./rules/sample
import ./screens/steps {
  choose, preview_retirement, retire, sample_totals, start_afresh, store_catalog, stored_catalog,
  totals, verdict,
}

with test_tabs

test "README.md's example runs as shown, whatever today's date is" {
  set_time_limit(120s)
  open_tab("/").close()
  wait(24h * each(0, 120, 3000))

  tab = open_tab("/nights/2027-03-29")
  expect tab.texts(css(".warning-card h2, .warning-card p")) == [
    "Missing claims_daily.dat",
    "Fraud screening starts at 23:15, and has already had the last delivery.",
    "Last written by: Claims intake, night of Thu 25 Mar 2027, 20:20",
  ]

  tab.visit("/nights/2027-06-16")
  expect tab.count(css(".warning-card")) == 0
  tab.click("Make it a holiday…")
  expect tab.is_checked("England") and verdict(tab) == "1 new problem"
  expect tab.texts(css(".introduced summary"))
    == ["Missing claims_daily.dat Fraud screening · Wed 16 Jun 2027"]

  tab.click("Scotland")
  expect verdict(tab) == "No new problems" and tab.stored(:local, "catalog") is none
  tab.click("Add holiday")
  tab.click("Undo")
  expect stored_catalog(tab) == sample.insurer()
}

test "every screen fits a phone" {
  tab = open_tab("/")
  tab.resize(360, 740)
  for address in [
    "/", "/runs", "/jobs", "/files", "/calendars", "/exceptions", "/nights/2027-08-03",
  ] {
    tab.visit(address)
    expect not tab.overflows_horizontally(css("html"))
  }

  expect not tab.overflows_horizontally(css(".warning-card[data-kind=collision] .run-chart"))
}

test "on a phone, a preview's verdict is beside the button that accepts it" {
  tab = open_tab("/jobs")
  tab.resize(360, 740)
  preview_retirement(tab, "Claims intake")
  expect tab.texts(css("footer .gist")) == ["507 new problems"]
}

test "a toast doesn't cover the buttons of the next dialog" {
  for width in [360, 1024] {
    tab = open_tab("/jobs", browser: "{width}")
    tab.resize(width, 740)
    retire(tab, "FX rates load")
    tab.click("Calendars")
    tab.press_in("Add a holiday", "enter")
    for button in ["Cancel", "Add holiday"] {
      expect not tab.bounding_box(css(".toast")).overlaps(tab.bounding_box(button))
    }
  }
}

test "in the small hours, tonight is still the night that began yesterday" {
  tab = open_blank_tab()
  tab.set_time_zone("America/Anchorage")

  // There it's midnight, as 1 March begins.
  tab.visit("/")
  expect tab.attribute(css("a.today"), "href") == "/nights/2027-02-28"
  wait(6h + 1m)
  expect tab.attribute(css("a.today"), "href") == "/nights/2027-03-01"
}

test "tonight changes at 06:00 on the morning that the clocks go forward too" {
  open_tab("/").close()
  wait(24h * 26 + 19h + 30m)
  tab = open_blank_tab()
  tab.set_time_zone("Europe/London")

  // There it's 05:30 on 28 March, in summer time.
  tab.visit("/")
  expect tab.attribute(css("a.today"), "href") == "/nights/2027-03-27"
  wait(31m)
  expect tab.attribute(css("a.today"), "href") == "/nights/2027-03-28"
}

test "an address with no screen says so, and leads to the year" {
  tab = open_tab(each("/nowhere", "/nights/2027-02-30"))
  expect tab.texts(css("h1")) == ["There's nothing at this address."]
  tab.click("Go to the year")
  expect tab.address() == "/" and totals(tab) == sample_totals
}

test "the page says so when a change can't be saved" {
  tab = open_tab("/jobs")
  tab.set_storage_full(true)
  choose(tab, "Solvency report", "Delete…")
  tab.click("Delete job")
  expect tab.is_visible("Your changes couldn't be saved on this device.")
}

test "a night's warnings follow what another tab deletes" {
  (watching, editing) = (open_tab("/nights/2027-08-03"), open_tab("/jobs"))
  choose(editing, "Renewal letters", "Delete…")
  editing.click("Delete job")
  expect watching.is_visible("6 runs, 1 warning")

  watching.click("Make it a holiday…")
  start_afresh(editing)
  expect watching.is_visible("Nothing runs on this night.") and watching.browser_messages() == []
}

test "nothing breaks under random clicks and typing" {
  set_time_limit(180s)
  for address in ["/jobs", "/calendars", "/files", "/nights/2027-08-03"] {
    open_tab(address).run_random_steps(40)
  }
}

// The sample over and over, where each copy's jobs and files have a number after their names.
fn many_insurers(copies: Int) -> Catalog {
  original = sample.insurer()
  var large = copy original
  for number in 2..=copies {
    for _, entry in original.jobs {
      var form = JobForm.of(entry, original)
      form.name += " {number}"
      for edit input in form.reads { input.file += " {number}" }
      for edit file in form.writes { file += " {number}" }
      large.apply_all(form.changes(none, large), large)
    }
  }

  large
}

test "a catalog of 325 jobs is checked and previewed" {
  set_time_limit(180s)
  tab = open_blank_tab()
  tab.visit("/")
  store_catalog(tab, many_insurers(25))
  tab.reload()
  expect totals(tab) == "50 200 75 150"

  tab.visit("/nights/2027-06-16")
  tab.click("Make it a holiday…")
  tab.type("Name", "Coronation")
  expect verdict(tab) == "25 new problems"
}

test "the bar's links fit at every width between a phone's and a laptop's" {
  tab = open_tab("/exceptions")
  for width in [320, 640, 700, 740, 767, 768, 769, 800, 928, 929] {
    tab.resize(width, 740)
    expect not tab.overflows_horizontally(css("html"))
  }
}

test "a night of 175 runs is delayed in one go" {
  set_time_limit(180s)
  tab = open_blank_tab()
  tab.visit("/nights/2027-03-09")
  store_catalog(tab, many_insurers(25))
  tab.reload()
  tab.click("Delay runs…")
  tab.type("Minutes", "720")
  expect verdict(tab) == "50 new problems"

  tab.scroll_by(css("dialog .delayed"), 0, 99_999)
  expect tab.texts(css("dialog tbody td")).last() == "13:30 night of Wed 10 Mar"

  tab.type("Reason", "Late")
  tab.click("Delay runs")
  expect tab.is_visible("Delayed 175 runs.") and tab.is_visible("150 runs, 0 warnings")
}
