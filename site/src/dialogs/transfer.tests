import test_tabs { css, open_tab, role }
import ../screens/steps {
  choose, enter_file, import_text, sample_totals, start_afresh, stored_catalog, totals, verdict,
}

with test_tabs

test "an export can be imported in another browser" {
  tab = open_tab("/jobs")
  choose(tab, "Renewal letters", "Delete…")
  tab.click("Delete job")
  tab.click("Catalog")
  tab.click("Export")

  other = open_tab("/", browser: "other")
  other.click("Catalog")
  import_text(other, tab.downloads()[0].text())
  expect other.is_visible("Import 12 jobs, 12 files and 3 calendars?")
  other.click("Replace")
  expect totals(other) == "2 8 3 1"
  other.click("Undo")
  expect totals(other) == sample_totals
}

test "a file that isn't a sound catalog is refused" {
  broken = json.encode(sample.insurer()).replace(`"calendar":3`, `"calendar":99`)
  ambiguous = json.encode(sample.insurer()).replace("reserves.dat", "FX_rates.csv")
  twin_jobs = json.encode(sample.insurer()).replace("Solvency report", "ledger close")
  twin_calendars = json.encode(sample.insurer()).replace("Bavaria", "England")
  no_ids_left =
    json.encode(sample.insurer()).replace(`"next_id":29`, `"next_id":9223372036854775807`)
  for (text, reason) in [
    ("", ""),
    (`{}`, "calendars"),
    (broken, "a job's calendar is missing"),
    (no_ids_left, "next_id is too high"),
    (ambiguous, "two files named FX_rates.csv"),
    (twin_jobs, "two jobs named ledger close"),
    (twin_calendars, "two calendars named England"),
  ] {
    tab = open_tab("/")
    tab.click("Catalog")
    import_text(tab, text)
    expect tab.has_text(css(".alert"), "nothing has changed")
      and tab.has_text(css(".alert"), reason)
    expect tab.stored(:local, "catalog") is none
  }
}

test "declining to replace the catalog keeps it" {
  tab = open_tab("/")
  tab.click("Catalog")
  tab.click("Start afresh…")
  tab.click("Cancel")
  tab.click("Close")
  expect totals(tab) == sample_totals
}

test "loading the sample asks first, and is one step for Undo and Redo" {
  tab = open_tab("/")
  start_afresh(tab)
  tab.click("Catalog")
  tab.click("Load the sample…")
  expect tab.is_visible("That replaces the 0 jobs, 0 files and 1 calendar that you have now.")
  expect stored_catalog(tab).jobs.is_empty()

  tab.click("Replace")
  expect tab.is_visible("The catalog now has 13 jobs, 12 files and 3 calendars.")
  expect totals(tab) == sample_totals

  tab.click("Calendars")
  tab.click("Undo")
  expect tab.texts(role(:tab)) == ["Weekdays"] and stored_catalog(tab).jobs.is_empty()
  tab.press("control+shift+z")
  expect tab.texts(role(:tab)) == ["England", "Scotland", "Bavaria"]
}

test "every screen has something to say about an empty catalog" {
  tab = open_tab("/calendars")
  start_afresh(tab)
  expect tab.is_visible("This calendar has no holidays.")
  tab.click("Delete calendar…")
  tab.click("Delete calendar")

  for (address, words_shown) in [
    ("/", "An empty year"),
    ("/runs", "There are no jobs yet."),
    ("/files", "There are no files yet."),
    ("/exceptions", "There are no exceptions, so every job keeps to its schedule."),
    ("/nights/2027-03-01", "Nothing runs on this night."),
    ("/calendars", "There are no calendars yet, and every job needs one."),
    ("/jobs", "There are no jobs yet."),
  ] {
    tab.visit(address)
    expect tab.is_visible(words_shown)
  }

  tab.click("Add a job")
  tab.type("Name", "First")
  tab.type("Due", "15th")
  expect verdict(tab) == "Choose a calendar."
}

test "a first job can be added to a fresh catalog in one go" {
  tab = open_tab("/")
  start_afresh(tab)
  tab.click("Add your first job")
  tab.click("Add a job")
  tab.type("Name", "Backup")
  tab.type("Due", "last working day")
  enter_file(tab, "Writes", "backup.tar")
  tab.click("Save job")
  tab.click("Year")
  expect tab.texts(css("hgroup > *")) == ["Every run gets its input", "Checked 12 runs of 1 job."]
}

test "a saved catalog that can't be read is reported, and isn't lost" {
  tab = open_tab("/jobs")
  tab.store(:local, "catalog", "damaged")
  tab.reload()
  expect tab.has_text(css(".alert"), "can't be read")
  start_afresh(tab)
  expect tab.stored(:local, "catalog.unread") == "damaged" and tab.count(css(".alert")) == 0
}

test "a saved catalog with two jobs of one name still opens, and both can be edited" {
  tab = open_tab("/jobs")
  twin_jobs = json.encode(sample.insurer()).replace("Solvency report", "Ledger close")
  tab.store(:local, "catalog", twin_jobs)
  tab.reload()
  for name in ["Ledger close", "Ledger close (2)"] {
    tab.click(name)
    tab.type("First night, if any", "2020-01-01")
    tab.click("Save job")
  }

  expect tab.texts(css("td")).filter(text => text.starts_with("Ledger close"))
    == ["Ledger close First night Wed 1 Jan 2020", "Ledger close (2) First night Wed 1 Jan 2020"]
  expect totals(tab) == sample_totals and tab.count(css(".alert")) == 0
}

test "a catalog that's imported can be added to, however high its ids go" {
  set_time_limit(120s)
  tab = open_tab("/files")
  for next_id in [29, 1 << 31, 1 << 53, Int.max_value() - 1, Int.max_value()] {
    tab.click("Catalog")
    import_text(
      tab,
      json.encode(sample.insurer()).replace(`"next_id":29`, `"next_id":` + "{next_id}"),
    )
    if next_id > 1 << 53 and tab.count(css(".alert")) == 1 {
      tab.click("Close")
      continue
    }

    tab.click("Replace")
    for name in ["first.dat", "second.dat"] {
      tab.click("Add a file")
      tab.type("Name", name)
      tab.click("Save file")
    }

    expect tab.count(css("tbody tr")) == 14
  }
}

// The sample, where each job has these exceptions.
fn sample_with(exceptions: [Str]) -> Text {
  json.encode(sample.insurer()).replace(`"exceptions":[`, `"exceptions":[` + exceptions.join(","))
}

test "an import with a blank reason, a repeated exception or a move past 31 days is refused" {
  skip = `{"kind":"skip","due":"2027-08-02","reason":"Agreed"}`
  move = `{"kind":"move","due":"2027-08-02","night":"2027-09-02","reason":"Agreed"}`
  extra = `{"kind":"extra","night":"2027-08-02","reason":"Agreed"}`
  tab = open_tab("/")
  tab.click("Catalog")
  for (text, reason) in [
    (sample_with([skip.replace("Agreed", " ")]), "can't be blank"),
    (sample_with([skip, move]), "two exceptions for one run"),
    (sample_with([move.replace("09-02", "09-03")]), "more than 31 days"),
    (sample_with([extra, extra]), "two exceptions for one run"),
    (sample_with([move.replace("09-02", "07-01")]), "more than 31 days"),
  ] {
    import_text(tab, text)
    expect tab.has_text(css(".alert"), reason) and tab.stored(:local, "catalog") is none
  }

  // Most of these have lapsed, which is no reason to refuse them.
  import_text(tab, sample_with([move, extra]))
  expect tab.is_visible("Import 13 jobs, 12 files, 3 calendars and 26 exceptions?")
}

test "a catalog that was exported before there were exceptions is imported" {
  tab = open_tab("/")
  start_afresh(tab)
  tab.click("Catalog")
  import_text(tab, sample_with([]).replace(`,"exceptions":[]`, ""))
  tab.click("Replace")
  expect totals(tab) == sample_totals
}
