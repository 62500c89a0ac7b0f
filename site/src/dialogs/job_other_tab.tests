// A job's form never undoes what another tab does while it's open.
import json
import test_tabs { BrowserTab, css, open_tab }
import ../rules/catalog { Catalog, Change, DataFile }
import ../rules/helpers { catalog_of, claims, clock_time, day, job_at, ledger, writing }
import ../rules/job { Job }
import ../rules/sample
import ../rules/schedule { Schedule }
import ../screens/steps {
  choose, edit_job, enter_file, move_first_file_last, open_in_two_tabs, outdated, retire,
  store_catalog, stored_catalog, totals, verdict,
}

with test_tabs

// Changes to the job

test "a job's form can't be saved over another tab's edit, until it's opened again" {
  (slow, quick) = open_in_two_tabs("/jobs", "Claims intake")
  slow.type("Minutes to run", "55")
  quick.type("Due", "Mon-Fri")
  quick.click("Save job")
  expect verdict(slow) == outdated and slow.is_disabled("Save job")
  expect slow.value("Minutes to run") == "55"

  slow.click("Cancel")
  slow.click("Claims intake")
  slow.type("Minutes to run", "55")
  slow.click("Save job")
  expect slow.is_visible("19:30–20:25") and totals(slow) == "2 8 19 12"
}

test "a job's form can't be saved over a first night that another tab has given it" {
  (slow, quick) = open_in_two_tabs("/jobs", "Claims intake")
  slow.type("Name", "Claims inbox")
  quick.type("First night, if any", "2027-01-01")
  quick.click("Save job")
  expect verdict(slow) == outdated and slow.is_disabled("Save job")
}

test "a job's form doesn't put back the order of inputs that another tab has changed" {
  (slow, quick) = open_in_two_tabs("/jobs", "Solvency report")
  slow.type("Name", "Board report")
  move_first_file_last(quick, "Reads")
  quick.click("Save job")
  expect quick.is_visible("bordereau.xml, general_ledger.dat")
  expect verdict(slow) == outdated
}

test "an open form can still be saved after another tab's retirement, or its edit of another job" {
  (slow, quick) = (open_tab("/jobs"), open_tab("/jobs"))
  slow.click("Claims intake")
  retire(quick, "Claims intake")
  quick.click("Solvency report")
  quick.type("Name", "Board report")
  quick.click("Save job")

  slow.type("Minutes to run", "55")
  slow.click("Save job")
  for text in ["19:30–20:25", "Retired from Mon 1 Mar 2027", "Board report"] {
    expect quick.is_visible(text)
  }
}

test "saving a job untouched doesn't undo what another tab has done to it" {
  (idle, busy) = (edit_job("Claims intake"), edit_job("Claims intake"))
  busy.type("Due", "Mon-Fri")
  busy.click("Save job")
  idle.click("Save job")
  expect totals(idle) == "2 8 19 12"
}

test "an untouched form saves nothing, whichever part of its job has changed meanwhile" {
  set_time_limit(120s)
  insurer = sample.insurer()
  id = insurer.jobs.keys()[2]
  intake = insurer.job(id)
  versions = [
    Job { ..intake, schedule: Schedule { pattern: :day_of_month(15) } },
    Job { ..intake, calendar: insurer.calendars.keys()[2] },
    Job { ..intake, shift: :skip },
    Job { ..intake, starts: clock_time("23:00") },
    Job { ..intake, minutes: 200 },
    Job { ..intake, first_night: day("2027-07-01") },
    Job { ..intake, writes: Set.of(insurer.files.keys()[..1]) },
  ]

  tab = open_tab("/jobs")
  for version in versions {
    var changed = copy insurer
    changed.apply(:save_job(id, version))
    tab.click("Claims intake")
    store_catalog(tab, changed)
    tab.click("Save job")
    expect stored_catalog(tab).job(id) == version
  }
}

// Changes to the files

test "a job's form doesn't bring back the old name of a file, as a second file" {
  (slow, quick) = (open_tab("/jobs"), open_tab("/files"))
  slow.click("Claims intake")
  quick.click("claims_daily.dat")
  quick.type("Name", "claims.dat")
  quick.click("Save file")
  slow.type("Minutes to run", "55")
  expect verdict(slow) == outdated
}

test "a job's form doesn't bring back a file that another tab has deleted" {
  (slow, quick) = (open_tab("/jobs"), open_tab("/files"))
  quick.click("Add a file")
  quick.type("Name", "audit.log")
  quick.click("Save file")
  slow.click("Claims intake")
  enter_file(slow, "Writes", "audit.log")
  quick.click("Delete audit.log")
  expect verdict(slow) == outdated and slow.is_disabled("Save job")

  slow.click(css(".field:has(#writes) .chip:has(small) .chip-remove"))
  slow.type("Minutes to run", "55")
  slow.click("Save job")
  expect slow.is_visible("19:30–20:25") and quick.count(css("tbody tr")) == 12
}

test "a duplicate doesn't bring back the old name of a file that another tab has renamed" {
  (slow, quick) = (open_tab("/jobs"), open_tab("/files"))
  choose(slow, "FX rates load", "Duplicate…")
  slow.type("Name", "FX rates v2")
  quick.click("fx_rates.csv")
  quick.type("Name", "fx_close.csv")
  quick.click("Save file")
  expect verdict(slow) == outdated and slow.is_disabled("Save job")

  slow.click("Cancel")
  choose(slow, "FX rates load", "Duplicate…")
  slow.type("Name", "FX rates v2")
  slow.click("Save job")
  expect quick.texts(css("tbody tr:nth-child(7) td"))[..2]
    == ["fx_close.csv Closing exchange rates, from group treasury", "FX rates load and FX rates v2"]
  expect quick.count(css("tbody tr")) == 12
}

test "a job's form is stopped by a new name for a file that has been taken off it" {
  (slow, quick) = (edit_job("Claims valuation"), open_tab("/files"))
  slow.click(css(".field:has(#reads) .chip:nth-child(2) .chip-remove"))
  expect not slow.is_disabled("Save job")
  quick.click("fx_rates.csv")
  quick.type("Name", "fx_close.csv")
  quick.click("Save file")
  expect verdict(slow) == outdated and slow.is_disabled("Save job")
}

test "a job's save is refused for a file's new name that its tab hasn't heard of yet" {
  tab = edit_job("FX rates load")
  tab.type("Minutes to run", "25")
  theirs = json.encode(sample.insurer()).replace("fx_rates.csv", "fx_close.csv")
  tab.store(:local, "catalog", theirs, is_heard: false)
  expect verdict(tab) == "No new problems"

  tab.click("Save job")
  expect tab.has_text(css(".toast"), outdated) and tab.stored(:local, "catalog") == theirs
}

type Form = blank | existing | duplicate

// The catalog begins with the first two, and Intake writes the first.
table Named | file: Str {
  claims    | "claims.dat"
  ledger    | "ledger.dat"
  audit     | "audit.log"
}

// The form's own step is to enter a name. The others are another tab's.
type Step = enter(Named, is_read: Bool) | add(Named) | rename(Named, to: Named) | delete(Named)
type Steps = List<Step> where it.size <= 6

fn with_intake() -> Catalog {
  catalog_of([writing(claims, job_at("Intake", "15th", "20:00"))])
}

fn open_form(form: Form) -> BrowserTab {
  tab = open_tab("/jobs")
  store_catalog(tab, with_intake())
  match form {
    :blank => tab.click("Add a job")
    :existing => tab.click("Intake")
    :duplicate => choose(tab, "Intake", "Duplicate…")
  }

  tab
}

fn Step.change(self, source: Catalog) -> Change? {
  match self {
    :enter(_, _) => none
    :add(it) => :save_file(none, DataFile { name: it.file })
    :rename(it, to) => :save_file(try source.file_named(it.file), DataFile { name: to.file })
    :delete(it) => :delete_file(try source.file_named(it.file))
  }
}

fn file_names(source: Catalog) -> List<Text> { source.files.values().map(it => "{it.name}") }

fn check_form(form: Form, steps: [Step]) {
  tab = open_form(form)
  tab.type("Name", "Mine")
  tab.type("Due", "15th")

  var theirs = with_intake(), taken_away = Set<Text>()
  for step in steps + [Step.enter(:claims, false)] {
    if step is :enter(it, is_read) {
      field = if is_read { "Reads" } else { "Writes" }
      enter_file(tab, field, it.file)
      tab.type(field, "")
      tab.focus("Name")
    }

    had = file_names(theirs)
    theirs.apply(step.change(theirs) else continue) catch _ { continue }
    store_catalog(tab, theirs)
    for name in had {
      if not file_names(theirs).has(name) { taken_away.add(name) }
    }
  }

  listed = tab.texts(css(".chip .file-name"))
  if verdict(tab) == outdated {
    expect tab.is_disabled("Save job") and listed.any(name => taken_away.has(name))
    return
  }

  tab.click("Save job")
  saved = stored_catalog(tab)
  expect saved.jobs.any((_, entry) => entry.name == "Mine")
  expect theirs.files.all((id, it) => saved.files.get(id) == it)
  expect saved.files.all((id, it) => theirs.files.has(id) or not taken_away.has(it.name))
}

test "a job's form is stopped or brings back nothing, whatever another tab does to files" (
  form: Form,
  steps: Steps,
) {
  set_time_limit(60s)
  check_form(form, steps)
}

test "nor does it bring back a file that another tab added after it opened" {
  (form, is_read) = (each(Form.all), each(false, true))
  removal = each(Step.delete(:audit), Step.rename(:audit, :ledger))
  check_form(form, [:delete(:ledger), :add(:audit), :enter(:audit, is_read), removal])
}

test "a form is stopped if a file's name has passed to another, even while it's untouched" {
  tab = open_form(each(Form.existing, Form.duplicate))
  var theirs = with_intake()
  theirs.apply(:save_file(claims, DataFile { name: "claims.old" }))
  theirs.apply(:save_file(ledger, DataFile { name: "claims.dat" }))
  store_catalog(tab, theirs)
  expect verdict(tab) == outdated and tab.is_disabled("Save job")
}
