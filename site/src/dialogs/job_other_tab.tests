// A job's form never undoes what another tab does to the files while it's open.
import test_tabs { BrowserTab, css, open_tab }
import ../rules/catalog { Catalog, Change, DataFile }
import ../rules/helpers { catalog_of, claims, job_at, ledger, writing }
import ../screens/steps { choose, enter_file, outdated, store_catalog, stored_catalog, verdict }

with test_tabs

type Form = blank | existing | duplicate

// The catalog begins with the first two, and Intake writes the first.
table Named | file: Str {
  claims    | "claims.dat"
  ledger    | "ledger.dat"
  audit     | "audit.log"
}

// The form's own step is to enter a name. The others are another tab's.
type Step = enter(Named, is_read: Bool) | add(Named) | rename(Named, to: Named) | delete(Named)
type Steps = List<Step> where it.size <= 6

fn with_intake() -> Catalog {
  catalog_of([writing(claims, job_at("Intake", "15th", "20:00"))])
}

fn open_form(form: Form) -> BrowserTab {
  tab = open_tab("/jobs")
  store_catalog(tab, with_intake())
  match form {
    :blank => tab.click("Add a job")
    :existing => tab.click("Intake")
    :duplicate => choose(tab, "Intake", "Duplicate…")
  }

  tab
}

fn Step.change(self, source: Catalog) -> Change? {
  match self {
    :enter(_, _) => none
    :add(it) => :save_file(none, DataFile { name: it.file })
    :rename(it, to) => :save_file(try source.file_named(it.file), DataFile { name: to.file })
    :delete(it) => :delete_file(try source.file_named(it.file))
  }
}

fn file_names(source: Catalog) -> List<Text> { source.files.values().map(it => "{it.name}") }

fn check_form(form: Form, steps: [Step]) {
  tab = open_form(form)
  tab.type("Name", "Mine")
  tab.type("Due", "15th")

  var theirs = with_intake(), taken_away = Set<Text>()
  for step in steps + [Step.enter(:claims, false)] {
    if step is :enter(it, is_read) {
      field = if is_read { "Reads" } else { "Writes" }
      enter_file(tab, field, it.file)
      tab.type(field, "")
      tab.focus("Name")
    }

    had = file_names(theirs)
    theirs.apply(step.change(theirs) else continue) catch _ { continue }
    store_catalog(tab, theirs)
    for name in had {
      if not file_names(theirs).has(name) { taken_away.add(name) }
    }
  }

  listed = tab.texts(css(".chip .file-name"))
  if verdict(tab) == outdated {
    expect tab.is_disabled("Save job") and listed.any(name => taken_away.has(name))
    return
  }

  tab.click("Save job")
  saved = stored_catalog(tab)
  expect saved.jobs.any((_, entry) => entry.name == "Mine")
  expect theirs.files.all((id, it) => saved.files.get(id) == it)
  expect saved.files.all((id, it) => theirs.files.has(id) or not taken_away.has(it.name))
}

test "a job's form is stopped or brings back nothing, whatever another tab does to files" (
  form: Form,
  steps: Steps,
) {
  set_time_limit(60s)
  check_form(form, steps)
}

test "nor does it bring back a file that another tab added after it opened" {
  (form, is_read) = (each(Form.all), each(false, true))
  removal = each(Step.delete(:audit), Step.rename(:audit, :ledger))
  check_form(form, [:delete(:ledger), :add(:audit), :enter(:audit, is_read), removal])
}

test "a form is stopped if a file's name has passed to another, even while it's untouched" {
  tab = open_form(each(Form.existing, Form.duplicate))
  var theirs = with_intake()
  theirs.apply(:save_file(claims, DataFile { name: "claims.old" }))
  theirs.apply(:save_file(ledger, DataFile { name: "claims.dat" }))
  store_catalog(tab, theirs)
  expect verdict(tab) == outdated and tab.is_disabled("Save job")
}
