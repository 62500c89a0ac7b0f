// Steps that the page tests share.
import json
import test_tabs { BrowserTab, css, open_tab, wait }
import ../rules/catalog { Catalog }
import ../rules/exception { Exception }
import ../rules/sample

// The year's counts of missing, stale and overwritten files, and of collisions.
pub fn totals(tab: BrowserTab) -> Text {
  tab.click("Year")
  tab.texts(css(".tile b")).map(text => "{text.cut(' ').0}").join(" ")
}

pub const sample_totals = "2 8 3 6"

pub fn choose(tab: BrowserTab, name: Str, action: Str) {
  tab.click("Actions for {name}")
  tab.click(action)
}

pub fn verdict(tab: BrowserTab) -> Text { tab.texts(css(".verdict b, .blocked")).join("") }

// What a dialog says once another tab has changed its subject.
pub const outdated = "Another tab has changed this. Cancel, and open it again to see how."

// Two tabs that have both pressed the same button.
pub fn open_in_two_tabs(address: Str, button: Str) -> (BrowserTab, BrowserTab) {
  (slow, quick) = (open_tab(address), open_tab(address))
  slow.click(button)
  quick.click(button)
  (slow, quick)
}

// A new tab, with this job's form open.
pub fn edit_job(name: Str) -> BrowserTab {
  tab = open_tab("/jobs")
  tab.click(name)
  tab
}

// The field is Reads or Writes, on a job's form.
pub fn enter_file(tab: BrowserTab, field: Str, name: Str) {
  tab.type(field, name)
  tab.press("enter")
}

// Takes the first file off a field, and enters it again. An input keeps its age limit.
pub fn move_first_file_last(tab: BrowserTab, field: Str) {
  chip = ".field:has(#{field.lower_ascii()}) .chip:first-child"
  name = tab.texts(css("{chip} .file-name"))[0]
  labels: List<Text> = if field == "Reads" {
    ["Age limit for {name}", "Age unit for {name}"]
  } else {
    []
  }

  limit = labels.map(label => (label, tab.value(label)))

  tab.click(css("{chip} .chip-remove"))
  enter_file(tab, field, name)
  for (label, text) in limit { tab.type(label, text) }
}

// Leaves the dialog open, with its preview. With no date, that's from tonight.
pub fn preview_retirement(tab: BrowserTab, name: Str, from: Str? = none) {
  is_retired = tab.has_text(css("tr:has([aria-label='Actions for {name}'])"), "Retired from")
  choose(tab, name, if is_retired { "Change retirement…" } else { "Retire…" })
  if from is some(date) { tab.type("First night without it", date) }
}

pub fn retire(tab: BrowserTab, name: Str, from: Str? = none) {
  preview_retirement(tab, name, from: from)
  tab.click("Retire job")
}

// An open page hears this as another tab's save.
pub fn store_catalog(tab: BrowserTab, catalog: Catalog) {
  tab.store(:local, "catalog", json.encode(catalog))
}

pub fn stored_catalog(tab: BrowserTab) -> Catalog {
  json.decode<Catalog>(tab.stored(:local, "catalog") else "")
}

// The Catalog dialog has to be open. A sound catalog then waits for Replace.
pub fn import_text(tab: BrowserTab, text: Str) {
  tab.add_file("catalog.json", "application/json", text.bytes)
  tab.type(css("input[type=file]"), "catalog.json")
}

pub fn start_afresh(tab: BrowserTab) {
  tab.click("Catalog")
  tab.click("Start afresh…")
  tab.click("Replace")
}

// A tab on the sample, where the named jobs have these exceptions.
pub fn open_with(address: Str, exceptions: [(Str, Exception)]) -> BrowserTab {
  var catalog = sample.insurer()
  for (name, it) in exceptions {
    id = catalog.jobs.keys().first_where(other => catalog.job(other).name == name)
      else panic("no job has that name")
    catalog.apply(:save_exception(id, it))
  }

  tab = open_tab(address)
  store_catalog(tab, catalog)
  tab
}

// The preview's verdict, and then its headings.
pub fn outcome(tab: BrowserTab) -> Text { tab.texts(css(".verdict b, aside h4")).join("; ") }

pub fn cells(tab: BrowserTab, row: Int = 1) -> Text {
  tab.texts(css("tbody tr:nth-child({row}) td")).filter(text => not text.is_empty()).join(" | ")
}

pub fn save_exception(tab: BrowserTab, reason: Str = "Agreed") {
  tab.type("Reason", reason)
  tab.click("Save exception")
}

// Presses Change or Remove, in a table that has one exception.
pub fn press_in_row(tab: BrowserTab, action: Str) {
  tab.click(css("tbody button[aria-label^=Actions]"))
  tab.click("{action}…")
}

// The rows that a search lists.
pub fn search(tab: BrowserTab, words: Str) -> List<Text> {
  tab.type(css("input[type=search]"), words)
  wait(1s)
  tab.texts(css("tbody tr"))
}
