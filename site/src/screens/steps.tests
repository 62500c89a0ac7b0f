// Steps that the page tests share.
import json
import test_tabs { BrowserTab, css, open_tab, wait }
import ../rules/exception { Exception }
import ../rules/sample

// The year's counts of missing, stale and overwritten files, and of collisions.
pub fn totals(tab: BrowserTab) -> Text {
  tab.click("Year")
  tab.texts(css(".tile b")).map(text => "{text.cut(' ').0}").join(" ")
}

pub const sample_totals = "2 8 3 6"

pub fn choose(tab: BrowserTab, name: Str, action: Str) {
  tab.click("Actions for {name}")
  tab.click(action)
}

pub fn verdict(tab: BrowserTab) -> Text { tab.texts(css(".verdict b, .blocked")).join("") }

// A tab on the sample, where the named jobs have these exceptions.
pub fn open_with(address: Str, exceptions: [(Str, Exception)]) -> BrowserTab {
  var catalog = sample.insurer()
  for (name, it) in exceptions {
    id = catalog.jobs.keys().first_where(other => catalog.job(other).name == name)
      else panic("no job has that name")
    catalog.apply(:save_exception(id, it))
  }

  tab = open_tab(address)
  tab.store(:local, "catalog", json.encode(catalog))
  tab
}

// The preview's verdict, and then its headings.
pub fn outcome(tab: BrowserTab) -> Text { tab.texts(css(".verdict b, aside h4")).join("; ") }

pub fn cells(tab: BrowserTab, row: Int = 1) -> Text {
  tab.texts(css("tbody tr:nth-child({row}) td")).filter(text => not text.is_empty()).join(" | ")
}

pub fn save_exception(tab: BrowserTab, reason: Str = "Agreed") {
  tab.type("Reason", reason)
  tab.click("Save exception")
}

// Presses Change or Remove, in a table that has one exception.
pub fn press_in_row(tab: BrowserTab, action: Str) {
  tab.click(css("tbody button[aria-label^=Actions]"))
  tab.click("{action}…")
}

// The rows that a search lists.
pub fn search(tab: BrowserTab, words: Str) -> List<Text> {
  tab.type(css("input[type=search]"), words)
  wait(1s)
  tab.texts(css("tbody tr"))
}
