// Steps that the page tests share.
import test_tabs { BrowserTab, css }

// The year's counts of missing, stale and overwritten files, and of collisions.
pub fn totals(tab: BrowserTab) -> Text {
  tab.click("Year")
  tab.texts(css(".tile b")).map(text => "{text.cut(' ').0}").join(" ")
}

pub const sample_totals = "2 8 3 6"

pub fn choose(tab: BrowserTab, name: Str, action: Str) {
  tab.click("Actions for {name}")
  tab.click(action)
}

pub fn verdict(tab: BrowserTab) -> Text { tab.texts(css(".verdict b, .blocked")).join("") }
