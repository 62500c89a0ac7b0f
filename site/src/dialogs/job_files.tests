import test_tabs { BrowserTab, css, open_tab }
import ../screens/steps { verdict }

with test_tabs

fn edit_claims_intake() -> BrowserTab {
  tab = open_tab("/jobs")
  tab.click("Claims intake")
  tab
}

fn enter(tab: BrowserTab, field: Str, name: Str) {
  tab.type(field, name)
  tab.press("enter")
}

fn inputs(tab: BrowserTab) -> List<Text> { tab.texts(css(".limit .file-name")) }

test "Enter takes the name that was typed, and the arrows pick a longer one" {
  tab = edit_claims_intake()
  enter(tab, "Reads", "rates.csv")
  expect inputs(tab) == ["rates.csv"]

  tab.type("Reads", "rates")
  tab.press("down")
  tab.press("enter")
  expect inputs(tab) == ["rates.csv", "fx_rates.csv"]
}
