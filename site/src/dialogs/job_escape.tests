// What Escape does to a job's form.
import test_tabs { BrowserTab, css, open_tab, wait }
import ../screens/steps { choose, edit_job, preview_retirement, verdict }

with test_tabs

const question = "Discard your changes?"

fn is_closed(tab: BrowserTab) -> Bool { tab.count(css("dialog")) == 0 }

test "Escape closes the suggestions, and then asks before it drops the form" {
  tab = open_tab("/jobs")
  tab.click("Add a job")
  tab.type("Name", "Morning report")
  tab.type("Due", "last")
  expect tab.is_visible(css(".floating-panel"))
  tab.press("escape")
  expect not tab.is_visible(css(".floating-panel")) and not tab.is_visible(question)

  tab.press("escape")
  expect tab.is_visible(question)
  tab.click("Keep editing")
  expect tab.value("Name") == "Morning report" and tab.value("Due") == "last"

  tab.press("escape")
  tab.click("Discard changes")
  expect is_closed(tab) and tab.stored(:local, "catalog") is none and tab.is_focused("Add a job")
}

test "whichever field was changed, Enter or any number of Escapes leaves the form as it was" {
  set_time_limit(120s)
  edits = [
    ("Name", "Valuation"),
    ("Due", "last Friday"),
    ("Calendar", "Bavaria"),
    ("On a day off", "skip"),
    ("Starts at", "08:00"),
    ("Minutes to run", "soon"),
    ("First night, if any", "2027-07-01"),
    ("Reads", "half"),
    ("What it needs of fraud_flags.csv", "each_delivery"),
    ("Age limit for fraud_flags.csv", ""),
    ("Age unit for fraud_flags.csv", "working_days"),
    ("Writes", "half"),
  ]
  tab = open_tab("/jobs")
  for (field, text) in edits {
    tab.click("Claim payments")
    tab.type(field, text)
    if tab.is_visible(css(".floating-panel")) { tab.press("escape") }
    (values, screen) = (edits.map(((label, _)) => tab.value(label)), tab.screen())

    for answer in ["escape", "escape", "escape", "enter"] {
      tab.press("escape")
      expect tab.is_visible(question)
      tab.press(answer)
      expect not tab.is_visible(question) and tab.is_focused(field)
    }

    expect edits.map(((label, _)) => tab.value(label)) == values and tab.screen() == screen
    tab.click("Cancel")
    expect is_closed(tab)
  }
}

test "a half-typed file can still be entered after the question" {
  tab = edit_job("Claims intake")
  tab.type("Reads", "feed.dat")
  for key in ["escape", "escape", "escape", "enter"] { tab.press(key) }
  expect verdict(tab) == "254 new problems"
}

test "discarding a mistyped number or a half-typed file leaves the page as it was" {
  tab = open_tab("/jobs")
  before = tab.screen()
  tab.click("Claims intake")
  tab.type("Minutes to run", "45m")
  tab.type("Reads", "feed.dat")
  for _ in 0..2 { tab.press("escape") }
  tab.click("Discard changes")
  wait(1s)
  expect tab.screen() == before and tab.stored(:local, "catalog") is none
}

test "a half-typed date counts as a change" {
  tab = edit_job("Claims intake")
  tab.press_in("First night, if any", "7")
  for _ in 0..2 {
    tab.press("escape")
    expect tab.is_visible(question)
    tab.click("Keep editing")
  }
}

test "a form that's as it opened, or any other dialog, closes at once" {
  tab = edit_job("Claims intake")
  tab.press("escape")
  expect is_closed(tab)

  tab.click("Claims intake")
  for name in ["Renamed", "Claims intake"] { tab.type("Name", name) }
  tab.press("escape")
  expect is_closed(tab)

  choose(tab, "Claim payments", "Duplicate…")
  tab.press("escape")
  expect is_closed(tab)

  tab.click("Add a job")
  tab.press("escape")
  expect is_closed(tab)

  preview_retirement(tab, "Claims intake", from: "2027-06-20")
  tab.press("escape")
  expect is_closed(tab)
}
