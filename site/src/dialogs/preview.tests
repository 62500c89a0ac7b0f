import test_tabs { BrowserTab, css, open_tab }
import ../screens/steps { choose, preview_retirement, retire }

with test_tabs

fn listed(tab: BrowserTab) -> List<Text> { tab.texts(css(".introduced summary small")) }

fn revise(tab: BrowserTab, name: Str, field: Str, text: Str) {
  tab.click(name)
  tab.type(field, text)
  tab.click("Save job")
}

test "a retirement shows the yearly job that misses its file more than a year later" {
  tab = open_tab("/jobs")
  revise(tab, "Solvency report", "Due", "tenth working day of January")
  preview_retirement(tab, "Reinsurance return", from: "2028-01-10")
  expect listed(tab) == ["Solvency report · Mon 15 Jan 2029"]
  expect tab.is_visible("Checked 1 Mar 2027 to 15 Jan 2029")
}

test "deleting a job shows what it does to one that hasn't begun" {
  tab = open_tab("/jobs")
  revise(tab, "Solvency report", "First night, if any", "2030-01-01")
  choose(tab, "Reinsurance return", "Delete…")
  expect listed(tab) == ["Solvency report · Tue 15 Jan 2030"]
}

test "putting off a first night shows the nights that the job no longer serves" {
  tab = open_tab("/jobs")
  for name in ["Solvency report", "Reinsurance return"] {
    revise(tab, name, "First night, if any", "2030-01-01")
  }

  tab.click("Reinsurance return")
  tab.type("First night, if any", "2030-06-01")
  expect listed(tab) == ["Solvency report · 2 times, from Tue 15 Jan 2030"]
}

test "putting off a retirement shows the nights that the job now serves" {
  tab = open_tab("/jobs")
  for name in ["Solvency report", "Reinsurance return"] { retire(tab, name, from: "2030-01-01") }
  preview_retirement(tab, "Solvency report", from: "2030-07-01")
  expect listed(tab) == ["Solvency report · 2 times, from Tue 15 Jan 2030"]
}

test "the coming year is previewed even while another is shown" {
  tab = open_tab("/jobs")
  retire(tab, "Solvency report", from: "2028-01-01")
  tab.click("Year")
  tab.click("A year later")
  tab.click("Jobs")
  choose(tab, "Reinsurance return", "Delete…")
  expect listed(tab) == ["Solvency report · 3 times, from Wed 14 Apr 2027"]
  expect tab.is_visible("Checked 1 Mar 2027 to 28 Feb 2029")
}
