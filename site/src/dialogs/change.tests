// A dialog never undoes what another tab has saved. A job's form is tried in job_other_tab.tests.
import test_tabs { css, open_tab }
import ../screens/steps { choose, open_in_two_tabs, outdated, verdict }

with test_tabs

test "a file's form can't be saved over another tab's edit" {
  (slow, quick) = open_in_two_tabs("/files", "fx_rates.csv")
  quick.type("What it holds", "Rates at noon")
  quick.click("Save file")
  slow.click("Save file")
  expect quick.is_visible("Rates at noon") and slow.texts(css(".alert")) == [outdated]
}

test "a calendar's form can't be saved over another tab's edit" {
  (slow, quick) = open_in_two_tabs("/calendars", "Edit calendar")
  quick.click("Sat")
  quick.click("Save calendar")
  slow.type("Name", "London")
  expect verdict(slow) == outdated
}

test "a job isn't deleted under a name that it no longer has" {
  (slow, quick) = (open_tab("/jobs"), open_tab("/jobs"))
  choose(slow, "Solvency report", "Delete…")
  quick.click("Solvency report")
  quick.type("Name", "Board report")
  quick.click("Save job")
  expect verdict(slow) == outdated
}
