import test_tabs { BrowserTab, css, open_tab }
import ../screens/steps {
  choose, enter_file, move_first_file_last, outdated, retire, totals, verdict,
}

with test_tabs

// Two tabs that have both pressed the same button.
fn both(address: Str, button: Str) -> (BrowserTab, BrowserTab) {
  (slow, quick) = (open_tab(address), open_tab(address))
  slow.click(button)
  quick.click(button)
  (slow, quick)
}

test "a job's form can't be saved over another tab's edit, until it's opened again" {
  (slow, quick) = both("/jobs", "Claims intake")
  slow.type("Minutes to run", "55")
  quick.type("Due", "Mon-Fri")
  quick.click("Save job")
  expect verdict(slow) == outdated and slow.is_disabled("Save job")
  expect slow.value("Minutes to run") == "55"

  slow.click("Cancel")
  slow.click("Claims intake")
  slow.type("Minutes to run", "55")
  slow.click("Save job")
  expect slow.is_visible("19:30–20:25") and totals(slow) == "2 8 19 12"
}

test "a job's form can't be saved over a first night that another tab has given it" {
  (slow, quick) = both("/jobs", "Claims intake")
  slow.type("Name", "Claims inbox")
  quick.type("First night, if any", "2027-01-01")
  quick.click("Save job")
  expect verdict(slow) == outdated and slow.is_disabled("Save job")
}

test "a job's form doesn't put back the order of inputs that another tab has changed" {
  (slow, quick) = both("/jobs", "Solvency report")
  slow.type("Name", "Board report")
  move_first_file_last(quick, "Reads")
  quick.click("Save job")
  expect quick.is_visible("bordereau.xml, general_ledger.dat")
  expect verdict(slow) == outdated
}

test "a job's form doesn't bring back the old name of a file, as a second file" {
  (slow, quick) = (open_tab("/jobs"), open_tab("/files"))
  slow.click("Claims intake")
  quick.click("claims_daily.dat")
  quick.type("Name", "claims.dat")
  quick.click("Save file")
  slow.type("Minutes to run", "55")
  expect verdict(slow) == outdated
}

test "a job's form doesn't bring back a file that another tab has deleted" {
  (slow, quick) = (open_tab("/jobs"), open_tab("/files"))
  quick.click("Add a file")
  quick.type("Name", "audit.log")
  quick.click("Save file")
  slow.click("Claims intake")
  enter_file(slow, "Writes", "audit.log")
  quick.click("Delete audit.log")
  expect verdict(slow) == outdated and slow.is_disabled("Save job")

  slow.click(css(".field:has(#writes) .chip:has(small) .chip-remove"))
  slow.type("Minutes to run", "55")
  slow.click("Save job")
  expect slow.is_visible("19:30–20:25") and quick.count(css("tbody tr")) == 12
}

test "a duplicate doesn't bring back the old name of a file that another tab has renamed" {
  (slow, quick) = (open_tab("/jobs"), open_tab("/files"))
  choose(slow, "FX rates load", "Duplicate…")
  slow.type("Name", "FX rates v2")
  quick.click("fx_rates.csv")
  quick.type("Name", "fx_close.csv")
  quick.click("Save file")
  expect verdict(slow) == outdated and slow.is_disabled("Save job")

  slow.click("Cancel")
  choose(slow, "FX rates load", "Duplicate…")
  slow.type("Name", "FX rates v2")
  slow.click("Save job")
  expect quick.texts(css("tbody tr:nth-child(7) td"))[..2]
    == ["fx_close.csv Closing exchange rates, from group treasury", "FX rates load and FX rates v2"]
  expect quick.count(css("tbody tr")) == 12
}

test "a file's form can't be saved over another tab's edit" {
  (slow, quick) = both("/files", "fx_rates.csv")
  quick.type("What it holds", "Rates at noon")
  quick.click("Save file")
  slow.click("Save file")
  expect quick.is_visible("Rates at noon") and slow.texts(css(".alert")) == [outdated]
}

test "a calendar's form can't be saved over another tab's edit" {
  (slow, quick) = both("/calendars", "Edit calendar")
  quick.click("Sat")
  quick.click("Save calendar")
  slow.type("Name", "London")
  expect verdict(slow) == outdated
}

test "a job isn't deleted under a name that it no longer has" {
  (slow, quick) = (open_tab("/jobs"), open_tab("/jobs"))
  choose(slow, "Solvency report", "Delete…")
  quick.click("Solvency report")
  quick.type("Name", "Board report")
  quick.click("Save job")
  expect verdict(slow) == outdated
}

test "an open form can still be saved after another tab's retirement, or its edit of another job" {
  (slow, quick) = (open_tab("/jobs"), open_tab("/jobs"))
  slow.click("Claims intake")
  retire(quick, "Claims intake")
  quick.click("Solvency report")
  quick.type("Name", "Board report")
  quick.click("Save job")

  slow.type("Minutes to run", "55")
  slow.click("Save job")
  for text in ["19:30–20:25", "Retired from Mon 1 Mar 2027", "Board report"] {
    expect quick.is_visible(text)
  }
}
