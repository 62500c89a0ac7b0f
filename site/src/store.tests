import test_tabs { BrowserTab, open_tab, role, wait }
import ./rules/helpers { catalog_of, claims, job_at, ledger, reading, writing }
import ./screens/steps { move_first_file_last, retire, store_catalog }

with test_tabs

// Retyping changes the form, but not the job.
type Save = untouched | retyped | minutes | rotate_reads | rotate_writes | retire
type Saves = List<Save> where it.size <= 4

fn make(tab: BrowserTab, save: Save) {
  if save == :retire { return retire(tab, "Intake") }

  tab.click("Intake")
  match save {
    :retyped => tab.type("Name", "Intake ")
    :minutes => tab.type("Minutes to run", "45")
    :rotate_reads => move_first_file_last(tab, "Reads")
    :rotate_writes => move_first_file_last(tab, "Writes")
    else => {}
  }

  tab.click("Save job")
}

fn kept(tab: BrowserTab) -> Text { tab.stored(:local, "catalog") else "" }

test "each save that alters what's kept is one step for Undo and Redo, and no other is" (
  saves: Saves,
) {
  set_time_limit(60s)
  intake = reading(ledger, reading(claims, job_at("Intake", "15th of June", "20:00")))
  tab = open_tab("/jobs")
  store_catalog(tab, catalog_of([writing(ledger, writing(claims, intake))]))

  var versions: List<Text> = [kept(tab)]
  for save in saves {
    make(tab, save)
    if kept(tab) != versions.last() { versions.push(kept(tab)) }

    // Otherwise the toasts pile up over the next form.
    wait(10s)
  }

  for version in reverse versions[..versions.size - 1] {
    expect not tab.is_disabled("Undo")
    tab.click("Undo")
    expect kept(tab) == version
  }

  expect tab.is_disabled("Undo")
  for version in versions[1..] {
    tab.click("Redo")
    expect kept(tab) == version
  }
}

test "only the last 100 changes can be undone" {
  set_time_limit(5m)
  tab = open_tab("/calendars")
  for number in 1..=101 {
    tab.click("Edit calendar")
    tab.type("Name", "Region {number}")
    tab.click("Save calendar")

    // Otherwise the toasts pile up over the next form.
    wait(10s)
  }

  for _ in 0..99 { tab.click("Undo") }
  expect tab.texts(role(:tab))[0] == "Region 2"
  tab.click("Undo")
  expect tab.texts(role(:tab))[0] == "Region 1" and tab.is_disabled("Undo")
}
