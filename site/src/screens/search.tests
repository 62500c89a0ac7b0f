// A search never hides a row that shows the words searched for. A row has to have all of a search's
// words, so if its whole text finds it, then so does any part of that.
import test_tabs { css, open_blank_tab }
import ../rules/catalog { Catalog, DataFile }
import ../rules/helpers {
  catalog_of, claims, day, excepting, extra, job_at, ledger, move, reading, skip, writing,
}
import ../rules/job { Job }
import ./steps { search, store_catalog }

with test_tabs

// Its rows show each thing that a cell can. Intake has over a thousand warnings, so that its count
// has a comma.
fn varied() -> Catalog {
  exceptions = [
    skip("2027-03-03"),
    skip("2027-03-06"),
    move("2027-03-02", "2027-03-27"),
    extra("2027-03-02", at: "01:15"),
  ]

  posting = reading(claims, job_at("Posting", "weekdays", "23:45"), need: :each_delivery)
  var made = catalog_of([
    writing(claims, job_at("Intake", "every night", "19:30", shift: :stay)),
    Job {
      ..excepting(exceptions, writing(ledger, posting)),
      first_night: day("2027-02-01"),
      retired_from: day("2027-05-01"),
    },
  ])

  for name in ["Prämien.csv", "rates, final.csv", "3.dat"] {
    made.apply(:save_file(none, DataFile { name, note: "Nobody writes this" }))
  }

  intake = made.jobs.keys()[0]
  for file in made.files.keys()[2..] {
    made.apply(:save_job(intake, reading(file, made.job(intake))))
  }

  made.apply(:save_file(none, DataFile { name: "spare.dat" }))
  made
}

test "in every list, and in any language, each row is found by all that it shows" {
  set_time_limit(120s)
  address = each("/", "/jobs", "/files", "/exceptions", "/nights/2027-03-02")
  tab = open_blank_tab()
  tab.set_language(each("en", "fr"))
  tab.visit(address)

  // The sample already has every kind of warning.
  if address != "/" { store_catalog(tab, varied()) }

  rows = tab.texts(css("tbody tr"))
  expect not rows.is_empty() and search(tab, "nowhere").is_empty()
  for row in rows { expect search(tab, row).has(row) }
}
