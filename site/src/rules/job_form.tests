import ./helpers { catalog_of, claims, job_at, on, writing }
import ./night { Span }
import ./regions
import ./runs
import ./sample
import ./schedule { Schedule }
import ./workdays { Workdays }

test "a form that's saved untouched changes nothing" {
  for id, entry in sample.insurer().jobs {
    var catalog = sample.insurer()
    catalog.apply_all(JobForm.of(entry, catalog).changes(id, catalog), catalog)
    expect catalog == sample.insurer()
  }
}

test "a new file is added once, and a known one is found whatever its case" {
  var catalog = sample.insurer()
  var form = JobForm {
    ..JobForm.blank(catalog),
    name: " Audit ",
    due: "15th",
    writes: ["audit.log"],
  }

  form.choose_inputs(["Audit.log", "FX_RATES.csv"])
  catalog.apply_all(form.changes(none, catalog), catalog)

  added = catalog.jobs.values()[13]
  expect added.name == "Audit" and catalog.files.size == 13
  expect (added.reads.keys() + added.writes.keys()).map(id => catalog.file(id).name)
    == ["Audit.log", "fx_rates.csv", "Audit.log"]
}

test "choosing other inputs keeps the limits of those that stay" {
  var form = JobForm {
    reads: [InputForm { file: "a", max_age: 5 }, InputForm { file: "b", max_age: 7 }],
  }

  form.choose_inputs(["b", "c"])
  expect form.reads == [InputForm { file: "b", max_age: 7 }, InputForm { file: "c" }]
}

test "any job keeps its runs when its form is saved untouched" (
  schedule: Schedule,
  shift: Shift,
  starts: time.TimeOfDay,
  minutes: RunMinutes,
  first_night: PlannedDate?,
  retired_from: PlannedDate?,
) {
  plain = writing(claims, job_at("Intake", "daily", "20:00"))
  entry = Job { ..plain, schedule, shift, starts, minutes, first_night, retired_from }
  var catalog = catalog_of([entry])
  id = catalog.jobs.keys()[0]
  catalog.apply_all(JobForm.of(entry, catalog).changes(id, catalog), catalog)

  days = Workdays(regions.england())
  year = Span { first: on("2027-03-01"), last: on("2028-02-29") }
  expect runs.expand(id, catalog.job(id), days, year) == runs.expand(id, entry, days, year)
}
