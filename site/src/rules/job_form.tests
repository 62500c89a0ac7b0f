import ./sample

test "a form that's saved untouched changes nothing" {
  for id, entry in sample.insurer().jobs {
    var catalog = sample.insurer()
    catalog.apply_all(JobForm.of(entry, catalog).changes(id, catalog))
    expect catalog == sample.insurer()
  }
}

test "a new file is added once, and a known one is found whatever its case" {
  var catalog = sample.insurer()
  var form = JobForm {
    ..JobForm.blank(catalog),
    name: " Audit ",
    due: "15th",
    writes: ["audit.log"],
  }

  form.choose_inputs(["Audit.log", "FX_RATES.csv"])
  catalog.apply_all(form.changes(none, catalog))

  added = catalog.jobs.values()[13]
  expect added.name == "Audit" and catalog.files.size == 13
  expect (added.reads.keys() + added.writes.keys()).map(id => catalog.file(id).name)
    == ["Audit.log", "fx_rates.csv", "Audit.log"]
}

test "choosing other inputs keeps the limits of those that stay" {
  var form = JobForm {
    reads: [InputForm { file: "a", max_age: 5 }, InputForm { file: "b", max_age: 7 }],
  }

  form.choose_inputs(["b", "c"])
  expect form.reads == [InputForm { file: "b", max_age: 7 }, InputForm { file: "c" }]
}
