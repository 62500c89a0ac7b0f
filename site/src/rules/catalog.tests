import ./helpers {
  catalog_of, claims, clock_time, day, day_off, excepting, extra, intake_id, job_at, ledger, london,
  move, munich, reading, skip, writing,
}

fn intake() -> Job {
  writing(claims, job_at("Intake", "every working day", "20:00"))
}

test "a file or a calendar can be deleted only once no job uses it" {
  var catalog = catalog_of([intake()])
  expect catalog.apply(:delete_file(claims)) fails :in_use
  expect catalog.apply(:delete_calendar(london)) fails :in_use

  catalog.apply(:delete_file(ledger))
  catalog.apply(:delete_calendar(munich))
  expect catalog.files.keys() == [claims] and catalog.calendars.keys() == [london]

  catalog.apply(:delete_job(intake_id))
  catalog.apply(:delete_file(claims))
  expect catalog.files.is_empty()
}

test "names are unique whatever their case, but a thing can keep its own" {
  var catalog = catalog_of([intake()])
  expect catalog.apply(:save_job(none, Job { ..intake(), name: "INTAKE" })) fails :name_taken
  expect catalog.apply(:save_file(ledger, DataFile { name: "Claims.dat" })) fails :name_taken
  expect catalog.apply(:edit_calendar(munich, "london", [:monday])) fails :name_taken

  catalog.apply(:save_job(intake_id, Job { ..intake(), name: "INTAKE" }))
  expect catalog.jobs.values().map(entry => entry.name) == ["INTAKE"]
}

test "a job needs a file, and can't refer to what's been deleted" {
  var catalog = catalog_of([])
  expect catalog.apply(:save_job(none, job_at("Idle", "15th", "20:00"))) fails :no_files
  expect catalog.apply(:save_job(intake_id, intake())) fails :gone
  catalog.apply(:delete_file(claims))
  expect catalog.apply(:save_job(none, intake())) fails :gone
}

test "editing keeps a job's retirement and a calendar's holidays" {
  var catalog = catalog_of([intake()])
  catalog.apply(:retire_job(intake_id, day("2027-06-01")))
  catalog.apply(:save_job(intake_id, intake()))
  expect catalog.job(intake_id).retired_from == day("2027-06-01")

  catalog.apply(:add_holiday(london, day_off("2027-06-01")))
  expect catalog.apply(:add_holiday(london, day_off("2027-06-01"))) fails :holiday_exists
  catalog.apply(:edit_calendar(london, "Leeds", [:monday]))
  expect catalog.calendar(london).holidays == [day_off("2027-06-01")]
}

test "a catalog reads back from JSON, unless it refers to something that's missing" {
  catalog = catalog_of([intake()])
  text = json.encode(catalog)
  expect json.decode<Catalog>(text) == catalog
  for (good, bad) in [
    (`"writes":[3]`, `"writes":[9]`),
    (`"writes":[3]`, `"writes":[]`),
    (`"reads":[]`, `"reads":[[9,{"need":"latest","max_age":0,"unit":"nights"}]]`),
    (`"calendar":1`, `"calendar":9`),
    (`"next_id":6`, `"next_id":5`),
  ] {
    expect json.try_decode<Catalog>(text.replace(good, bad)) is none
  }
}

test "several changes are made together or not at all" {
  var catalog = catalog_of([intake()])
  expect catalog.apply_all([:delete_file(ledger), :delete_file(claims)], catalog) fails :in_use
  expect catalog == catalog_of([intake()])
}

// This was written before names were a claim of the catalog.
const saved_earlier = `{"calendars":[[1,{"name":"London","week":["monday","tuesday","wednesday","thursday","friday"],"holidays":[]}],[2,{"name":"Munich","week":["monday","tuesday","wednesday","thursday","friday"],"holidays":[]}]],"files":[[3,{"name":"claims.dat","note":""}],[4,{"name":"ledger.dat","note":""}]],"jobs":[[5,{"name":"Intake","calendar":1,"schedule":{"pattern":"every_working_day","months":[]},"shift":"next","starts":"20:00:00","minutes":30,"reads":[],"writes":[3]}],[6,{"name":"Posting","calendar":1,"schedule":{"pattern":"every_working_day","months":[]},"shift":"next","starts":"20:00:00","minutes":30,"reads":[],"writes":[3]}]],"next_id":7}`

fn with_no_exceptions(saved: Str) -> Text {
  saved.replace(`"writes":[3]`, `"writes":[3],"exceptions":[]`)
}

test "an older catalog is read, and is written as it was but for its jobs' exceptions" {
  catalog = catalog_of([intake(), Job { ..intake(), name: "Posting" }])
  expect json.decode<Catalog>(saved_earlier) == catalog
  expect json.encode(catalog) == with_no_exceptions(saved_earlier)
}

test "a saved catalog whose names repeat is still read, with the later ones numbered" {
  for (name, repeat) in [
    ("Munich", "LONDON"), ("ledger.dat", "Claims.dat"), ("Posting", "Intake"),
  ] {
    expect json.encode(json.decode<Catalog>(saved_earlier.replace(name, repeat)))
      == with_no_exceptions(saved_earlier.replace(name, "{repeat} (2)"))
  }
}

test "each kind of exception is written out in words, and read back" {
  exceptions = [
    skip("2027-06-07"),
    move("2027-06-08", "2027-07-09", at: "11:00"),
    extra("2027-06-07"),
  ]
  catalog = catalog_of([excepting(exceptions, intake())])
  expect json.decode<Catalog>(json.encode(catalog)) == catalog
  expect json.encode(catalog.job(intake_id).exceptions)
    == `[{"kind":"skip","due":"2027-06-07","reason":"Agreed"},{"kind":"move","due":"2027-06-08","night":"2027-07-09","starts":"11:00:00","reason":"Agreed"},{"kind":"extra","night":"2027-06-07","reason":"Agreed"}]`
}

fn Catalog.intake_exceptions(self) -> List<Exception> {
  @job(intake_id).exceptions.by_slot.values()
}

test "a skip or a move replaces another for its due date, and an extra run one for its night" {
  var catalog = catalog_of([intake()])
  kept = [move("2027-06-07", "2027-06-08"), extra("2027-06-07", at: "13:00")]
  for it in [skip("2027-06-07"), extra("2027-06-07"), kept[0], kept[1]] {
    catalog.apply(:save_exception(intake_id, it))
  }

  catalog.apply(:save_job(intake_id, intake()))
  expect catalog.intake_exceptions() == kept

  for it in kept { catalog.apply(:remove_exception(intake_id, it.slot())) }
  expect catalog == catalog_of([intake()])
  expect catalog.apply(:remove_exception(intake_id, kept[0].slot())) fails :gone
}

test "an exception that would have lapsed already is refused" {
  weekly = writing(claims, job_at("Intake", "every Friday and Saturday", "20:00", shift: :skip))
  var catalog =
    catalog_of([Job { ..weekly, first_night: day("2027-06-02"), retired_from: day("2027-06-18") }])
  for (it, refusal) in [
    (skip("2027-06-07"), Refusal.not_due),
    (move("2027-06-07", "2027-06-08"), Refusal.not_due),
    (skip("2027-06-05"), Refusal.already_skipped),
    (skip("2027-06-18"), Refusal.out_of_service),
    (move("2027-06-11", "2027-06-18"), Refusal.out_of_service),
    (extra("2027-06-01"), Refusal.out_of_service),
  ] {
    catalog.apply(:save_exception(intake_id, it)) catch given { expect given == refusal }
    expect catalog.intake_exceptions() == []
  }

  // A run that wouldn't take place is still due, so it can be moved.
  for due in ["2027-06-05", "2027-06-18"] {
    catalog.apply(:save_exception(intake_id, move(due, "2027-06-17")))
  }
}

test "an exception that another tab has saved stops only the changes that would undo it" {
  seen = catalog_of([excepting([skip("2027-06-07")], intake())])
  unseen = each(move("2027-06-07", "2027-06-08"), extra("2027-06-07"))
  catalog = seen.after([:save_exception(intake_id, unseen)], seen)
  for change in [
    Change.save_exception(intake_id, unseen),
    Change.remove_exception(intake_id, unseen.slot()),
    Change.delete_job(intake_id),
  ] {
    expect catalog.after([change], seen) fails :outdated
  }

  for change in [
    Change.save_job(intake_id, intake()),
    Change.retire_job(intake_id, day("2027-06-01")),
    Change.save_exception(intake_id, skip("2027-06-08")),
  ] {
    expect catalog.after([change], seen).intake_exceptions().has(unseen)
  }
}

test "a form is outdated by another tab's change to any one of its job's fields" {
  opened = reading(ledger, intake())
  theirs = each(
    Job { ..opened, name: "INTAKE" },
    Job { ..opened, calendar: munich },
    Job { ..opened, schedule: job_at("Intake", "15th", "20:00").schedule },
    Job { ..opened, schedule: job_at("Intake", "every working day in May", "20:00").schedule },
    Job { ..opened, shift: :skip },
    Job { ..opened, starts: clock_time("20:01") },
    Job { ..opened, minutes: 31 },
    Job { ..opened, first_night: day("2027-01-01") },
    intake(),
    reading(ledger, opened, need: :each_delivery),
    reading(ledger, opened, max_age: 1),
    reading(ledger, opened, unit: :working_days),
    writing(ledger, opened),
  )

  for (before, after) in [(opened, theirs), (theirs, opened)] {
    seen = catalog_of([before])
    catalog = seen.after([:save_job(intake_id, after)], seen)
    expect catalog.after([:save_job(intake_id, before)], seen) fails :outdated
  }
}

test "a form or a deletion is outdated by a new order of its job's outputs, but a retirement isn't" {
  (before, after) =
    (writing(ledger, intake()), Job { ..intake(), writes: Set.of([ledger, claims]) })
  seen = catalog_of([before])
  catalog = seen.after([:save_job(intake_id, after)], seen)
  expect catalog.after([:save_job(intake_id, before)], seen) fails :outdated
  expect catalog.after([:delete_job(intake_id)], seen) fails :outdated
  expect catalog.after([:retire_job(intake_id, day("2027-06-01"))], seen) succeeds
}
