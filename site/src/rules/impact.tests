// What a preview calls new, cleared, lapsed or revived. How far it looks is in reach.tests.
import ./exception { Exception }
import ./helpers {
  catalog_of, claims, clock_time, day, day_off, extra, intake_id, job_at, london, move, munich,
  nights, on, posting_id, preview_in, skip, two_regions, writing,
}
import ./job { Job }

test "a holiday shows the problems that it adds, and not those that were there" {
  var catalog = two_regions()
  catalog.apply(:add_holiday(london, day_off("2027-06-08")))
  impact = preview_in(2027, catalog, :add_holiday(london, day_off("2027-06-09")))
  expect nights(impact.introduced) == ["2027-06-09"] and impact.resolved == []

  mended = preview_in(2027, catalog, :add_holiday(munich, day_off("2027-06-08")))
  expect mended.introduced == [] and nights(mended.resolved) == ["2027-06-08"]
}

test "a problem whose details change isn't new" {
  var catalog = two_regions()
  catalog.apply(:add_holiday(london, day_off("2027-06-08")))
  later = Job { ..catalog.job(posting_id), starts: clock_time("02:00") }
  impact = preview_in(2027, catalog, :save_job(posting_id, later))
  expect impact.introduced == [] and impact.resolved == []
}

test "a collision that gains a run is a new problem" {
  catalog =
    catalog_of([writing(claims, job_at("Intake", "every Saturday, Monday and Tuesday", "22:00"))])
  impact = preview_in(2027, catalog, :add_holiday(london, day_off("2027-06-07")))
  expect nights(impact.introduced) == ["2027-06-08"] and nights(impact.resolved) == ["2027-06-07"]

  shifting_back = catalog_of([
    writing(
      claims,
      job_at("Intake", "every Friday, Saturday and Monday", "22:00", shift: :previous),
    ),
  ])
  worse = preview_in(2027, shifting_back, :add_holiday(london, day_off("2027-06-07")))
  expect worse.introduced.map(it => (it.night, it.runs().size)) == [(on("2027-06-04"), 3)]
}

fn three_collide() -> Catalog {
  catalog_of(
    ["5th", "6th", "7th"].map(due => writing(claims, job_at(due, "{due} of June", "20:00")))
  )
}

test "retiring one of three colliding jobs causes no problem, and clears none" {
  impact = preview_in(2027, three_collide(), :retire_job(intake_id, day("2027-01-01")))
  expect nights(Forecast(impact.after, impact.checked[0]).warnings) == ["2027-06-07"]
  expect impact.introduced == [] and impact.resolved == []
}

test "a collision that gets worse isn't cleared" {
  fourth = writing(claims, job_at("Intake", "first Monday of June", "21:00"))
  impact = preview_in(2027, three_collide(), :save_job(none, fourth))
  expect nights(impact.introduced) == ["2027-06-07"] and impact.resolved == []
}

test "a stale file isn't cleared by going missing" {
  var catalog = two_regions()
  catalog.apply(:add_holiday(london, day_off("2027-06-08")))
  impact = preview_in(2027, catalog, :delete_job(intake_id))
  expect nights(impact.introduced).has("2027-06-08") and impact.resolved == []
}

test "a collision isn't new if its runs only end in another order" {
  catalog = catalog_of([
    writing(claims, job_at("Intake", "5th of June", "20:00")),
    writing(claims, job_at("Posting", "6th of June", "21:00")),
  ])

  later = Job { ..catalog.job(intake_id), starts: clock_time("22:00") }
  impact = preview_in(2027, catalog, :save_job(intake_id, later))
  expect nights(Forecast(catalog, impact.checked[0]).warnings) == ["2027-06-07"]
  expect impact.introduced == [] and impact.resolved == []
}

test "an extra run's problem is new, though the night's own run has the same one" {
  var catalog = two_regions()
  catalog.apply(:add_holiday(london, day_off("2027-06-08")))
  impact = preview_in(2027, catalog, :save_exception(posting_id, extra("2027-06-08")))
  expect nights(impact.introduced) == ["2027-06-08", "2027-06-08"]
  expect impact.introduced.map(it => it.kind()) == [:stale, :collision]
}

test "a preview names the exceptions that lapse or are revived, beyond the nights that it checks" {
  (skipped, moved, added) =
    (skip("2041-06-03"), move("2041-06-04", "2041-06-08"), extra("2041-06-09"))
  var catalog = two_regions()
  for it in [skipped, moved, added] { catalog.apply(:save_exception(intake_id, it)) }

  intake = catalog.job(intake_id)
  cases: List<(Change, List<Exception>)> = [
    (Change.edit_calendar(london, "London", [:tuesday]), [skipped]),
    (Change.add_holiday(london, day_off("2041-06-04")), [moved]),
    (Change.add_holiday(munich, day_off("2041-06-04")), []),
    (
      Change.save_job(intake_id, writing(claims, job_at("Intake", "15th", "22:00"))),
      [skipped, moved],
    ),
    (Change.save_job(intake_id, Job { ..intake, first_night: day("2041-06-08") }), [skipped]),
    (Change.retire_job(intake_id, day("2041-06-08")), [moved, added]),
    (Change.retire_job(intake_id, day("2027-06-01")), [skipped, moved, added]),
    (Change.delete_job(intake_id), []),
  ]

  for (change, lapsing) in cases {
    impact = preview_in(2027, catalog, change)
    expect impact.lapsed.map(it => it.exception) == lapsing and impact.revived == []
  }

  // The skip has two causes to lapse, and only one of them goes.
  catalog.apply(:retire_job(intake_id, day("2027-06-01")))
  catalog.apply(:add_holiday(london, day_off("2041-06-03")))
  back = preview_in(2027, catalog, :reinstate_job(intake_id))
  expect back.revived.map(it => it.exception) == [moved, added] and back.lapsed == []
}
