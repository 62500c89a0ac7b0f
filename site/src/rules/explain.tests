import ./forecast { Forecast }
import ./helpers { catalog_of, claims, day, excepting, extra, job_at, move, on, reading, writing }
import ./night { Span }

fn told(jobs: [Job], date: Str) -> List<(Text, Text)> {
  catalog = catalog_of(jobs)
  Forecast(catalog, Span { first: on(date), last: on(date) }).warnings
    .map(it => (trouble(catalog, it), last_write(catalog, it)))
}

fn intake(due: Str) -> Job { writing(claims, job_at("Intake", due, "23:45")) }

test "a missing file is told apart from one that's used up" {
  reader = reading(
    claims,
    job_at("Posting", "every night", "02:00", shift: :stay),
    need: :each_delivery,
    max_age: 5,
  )
  expect told([reader], "2027-06-05")
    == [("Posting starts at 02:00, and the file isn't there.", "No run has written it")]
  expect told([intake("every Friday"), reader], "2027-06-05") == [
    (
      "Posting starts at 02:00, and has already had the last delivery.",
      "Intake, night of Fri 4 Jun 2027, 00:15",
    ),
  ]
}

test "a stale file's age is given beside its limit" {
  reader =
    reading(claims, job_at("Posting", "every Tuesday", "02:00"), max_age: 1, unit: :working_days)
  expect told([intake("every Friday"), reader], "2027-06-08")[0].0
    == "Posting starts at 02:00, when the file is 2 working days old. It has to be at most 1 working day old."
}

test "an overwritten delivery names the run that's lost and the one that replaces it" {
  reader = reading(claims, job_at("Posting", "15th", "02:00"), need: :each_delivery)
  expect told([intake("every Friday"), reader], "2027-06-11") == [
    (
      "Intake replaces it at 00:15, before Posting has read it.",
      "Intake, night of Fri 4 Jun 2027, 00:15",
    ),
  ]
}

test "an overwritten delivery gives its reader's retirement, if that has come by then" {
  reader = reading(claims, job_at("Posting", "15th", "02:00"), need: :each_delivery)
  (plain, late) =
    (intake("every Friday"), writing(claims, job_at("Intake", "every Friday", "11:45")))
  for (writer, from, ending) in [
    (plain, "2027-06-05", " Posting is retired from Sat 5 Jun 2027."),
    (plain, "2027-06-11", " Posting is retired from Fri 11 Jun 2027."),
    (plain, "2027-06-12", ""),
    // This run ends after noon, when the next night has begun.
    (late, "2027-06-12", " Posting is retired from Sat 12 Jun 2027."),
  ] {
    sentence = told([writer, Job { ..reader, retired_from: day(from) }], "2027-06-11")[0].0
    expect sentence.ends_with("before Posting has read it.{ending}")
  }
}

test "a collision says when each run was due" {
  expect told([intake("every Monday and Saturday")], "2027-06-07")[0].0
    == "Intake has 2 runs on this night, which were due on Sat 5 Jun and Mon 7 Jun."
  expect told(
    [intake("every Monday"), writing(claims, job_at("Monthly", "5th", "19:00"))],
    "2027-06-07",
  )[0].0 == "Monthly (due Sat 5 Jun) and Intake (due Mon 7 Jun) write it on the same night."
}

test "a warning says that a run is extra, and gives a moved one's due date" {
  reader = reading(claims, job_at("Posting", "every Tuesday", "02:00"))
  for (it, writer) in [
    (extra("2027-06-06"), "Intake (extra run)"),
    (move("2027-06-04", "2027-06-06"), "Intake (moved run, due Fri 4 Jun)"),
  ] {
    expect told([excepting([it], intake("every Friday")), reader], "2027-06-08")[0].1
      == "{writer}, night of Sun 6 Jun 2027, 00:15"
  }
}

test "an extra run collides, and so does a moved one that isn't on its due date" {
  (weekly, monthly) = (intake("every Monday"), writing(claims, job_at("Monthly", "7th", "19:00")))
  for (exceptions, date, sentence) in [
    ([move("2027-06-07", "2027-06-07", at: "20:00")], "2027-06-07", ""),
    (
      [move("2027-06-07", "2027-06-14")],
      "2027-06-14",
      "Monthly (moved run, due Mon 7 Jun) and Intake (due Mon 14 Jun) write it on the same night.",
    ),
    (
      [extra("2027-06-14")],
      "2027-06-14",
      "Monthly (extra run) and Intake (due Mon 14 Jun) write it on the same night.",
    ),
  ] {
    expect told([weekly, excepting(exceptions, monthly)], date).map(it => it.0).join("") == sentence
  }

  expect told([excepting([extra("2027-06-07")], weekly)], "2027-06-07")[0].0
    == "Intake has 2 runs on this night: an extra run, and the one due on Mon 7 Jun."
}
