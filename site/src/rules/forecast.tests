import ./helpers {
  catalog_of, claims, clock_time, day, day_off, job_at, ledger, london, munich, on, reading,
  writing,
}
import ./warning { Kind }

fn intake(due: Str = "every working day", starts: Str = "22:00") -> Job {
  writing(claims, job_at("Intake", due, starts))
}

fn posting(due: Str = "every working day", starts: Str = "01:00") -> Job {
  job_at("Posting", due, starts)
}

fn short(date: Night) -> Text { "{night.date(date)}".replace("2027-", "") }

// A line for each warning in June 2027, which begins on a Tuesday: its date, its kind, and the
// night of the file's last write.
fn june(catalog: Catalog) -> List<Text> {
  Forecast(catalog, Span { first: on("2027-06-01"), last: on("2027-06-30") }).warnings.map(it => {
    "{short(it.night)} {it.kind().name} {it.last_write.map(run => short(run.night)) else "never"}"
  })
}

test "a run after midnight gets the file from the same night" {
  expect june(catalog_of([intake(), reading(claims, posting(), need: :each_delivery)])) == []
}

test "a file that's written after midnight is too late for that evening's run" {
  reader = reading(claims, posting(due: "first Wednesday", starts: "23:00"))
  expect june(catalog_of([intake(starts: "00:30"), reader])) == ["06-02 stale 06-01"]
}

test "a file appears in the minute that its run ends, and no sooner" {
  expect june(catalog_of([intake(), reading(claims, posting(due: "2nd", starts: "22:30"))])) == []
  expect june(catalog_of([intake(), reading(claims, posting(due: "2nd", starts: "22:29"))]))
    == ["06-02 stale 06-01"]
}

test "Friday's file is three nights old on Monday, but only one working day" {
  (writer, reader) = (intake(due: "every Friday"), posting(due: "first Monday"))
  expect june(catalog_of([writer, reading(claims, reader, max_age: 3)])) == []
  expect june(catalog_of([writer, reading(claims, reader, max_age: 2)])) == ["06-07 stale 06-04"]
  expect june(catalog_of([writer, reading(claims, reader, max_age: 1, unit: :working_days)])) == []
  expect june(catalog_of([writer, reading(claims, reader, unit: :working_days)]))
    == ["06-07 stale 06-04"]
}

test "a holiday in one region leaves a delivery missing, and in the other gets one overwritten" {
  reader = reading(claims, Job { ..posting(), calendar: munich }, need: :each_delivery, max_age: 9)
  var catalog = catalog_of([intake(), reader])
  catalog.apply(:add_holiday(london, day_off("2027-06-09")))
  catalog.apply(:add_holiday(munich, day_off("2027-06-18")))
  expect june(catalog) == ["06-09 missing 06-08", "06-21 overwritten 06-18"]
}

test "a file that nothing writes is missing" {
  expect june(catalog_of([reading(claims, posting(due: "15th"), max_age: 366)]))
    == ["06-15 missing never"]
}

test "the last writer is found however long ago it ran" {
  retired = Job { ..intake(), retired_from: day("2019-03-04") }
  expect june(catalog_of([retired, reading(claims, posting(due: "15th"))]))
    == ["06-15 stale 2019-03-01"]
}

test "a run that's shifted onto the job's next run collides with it" {
  var catalog = catalog_of([intake(due: "every Monday and Tuesday")])
  catalog.apply(:add_holiday(london, day_off("2027-06-14")))
  expect june(catalog) == ["06-15 collision 06-08"]
}

test "a job that only reads can collide too, and is reported once" {
  reader = reading(ledger, reading(claims, posting(due: "every Saturday and Sunday")), max_age: 9)
  var catalog =
    catalog_of([writing(ledger, intake()), Job { ..reader, retired_from: day("2027-06-08") }])
  expect june(catalog) == ["06-07 collision 06-07"]
}

test "two jobs collide if a shift has them write one file on one night" {
  monthly = job_at("Monthly", "5th", "19:00")
  weekly = intake(due: "every Monday")
  expect june(catalog_of([weekly, writing(claims, monthly)])) == ["06-07 collision 05-31"]
  expect june(catalog_of([weekly, writing(ledger, monthly)])) == []
}

test "a job that's retired, or hasn't begun, isn't owed any deliveries" {
  reader = reading(claims, posting(), need: :each_delivery)
  brief = Job { ..reader, first_night: day("2027-06-10"), retired_from: day("2027-06-20") }
  expect june(catalog_of([intake(), brief])) == []
}

test "an empty catalog has no warnings" { expect june(Catalog()) == [] }

// It runs from 11:00 on the morning after its night, until 13:00.
fn late_intake(due: Str) -> Job {
  Job { ..intake(due: due, starts: "11:00"), minutes: 120, shift: :stay }
}

test "a delivery that's read just after the span's last night isn't lost" {
  reader = Job { ..posting(due: "every night", starts: "12:30"), shift: :stay }
  expect june(catalog_of([
    late_intake("every night"),
    reading(claims, reader, need: :each_delivery, max_age: 2),
  ])) == []
}

test "a run that's still going as the span begins doesn't hide the one before it" {
  reader = reading(claims, posting(due: "1st", starts: "12:30"))
  expect june(catalog_of([late_intake("31st of May"), reader])) == ["06-01 stale 2026-05-31"]
}

test "a night has the next warning until the last run that's warned of has started" {
  (early, late) = (intake(due: "every Monday"), intake(due: "every Monday", starts: "11:59"))
  reader = reading(claims, posting(due: "every Monday", starts: "11:59"))
  monthly = reading(claims, posting(due: "20th"), need: :each_delivery, max_age: 9)
  shifted = writing(claims, job_at("Weekend", "every Saturday", "19:00"))
  monday = on("2027-06-07")

  cases: List<(Kind, List<Job>, Text)> = [
    (:missing, [reader], "11:59"),
    (:stale, [intake(due: "every Friday"), reader], "11:59"),
    (:overwritten, [late, monthly], "11:59"),
    (:collision, [shifted, late], "11:59"),
    (:collision, [shifted, early], "06:00"),
  ]
  for (kind, jobs, moves_on) in cases {
    outlook = Forecast(catalog_of(jobs), Span { first: monday - 7, last: monday + 7 })
    minute = night.minute_of(monday, clock_time(moves_on))
    expect outlook.warnings_on(monday).map(it => it.kind()) == [kind]
    expect outlook.next_warning(minute - 1) == monday and outlook.next_warning(minute) == monday + 7
  }
}

test "1,000 nightly jobs that share a log, and are shifted off every weekend, are checked in time" {
  catalog = catalog_of(
    List.filled_by(1000, n => writing(ledger, job_at("Job {n}", "every night", "22:00")))
  )
  year = Span { first: on("2027-01-01"), last: on("2027-12-31") }
  expect Forecast(catalog, year).warnings.map(it => it.runs().size) == List.filled(52, 3000)
}
