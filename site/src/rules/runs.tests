import ./calendar { Calendar, Holiday, monday_to_friday }
import ./helpers { clock_time, day, excepting, extra, move, on, skip }
import ./job { CalendarId }
import ./schedule { Pattern, Schedule, Shift }
import ./words

// In 2027, Good Friday is 26 March, Easter Monday is 29 March, and May Day is Monday 3 May.
fn england() -> Workdays {
  Workdays(Calendar {
    name: "England",
    week: monday_to_friday,
    holidays: [
      Holiday { name: "Good Friday", rule: :from_easter(-2) },
      Holiday { name: "Easter Monday", rule: :from_easter(1) },
      Holiday { name: "May Day", rule: :weekday_of_month(:first, :monday, 5) },
    ],
  })
}

fn job_due(pattern: Pattern, shift: Shift = :next) -> Job {
  Job {
    name: "Test",
    calendar: CalendarId(1),
    schedule: Schedule { pattern },
    shift,
    starts: clock_time("01:30"),
    minutes: 45,
  }
}

fn runs_of(source: Job, first: Str, last: Str) -> List<Run> {
  expand(JobId(1), source, england(), Span { first: on(first), last: on(last) })
}

fn dates(source: Job, first: Str = "2027-02-01", last: Str = "2027-05-31") -> Text {
  runs_of(source, first, last).map(run => "{night.date(run.night)}".replace("2027-", "")).join(" ")
}

test "working days are counted past weekends and holidays, from either end" {
  expect dates(job_due(:working_day(3))) == "02-03 03-03 04-05 05-06"
  expect dates(job_due(:working_day_from_end(1))) == "02-26 03-31 04-30 05-31"
  expect dates(job_due(:working_day_from_end(3))) == "02-24 03-25 04-28 05-27"
}

test "a month with too few working days has no run" {
  expect dates(job_due(:working_day(22))) == "04-30"
  expect dates(job_due(:working_day_from_end(22))) == "04-01"
}

test "the last Friday of March is Good Friday, and each shift treats it differently" {
  last_friday = Pattern.weekday_of_month(:last, :friday)
  expect dates(job_due(last_friday, shift: :next)) == "02-26 03-30 04-30 05-28"
  expect dates(job_due(last_friday, shift: :previous)) == "02-26 03-25 04-30 05-28"
  expect dates(job_due(last_friday, shift: :skip)) == "02-26 04-30 05-28"
  expect dates(job_due(last_friday, shift: :stay)) == "02-26 03-26 04-30 05-28"
}

test "a short month uses its last day" {
  expect dates(job_due(:day_of_month(30), shift: :stay)) == "02-28 03-30 04-30 05-30"
}

test "a run is shifted into a span from outside it" {
  expect dates(job_due(:day_of_month(1), shift: :previous), last: "2027-04-30")
    == "02-01 03-01 04-01 04-30"
  expect dates(job_due(:day_of_month(31)), first: "2027-03-01") == "03-01 03-31 04-30 05-31"
}

test "two runs that are shifted onto one night are both kept" {
  runs = runs_of(job_due(:weekdays([:monday, :friday])), "2027-03-26", "2027-03-31")
  expect runs.map(run => (run.due, run.night)) == [
    (on("2027-03-26"), on("2027-03-30")),
    (on("2027-03-29"), on("2027-03-30")),
  ]
}

test "Friday's run after midnight is on Saturday morning, and still Friday's" {
  [run] = runs_of(job_due(:every_working_day), "2027-04-30", "2027-05-03") else panic("one run")
  expect run.night == on("2027-04-30")
  expect (run.start, run.end) == (on("2027-05-01") * 1440 + 90, on("2027-05-01") * 1440 + 135)
}

test "a job runs only in its months, from its first night, and until it's retired" {
  monthly = job_due(:working_day(3))
  expect dates(Job { ..monthly, schedule: Schedule { ..monthly.schedule, months: [3, 5] } })
    == "03-03 05-06"
  expect dates(Job { ..monthly, first_night: day("2027-03-03"), retired_from: day("2027-05-06") })
    == "03-03 04-05"
}

test "a skip or a move goes by a run's due date, and not the night that it's shifted to" {
  last_friday = job_due(:weekday_of_month(:last, :friday))
  expect dates(excepting([skip("2027-03-26")], last_friday)) == "02-26 04-30 05-28"
  expect dates(excepting([skip("2027-03-30")], last_friday)) == "02-26 03-30 04-30 05-28"
  expect dates(excepting([move("2027-03-30", "2027-04-01")], last_friday))
    == "02-26 03-30 04-30 05-28"
}

test "a moved or an extra run stays on a day off, whatever its job's shift" {
  last_friday = job_due(:weekday_of_month(:last, :friday), shift: each(Shift.all))
  expect dates(excepting([move("2027-03-26", "2027-03-29"), extra("2027-05-02")], last_friday))
    == "02-26 03-29 04-30 05-02 05-28"
}

test "a run is moved into a span from 31 days outside it, past its job's other runs" {
  moves = [move("2027-01-31", "2027-03-03"), move("2027-03-31", "2027-02-28")]
  monthly = excepting(moves, job_due(:day_of_month(31), shift: :stay))
  for (date, due) in [("2027-03-03", "01-31"), ("2027-02-28", "03-31")] {
    expect runs_of(monthly, date, date).last()?.due == on("2027-{due}")
  }

  expect dates(monthly, first: "2027-01-01") == "02-28 02-28 03-03 04-30 05-31"
}

test "a night's runs are in the order that they start, and follow their job's time by default" {
  exceptions = [
    extra("2027-06-08"),
    move("2027-06-07", "2027-06-08", at: "11:59"),
    move("2027-06-09", "2027-06-08", at: "12:00"),
    move("2027-06-10", "2027-06-08"),
  ]

  runs = runs_of(excepting(exceptions, job_due(:every_working_day)), "2027-06-08", "2027-06-08")
  expect runs.map(run => "{run.origin.name} {words.day(run.due)} {words.clock(run.start)}") == [
    "moved Wed 9 Jun 12:00",
    "scheduled Tue 8 Jun 01:30",
    "moved Thu 10 Jun 01:30",
    "extra Tue 8 Jun 01:30",
    "moved Mon 7 Jun 11:59",
  ]
}

test "a run that's moved out of service is on neither night" {
  retired = Job { ..job_due(:day_of_month(15)), retired_from: day("2027-04-20") }
  expect dates(excepting([move("2027-04-15", "2027-04-20"), extra("2027-04-20")], retired))
    == "02-15 03-15"
}
