// Compares the forecast with a slow model that plays out every run, and shares none of its logic.
import time
import ./calendar { Holiday }
import ./forecast { Forecast }
import ./helpers { catalog_of, claims, day, ledger, london, munich }
import ./job { AgeUnit, FileId, Input, Job, JobId, Need }
import ./night { Span }
import ./schedule { Pattern, Schedule, Shift }

// Jobs begin in February, and the two months that are compared begin on day 59 of the year.
const new_year = day("2027-01-01").day_number()
const first_compared = new_year + 59
const last_compared = new_year + 119

type DayOfYear = Int where 31 <= it <= 125
type HalfHours = Int where 1 <= it <= 24
type SmallAge = Int where 0 <= it <= 4

type Wish { need: Need, max_age: SmallAge, unit: AgeUnit }

// Jobs start and end on the half hour, so that many of them tie.
type Sketch {
  is_in_munich: Bool,
  pattern: Pattern,
  shift: Shift,
  hour: time.Hour,
  length: HalfHours,
  writes_claims: Bool,
  reads_claims: Wish?,
  reads_ledger: Wish?,
  retired: DayOfYear?,
}

type DayOff { is_in_munich: Bool, day: DayOfYear }

type Play { job: Int, due: Int, night: Int, start: Int, end: Int }

fn date_of(number: Int) -> time.Date { time.Date.from_day_number(number) }

fn Sketch.writes(self, file: FileId) -> Bool { @writes_claims == (file == claims) }

fn Sketch.wish(self, file: FileId) -> Wish? {
  if file == claims { @reads_claims } else { @reads_ledger }
}

fn Sketch.is_serving(self, date: Int) -> Bool {
  new_year + 31 <= date < new_year + (@retired else 999)
}

fn Sketch.works(self, date: Int, days_off: [DayOff]) -> Bool {
  date_of(date).weekday() <= 5
    and not days_off.any(off => off.is_in_munich == @is_in_munich and new_year + off.day == date)
}

fn Sketch.is_due(self, date: Int, days_off: [DayOff]) -> Bool {
  today = date_of(date)
  month = today.year_month().first_day().through(today.year_month().last_day())
  worked = month.filter(other => @works(other.day_number(), days_off))
  alike = month.filter(other => other.weekday() == today.weekday())
  match @pattern {
    :every_working_day => worked.has(today)
    :weekdays(week) => week.any(weekday => Int(weekday) + 1 == today.weekday())
    :working_day(number) => worked.get(number - 1) == today
    :working_day_from_end(number) => worked.reversed().get(number - 1) == today
    :weekday_of_month(ordinal, weekday) => Int(weekday) + 1 == today.weekday()
      and alike[if ordinal == :last { alike.size - 1 } else { Int(ordinal) }] == today
    :day_of_month(number) => today.day == min(number, month.size)
  }
}

fn plays_of(index: Int, sketch: Sketch, days_off: [DayOff]) -> List<Play> {
  var plays = List<Play>()
  for due in new_year..new_year + 160 {
    if not sketch.is_due(due, days_off) { continue }
    if sketch.shift == :skip and not sketch.works(due, days_off) { continue }
    var date = due
    while sketch.shift != :stay and not sketch.works(date, days_off) {
      date += if sketch.shift == :next { 1 } else { -1 }
    }

    start = (date * 24 + sketch.hour + if sketch.hour < 12 { 24 } else { 0 }) * 60
    if sketch.is_serving(date) {
      plays.push(Play { job: index, due, night: date, start, end: start + sketch.length * 30 })
    }
  }

  plays
}

fn line(date: Int, kind: Str, file: FileId, job: Int, write: Play?) -> Text {
  "{date_of(date)} {kind} {Int(file)} job {job} after {write.map(it => "{it.job}/{it.due}") else "none"}"
}

// Follows one file through time, as one job sees it.
fn follow(
  file: FileId,
  index: Int,
  sketches: [Sketch],
  plays: [Play],
  days_off: [DayOff],
) -> List<(Int, Text)> {
  reader = sketches[index]
  wish = reader.wish(file) else return []
  writes =
    plays.filter(play => sketches[play.job].writes(file)).map(play => (play.end, false, play))
  reads = plays.filter(play => play.job == index).map(play => (play.start, true, play))

  var held: Play? = none, is_taken = false, found = List<(Int, Text)>()
  for (_, is_read, play) in (writes + reads).sorted_by(event => (event.0, event.1)) {
    var kind = ""
    if held is some(write) {
      nights = Span { first: write.night + 1, last: play.night }.nights()
      age = nights.count(date => wish.unit == :nights or reader.works(date, days_off))
      is_owed = reader.is_serving(write.night) and reader.is_serving(play.night)
      if is_read and age > wish.max_age { kind = "stale" }
      if is_read and wish.need == :each_delivery and is_taken { kind = "missing" }
      if not is_read and wish.need == :each_delivery and not is_taken and is_owed {
        kind = "overwritten"
      }
    } else if is_read {
      kind = "missing"
    }

    if kind != "" {
      found.push((play.night, line(play.night, kind, file, index, held)))
    }

    is_taken = is_read
    if not is_read { held = play }
  }

  found
}

fn modeled(sketches: [Sketch], days_off: [DayOff]) -> List<Text> {
  var plays = List<Play>(), found = List<(Int, Text)>()
  for index, sketch in sketches { plays += plays_of(index, sketch, days_off) }
  for file in [claims, ledger] {
    for index in 0..sketches.size { found += follow(file, index, sketches, plays, days_off) }
    for date in first_compared..=last_compared {
      writers = plays.filter(play => play.night == date and sketches[play.job].writes(file))
      if writers.size > 1 and writers.any(play => play.due != date) {
        found.push((date, "{date_of(date)} collision {Int(file)} of {writers.size}"))
      }
    }
  }

  found.filter(it => first_compared <= it.0 <= last_compared).map(it => it.1).sorted()
}

fn job_from(index: Int, sketch: Sketch) -> Job {
  var reads = Map<FileId, Input>()
  for file in [claims, ledger] {
    if sketch.wish(file) is some(wish) {
      reads[file] = Input { need: wish.need, max_age: wish.max_age, unit: wish.unit }
    }
  }

  Job {
    name: "Job {index}",
    calendar: if sketch.is_in_munich { munich } else { london },
    schedule: Schedule { pattern: sketch.pattern },
    shift: sketch.shift,
    starts: time.TimeOfDay { hour: sketch.hour, minute: 0, second: 0, ms: 0 },
    minutes: sketch.length * 30,
    reads,
    writes: Set.of([claims, ledger].filter(file => sketch.writes(file))),
    first_night: day("2027-02-01"),
    retired_from: sketch.retired.map(number => date_of(new_year + number)),
  }
}

fn forecasted(sketches: [Sketch], days_off: [DayOff]) -> List<Text> {
  var catalog = catalog_of(List.filled_by(sketches.size, index => job_from(index, sketches[index])))
  for off in days_off {
    holiday = Holiday { name: "Off", rule: :once(date_of(new_year + off.day)) }
    catalog.apply(
      :add_holiday(if off.is_in_munich { munich } else { london }, holiday)
    ) catch :holiday_exists {}
  }

  index_of = Map.of(catalog.jobs.keys(), id => (id, Int(id) - 5))
  Forecast(catalog, Span { first: first_compared, last: last_compared }).warnings
    .map(it => {
      write = it.last_write.map(run => Play {
        job: index_of[run.job],
        due: run.due,
        night: run.night,
        start: run.start,
        end: run.end,
      })

      match it.trouble {
        :collision(runs) => "{date_of(it.night)} collision {Int(it.file)} of {runs.size}"
        else => line(it.night, it.kind().name, it.file, index_of[it.job], write)
      }
    })
    .sorted()
}

type DaysOff = List<DayOff> where it.size <= 12

test "the forecast agrees with a model that plays out every run" (
  sketches: [Sketch; 4],
  days_off: DaysOff,
) {
  set_time_limit(120s)
  expect forecasted(sketches, days_off) == modeled(sketches, days_off)
}
