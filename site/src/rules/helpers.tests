// Short ways for tests to write dates, times and small catalogs, and to preview a change.
import time
import ./calendar { Calendar, Holiday, monday_to_friday }
import ./catalog { Catalog, Change, DataFile }
import ./exception { Exception, Extra, Move, Skip, Slot }
import ./impact { Impact }
import ./job { AgeLimit, AgeUnit, CalendarId, FileId, Input, Job, JobId, Need }
import ./night { Night, Span }
import ./phrase
import ./reach { Focus }
import ./regions
import ./schedule { Shift }
import ./warning { Warning }

pub const london = CalendarId(1)
pub const munich = CalendarId(2)
pub const claims = FileId(3)
pub const ledger = FileId(4)

// The id that `catalog_of` gives the job at this place in its list.
pub fn job_id(index: Int) -> JobId { JobId(5 + index) }

pub fn job_index(id: JobId) -> Int { Int(id) - Int(job_id(0)) }

// Most tests list Intake first, and Posting second.
pub const intake_id = job_id(0)
pub const posting_id = job_id(1)

pub fn day(text: Str) -> time.Date { time.Date.parse(text) else panic("that isn't a date") }

pub fn on(text: Str) -> Night { night.of(day(text)) }

pub fn clock_time(text: Str) -> time.TimeOfDay {
  time.TimeOfDay.parse(text) else panic("that isn't a time")
}

pub fn day_off(text: Str) -> Holiday { Holiday { name: "Day off", rule: :once(day(text)) } }

// A job on London's calendar that takes half an hour, and has no files yet.
pub fn job_at(name: Str, due: Str, starts: Str, shift: Shift = :next) -> Job {
  Job {
    name,
    calendar: london,
    schedule: phrase.read(due) else panic("that isn't a schedule"),
    shift,
    starts: clock_time(starts),
    minutes: 30,
  }
}

pub fn writing(file: FileId, take entry: Job) -> Job {
  entry.writes.add(file)
  entry
}

pub fn reading(
  file: FileId,
  take entry: Job,
  need: Need = :latest,
  max_age: AgeLimit = 0,
  unit: AgeUnit = :nights,
) -> Job {
  entry.reads[file] = Input { need, max_age, unit }
  entry
}

pub fn skip(due: Str) -> Exception { :skip(Skip { due: day(due), reason: "Agreed" }) }

pub fn move(due: Str, to: Str, at: Str? = none) -> Exception {
  :move(Move { due: day(due), night: day(to), starts: at.map(clock_time), reason: "Agreed" })
}

pub fn extra(date: Str, at: Str? = none) -> Exception {
  :extra(Extra { night: day(date), starts: at.map(clock_time), reason: "Agreed" })
}

pub fn excepting(exceptions: [Exception], take entry: Job) -> Job {
  for it in exceptions { entry.exceptions.save(it) }
  entry
}

// The two calendars have no holidays yet.
pub fn catalog_of(jobs: [Job]) -> Catalog {
  var made = Catalog()
  for name in ["London", "Munich"] {
    made.apply(:add_calendar(Calendar { name, week: monday_to_friday }))
  }

  for name in ["claims.dat", "ledger.dat"] { made.apply(:save_file(none, DataFile { name })) }
  for entry in jobs { made.apply(:save_job(none, entry)) }
  made
}

// The same, with the holidays of England and Bavaria.
pub fn regional_catalog_of(jobs: [Job]) -> Catalog {
  var made = catalog_of(jobs)
  for (id, region) in [(london, regions.england()), (munich, regions.bavaria())] {
    for holiday in region.holidays { made.apply(:add_holiday(id, holiday)) }
  }

  made
}

// Posting reads what Intake writes that night, but has another calendar.
pub fn two_regions() -> Catalog {
  catalog_of([
    writing(claims, job_at("Intake", "every working day", "22:00")),
    reading(claims, Job { ..job_at("Posting", "every working day", "01:00"), calendar: munich }),
  ])
}

// The preview of a change that's made in January of this year.
pub fn preview_in(year: Int, catalog: Catalog, change: Change) -> Impact {
  months = Span.year_from(day("{year}-01-01").year_month())
  impact.preview(catalog, [change], catalog, Focus { coming: months, shown: months })
}

pub fn nights(warnings: [Warning]) -> List<Text> { warnings.map(it => "{night.date(it.night)}") }

pub fn bad_inputs(warnings: [Warning]) -> List<Warning> {
  warnings.filter(it => it.kind() is :missing | :stale)
}

// The job, the night and the slot of a run whose input is bad.
pub fn run_of(it: Warning) -> (JobId, Night, Slot) { (it.job, it.night, it.runs()[0].slot()) }
