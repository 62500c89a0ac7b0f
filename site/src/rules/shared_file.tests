// Generated catalogs in which Intake shares claims.dat with rivals that all retire, and changes to
// Intake. There are two kinds: a SharedFile has any schedules and limits, and an Office has few.
import time
import ./catalog { Catalog, Change }
import ./helpers {
  claims, clock_time, intake_id, job_at, ledger, london, munich, on, regional_catalog_of, writing,
}
import ./job { AgeLimit, AgeUnit, Input, Job, Need }
import ./night { Night, PlannedDate }
import ./phrase
import ./schedule { Schedule, Shift }

pub data Timing { schedule: Schedule, shift: Shift, hour: time.Hour, is_in_munich: Bool }

fn Timing.given_to(self, entry: Job) -> Job {
  Job {
    ..entry,
    schedule: @schedule,
    shift: @shift,
    starts: clock_time("{@hour.zero_pad(2)}:00"),
    calendar: if @is_in_munich { munich } else { london },
  }
}

fn Timing.job(self, name: Str) -> Job { @given_to(job_at(name, "every night", "20:00")) }

// Each kind of catalog draws its timings and its dates in its own way.
pub trait DrawnTiming { timing(self) -> Timing }
pub trait DrawnDate { date(self) -> PlannedDate }

// Each has the date that it retires from.
type Rivals<T, D> = List<(T, D)> where 1 <= it.size <= 3

pub fn last_retirement<T, D: DrawnDate>(rivals: [(T, D)]) -> Night {
  rivals.map(rival => night.of(rival.1.date())).max() else panic("there's always a rival")
}

fn catalog_with<T: DrawnTiming, D: DrawnDate>(
  intake: Job,
  readers: [(Timing, Input)],
  rivals: [(T, D)],
) -> Catalog {
  var jobs: List<Job> = [intake]
  for (timing, input) in readers {
    var reader = timing.job("Reader {jobs.size}")
    reader.reads[claims] = input
    jobs.push(reader)
  }

  for (drawn, retires) in rivals {
    writer = writing(claims, drawn.timing().job("Rival {jobs.size}"))
    jobs.push(Job { ..writer, retired_from: retires.date() })
  }

  regional_catalog_of(jobs)
}

pub type Stop<D: DrawnDate> = retire(D) | delete | put_off(D) | write_another_file

pub fn Stop.change(self, catalog: Catalog) -> Change {
  intake = catalog.job(intake_id)
  match self {
    :retire(from) => :retire_job(intake_id, from.date())
    :delete => :delete_job(intake_id)
    :put_off(until) => :save_job(intake_id, Job { ..intake, first_night: until.date() })
    :write_another_file => :save_job(intake_id, Job { ..intake, writes: Set.of([ledger]) })
  }
}

pub type Alteration<T: DrawnTiming, D: DrawnDate> = stop(Stop<D>) | retime(T)

pub fn Alteration.change(self, catalog: Catalog) -> Change {
  match self {
    :stop(way) => way.change(catalog)
    :retime(drawn) => :save_job(intake_id, drawn.timing().given_to(catalog.job(intake_id)))
  }
}

// Any schedules and limits, from 2027

pub Timing is DrawnTiming {
  fn timing(self) -> Timing { self }
}

// Dates up to six years after 2027 begins.
pub type DaysAhead = Int where 0 <= it <= 2200

pub fn ahead(days: DaysAhead) -> PlannedDate { night.date(on("2027-01-01") + days) }

pub data Soon { days: DaysAhead }

pub Soon is DrawnDate {
  fn date(self) -> PlannedDate { ahead(@days) }
}

// With no `timing`, Intake writes every night.
pub data SharedFile { timing: Timing?, rivals: Rivals<Timing, Soon>, readers: [(Timing, Input); 2] }

pub fn SharedFile.catalog(self) -> Catalog {
  intake = @timing?.job("Intake") else job_at("Intake", "every night", "13:00", shift: :stay)
  catalog_with(writing(claims, intake), @readers, @rivals)
}

// Few choices, from 2090

table Due      | words: Str {
  working_days | "every working day"
  nightly      | "every night"
  not_august   | "every working day in Sep-Jul"
  twice_a_week | "every Tuesday and Friday"
  monthly      | "third working day"
  yearly       | "15th of August"
}

pub data Routine { due: Due, is_in_munich: Bool, is_late: Bool }

pub Routine is DrawnTiming {
  fn timing(self) -> Timing {
    Timing {
      schedule: phrase.read(@due.words) else panic("that isn't a schedule"),
      shift: :next,
      hour: if @is_late { 1 } else { 20 },
      is_in_munich: @is_in_munich,
    }
  }
}

table Limit   | max_age: AgeLimit | unit: AgeUnit {
  same_night  | 0                 | :nights
  weekend     | 3                 | :nights
  working_day | 1                 | :working_days
  month       | 35                | :nights
}

type Appetite { need: Need, limit: Limit }

fn Appetite.input(self) -> Input {
  Input { need: @need, max_age: @limit.max_age, unit: @limit.unit }
}

type Year = Int where 2091 <= it <= 2097
pub data Month { year: Year, month: time.Month }

pub Month is DrawnDate {
  fn date(self) -> PlannedDate { time.Date { year: @year, month: @month, day: 1 } }
}

// The job that's changed may read the file too.
pub type Intake { routine: Routine, begins: Month?, appetite: Appetite?, writes_another_file: Bool }

pub fn Intake.job(self) -> Job {
  var entry =
    writing(if @writes_another_file { ledger } else { claims }, @routine.timing().job("Intake"))
  entry.first_night = @begins?.date()
  if @appetite is some(it) { entry.reads[claims] = it.input() }
  entry
}

// With so few choices, jobs often cover for each other, and a reader is harmed on the odd night
// before it's harmed for good. From 2090, the rest of the century is quick to forecast.
pub data Office {
  intake: Intake,
  retires: Month?,
  rivals: Rivals<Routine, Month>,
  readers: [(Routine, Appetite); 3],
}

pub fn Office.catalog(self) -> Catalog {
  readers = @readers.map(((routine, appetite)) => (routine.timing(), appetite.input()))
  catalog_with(Job { ..@intake.job(), retired_from: @retires?.date() }, readers, @rivals)
}
