// Previews of a change to a writer whose file's other writers all retire. It's 2090, so that the
// rest of the century is quick to forecast. There are few choices, so that jobs often cover for
// each other, and a reader is harmed on the odd night before it's harmed for good.
import time
import ./catalog { Change }
import ./helpers {
  catalog_of, claims, day, excepting, extra, intake_id, job_at, ledger, london, munich, on, reading,
  regional_catalog_of, writing,
}
import ./impact { Impact }
import ./job { AgeLimit, AgeUnit, Job, Need }
import ./night { PlannedDate }
import ./forecast { Forecast }
import ./reach { Focus }
import ./warning { Warning }

table Due      | words: Str {
  working_days | "every working day"
  nightly      | "every night"
  not_august   | "every working day in Sep-Jul"
  twice_a_week | "every Tuesday and Friday"
  monthly      | "third working day"
  yearly       | "15th of August"
}

type Routine { due: Due, is_in_munich: Bool, is_late: Bool }

fn Routine.job(self, name: Str) -> Job {
  Job {
    ..job_at(name, @due.words, if @is_late { "01:00" } else { "20:00" }),
    calendar: if @is_in_munich { munich } else { london },
  }
}

table Limit   | max_age: AgeLimit | unit: AgeUnit {
  same_night  | 0                 | :nights
  weekend     | 3                 | :nights
  working_day | 1                 | :working_days
  month       | 35                | :nights
}

type Appetite { need: Need, limit: Limit }

fn Appetite.give(self, entry: Job) -> Job {
  reading(claims, entry, need: @need, max_age: @limit.max_age, unit: @limit.unit)
}

type Year = Int where 2091 <= it <= 2097
type Month { year: Year, month: time.Month }

fn Month.start(self) -> PlannedDate { time.Date { year: @year, month: @month, day: 1 } }

// The job that's changed may read the file too.
type Intake { routine: Routine, begins: Month?, appetite: Appetite?, writes_another_file: Bool }

fn Intake.job(self) -> Job {
  entry = Job {
    ..writing(if @writes_another_file { ledger } else { claims }, @routine.job("Intake")),
    first_night: @begins?.start(),
  }

  @appetite?.give(entry) else entry
}

type Rivals = List<(Routine, Month)> where 1 <= it.size <= 3

type Office { intake: Intake, retires: Month?, rivals: Rivals, readers: [(Routine, Appetite); 3] }

fn Office.catalog(self) -> Catalog {
  var jobs: List<Job> = [Job { ..@intake.job(), retired_from: @retires?.start() }]
  for (routine, appetite) in @readers {
    jobs.push(appetite.give(routine.job("Reader {jobs.size}")))
  }

  for (routine, retires) in @rivals {
    writer = writing(claims, routine.job("Rival {jobs.size}"))
    jobs.push(Job { ..writer, retired_from: retires.start() })
  }

  regional_catalog_of(jobs)
}

type Alteration = delete | retire(Month) | retime(Routine) | rewrite(Intake)

fn Alteration.change(self, intake: Intake) -> Change {
  match self {
    :delete => :delete_job(intake_id)
    :retire(month) => :retire_job(intake_id, month.start())
    :retime(routine) => :save_job(intake_id, Intake { ..intake, routine }.job())
    :rewrite(other) => :save_job(intake_id, other.job())
  }
}

fn in_2090(catalog: Catalog, change: Change) -> Impact {
  year = Span.year_from(day("2090-01-01").year_month())
  impact.preview(catalog, [change], catalog, Focus { coming: year, shown: year })
}

fn bad_inputs(warnings: [Warning]) -> List<Warning> {
  warnings.filter(it => it.kind() is :missing | :stale)
}

fn run_of(it: Warning) -> (JobId, Night, Slot) { (it.job, it.night, it.runs()[0].slot()) }

test "whatever else a preview lists, it has each reader's first harm once the other writers retire" (
  office: Office,
  alteration: Alteration,
) {
  set_time_limit(120s)
  catalog = office.catalog()
  effect = in_2090(catalog, alteration.change(office.intake))
  listed = bad_inputs(effect.introduced)

  rest = Span { first: on("2090-01-01"), last: on("2099-12-31") }
  was = Map.of(bad_inputs(Forecast(catalog, rest).warnings), it => (run_of(it), it.kind()))
  caused =
    bad_inputs(Forecast(effect.after, rest).warnings).filter(it => was.get(run_of(it)) != it.kind())
  expect listed == caused.filter(it => effect.checked.any(span => span.has(it.night)))

  if not [catalog, effect.after].any(it => it.jobs.get(intake_id)?.writes.has(claims) else false) {
    return
  }

  for id, _ in catalog.jobs {
    own = caused.filter(
      it => it.job == id and office.rivals.all(((_, end)) => it.night >= night.of(end.start()))
    )

    // The first may be a run whose file was stale and is now missing, or the reverse. That mustn't
    // hide the first run that had a good file until now.
    if own.first() is some(it) { expect listed.has(it) }
    if own.first_where(it => not was.has(run_of(it))) is some(it) { expect listed.has(it) }
  }
}

test "the search finds the stale and missing files that a forecast does" (
  office: Office,
  from: Month,
) {
  catalog = office.catalog()
  year = Span.year_from(from.start().year_month())
  warnings = bad_inputs(Forecast(catalog, year).warnings)
  search = Expander(catalog)
  for id, _ in catalog.jobs {
    lacks = search.lacks(id, search.history(claims, year), year)
    expect Set.of(lacks.map(it => ((id, it.night, it.slot), it.kind)))
      == Set.of(warnings.filter(it => it.job == id).map(it => (run_of(it), it.kind())))
  }
}

fn nightly(name: Str, starts: Str) -> Job { job_at(name, "every night", starts, shift: :stay) }

fn rival() -> Job {
  Job { ..writing(claims, nightly("Rival", "21:00")), retired_from: day("2094-06-01") }
}

fn new_problems(effect: Impact) -> List<Text> {
  effect.introduced.map(it => "{it.kind().label} {night.date(it.night)}")
}

test "a file that's always stale is previewed as going missing, once nothing writes it" {
  catalog = catalog_of([
    writing(claims, nightly("Intake", "21:00")),
    reading(claims, nightly("Posting", "20:00"), need: :each_delivery),
    rival(),
  ])

  problems = new_problems(in_2090(catalog, :delete_job(intake_id)))
  expect problems == ["Missing 2094-06-02"]
}

test "a stale file that goes missing doesn't hide the first run that loses a good one" {
  intake = writing(claims, job_at("Intake", "15th of August", "21:00", shift: :stay))
  yearly = writing(claims, job_at("Yearly", "15th of January", "21:00", shift: :stay))
  catalog = catalog_of([
    excepting([extra("2094-07-01")], intake),
    reading(claims, job_at("Posting", "15th", "22:00", shift: :stay), need: :each_delivery),
    Job { ..rival(), retired_from: day("2092-06-01") },
    Job { ..yearly, retired_from: day("2094-06-01") },
  ])

  expect new_problems(in_2090(catalog, :delete_job(intake_id)))
    == ["Missing 2092-08-15", "Missing 2094-07-15", "Missing 2094-08-15"]
}

test "a writer that gains runs is previewed when they first find its own file stale" {
  intake = reading(claims, writing(claims, nightly("Intake", "22:00")))
  (was, change) = each(
    (Job { ..intake, first_night: day("2097-01-01") }, Change.save_job(intake_id, intake)),
    (
      Job { ..intake, retired_from: day("2091-01-01") },
      Change.retire_job(intake_id, day("2097-01-01")),
    ),
    (writing(ledger, nightly("Intake", "22:00")), Change.save_job(intake_id, intake)),
  )

  expect new_problems(in_2090(catalog_of([was, rival()]), change)).has("Stale 2094-06-01")
}

// Counting each run's age in working days, back to 2028, would take minutes.
test "the rest of the century is quick to search, though nothing will write the file either way" {
  var jobs = [("Intake", "2028-10-01"), ("Rival", "2028-07-01"), ("Successor", "2029-01-01")].map(
    ((name, end)) => Job {
      ..writing(claims, job_at(name, "every working day", "20:00")),
      retired_from: day(end),
    }
  )

  jobs[2].calendar = munich
  for number in 1..=10 {
    reader = job_at("Reader {number}", "every working day", "01:00")
    jobs.push(reading(claims, reader, unit: :working_days))
  }

  catalog = regional_catalog_of(jobs)
  year = Span.year_from(day("2027-01-01").year_month())
  effect =
    impact.preview(catalog, [:delete_job(intake_id)], catalog, Focus { coming: year, shown: year })
  expect new_problems(effect) == List.filled(10, "Stale 2028-08-15")
}
