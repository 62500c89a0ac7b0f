// What a job does on each night of a span, for the run chart.
import ./catalog { Catalog }
import ./diversion { Diversion, by_exception }
import ./exception { Exception, Slot }
import ./forecast { Forecast }
import ./job { FileId, Job, JobId }
import ./lapse
import ./night { Night, Span }
import ./runs { Run }
import ./summary
import ./warning { Kind, Warning }
import ./words
import ./workdays { Workdays }

pub data Cell {
  key night: Night,
  is_working: Bool,
  holiday: Text?,
  runs: List<Run>,
  diversion: Diversion?,
  kinds: List<Kind>,
}

// `marked` are the warnings to show, on the row of the job that each affects.
pub fn row(catalog: Catalog, outlook: Forecast, id: JobId, marked: [Warning]) -> List<Cell> {
  entry = catalog.job(id)
  days = outlook.workdays(entry.calendar)
  due_dates = entry.schedule.due_dates(days, outlook.span)
  own_runs = outlook.runs_of(id)
  own_warnings = marked.filter(it => it.job == id)

  outlook.span.nights().map(date => {
    diversion: Diversion? = match entry.shift.apply(days, date) {
      _ if not due_dates.has(date) => none
      _ if entry.exceptions.get(Slot { date }) is some(it) and is_charted(it, entry, days) =>
        by_exception(it, entry, date)
      some(to) if to != date and entry.is_in_service(to) => :shifted(to)
      none if entry.is_in_service(date) => :skipped
      else => none
    }

    Cell {
      night: date,
      is_working: days.is_working(date),
      holiday: days.holiday(date).map(name => "{name}"),
      runs: own_runs.filter(run => run.night == date),
      diversion,
      kinds: summary.kinds(own_warnings.filter(it => it.night == date)),
    }
  })
}

// A lapsed skip changes nothing, but a move that's out of service still takes its run away.
fn is_charted(it: Exception, entry: Job, days: Workdays) -> Bool {
  it is :move(_) or lapse.of(it, entry, days) is none
}

pub fn Cell.describe(self) -> Text {
  var notes = @runs.map(describe_run)
  match @diversion {
    some(way) => notes.push(way.describe())
    none => if @runs.is_empty() { notes.push("no run") }
  }

  if @holiday is some(name) { notes.push(name) }
  "{words.day(@night)}: {(notes + @kinds.map(kind => "{kind.label}")).join(", ")}"
}

fn describe_run(run: Run) -> Text {
  runs_at = "runs at {words.clock(run.start)}"
  match run.origin {
    :extra => "extra run at {words.clock(run.start)}"
    :moved => "{runs_at} by exception for {words.day(run.due)}"
    :scheduled if run.is_shifted() => "{runs_at} for {words.day(run.due)}"
    :scheduled => runs_at
  }
}

// The jobs in the order that they start during a night.
pub fn by_start(catalog: Catalog) -> List<JobId> {
  catalog.jobs.keys().sorted_by(id => night.minute_of(0, catalog.job(id).starts))
}

// The file's writers, and then the job that a warning about it affects.
pub fn involved(catalog: Catalog, file: FileId, affected: JobId) -> List<JobId> {
  by_start(catalog).filter(id => id != affected and catalog.job(id).writes.has(file)) + [affected]
}

// How many rows a night's charts may have between them, beyond one writer and one reader each.
const most_extra_rows = 300

// Each writer of a file adds a row to all of its charts, and may add a warning with a chart too.
pub fn are_too_many(catalog: Catalog, warnings: [Warning]) -> Bool {
  var writers = Map<FileId, Int>()
  for _, entry in catalog.jobs {
    for file in entry.writes { writers.get_or_insert(file, 0) += 1 }
  }

  warnings.sum(it => (writers.get(it.file) else 1) - 1) > most_extra_rows
}
