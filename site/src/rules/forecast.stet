// Expands the whole catalog over a span of nights, and collects the warnings.
import time
import ./catalog { Catalog }
import ./collisions
import ./history { History }
import ./job { CalendarId, FileId, Job, JobId }
import ./night { Night, Span }
import ./reader { Reader }
import ./runs { Run }
import ./warning { Warning }
import ./workdays { Workdays }

// A job with no first night is taken to have been running since the start of this year.
const dawn = night.Span.year_from(time.YearMonth { year: night.first_year - 1, month: 1 }).first

pub type Forecast {
  pub readonly span: Span,
  pub readonly warnings: List<Warning>,
  days: Map<CalendarId, Workdays>,
  // These reach a little outside the span.
  runs: Map<JobId, List<Run>>,
}
  claim every later in 0..@warnings.size {
    every earlier in 0..later { @warnings[earlier].night <= @warnings[later].night }
  }

pub fn Forecast.new(catalog: Catalog, span: Span) -> Forecast {
  var forecast = Forecast { span, warnings: [], days: Map(), runs: Map() }
  for id, source in catalog.calendars { forecast.days[id] = Workdays(source) }
  for id, entry in catalog.jobs {
    forecast.runs[id] = runs_around(id, entry, forecast.days[entry.calendar], span)
  }

  found = catalog.files.keys().flat_map(file => forecast.check_file(catalog, file))
  forecast.warnings = found.sorted_by(it => (it.night, Int(it.kind())))
  forecast
}

// What the files hold as a span begins depends on earlier runs, so this looks back until it finds
// one that's sure to have finished by then. It also takes in the night after the span, since a run
// that starts on the last morning may still be going.
fn runs_around(id: JobId, entry: Job, days: Workdays, span: Span) -> List<Run> {
  earliest = entry.first_night.map(night.of) else dawn
  var look_back = 35
  loop {
    first = max(span.first - look_back, earliest)
    found = runs.expand(id, entry, days, Span { first, last: span.last + 1 })
    if first == earliest or found.any(run => run.night < span.first - 1) { return found }
    look_back *= 4
  }
}

fn Forecast.check_file(self, catalog: Catalog, file: FileId) -> List<Warning> {
  var writes = List<Run>()
  for id, entry in catalog.jobs {
    if entry.writes.has(file) { writes.extend(@runs[id]) }
  }

  history = History(file, writes)
  var found = collisions.find(history.writes, history, @span)
  for id, entry in catalog.jobs {
    input = entry.reads.get(file) else continue
    reader = Reader(id, entry, input, @days[entry.calendar], @runs[id])
    found += reader.bad_inputs(history, @span) + reader.lost_deliveries(history, @span)

    // A job that writes nothing has its collisions reported under its first input.
    if entry.writes.is_empty() and entry.reads.keys().first() == file {
      found += collisions.find(@runs[id], history, @span)
    }
  }

  found
}

pub fn Forecast.workdays(self, id: CalendarId) -> read Workdays { @days[id] }

pub fn Forecast.runs_of(self, id: JobId) -> List<Run> {
  @runs[id].filter(run => @span.has(run.night))
}

// Every job's runs in the span, in the order that they start.
pub fn Forecast.all_runs(self) -> List<Run> {
  @runs.keys().flat_map(id => @runs_of(id)).sorted_by(run => run.start)
}

pub fn Forecast.warnings_on(self, date: Night) -> [Warning] {
  claim every it in result { it.night == date }
  claim every it in @warnings { it.night != date or result.has(it) }

  first = @warnings.partition_point(it => it.night < date)
  end = @warnings.partition_point(it => it.night <= date)
  @warnings[first..end]
}
