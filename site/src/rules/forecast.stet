// Expands the whole catalog over a span of nights, and collects the warnings.
import ./catalog { Catalog }
import ./collisions
import ./job { CalendarId, FileId, Job, JobId }
import ./night { Night, Span }
import ./reader { Reader }
import ./runs { Run }
import ./timetable { Timetable }
import ./warning { Warning }
import ./workdays { Workdays }

pub type Forecast { pub readonly span: Span, pub readonly warnings: List<Warning>, plan: Timetable }
  claim every later in 0..@warnings.size {
    every earlier in 0..later { @warnings[earlier].night <= @warnings[later].night }
  }

pub fn Forecast.new(catalog: Catalog, span: Span) -> Forecast {
  plan = Timetable(catalog, span)
  found = catalog.files.keys().flat_map(file => check_file(plan, catalog, file))
  Forecast { span, warnings: found.sorted_by(it => (it.night, Int(it.kind()))), plan }
}

fn check_file(plan: Timetable, catalog: Catalog, file: FileId) -> List<Warning> {
  proved require plan.fits(catalog)

  history = plan.history(catalog, file)
  var found = collisions.find(history.writes, history, plan.span)
  for id, entry in catalog.jobs {
    input = entry.reads.get(file) else continue
    reader = Reader(id, entry, input, plan.days[entry.calendar], plan.runs[id])
    found += reader.bad_inputs(history, plan.span) + reader.lost_deliveries(history, plan.span)

    // A job that writes nothing has its collisions reported under its first input.
    if entry.writes.is_empty() and entry.reads.keys().first() == file {
      found += collisions.find(plan.runs[id], history, plan.span)
    }
  }

  found
}

pub fn Forecast.workdays(self, id: CalendarId) -> read Workdays { @plan.days[id] }

pub fn Forecast.runs_of(self, id: JobId) -> List<Run> {
  @plan.runs[id].filter(run => @span.has(run.night))
}

// Every job's runs in the span, in the order that they start.
pub fn Forecast.all_runs(self) -> List<Run> {
  @plan.runs.keys().flat_map(id => @runs_of(id)).sorted_by(run => run.start)
}

pub fn Forecast.warnings_on(self, date: Night) -> [Warning] {
  claim every it in result { it.night == date }
  claim every it in @warnings { it.night != date or result.has(it) }

  first = @warnings.partition_point(it => it.night < date)
  end = @warnings.partition_point(it => it.night <= date)
  @warnings[first..end]
}
