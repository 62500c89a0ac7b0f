// Expands the whole catalog over a span of nights, and collects the warnings.
import ./catalog { Catalog }
import ./collisions
import ./job { CalendarId, FileId, Job, JobId }
import ./night { Night, Span }
import ./reader { Reader }
import ./runs { Run }
import ./timetable { Timetable }
import ./warning { Warning }
import ./workdays { Workdays }

pub type Forecast { pub readonly span: Span, pub readonly warnings: List<Warning>, plan: Timetable }
  claim every later in 0..@warnings.size {
    every earlier in 0..later { @warnings[earlier].night <= @warnings[later].night }
  }

pub fn Forecast.new(catalog: Catalog, span: Span) -> Forecast {
  claim result.span == span and result.plan.span == span and result.plan.fits(catalog)

  // It has every warning that the checks give, and no other.
  claim every it in result.warnings {
    catalog.files.has(it.file) and is_called_for(it, result.plan, catalog)
  }

  claim every it: Warning {
    if catalog.files.has(it.file) and is_called_for(it, result.plan, catalog) {
      result.warnings.has(it)
    }
  }

  plan = Timetable(catalog, span)
  found = check_files(plan, catalog)
  Forecast { span, warnings: found.sorted_by(it => (it.night, Int(it.kind()))), plan }
}

// Whether the check of a file's writers, or that of one of its readers, gives this warning. Only
// claims call it, but a spec function would have to prove that the checks can't run out of memory.
pub fn is_called_for(it: Warning, plan: Timetable, catalog: Catalog) -> Bool {
  proved require plan.fits(catalog)

  history = plan.history(catalog, it.file)
  if collisions.find(history.writes, history, plan.span).has(it) { return true }

  entry = catalog.jobs.get(it.job) else return false
  input = entry.reads.get(it.file) else return false
  reader = Reader(it.job, entry, input, plan.days[entry.calendar], plan.runs[it.job])
  reader.bad_inputs(history, plan.span).has(it)
    or reader.lost_deliveries(history, plan.span).has(it)
    or (entry.writes.is_empty()
      and entry.reads.keys().first() == it.file
      and collisions.find(plan.runs[it.job], history, plan.span).has(it))
}

fn check_files(plan: Timetable, catalog: Catalog) -> List<Warning> {
  proved require plan.fits(catalog)
  claim every it: Warning {
    result.has(it) == (catalog.files.has(it.file) and is_called_for(it, plan, catalog))
  }

  var found = List<Warning>()
  for file, _ in catalog.files {
    invariant every it: Warning {
      found.has(it)
        == (catalog.files.has(it.file)
          and not _rest.has(it.file)
          and is_called_for(it, plan, catalog))
    }

    found += check_file(plan, catalog, file)
  }

  found
}

fn check_file(plan: Timetable, catalog: Catalog, file: FileId) -> List<Warning> {
  proved require plan.fits(catalog)
  claim every it: Warning {
    result.has(it) == (it.file == file and is_called_for(it, plan, catalog))
  }

  history = plan.history(catalog, file)
  var found = collisions.find(history.writes, history, plan.span)
  spec crowded = found
  for id, entry in catalog.jobs {
    invariant every it in found { it.file == file and is_called_for(it, plan, catalog) }
    invariant every it: Warning {
      if it.file == file
          and (crowded.has(it) or not _rest.has(it.job) and is_called_for(it, plan, catalog)) {
        found.has(it)
      }
    }

    input = entry.reads.get(file) else continue
    reader = Reader(id, entry, input, plan.days[entry.calendar], plan.runs[id])
    found += reader.bad_inputs(history, plan.span) + reader.lost_deliveries(history, plan.span)

    // A job that writes nothing has its collisions reported under its first input.
    if entry.writes.is_empty() and entry.reads.keys().first() == file {
      found += collisions.find(plan.runs[id], history, plan.span)
    }
  }

  found
}

pub fn Forecast.workdays(self, id: CalendarId) -> read Workdays { @plan.days[id] }

pub fn Forecast.runs_of(self, id: JobId) -> List<Run> {
  @plan.runs[id].filter(run => @span.has(run.night))
}

// Every job's runs in the span, in the order that they start.
pub fn Forecast.all_runs(self) -> List<Run> {
  @plan.runs.keys().flat_map(id => @runs_of(id)).sorted_by(run => run.start)
}

pub fn Forecast.warnings_on(self, date: Night) -> [Warning] {
  claim every it in result { it.night == date }
  claim every it in @warnings { it.night != date or result.has(it) }

  first = @warnings.partition_point(it => it.night < date)
  end = @warnings.partition_point(it => it.night <= date)
  @warnings[first..end]
}
