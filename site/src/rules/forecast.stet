// Expands the whole catalog over a span of nights, and collects the warnings.
import ./catalog { Catalog }
import ./collisions
import ./history { History }
import ./job { CalendarId, FileId, Job, JobId }
import ./night { Minute, Night, Span }
import ./promises
import ./reader { Reader }
import ./runs { Run }
import ./timetable { Timetable }
import ./warning { Warning }
import ./workdays { Workdays }

pub type Forecast { pub readonly span: Span, pub readonly warnings: List<Warning>, plan: Timetable }
  claim every later in 0..@warnings.size {
    every earlier in 0..later { @warnings[earlier].night <= @warnings[later].night }
  }

pub fn Forecast.new(catalog: Catalog, span: Span) -> Forecast {
  claim result.span == span and result.plan.span == span and result.plan.fits(catalog)

  // It has every warning that the checks give, and no other.
  claim every it: Warning {
    result.warnings.has(it)
      == (catalog.files.has(it.file) and is_called_for(it, result.plan, catalog))
  }

  // It raises no false alarm, and is never silent about an absent, old or lost file or a collision.
  claim every it in result.warnings { span.has(it.night) and promises.is_true(it, catalog) }
  claim every file, _ in catalog.files { promises.cover(result.warnings, file, catalog, span) }

  plan = Timetable(catalog, span)
  found = check_files(plan, catalog)
  spec unsorted = found
  warnings = found.sorted_by(it => (it.night, Int(it.kind())))
  proof promises.more_still_cover(unsorted, warnings, catalog, span)
  Forecast { span, warnings, plan }
}

// Whether the check of a file's writers, or that of one of its readers, gives this warning. Only
// claims call it, but a spec function would have to prove that the checks can't run out of memory.
pub fn is_called_for(it: Warning, plan: Timetable, catalog: Catalog) -> Bool {
  proved require plan.fits(catalog)

  history = plan.history(catalog, it.file)
  if collisions.find(history.writes, history, plan.span).has(it) { return true }

  entry = catalog.jobs.get(it.job) else return false
  input = entry.reads.get(it.file) else return false
  reader = Reader(it.job, entry, input, plan.days[entry.calendar], plan.runs[it.job])
  reader.bad_inputs(history, plan.span).has(it)
    or reader.lost_deliveries(history, plan.span).has(it)
    or (entry.writes.is_empty()
      and entry.reads.keys().first() == it.file
      and collisions.find(plan.runs[it.job], history, plan.span).has(it))
}

fn check_files(plan: Timetable, catalog: Catalog) -> List<Warning> {
  proved require plan.fits(catalog)
  claim every it: Warning {
    result.has(it) == (catalog.files.has(it.file) and is_called_for(it, plan, catalog))
  }

  claim every it in result { plan.span.has(it.night) and promises.is_true(it, catalog) }
  claim every file, _ in catalog.files { promises.cover(result, file, catalog, plan.span) }

  var found = List<Warning>()
  for file, _ in catalog.files {
    invariant every it: Warning {
      found.has(it)
        == (catalog.files.has(it.file)
          and not _rest.has(it.file)
          and is_called_for(it, plan, catalog))
    }

    invariant every it in found { plan.span.has(it.night) and promises.is_true(it, catalog) }
    invariant every done, _ in catalog.files {
      _rest.has(done) or promises.cover(found, done, catalog, plan.span)
    }

    more = check_file(plan, catalog, file)
    proof promises.joined_still_cover(found, more, catalog, plan.span)
    found += more
  }

  found
}

fn check_file(plan: Timetable, catalog: Catalog, file: FileId) -> List<Warning> {
  proved require plan.fits(catalog)
  claim every it: Warning {
    result.has(it) == (it.file == file and is_called_for(it, plan, catalog))
  }

  claim every it in result { plan.span.has(it.night) and promises.is_true(it, catalog) }
  claim promises.cover(result, file, catalog, plan.span)

  history = plan.history(catalog, file)
  var found = collisions.find(history.writes, history, plan.span)
  proof promises.judges_collisions(history.writes, history, plan, catalog)
  spec crowded = found
  for id, entry in catalog.jobs {
    invariant every it in found { it.file == file and is_called_for(it, plan, catalog) }
    invariant every it: Warning {
      if it.file == file
          and (crowded.has(it) or not _rest.has(it.job) and is_called_for(it, plan, catalog)) {
        found.has(it)
      }
    }

    invariant every it in found { plan.span.has(it.night) and promises.is_true(it, catalog) }
    invariant promises.cover_writers(found, file, catalog, plan.span)
    invariant every done, _ in catalog.jobs {
      _rest.has(done) or promises.cover_reader(found, done, file, catalog, plan.span)
    }

    if not entry.reads.has(file) { continue }
    more = check_reader(plan, catalog, history, id)
    prove every it in more { is_called_for(it, plan, catalog) }
    proof promises.joined_still_cover(found, more, catalog, plan.span)
    found += more
  }

  found
}

fn check_reader(plan: Timetable, catalog: Catalog, history: History, id: JobId) -> List<Warning> {
  proved require plan.fits(catalog) and plan.is_history(history, catalog)
  proved require catalog.jobs.has(id) and catalog.jobs[id].reads.has(history.file)
  claim every it in result {
    it.job == id
      and it.file == history.file
      and plan.span.has(it.night)
      and promises.is_true(it, catalog)
  }

  claim promises.cover_reader(result, id, history.file, catalog, plan.span)

  entry = catalog.job(id)
  reader = Reader(id, entry, entry.reads[history.file], plan.days[entry.calendar], plan.runs[id])
  var found = reader.bad_inputs(history, plan.span)
  spec bad = found
  found += reader.lost_deliveries(history, plan.span)
  proof promises.judges_inputs(reader, history, plan, catalog)
  proof promises.judges_deliveries(reader, history, plan, catalog)

  // A job that writes nothing has its collisions reported under its first input.
  if entry.writes.is_empty() and entry.reads.keys().first() == history.file {
    crowded = collisions.find(plan.runs[id], history, plan.span)
    found.extend(crowded)
    proof promises.judges_collisions(plan.runs[id], history, plan, catalog)
    proof promises.more_still_cover(crowded, found, catalog, plan.span)
  }

  proof promises.more_still_cover(bad, found, catalog, plan.span)
  found
}

pub fn Forecast.workdays(self, id: CalendarId) -> read Workdays { @plan.days[id] }

pub fn Forecast.runs_of(self, id: JobId) -> List<Run> {
  @plan.runs[id].filter(run => @span.has(run.night))
}

// Every job's runs in the span, in the order that they start.
pub fn Forecast.all_runs(self) -> List<Run> {
  @plan.runs.keys().flat_map(id => @runs_of(id)).sorted_by(run => run.start)
}

pub fn Forecast.warnings_on(self, date: Night) -> [Warning] {
  claim every it in result { it.night == date }
  claim every it in @warnings { it.night != date or result.has(it) }

  first = @warnings.partition_point(it => it.night < date)
  end = @warnings.partition_point(it => it.night <= date)
  @warnings[first..end]
}

// The first night with a warning that's still ahead.
pub fn Forecast.next_warning(self, now: Minute) -> Night? {
  // It never passes over a run that hasn't started, nor any warning from tonight on.
  claim every it in @warnings {
    every run in it.runs() {
      if run.start > now { result is some(date) and date <= it.night }
    }
  }

  claim every it in @warnings {
    if it.night >= night.tonight(now) { result is some(date) and date <= it.night }
  }

  // It names an earlier night only for the sake of such a run.
  claim if result is some(date) {
    any it in @warnings {
      it.night == date and (date >= night.tonight(now) or any run in it.runs() { run.start > now })
    }
  }

  tonight = night.tonight(now)
  @warnings.first_where(it => it.night >= tonight or it.runs().any(run => run.start > now))?.night
}
