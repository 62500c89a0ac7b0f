// The runs of a whole catalog that bear on a span of nights.
import time
import ./catalog { Catalog }
import ./history { History }
import ./job { CalendarId, FileId, Job, JobId }
import ./night { Minute, Span }
import ./runs { Run }
import ./workdays { Workdays }

// A job with no first night is taken to have been running since the start of this year.
pub const dawn = night.Span.year_from(time.YearMonth { year: night.first_year - 1, month: 1 }).first

pub type Timetable {
  pub readonly span: Span,
  pub readonly days: Map<CalendarId, Workdays>,
  // These reach a little outside the span.
  pub readonly runs: Map<JobId, List<Run>>,
}
  claim every id, kept in @runs {
    runs.are_distinct(kept) and every run in kept { run.job == id }
  }

// Whether this is the catalog's timetable.
pub spec fn Timetable.fits(self, catalog: Catalog) -> Bool {
  (every id, source in catalog.calendars {
    @days.has(id) and identical(@days[id], Workdays(source))
  })
    and (every id, _ in @runs { catalog.jobs.has(id) })
    and every id, entry in catalog.jobs {
      @runs.has(id) and are_enough(@runs[id], id, entry, @days[entry.calendar], @span)
    }
}

// Whether these are all of a job's runs up to the night after the span, apart from the oldest.
// Those may be left out only if a later one is kept, from two nights or more before the span.
pub spec fn are_enough(kept: [Run], id: JobId, entry: Job, days: Workdays, span: Span) -> Bool {
  (every run in kept { run.is_of(id, entry, days) and dawn <= run.night }) and every run: Run {
    if dawn <= run.night <= span.last + 1 and run.is_of(id, entry, days) and not kept.has(run) {
      (every other in kept { run.night < other.night })
        and any other in kept { other.night < span.first - 1 }
    }
  }
}

pub fn Timetable.new(catalog: Catalog, span: Span) -> Timetable {
  claim result.span == span and result.fits(catalog)

  days = catalog.workdays()
  var found = Map<JobId, List<Run>>()
  for id, entry in catalog.jobs {
    found[id] = runs_around(id, entry, days[entry.calendar], span)
  }

  Timetable { span, days, runs: found }
}

// What the files hold as a span begins depends on earlier runs, so this looks back until it finds
// one that's sure to have finished by then. It also takes in the night after the span, since a run
// that starts on the last morning may still be going.
pub fn runs_around(id: JobId, entry: Job, days: Workdays, span: Span) -> List<Run> {
  claim are_enough(result, id, entry, days, span)
  claim runs.are_distinct(result) and every run in result { run.job == id }

  earliest = entry.first_night.map(night.of) else dawn

  // A job may have retired many years ago, and has no runs to find since then.
  last = min(span.last + 1, entry.retired_from.map(night.of) else span.last + 1)
  var look_back = 35
  loop {
    first = max(min(span.first, last) - look_back, earliest)
    found = runs.expand(id, entry, days, Span { first, last })
    if first == earliest or found.any(run => run.night < span.first - 1) { return found }
    look_back *= 4
  }
}

// Whether a history has just the runs of the jobs that write its file. A run that was there twice
// would collide with itself.
pub spec fn Timetable.is_history(self, history: History, catalog: Catalog) -> Bool {
  require every id, _ in catalog.jobs { @runs.has(id) }

  (every run in history.writes {
    catalog.jobs.get(run.job) is some(entry)
      and entry.writes.has(history.file)
      and @runs[run.job].has(run)
  })
    and (every id, entry in catalog.jobs {
      if entry.writes.has(history.file) {
        every run in @runs[id] { history.writes.has(run) }
      }
    })
    and every later in 0..history.writes.size {
      every earlier in 0..later { history.writes[earlier] != history.writes[later] }
    }
}

pub fn Timetable.history(self, catalog: Catalog, file: FileId) -> History {
  proved require every id, _ in catalog.jobs { @runs.has(id) }
  claim result.file == file and @is_history(result, catalog)

  var writes = List<Run>()
  for id, entry in catalog.jobs {
    invariant every run in writes {
      not _rest.has(run.job)
        and catalog.jobs.get(run.job) is some(writer)
        and writer.writes.has(file)
        and @runs[run.job].has(run)
    }

    invariant every other, writer in catalog.jobs {
      if not _rest.has(other) and writer.writes.has(file) {
        every run in @runs[other] { writes.has(run) }
      }
    }

    invariant every later in 0..writes.size {
      every earlier in 0..later { writes[earlier] != writes[later] }
    }

    if entry.writes.has(file) { writes.extend(@runs[id]) }
  }

  History(file, writes)
}

// Whether the catalog has this run, on any night since 1999.
pub spec fn is_run(run: Run, catalog: Catalog) -> Bool {
  opaque

  claim if result {
    catalog.jobs.has(run.job)
      and night.opening(run.night) <= run.start < night.opening(run.night + 1)
      and run.end == run.start + catalog.jobs[run.job].minutes
  }

  entry = catalog.jobs.get(run.job) else return false
  dawn <= run.night and run.is_of(run.job, entry, Workdays(catalog.calendars[entry.calendar]))
}

pub spec fn is_write(run: Run, file: FileId, catalog: Catalog) -> Bool {
  is_run(run, catalog) and catalog.jobs[run.job].writes.has(file)
}

// Whether `named` is the last of all the catalog's runs to have written the file by this minute, or
// is none and no run has.
pub spec fn is_last_write(named: Run?, file: FileId, minute: Minute, catalog: Catalog) -> Bool {
  opaque
  (if named is some(last) { is_write(last, file, catalog) and last.end <= minute })
    and every other: Run {
      if other.end <= minute and is_write(other, file, catalog) {
        named is some(last) and other.end <= last.end
      }
    }
}

// The timetable has every run from the night before its span to the night after, and none that
// the catalog lacks.
pub proof fn has_the_runs(plan: Timetable, catalog: Catalog, run: Run) {
  require plan.fits(catalog) and catalog.jobs.has(run.job)
  claim if plan.runs[run.job].has(run) { is_run(run, catalog) }
  claim if is_run(run, catalog) and plan.span.first - 1 <= run.night <= plan.span.last + 1 {
    plan.runs[run.job].has(run)
  }
}

// A run that's left out as too old is followed by one of its job's that's over before the span.
pub proof fn looks_back_far_enough(plan: Timetable, catalog: Catalog, run: Run) {
  require plan.fits(catalog) and is_run(run, catalog) and run.night <= plan.span.last + 1
  claim plan.runs[run.job].has(run) or any later in plan.runs[run.job] {
    run.start < later.start < later.end and run.end < later.end < night.opening(plan.span.first)
  }
}

// So during the span, a file's history knows its last write, however long ago that was.
pub proof fn knows_the_last_write(
  plan: Timetable,
  catalog: Catalog,
  history: History,
  minute: Minute,
) {
  require plan.fits(catalog) and plan.is_history(history, catalog)
  require night.opening(plan.span.first) <= minute < night.opening(plan.span.last + 2)
  claim is_last_write(history.last_write(minute), history.file, minute, catalog)

  named = history.last_write(minute)
  if named is some(last) { has_the_runs(plan, catalog, last) }
  prove every other: Run {
    if other.end <= minute and is_write(other, history.file, catalog) {
      named is some(last) and other.end <= last.end
    }
  } by {
    looks_back_far_enough(plan, catalog, other)
  }
}
