// The runs of a whole catalog that bear on a span of nights.
import time
import ./catalog { Catalog }
import ./history { History }
import ./job { CalendarId, FileId, Job, JobId }
import ./night { Minute, Span }
import ./runs { Run }
import ./workdays { Workdays }

// A job with no first night is taken to have been running since the start of this year.
pub const dawn = night.Span.year_from(time.YearMonth { year: night.first_year - 1, month: 1 }).first

pub type Timetable {
  pub readonly span: Span,
  pub readonly days: Map<CalendarId, Workdays>,
  // These reach a little outside the span.
  pub readonly runs: Map<JobId, List<Run>>,
}
  claim every id, kept in @runs {
    runs.are_in_order(kept) and every run in kept { run.job == id }
  }

// Whether this is the catalog's timetable.
pub spec fn Timetable.fits(self, catalog: Catalog) -> Bool {
  (every id, source in catalog.calendars {
    @days.has(id) and identical(@days[id], Workdays(source))
  })
    and (every id, _ in @runs { catalog.jobs.has(id) })
    and every id, entry in catalog.jobs {
      @runs.has(id) and are_enough(@runs[id], id, entry, @days[entry.calendar], @span)
    }
}

// Whether these are all of a job's runs up to the night after the span, apart from the oldest.
// Those may be left out only if a later one is kept, from two nights or more before the span.
pub spec fn are_enough(kept: [Run], id: JobId, entry: Job, days: Workdays, span: Span) -> Bool {
  (every run in kept { run.is_of(id, entry, days) and dawn <= run.night }) and every run: Run {
    if dawn <= run.night <= span.last + 1 and run.is_of(id, entry, days) and not kept.has(run) {
      (every other in kept { run.night < other.night })
        and any other in kept { other.night < span.first - 1 }
    }
  }
}

pub fn Timetable.new(catalog: Catalog, span: Span) -> Timetable {
  claim result.span == span and result.fits(catalog)

  var days = Map<CalendarId, Workdays>(), found = Map<JobId, List<Run>>()
  for id, source in catalog.calendars { days[id] = Workdays(source) }
  for id, entry in catalog.jobs {
    found[id] = runs_around(id, entry, days[entry.calendar], span)
  }

  Timetable { span, days, runs: found }
}

// What the files hold as a span begins depends on earlier runs, so this looks back until it finds
// one that's sure to have finished by then. It also takes in the night after the span, since a run
// that starts on the last morning may still be going.
fn runs_around(id: JobId, entry: Job, days: Workdays, span: Span) -> List<Run> {
  claim are_enough(result, id, entry, days, span)
  claim runs.are_in_order(result) and every run in result { run.job == id }

  earliest = entry.first_night.map(night.of) else dawn
  var look_back = 35
  loop {
    first = max(span.first - look_back, earliest)
    found = runs.expand(id, entry, days, Span { first, last: span.last + 1 })
    if first == earliest or found.any(run => run.night < span.first - 1) { return found }
    look_back *= 4
  }
}

pub fn Timetable.history(self, catalog: Catalog, file: FileId) -> History {
  proved require every id, _ in catalog.jobs { @runs.has(id) }
  claim result.file == file
  claim every run in result.writes {
    catalog.jobs.get(run.job) is some(entry) and entry.writes.has(file) and @runs[run.job].has(run)
  }

  claim every id, entry in catalog.jobs {
    if entry.writes.has(file) {
      every run in @runs[id] { result.writes.has(run) }
    }
  }

  // A run that was there twice would collide with itself.
  claim every later in 0..result.writes.size {
    every earlier in 0..later { result.writes[earlier] != result.writes[later] }
  }

  var writes = List<Run>()
  for id, entry in catalog.jobs {
    invariant every run in writes {
      not _rest.has(run.job)
        and catalog.jobs.get(run.job) is some(writer)
        and writer.writes.has(file)
        and @runs[run.job].has(run)
    }

    invariant every other, writer in catalog.jobs {
      if not _rest.has(other) and writer.writes.has(file) {
        every run in @runs[other] { writes.has(run) }
      }
    }

    invariant every later in 0..writes.size {
      every earlier in 0..later { writes[earlier] != writes[later] }
    }

    if entry.writes.has(file) { writes.extend(@runs[id]) }
  }

  History(file, writes)
}
