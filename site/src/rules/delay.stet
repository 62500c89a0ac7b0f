// Holds back a night's runs from one of them on, by giving each an exception.
import ./catalog { Catalog, Change }
import ./exception { Exception, Extra, Move, Reason, Slot }
import ./job { CalendarId, Job, JobId }
import ./night { Minute, Night, PlannedDate, Span }
import ./runs { Run }
import ./timetable { is_run }
import ./workdays { Workdays }

part delay_promises
part delay_promises_kept

pub type DelayMinutes = Int where 1 <= it <= 720

// It's for the runs of the night that start `from` this minute on.
pub data Delay { night: PlannedDate, from: Minute, minutes: DelayMinutes, reason: Reason }

// Why no exception can give a run its new time.
pub type Obstacle = out_of_service | out_of_reach | second_extra | out_of_years

pub data Stuck { run: Run, obstacle: Obstacle }

// Every job's runs on the night, in the order that they start.
pub fn runs_on(source: Catalog, date: PlannedDate) -> List<Run> {
  claim every run: Run {
    result.has(run) == (run.night == night.of(date) and is_run(run, source))
  }

  claim every later in 0..result.size {
    every earlier in 0..later { result[earlier].start <= result[later].start }
  }

  days = source.workdays()
  span = Span { first: night.of(date), last: night.of(date) }
  var found = List<Run>()
  for id, entry in source.jobs {
    invariant every run: Run {
      found.has(run)
        == (not _rest.has(run.job) and run.night == night.of(date) and is_run(run, source))
    }

    found += runs.expand(id, entry, days[entry.calendar], span)
  }

  found.sorted_by(run => run.start)
}

pub fn runs_from(source: Catalog, date: PlannedDate, from: Minute) -> List<Run> {
  claim every run: Run {
    result.has(run) == (run.night == night.of(date) and run.start >= from and is_run(run, source))
  }

  runs_on(source, date).filter(run => run.start >= from)
}

// Fails with the first run that's Stuck, since a delay is made whole or not at all.
pub fn Delay.changes(self, source: Catalog) -> List<Change> {
  claim if succeeds { @is_recorded_by(result, source) }

  // It's never refused unless a run would leave its night, or was due in 1999 or 2100.
  claim if fails {
    any run: Run { @holds_back(run, source) and not @is_plain(run) }
  }

  var changes = List<Change>()
  held = runs_from(source, @night, @from)
  for at, run in held {
    invariant every done in held[..at] { @is_covered(done, changes) }

    it = @exception_for(run, source)

    // An extra run's slot is its night, which it may be leaving.
    if it.slot() != run.slot() { changes.push(:remove_exception(run.job, run.slot())) }
    changes.push(:save_exception(run.job, it))
  }

  changes
}

fn Delay.exception_for(self, run: Run, source: Catalog) -> Exception {
  proved require @holds_back(run, source)
  claim if succeeds { @records(result, run, source) }
  claim if @is_plain(run) { succeeds }

  entry = source.job(run.job)
  reason = match entry.exceptions.get(run.slot()) {
    some(it) => "{it.reason()}; {@reason}"
    none => @reason
  }

  // A night ends at noon, so a run that's delayed until then belongs to the next.
  start = run.start + @minutes
  (chosen, starts) = (planned(night.at(start), run), night.clock(start))
  if not entry.is_in_service(night.of(chosen)) { fail Stuck { run, obstacle: :out_of_service } }

  if run.origin == :extra {
    extra = Exception.extra(Extra { night: chosen, starts, reason })
    if extra.slot() != run.slot() and entry.exceptions.get(extra.slot()) is not none {
      fail Stuck { run, obstacle: :second_extra }
    }

    return extra
  }

  due = planned(run.due, run)
  if not exception.is_within_reach(due, chosen) { fail Stuck { run, obstacle: :out_of_reach } }
  :move(Move { due, night: chosen, starts, reason })
}

fn planned(date: Night, run: Run) -> PlannedDate {
  PlannedDate.of(night.date(date)) else fail Stuck { run, obstacle: :out_of_years }
}
