// Expands a job's schedule into its runs.
import ./job { Job, JobId }
import ./night { Minute, Night, Span }
import ./workdays { Workdays }

// A run reads its inputs as it starts, and its outputs appear as it ends. No two runs of a job are
// `due` on the same date, though they can be shifted onto the same `night`.
pub data Run { job: JobId, due: Night, night: Night, start: Minute, end: Minute }

pub fn Run.is_shifted(self) -> Bool { @due != @night }

// Whether this is one of a job's runs, on any night.
pub spec fn Run.is_of(self, id: JobId, source: Job, days: Workdays) -> Bool {
  @job == id
    and source.schedule.is_due(days, @due)
    and source.shift.apply(days, @due) == @night
    and source.is_in_service(@night)
    and @start == night.opening(@night) + night.minutes_until(source.starts)
    and @end == @start + source.minutes
}

// Whether the runs are in the order that they're due, with no two for one date.
pub spec fn are_in_order(runs: [Run]) -> Bool {
  every later in 0..runs.size {
    every earlier in 0..later { runs[earlier].due < runs[later].due }
  }
}

// A job's runs on the nights of a span, in order.
pub fn expand(id: JobId, source: Job, days: Workdays, span: Span) -> List<Run> {
  claim every run in result { run.is_of(id, source, days) and span.has(run.night) }
  claim every run: Run {
    if span.has(run.night) and run.is_of(id, source, days) { result.has(run) }
  }

  claim are_in_order(result)

  // A run that's due just outside the span may be shifted into it.
  due_dates = source.schedule.due_dates(days, span.widened(workdays.max_shift))
  place(id, source, days, due_dates, span)
}

fn place(id: JobId, source: Job, days: Workdays, due_dates: [Night], span: Span) -> List<Run> {
  proved require night.is_ascending(due_dates)

  // No due date gets two runs.
  claim are_in_order(result)
  claim every run in result { run.job == id and source.is_in_service(run.night) }

  // Every run belongs to the night in which it starts, even if that's after midnight.
  claim every run in result { night.at(run.start) == run.night and span.has(run.night) }
  claim every run in result {
    run.start == night.minute_of(run.night, source.starts) and run.end == run.start + source.minutes
  }

  claim every run in result { source.shift == :stay or days.is_working(run.night) }
  claim if source.first_night is some(first) {
    every run in result { run.night >= night.of(first) }
  }

  claim if source.retired_from is some(end) {
    every run in result { run.night < night.of(end) }
  }

  claim every run in result {
    due_dates.has(run.due) and source.shift.apply(days, run.due) == run.night
  }

  // No run is dropped, or merged with another that's shifted onto its night.
  claim every due in due_dates {
    if source.shift.apply(days, due) is some(date)
        and span.has(date)
        and source.is_in_service(date) {
      any run in result { run.due == due and run.night == date }
    }
  }

  var runs = List<Run>()
  for due in due_dates {
    date = source.shift.apply(days, due) else continue
    if not span.has(date) or not source.is_in_service(date) { continue }
    start = night.minute_of(date, source.starts)
    runs.push(Run { job: id, due, night: date, start, end: start + source.minutes })
  }

  runs
}
