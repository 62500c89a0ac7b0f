// What a change would do to the forecast, worked out before it's made.
import ./catalog { Catalog, Change }
import ./forecast { Forecast }
import ./job { FileId, JobId }
import ./night { Night, Span }
import ./warning { Kind, Warning }

// `introduced` is about the catalog `after` the change, and `resolved` about the one before it.
pub data Impact {
  after: Catalog,
  checked: List<Span>,
  introduced: List<Warning>,
  resolved: List<Warning>,
}

// Fails as the changes themselves would. It checks the year that's `shown`, and if they take
// effect on a `date`, the year that follows that too.
pub fn preview(before: Catalog, changes: [Change], shown: Span, date: Night?) -> Impact {
  var after = copy before
  after.apply_all(changes)

  checked = if date is some(start) { joined(shown, reach_of(start)) } else { [shown] }
  was = checked.flat_map(span => Forecast(before, span).warnings)
  will_be = checked.flat_map(span => Forecast(after, span).warnings)
  Impact { after, checked, introduced: only_in(will_be, was), resolved: only_in(was, will_be) }
}

// A holiday renumbers its whole month's working days, and can shift a run into the month before.
fn reach_of(date: Night) -> Span {
  month_start = Span.of_month(night.date(date).year_month()).first
  Span { first: Span.of_month(night.date(month_start - 1).year_month()).first, last: date + 366 }
}

// Covers two spans, with no night in there twice.
fn joined(a: Span, b: Span) -> List<Span> {
  require a.first <= a.last and b.first <= b.last
  claim every date: Night {
    result.count(span => span.has(date)) == if a.has(date) or b.has(date) { 1 } else { 0 }
  }

  if a.last < b.first { return [a, b] }
  if b.last < a.first { return [b, a] }
  [Span { first: min(a.first, b.first), last: max(a.last, b.last) }]
}

// A problem is still the same one if only its details change, such as a file's age or a run's time.
// A collision has no `job`, since the one that its warning names depends on the runs' times.
data Problem { night: Night, file: FileId, job: JobId?, kind: Kind, runs: List<(JobId, Night)> }

fn problem_in(it: Warning) -> Problem {
  runs = match it.trouble {
    :missing(run) | :stale(run, _) => [(run.job, run.due)]
    :overwritten(_) => if it.last_write is some(lost) { [(lost.job, lost.due)] } else { [] }
    :collision(together) => together.map(run => (run.job, run.due)).sorted()
  }

  job: JobId? = if it.trouble is :collision(_) { none } else { it.job }
  Problem { night: it.night, file: it.file, job, kind: it.kind(), runs }
}

fn only_in(these: [Warning], those: [Warning]) -> List<Warning> {
  claim every it in these {
    result.has(it) or any other in those { problem_in(other) == problem_in(it) }
  }

  claim every it in result {
    these.has(it) and every other in those { problem_in(other) != problem_in(it) }
  }

  known = Set.of(those.map(problem_in))
  these.filter(it => not known.has(problem_in(it)))
}
