// What a change would do to the forecast, worked out before it's made.
import ./catalog { Catalog, Change }
import ./forecast { Forecast }
import ./job { FileId, JobId }
import ./night { Night, Span }
import ./warning { Kind, Warning }

// `introduced` is about the catalog `after` the change, and `resolved` about the one before it.
pub data Impact {
  after: Catalog,
  checked: List<Span>,
  introduced: List<Warning>,
  resolved: List<Warning>,
}

// Fails as the changes themselves would. It checks the year that's `shown`, and if they take
// effect on a `date`, the year that follows that too.
pub fn preview(
  before: Catalog,
  changes: [Change],
  seen: Catalog,
  shown: Span,
  date: Night?,
) -> Impact {
  require shown.first <= shown.last
  claim succeeds == (before.after(changes, seen) succeeds)
  claim if succeeds { identical(result.after, before.after(changes, seen)) }

  // It checks each of those nights once, and no other.
  claim if succeeds {
    every other: Night {
      result.checked.count(span => span.has(other))
        == if shown.has(other) or (date is some(start) and is_in_reach(other, start)) {
          1
        } else {
          0
        }
    }
  }

  // It lists just the warnings that one forecast has and the other lacks.
  claim if succeeds {
    is_difference(
      result.introduced,
      warnings_in(result.after, result.checked),
      warnings_in(before, result.checked),
    )
  }

  claim if succeeds {
    is_difference(
      result.resolved,
      warnings_in(before, result.checked),
      warnings_in(result.after, result.checked),
    )
  }

  // Whatever counts as the same problem, a warning is never left out as an old one unless its night
  // already had one of its kind about its file.
  claim if succeeds {
    every it in warnings_in(result.after, result.checked) {
      result.introduced.has(it) or any other in warnings_in(before, result.checked) {
        (other.night, other.file, other.kind()) == (it.night, it.file, it.kind())
      }
    }
  }

  after = before.after(changes, seen)
  checked = if date is some(start) { joined(shown, reach_of(start)) } else { [shown] }
  (was, will_be) = (warnings_in(before, checked), warnings_in(after, checked))
  Impact { after, checked, introduced: only_in(will_be, was), resolved: only_in(was, will_be) }
}

fn warnings_in(catalog: Catalog, spans: [Span]) -> List<Warning> {
  claim every span in spans {
    every it in Forecast(catalog, span).warnings { result.has(it) }
  }

  claim every it in result {
    any span in spans { Forecast(catalog, span).warnings.has(it) }
  }

  spans.flat_map(span => Forecast(catalog, span).warnings)
}

spec fn month_of(date: Night) -> Int { night.month_number(night.date(date).year_month()) }

// Whether a night is between the start of the month before a date and a year after it.
spec fn is_in_reach(other: Night, date: Night) -> Bool {
  night.has_date(other) and month_of(other) >= month_of(date) - 1 and other <= date + 366
}

// A holiday renumbers its whole month's working days, and can shift a run into the month before.
fn reach_of(date: Night) -> Span {
  require night.plannable.has(date)
  claim every other: Night { result.has(other) == is_in_reach(other, date) }

  month_start = Span.of_month(night.date(date).year_month()).first
  Span { first: Span.of_month(night.date(month_start - 1).year_month()).first, last: date + 366 }
}

// Covers two spans, with no night in there twice.
fn joined(a: Span, b: Span) -> List<Span> {
  require a.first <= a.last and b.first <= b.last
  claim every date: Night {
    result.count(span => span.has(date)) == if a.has(date) or b.has(date) { 1 } else { 0 }
  }

  if a.last < b.first { return [a, b] }
  if b.last < a.first { return [b, a] }
  [Span { first: min(a.first, b.first), last: max(a.last, b.last) }]
}

// A problem is still the same one if only its details change, such as a file's age or a run's time.
// A collision has no `job`, since the one that its warning names depends on the runs' times.
data Problem { night: Night, file: FileId, job: JobId?, kind: Kind, runs: List<(JobId, Night)> }

fn problem_in(it: Warning) -> Problem {
  runs = match it.trouble {
    :missing(run) | :stale(run, _) => [(run.job, run.due)]
    :overwritten(_) => if it.last_write is some(lost) { [(lost.job, lost.due)] } else { [] }
    :collision(together) => together.map(run => (run.job, run.due)).sorted()
  }

  job: JobId? = if it.trouble is :collision(_) { none } else { it.job }
  Problem { night: it.night, file: it.file, job, kind: it.kind(), runs }
}

// Whether `listed` has just those of `these` that aren't the same problem as one of `those`.
spec fn is_difference(listed: [Warning], these: [Warning], those: [Warning]) -> Bool {
  (every it in these {
    listed.has(it) or any other in those { problem_in(other) == problem_in(it) }
  })
    and every it in listed {
      these.has(it) and every other in those { problem_in(other) != problem_in(it) }
    }
}

fn only_in(these: [Warning], those: [Warning]) -> List<Warning> {
  claim every it in these {
    result.has(it) or any other in those { problem_in(other) == problem_in(it) }
  }

  claim every it in result {
    these.has(it) and every other in those { problem_in(other) != problem_in(it) }
  }

  known = Set.of(those.map(problem_in))
  these.filter(it => not known.has(problem_in(it)))
}
