// What a change would do to the forecast, worked out before it's made.
import ./catalog { Catalog, Change }
import ./forecast { Forecast }
import ./job { FileId, JobId }
import ./night { Night }
import ./reach { Focus, Nights }
import ./runs { Run }
import ./warning { Kind, Warning }

// `introduced` is about the catalog `after` the change, and `resolved` about the one before it.
pub data Impact {
  after: Catalog,
  checked: List<Nights>,
  introduced: List<Warning>,
  resolved: List<Warning>,
}

// Fails as the changes themselves would.
pub fn preview(before: Catalog, changes: [Change], seen: Catalog, focus: Focus) -> Impact {
  claim succeeds == (before.after(changes, seen) succeeds)
  claim if succeeds { identical(result.after, before.after(changes, seen)) }

  claim if succeeds { result.checked == reach.of(changes, before, focus) }

  // It lists just the warnings that one forecast has and the other lacks.
  claim if succeeds {
    is_difference(
      result.introduced,
      warnings_in(result.after, result.checked),
      warnings_in(before, result.checked),
    )
  }

  claim if succeeds {
    is_difference(
      result.resolved,
      warnings_in(before, result.checked),
      warnings_in(result.after, result.checked),
    )
  }

  // Whatever counts as the same problem, a warning is never left out as an old one unless its night
  // already had one of its kind about its file.
  claim if succeeds {
    every it in warnings_in(result.after, result.checked) {
      result.introduced.has(it) or any other in warnings_in(before, result.checked) {
        (other.night, other.file, other.kind()) == (it.night, it.file, it.kind())
      }
    }
  }

  // Nothing is called cleared while one of its runs is still in that trouble.
  claim if succeeds {
    every it in result.resolved {
      every other in warnings_in(result.after, result.checked) { not goes_on_as(it, other) }
    }
  }

  // A change isn't blamed for a collision among runs that collided already.
  claim if succeeds {
    every it in result.introduced {
      every other in warnings_in(before, result.checked) { not is_collision_within(it, other) }
    }
  }

  after = before.after(changes, seen)
  checked = reach.of(changes, before, focus)
  (was, will_be) = (warnings_in(before, checked), warnings_in(after, checked))
  Impact { after, checked, introduced: only_in(will_be, was), resolved: only_in(was, will_be) }
}

// A run is still the same one if only its times change.
spec fn is_among(run: Run, runs: [Run]) -> Bool {
  any other in runs { other.job == run.job and other.due == run.due }
}

// Whether a run that lacked a good file still does, or one that collided still does.
spec fn goes_on_as(it: Warning, later: Warning) -> Bool {
  if it.night != later.night or it.file != later.file { return false }
  match (it.trouble, later.trouble) {
    (:missing(run) | :stale(run, _), :missing(other) | :stale(other, _)) => is_among(run, [other])
    (:collision(these), :collision(those)) => any run in these { is_among(run, those) }
    else => false
  }
}

spec fn is_collision_within(it: Warning, other: Warning) -> Bool {
  (:collision(these), :collision(those)) = (it.trouble, other.trouble) else return false
  it.night == other.night and it.file == other.file and every run in these { is_among(run, those) }
}

fn warnings_in(catalog: Catalog, spans: [Nights]) -> List<Warning> {
  claim every span in spans {
    every it in Forecast(catalog, span).warnings { result.has(it) }
  }

  claim every it in result {
    any span in spans { Forecast(catalog, span).warnings.has(it) }
  }

  spans.flat_map(span => Forecast(catalog, span).warnings)
}

// A problem is still the same one if only its details change, such as a file's age or a run's time.
// A collision has no `job`, since the one that its warning names depends on the runs' times.
data Problem { night: Night, file: FileId, job: JobId?, kind: Kind, runs: List<(JobId, Night)> }

fn problem_in(it: Warning) -> Problem {
  runs = match it.trouble {
    :missing(run) | :stale(run, _) => [(run.job, run.due)]
    :overwritten(_) => if it.last_write is some(lost) { [(lost.job, lost.due)] } else { [] }
    :collision(together) => together.map(run => (run.job, run.due)).sorted()
  }

  job: JobId? = if it.trouble is :collision(_) { none } else { it.job }
  Problem { night: it.night, file: it.file, job, kind: it.kind(), runs }
}

// Whether `listed` has just those of `these` that aren't the same problem as one of `those`.
spec fn is_difference(listed: [Warning], these: [Warning], those: [Warning]) -> Bool {
  (every it in these {
    listed.has(it) or any other in those { problem_in(other) == problem_in(it) }
  })
    and every it in listed {
      these.has(it) and every other in those { problem_in(other) != problem_in(it) }
    }
}

fn only_in(these: [Warning], those: [Warning]) -> List<Warning> {
  claim every it in these {
    result.has(it) or any other in those { problem_in(other) == problem_in(it) }
  }

  claim every it in result {
    these.has(it) and every other in those { problem_in(other) != problem_in(it) }
  }

  known = Set.of(those.map(problem_in))
  these.filter(it => not known.has(problem_in(it)))
}
