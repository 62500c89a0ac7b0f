// What a change would do to the forecast, worked out before it's made.
import ./catalog { Catalog, Change }
import ./exception { Slot }
import ./forecast { Forecast }
import ./job { FileId, JobId }
import ./lapse { Lapsed }
import ./night { Night, Nights }
import ./reach { Focus }
import ./runs { Run }
import ./warning { Kind, Warning }

// `introduced` is about the catalog `after` the change, and `resolved` about the one before it.
pub data Impact {
  after: Catalog,
  checked: List<Nights>,
  introduced: List<Warning>,
  resolved: List<Warning>,
  lapsed: List<Lapsed>,
  revived: List<Lapsed>,
}

// Fails as the changes themselves would.
pub fn preview(before: Catalog, changes: [Change], seen: Catalog, focus: Focus) -> Impact {
  claim succeeds == (before.after(changes, seen) succeeds)
  claim if succeeds { identical(result.after, before.after(changes, seen)) }

  claim if succeeds {
    result.checked == reach.of(changes, before, result.after, focus)
  }

  // It lists just the warnings that have a new fault, and those whose faults have all gone.
  claim if succeeds {
    are_introduced(
      result.introduced,
      warnings_in(before, result.checked),
      warnings_in(result.after, result.checked),
    )
  }

  claim if succeeds {
    are_resolved(
      result.resolved,
      warnings_in(before, result.checked),
      warnings_in(result.after, result.checked),
    )
  }

  // Whatever counts as the same problem, a warning is never left out as an old one unless its night
  // already had one of its kind about its file.
  claim if succeeds {
    every it in warnings_in(result.after, result.checked) {
      result.introduced.has(it) or any other in warnings_in(before, result.checked) {
        (other.night, other.file, other.kind()) == (it.night, it.file, it.kind())
      }
    }
  }

  // Nothing is called cleared while one of its runs is still in that trouble.
  claim if succeeds {
    every it in result.resolved {
      every other in warnings_in(result.after, result.checked) { not goes_on_as(it, other) }
    }
  }

  // A change isn't blamed for a collision among runs that collided already.
  claim if succeeds {
    every it in result.introduced {
      every other in warnings_in(before, result.checked) { not is_collision_within(it, other) }
    }
  }

  // No exception lapses or takes effect again without being named, whatever nights are checked.
  claim if succeeds {
    lapse.are_named(result.lapsed, before, result.after)
      and lapse.are_named(result.revived, result.after, before)
  }

  after = before.after(changes, seen)
  checked = reach.of(changes, before, after, focus)
  (was, will_be) = (warnings_in(before, checked), warnings_in(after, checked))
  prove every it: Warning {
    every other: Warning { is_told_by_faults(it, other) }
  } by {
    faults_tell(it, other)
  }

  prove every it in will_be { faults_in(it).has(faults_in(it)[0]) }
  (lapsed, revived) = (lapse.between(before, after), lapse.between(after, before))
  Impact {
    after,
    checked,
    introduced: introduced(was, will_be),
    resolved: resolved(was, will_be),
    lapsed,
    revived,
  }
}

// A run is still the same one if only its times change.
spec fn is_among(run: Run, runs: [Run]) -> Bool {
  any other in runs { other.job == run.job and other.slot() == run.slot() }
}

// Whether a run that lacked a good file still does, or one that collided still does.
spec fn goes_on_as(it: Warning, later: Warning) -> Bool {
  if it.night != later.night or it.file != later.file { return false }
  match (it.trouble, later.trouble) {
    (:missing(run) | :stale(run, _), :missing(other) | :stale(other, _)) => is_among(run, [other])
    (:collision(these), :collision(those)) => any run in these { is_among(run, those) }
    else => false
  }
}

spec fn is_collision_within(it: Warning, other: Warning) -> Bool {
  (:collision(these), :collision(those)) = (it.trouble, other.trouble) else return false
  it.night == other.night and it.file == other.file and every run in these { is_among(run, those) }
}

fn warnings_in(catalog: Catalog, spans: [Nights]) -> List<Warning> {
  claim every span in spans {
    every it in Forecast(catalog, span).warnings { result.has(it) }
  }

  claim every it in result {
    any span in spans { Forecast(catalog, span).warnings.has(it) }
  }

  claim every it in result { not it.runs().is_empty() }

  spans.flat_map(span => Forecast(catalog, span).warnings)
}

// One run's part in a warning, without details such as a file's age or the run's time. A `run` is
// its job and its slot. For a lost delivery it's the one that made it, which was `owed` to a job.
data Fault { night: Night, file: FileId, kind: Kind, run: (JobId, Slot)?, owed: JobId? = none }

fn faults_in(it: Warning) -> List<Fault> {
  claim every fault in result {
    (fault.night, fault.file, fault.kind) == (it.night, it.file, it.kind())
  }

  fault = Fault { night: it.night, file: it.file, kind: it.kind(), run: none }
  match it.trouble {
    :missing(run) | :stale(run, _) => [Fault { ..fault, run: (run.job, run.slot()) }]
    :overwritten(_) => [
      Fault { ..fault, run: it.last_write.map(lost => (lost.job, lost.slot())), owed: it.job },
    ]
    :collision(together) => together.map(run => Fault { ..fault, run: (run.job, run.slot()) })
  }
}

// A run lacks its input whether the file is stale or missing.
fn loose_faults_in(it: Warning) -> List<Fault> {
  faults_in(
    if it.trouble is :stale(run, _) { Warning { ..it, trouble: :missing(run) } } else { it }
  )
}

// Comparing faults is enough to notice that a problem goes on, or that a collision has shrunk.
spec fn is_told_by_faults(it: Warning, other: Warning) -> Bool {
  (if goes_on_as(it, other) {
    any fault in loose_faults_in(it) { loose_faults_in(other).has(fault) }
  })
    and if is_collision_within(it, other) {
      every fault in faults_in(it) { faults_in(other).has(fault) }
    }
}

proof fn faults_tell(it: Warning, other: Warning) { claim is_told_by_faults(it, other) }

spec fn are_introduced(listed: [Warning], was: [Warning], will_be: [Warning]) -> Bool {
  every it: Warning {
    listed.has(it)
      == (will_be.has(it) and any fault in faults_in(it) {
        every other in was { not faults_in(other).has(fault) }
      })
  }
}

fn introduced(was: [Warning], will_be: [Warning]) -> List<Warning> {
  claim are_introduced(result, was, will_be)

  known = Set.of(was.flat_map(faults_in))
  will_be.filter(it => faults_in(it).any(fault => not known.has(fault)))
}

spec fn are_resolved(listed: [Warning], was: [Warning], will_be: [Warning]) -> Bool {
  every it: Warning {
    listed.has(it)
      == (was.has(it) and every fault in loose_faults_in(it) {
        every other in will_be { not loose_faults_in(other).has(fault) }
      })
  }
}

fn resolved(was: [Warning], will_be: [Warning]) -> List<Warning> {
  claim are_resolved(result, was, will_be)

  left = Set.of(will_be.flat_map(loose_faults_in))
  was.filter(it => not loose_faults_in(it).any(fault => left.has(fault)))
}
