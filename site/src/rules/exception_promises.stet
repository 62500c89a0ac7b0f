// What an operator relies on an exception for. Nothing here is built into the page.
import ./exception { Exception }
import ./job { Job, JobId }
import ./lapse
import ./runs { Run }
import ./workdays { Workdays }

// No due date ever runs twice, however far apart the nights, and no night has two extra runs.
pub proof fn never_runs_twice(one: Run, other: Run, id: JobId, source: Job, days: Workdays) {
  require one.is_of(id, source, days) and other.is_of(id, source, days)
  require one.due == other.due and (one.origin == :extra) == (other.origin == :extra)
  claim one == other
}

// An exception changes only its own run. `Catalog.apply` claims that saving or removing one alters
// only its slot, so removing it gives exactly the runs that there'd be without it.
pub proof fn changes_only_its_own_run(run: Run, id: JobId, one: Job, other: Job, days: Workdays) {
  require Job { ..one, exceptions: other.exceptions } == other
  require one.exceptions.get(run.slot()) == other.exceptions.get(run.slot())
  claim run.is_of(id, one, days) == run.is_of(id, other, days)
}

// A run never takes place if it's listed as skipped, or its exception as lapsed.
pub proof fn runs_only_if_in_effect(
  run: Run,
  it: Exception,
  id: JobId,
  source: Job,
  days: Workdays,
) {
  require run.is_of(id, source, days) and source.exceptions.get(run.slot()) == it
  claim it is not :skip(_) and lapse.is_in_effect(it, source, days)
}
