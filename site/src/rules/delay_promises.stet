// What an operator relies on a delay for. Nothing here is built into the page.
part of delay

// Once it's saved, each run that it holds back starts exactly that many minutes later. Every other
// run, on any night, is just as it was, and there are no others.
pub proof fn moves_just_its_runs(it: Delay, before: Catalog, seen: Catalog, run: Run) {
  claim if it.changes(before) returns changes and before.after(changes, seen) returns after {
    is_run(run, after) == it.gives(run, before)
  }

  if it.changes(before) returns changes and before.after(changes, seen) returns after {
    judges_run(it, changes, before, after, run)
  }
}

spec fn Delay.gives(self, run: Run, before: Catalog) -> Bool {
  (is_run(run, before) and not @holds_back(run, before))
    or any was: Run { @holds_back(was, before) and @turns_into(was, run) }
}

spec fn Delay.holds_back(self, run: Run, source: Catalog) -> Bool {
  is_run(run, source) and run.night == night.of(@night) and run.start >= @from
}

spec fn Delay.turns_into(self, was: Run, run: Run) -> Bool {
  run.job == was.job
    and run.start == was.start + @minutes
    and run.end == was.end + @minutes
    and night.opening(run.night) <= run.start < night.opening(run.night + 1)
    and if was.origin == :extra {
      run.origin == :extra and run.due == run.night
    } else {
      run.origin == :moved and run.due == was.due
    }
}

spec fn Delay.is_plain(self, run: Run) -> Bool {
  not @reaches_noon(run) and night.plannable.has(run.due)
}

spec fn Delay.reaches_noon(self, run: Run) -> Bool {
  run.start + @minutes >= night.opening(run.night + 1)
}
