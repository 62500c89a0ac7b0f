// Finds the nights onto which a shift has crowded several runs.
import ./history { History }
import ./night { Night, Span }
import ./runs { Run }
import ./warning { Warning }

// A run that's moved only to another time of its due date doesn't count.
pub spec fn counts_as_shifted(run: Run) -> Bool { run.origin == :extra or run.due != run.night }

// Whether two runs are on one night of the span, and the first was shifted there.
pub spec fn share_a_night(run: Run, other: Run, span: Span) -> Bool {
  run != other and run.night == other.night and counts_as_shifted(run) and span.has(run.night)
}

// `rivals` are runs that shouldn't share a night: all that write the file, or those of one job.
pub fn find(rivals: [Run], history: History, span: Span) -> List<Warning> {
  // A shifted run that shares its night is always reported, and nothing else is.
  claim every run in rivals {
    if run.is_shifted() and span.has(run.night) and on_night(rivals, run.night).size >= 2 {
      any it in result { it.night == run.night }
    }
  }

  claim every run in rivals {
    every other in rivals {
      if share_a_night(run, other, span) {
        any it in result { it.is_collision_of(run, other, history.file) }
      }
    }
  }

  claim every it in result { is_collision(it, rivals) and it.file == history.file }

  // It's put down to one of the shifted runs, and names the write that this run finds.
  claim every it in result {
    span.has(it.night) and any run in rivals {
      run.night == it.night
        and run.is_shifted()
        and it.job == run.job
        and it.last_write == history.last_write(run.start)
    }
  }

  // No night is reported twice.
  claim every later in 0..result.size {
    every earlier in 0..later { result[earlier].night != result[later].night }
  }

  var found = List<Warning>()
  for run in rivals {
    if not run.is_shifted() or not span.has(run.night) { continue }

    // This comes first, so that the rivals are gone through only once for each night.
    if found.any(it => it.night == run.night) { continue }
    together = on_night(rivals, run.night)
    if together.size < 2 { continue }

    last_write = history.last_write(run.start)
    found.push(Warning {
      night: run.night,
      file: history.file,
      last_write,
      job: run.job,
      trouble: :collision(together),
    })
  }

  found
}

// Whether a warning lists all of its night's runs, which are several and include a shifted one.
pub spec fn is_collision(it: Warning, rivals: [Run]) -> Bool {
  :collision(listed) = it.trouble else return false
  listed == rivals.filter(run => run.night == it.night)
    and listed.size >= 2
    and any run in listed { counts_as_shifted(run) }
}

fn on_night(rivals: [Run], date: Night) -> List<Run> { rivals.filter(run => run.night == date) }
