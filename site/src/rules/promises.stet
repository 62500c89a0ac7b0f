// What an operator relies on a forecast for. It's said of all the runs that a catalog has, with no
// word of how they're gathered or checked. Nothing here is built into the page.
import ./catalog { Catalog }
import ./collisions { counts_as_shifted, share_a_night }
import ./history { History }
import ./job { FileId, Input, JobId }
import ./night { Span }
import ./reader { Reader }
import ./runs { Run }
import ./timetable { Timetable, is_last_write, is_run, is_write }
import ./warning { Warning }
import ./workdays { Workdays }

part promises_kept

spec fn input_of(run: Run, file: FileId, catalog: Catalog) -> Input? {
  entry = try catalog.jobs.get(run.job)
  try entry.reads.get(file)
}

// The age of a write's file as the run sees it, by its own job's calendar.
spec fn age_for(run: Run, write: Run, input: Input, catalog: Catalog) -> Int {
  require catalog.jobs.has(run.job)

  if input.unit == :nights { return run.night - write.night }
  Workdays(catalog.calendars[catalog.jobs[run.job].calendar]).counted(write.night + 1, run.night)
}

// Whether the run finds the file there, and young enough.
spec fn finds_fresh(run: Run, file: FileId, catalog: Catalog) -> Bool {
  opaque
  input = input_of(run, file, catalog) else return false
  any write: Run {
    is_last_write(write, file, run.start, catalog)
      and age_for(run, write, input, catalog) <= input.max_age
  }
}

// Whether the warnings miss no run that lacks the file or finds it too old, no delivery of it
// that's lost, and no collision that belongs under it.
pub spec fn cover(warnings: [Warning], file: FileId, catalog: Catalog, span: Span) -> Bool {
  cover_writers(warnings, file, catalog, span)
    and every id, _ in catalog.jobs { cover_reader(warnings, id, file, catalog, span) }
}

pub spec fn cover_writers(warnings: [Warning], file: FileId, catalog: Catalog, span: Span) -> Bool {
  opaque
  every run: Run {
    every other: Run {
      if share_a_night(run, other, span)
          and is_write(run, file, catalog)
          and is_write(other, file, catalog) {
        any it in warnings { it.is_collision_of(run, other, file) }
      }
    }
  }
}

// A job that writes nothing has its collisions under its first input.
pub spec fn cover_reader(
  warnings: [Warning],
  id: JobId,
  file: FileId,
  catalog: Catalog,
  span: Span,
) -> Bool {
  entry = catalog.jobs.get(id) else return true
  (if entry.reads.has(file) {
    cover_inputs(warnings, id, file, catalog, span)
      and cover_deliveries(warnings, id, file, catalog, span)
  })
    and if entry.writes.is_empty() and entry.reads.keys().first() == file {
      cover_own_runs(warnings, id, file, catalog, span)
    }
}

pub spec fn cover_inputs(
  warnings: [Warning],
  id: JobId,
  file: FileId,
  catalog: Catalog,
  span: Span,
) -> Bool {
  opaque
  every run: Run {
    if run.job == id and span.has(run.night) and is_run(run, catalog) {
      finds_fresh(run, file, catalog) or any it in warnings { it.is_about_input(run, file) }
    }
  }
}

pub spec fn cover_deliveries(
  warnings: [Warning],
  id: JobId,
  file: FileId,
  catalog: Catalog,
  span: Span,
) -> Bool {
  opaque
  every lost: Run {
    every by: Run {
      if is_left_unread(lost, by, id, file, catalog)
          and is_replaced_during(lost, by, file, catalog, span) {
        any it in warnings { it.is_loss_of(lost, id, file) }
      }
    }
  }
}

// The job needs each delivery, and was in service when this one was written, whenever it retires.
// None of its runs starts between then and the end of `by`.
spec fn is_left_unread(lost: Run, by: Run, id: JobId, file: FileId, catalog: Catalog) -> Bool {
  entry = catalog.jobs.get(id) else return false
  input = entry.reads.get(file) else return false
  input.need == :each_delivery
    and is_write(lost, file, catalog)
    and entry.is_in_service(lost.night)
    and every run: Run {
      if run.job == id and is_run(run, catalog) { not lost.end <= run.start < by.end }
    }
}

// The delivery has gone once `by` ends, and whichever write replaced it was on a night of the span.
spec fn is_replaced_during(lost: Run, by: Run, file: FileId, catalog: Catalog, span: Span) -> Bool {
  is_write(by, file, catalog) and lost.end < by.end and every other: Run {
    if other != lost and lost.end <= other.end <= by.end and is_write(other, file, catalog) {
      span.has(other.night)
    }
  }
}

pub spec fn cover_own_runs(
  warnings: [Warning],
  id: JobId,
  file: FileId,
  catalog: Catalog,
  span: Span,
) -> Bool {
  opaque
  every run: Run {
    every other: Run {
      if share_a_night(run, other, span)
          and run.job == id
          and other.job == id
          and is_run(run, catalog)
          and is_run(other, catalog) {
        any it in warnings { it.is_collision_of(run, other, file) }
      }
    }
  }
}

// Whether all that a warning says is so.
pub spec fn is_true(it: Warning, catalog: Catalog) -> Bool {
  opaque
  match it.trouble {
    :missing(run) => is_reading(it, run, catalog) and is_used_up(it, run, catalog)
    :stale(run, age) => is_reading(it, run, catalog) and is_too_old(it, run, age, catalog)
    :overwritten(by) => is_lost(it, by, catalog)
    :collision(together) => is_crowded(it, together, catalog)
  }
}

// The run is real and reads the file, and the warning names the last run that wrote it.
spec fn is_reading(it: Warning, run: Run, catalog: Catalog) -> Bool {
  opaque
  is_run(run, catalog)
    and run.night == it.night
    and run.job == it.job
    and input_of(run, it.file, catalog) is not none
    and is_last_write(it.last_write, it.file, run.start, catalog)
}

// No run has written the file, or another run of the job has had this delivery.
spec fn is_used_up(it: Warning, run: Run, catalog: Catalog) -> Bool {
  opaque
  write = it.last_write else return true
  input_of(run, it.file, catalog) is some(input)
    and input.need == :each_delivery
    and any other: Run {
      other != run
        and other.job == run.job
        and write.end <= other.start <= run.start
        and is_run(other, catalog)
    }
}

spec fn is_too_old(it: Warning, run: Run, age: Int, catalog: Catalog) -> Bool {
  opaque
  write = it.last_write else return false
  input = input_of(run, it.file, catalog) else return false
  age == age_for(run, write, input, catalog) and age > input.max_age
}

// The job was owed the delivery, and none of its runs started before that was replaced.
spec fn is_lost(it: Warning, by: Run, catalog: Catalog) -> Bool {
  opaque
  lost = it.last_write else return false
  is_left_unread(lost, by, it.job, it.file, catalog)
    and is_write(by, it.file, catalog)
    and lost != by
    and lost.end <= by.end
    and by.night == it.night
}

// Several real runs share the night, and all write the file or are of one job.
spec fn is_crowded(it: Warning, together: [Run], catalog: Catalog) -> Bool {
  opaque
  (every run in together { is_run(run, catalog) and run.night == it.night })
    and ((every run in together { is_write(run, it.file, catalog) })
      or every run in together { run.job == it.job })
    and together.size >= 2
    and together[0] != together[1]
    and any run in together { is_put_down_to(it, run, catalog) }
}

spec fn is_put_down_to(it: Warning, run: Run, catalog: Catalog) -> Bool {
  opaque
  counts_as_shifted(run)
    and run.job == it.job
    and is_last_write(it.last_write, it.file, run.start, catalog)
}
