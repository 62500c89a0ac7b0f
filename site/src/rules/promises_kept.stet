// The lemmas that lead from the claims of each check to the promises.
part of promises

// Whether this is the reader of the history's file that the timetable gives to a job.
pub spec fn is_reader(reader: Reader, history: History, plan: Timetable, catalog: Catalog) -> Bool {
  entry = catalog.jobs.get(reader.id) else return false
  plan.fits(catalog)
    and plan.is_history(history, catalog)
    and identical(reader.job, entry)
    and entry.reads.get(history.file) == reader.input
    and identical(reader.days, plan.days[entry.calendar])
    and is_permutation(reader.runs, plan.runs[reader.id])
}

proof fn reader_has_the_runs(reader: Reader, history: History, plan: Timetable, catalog: Catalog) {
  require is_reader(reader, history, plan, catalog)
  claim every run in reader.runs { run.job == reader.id and is_run(run, catalog) }
  claim every later in 0..reader.runs.size {
    every earlier in 0..later { reader.runs[earlier] != reader.runs[later] }
  }
}

proof fn judges_a_run(
  reader: Reader,
  history: History,
  plan: Timetable,
  catalog: Catalog,
  position: Int,
) {
  require is_reader(reader, history, plan, catalog)
  require 0 <= position < reader.runs.size and plan.span.has(reader.runs[position].night)

  spec run = reader.runs[position]
  claim if reader.check_run(history, position) returns some(it) { is_true(it, catalog) }
  claim if history.last_write(run.start) is some(write)
      and reader.exact_age(write.night, run.night) <= reader.input.max_age {
    finds_fresh(run, history.file, catalog)
  }

  reader_has_the_runs(reader, history, plan, catalog)
  prove is_run(run, catalog) and run.job == reader.id
  timetable.knows_the_last_write(plan, catalog, history, run.start)
  prove input_of(run, history.file, catalog) == reader.input
  if history.last_write(run.start) is some(write) {
    prove is_last_write(write, history.file, run.start, catalog)
    prove age_for(run, write, reader.input, catalog) == reader.exact_age(write.night, run.night)
  }

  if reader.check_run(history, position) returns some(it) {
    match it.trouble {
      // Either the file is absent or an earlier run has had it, or else it's too old.
      :missing(_) => prove is_used_up(it, run, catalog)
      :stale(_, age) => prove is_too_old(it, run, age, catalog)
      else => prove false
    }
  }
}

pub proof fn judges_inputs(reader: Reader, history: History, plan: Timetable, catalog: Catalog) {
  require is_reader(reader, history, plan, catalog)
  require reader.bad_inputs(history, plan.span) returns _

  spec found = reader.bad_inputs(history, plan.span)
  claim every it in found { is_true(it, catalog) }
  claim cover_inputs(found, reader.id, history.file, catalog, plan.span)

  prove every position, run in reader.runs {
    if plan.span.has(run.night) {
      (if reader.check_run(history, position) returns some(it) { is_true(it, catalog) })
        and (finds_fresh(run, history.file, catalog)
          or any it in found { it.is_about_input(run, history.file) })
    }
  } by {
    judges_a_run(reader, history, plan, catalog, position)
  }

  prove every run: Run {
    if run.job == reader.id and plan.span.has(run.night) and is_run(run, catalog) {
      reader.runs.has(run)
    }
  }
}

pub proof fn judges_deliveries(
  reader: Reader,
  history: History,
  plan: Timetable,
  catalog: Catalog,
) {
  require is_reader(reader, history, plan, catalog)
  require reader.lost_deliveries(history, plan.span) returns _

  spec found = reader.lost_deliveries(history, plan.span)
  claim every it in found { is_true(it, catalog) }
  claim cover_deliveries(found, reader.id, history.file, catalog, plan.span)

  prove every lost: Run {
    every by: Run {
      if is_left_unread(lost, by, reader.id, history.file, catalog)
          and is_replaced_during(lost, by, history.file, catalog, plan.span) {
        any it in found { it.is_loss_of(lost, reader.id, history.file) }
      }
    }
  } by {
    finds_a_loss(reader, history, plan, catalog, lost, by)
  }

  prove every it in found { is_true(it, catalog) } by {
    prove every i in 1..history.writes.size {
      if reader.is_loss(it, history, i) { is_true(it, catalog) }
    } by {
      judges_a_loss(reader, history, plan, catalog, it, i)
    }
  }
}

proof fn finds_a_loss(
  reader: Reader,
  history: History,
  plan: Timetable,
  catalog: Catalog,
  lost: Run,
  by: Run,
) {
  require is_reader(reader, history, plan, catalog)
  require reader.lost_deliveries(history, plan.span) returns _
  require is_left_unread(lost, by, reader.id, history.file, catalog)
  require is_replaced_during(lost, by, history.file, catalog, plan.span)
  claim any it in reader.lost_deliveries(history, plan.span) {
    it.is_loss_of(lost, reader.id, history.file)
  }

  // However old the delivery is, the history has it, since no later write is over before the span.
  prove plan.span.has(by.night)

  timetable.has_the_runs(plan, catalog, by)
  timetable.looks_back_far_enough(plan, catalog, lost)
  prove every run in history.writes { is_write(run, history.file, catalog) } by {
    timetable.has_the_runs(plan, catalog, run)
  }

  prove history.writes.has(lost) and history.writes.has(by)
  reader_has_the_runs(reader, history, plan, catalog)
  if history.writes.find(lost) is some(position) {
    next = history.writes[position + 1]
    prove next != lost and lost.end <= next.end <= by.end
    prove every run in reader.runs { history.finished_by(run.start) != position + 1 }
  }
}

proof fn judges_a_loss(
  reader: Reader,
  history: History,
  plan: Timetable,
  catalog: Catalog,
  it: Warning,
  position: Int,
) {
  require is_reader(reader, history, plan, catalog) and plan.span.has(it.night)
  require 1 <= position < history.writes.size and reader.is_loss(it, history, position)
  claim is_true(it, catalog)

  (lost, by) = (history.writes[position - 1], history.writes[position])
  timetable.has_the_runs(plan, catalog, lost)
  timetable.has_the_runs(plan, catalog, by)
  prove every run: Run {
    if run.job == it.job and is_run(run, catalog) and lost.end <= run.start { by.end <= run.start }
  } by {
    if run.night <= plan.span.last + 1 { timetable.looks_back_far_enough(plan, catalog, run) }
  }
}

pub proof fn judges_collisions(rivals: [Run], history: History, plan: Timetable, catalog: Catalog) {
  require plan.fits(catalog) and plan.is_history(history, catalog)
  require rivals == history.writes or any id, _ in catalog.jobs { rivals == plan.runs[id] }
  require collisions.find(rivals, history, plan.span) returns _

  spec found = collisions.find(rivals, history, plan.span)
  claim every it in found { is_true(it, catalog) }
  claim if rivals == history.writes { cover_writers(found, history.file, catalog, plan.span) }
  claim every id, _ in catalog.jobs {
    if rivals == plan.runs[id] { cover_own_runs(found, id, history.file, catalog, plan.span) }
  }

  prove every run: Run {
    if plan.span.has(run.night) and is_run(run, catalog) { plan.runs[run.job].has(run) }
  }

  prove every run in rivals { is_run(run, catalog) }

  prove every later in 0..rivals.size {
    every earlier in 0..later { rivals[earlier] != rivals[later] }
  }

  if rivals != history.writes {
    prove every run in rivals { run.job == rivals[0].job }
  }

  prove every it in found { is_true(it, catalog) } by {
    prove every run in rivals {
      if run.night == it.night
          and run.is_shifted()
          and it.job == run.job
          and it.last_write == history.last_write(run.start) {
        is_true(it, catalog)
      }
    } by {
      names_the_last_write(it, run, history, plan, catalog)
      judges_a_collision(it, run, rivals, catalog)
    }
  }
}

proof fn judges_a_collision(it: Warning, blamed: Run, rivals: [Run], catalog: Catalog) {
  require collisions.is_collision(it, rivals) and rivals.has(blamed) and blamed.night == it.night
  require counts_as_shifted(blamed) and blamed.job == it.job
  require is_last_write(it.last_write, it.file, blamed.start, catalog)
  require every run in rivals { is_run(run, catalog) }
  require every later in 0..rivals.size {
    every earlier in 0..later { rivals[earlier] != rivals[later] }
  }

  require (every run in rivals { is_write(run, it.file, catalog) })
    or every run in rivals { run.job == it.job }
  claim is_true(it, catalog)

  if it.trouble is :collision(together) { prove is_crowded(it, together, catalog) }
}

proof fn names_the_last_write(
  it: Warning,
  run: Run,
  history: History,
  plan: Timetable,
  catalog: Catalog,
) {
  require plan.fits(catalog) and plan.is_history(history, catalog)
  require is_run(run, catalog) and plan.span.has(run.night)
  require it.file == history.file and it.last_write == history.last_write(run.start)
  claim is_last_write(it.last_write, it.file, run.start, catalog)

  timetable.knows_the_last_write(plan, catalog, history, run.start)
}

pub spec fn keeps_cover(fewer: [Warning], more: [Warning], catalog: Catalog, span: Span) -> Bool {
  (every file: FileId {
    if cover_writers(fewer, file, catalog, span) { cover_writers(more, file, catalog, span) }
  })
    and every file: FileId {
      every id: JobId {
        (if cover_inputs(fewer, id, file, catalog, span) {
          cover_inputs(more, id, file, catalog, span)
        })
          and (if cover_deliveries(fewer, id, file, catalog, span) {
            cover_deliveries(more, id, file, catalog, span)
          })
          and if cover_own_runs(fewer, id, file, catalog, span) {
            cover_own_runs(more, id, file, catalog, span)
          }
      }
    }
}

// Adding warnings uncovers nothing.
pub proof fn more_still_cover(fewer: [Warning], more: [Warning], catalog: Catalog, span: Span) {
  require every it in fewer { more.has(it) }
  claim keeps_cover(fewer, more, catalog, span)
}

pub proof fn joined_still_cover(these: [Warning], those: [Warning], catalog: Catalog, span: Span) {
  claim keeps_cover(these, these + those, catalog, span)
  claim keeps_cover(those, these + those, catalog, span)
}
