// How the promise in delay_promises.stet is proved.
part of delay

spec fn Delay.leaves_slot(self, run: Run) -> Bool { run.origin == :extra and @reaches_noon(run) }

spec fn Delay.is_new_slot(self, slot: Slot, run: Run) -> Bool {
  slot.is_extra == (run.origin == :extra)
    and slot.date == run.due + if @leaves_slot(run) { 1 } else { 0 }
}

// Whether the exception gives the run its new time, and takes no other's place.
spec fn Delay.records(self, it: Exception, run: Run, source: Catalog) -> Bool {
  (some(date), some(starts)) = (it.chosen_night(), it.own_start()) else return false
  @is_new_slot(it.slot(), run)
    and night.opening(date) + night.minutes_until(starts) == run.start + @minutes
    and source.jobs.get(run.job) is some(entry)
    and entry.is_in_service(date)
    and if @leaves_slot(run) { entry.exceptions.get(it.slot()) is none }
}

spec fn Delay.is_for(self, change: Change, run: Run, source: Catalog) -> Bool {
  match change {
    :save_exception(id, it) => id == run.job and @records(it, run, source)
    :remove_exception(id, slot) => id == run.job and slot == run.slot() and @leaves_slot(run)
    else => false
  }
}

spec fn Delay.is_covered(self, run: Run, changes: [Change]) -> Bool {
  (any change in changes {
    change is :save_exception(id, it) and id == run.job and @is_new_slot(it.slot(), run)
  }) and if @leaves_slot(run) { changes.has(:remove_exception(run.job, run.slot())) }
}

// Whether each change is for a run that's held back, and each such run has its changes.
spec fn Delay.is_recorded_by(self, changes: [Change], source: Catalog) -> Bool {
  (every change in changes {
    any run: Run { @holds_back(run, source) and @is_for(change, run, source) }
  })
    and every run: Run {
      if @holds_back(run, source) { @is_covered(run, changes) }
    }
}

// The changes leave the run's slot alone, save an exception in it, or empty it.
proof fn judges_run(it: Delay, changes: [Change], before: Catalog, after: Catalog, run: Run) {
  require it.is_recorded_by(changes, before) and after.has_exceptions_of(changes, before)
  claim is_run(run, after) == it.gives(run, before)

  prove after.has_slot_from(changes, before, run.job, run.slot())

  if every change in changes { not change.is_about(run.job, run.slot()) } {
    judges_untouched(it, changes, before, after, run)
  } else if after.exception(run.job, run.slot()) is some(saved) {
    prove any was: Run {
      it.holds_back(was, before) and it.is_for(:save_exception(run.job, saved), was, before)
    }

    prove every was: Run {
      if it.holds_back(was, before) and was.job == run.job and it.records(saved, was, before) {
        is_run(run, after) == it.gives(run, before)
      }
    } by {
      judges_delayed(it, before, after, was, saved, run)
    }
  } else {
    prove any was: Run {
      it.holds_back(was, before) and it.is_for(:remove_exception(run.job, run.slot()), was, before)
    }

    prove every was: Run {
      if it.holds_back(was, before)
          and was.job == run.job
          and was.slot() == run.slot()
          and it.leaves_slot(was) {
        not is_run(run, after) and not it.gives(run, before)
      }
    } by {
      judges_left(it, before, after, was, run)
    }
  }
}

spec fn keeps_the_rest(before: Catalog, after: Catalog, id: JobId) -> Bool {
  (every other: CalendarId { after.calendars.get(other) == before.calendars.get(other) })
    and catalog.differ_only_in_exceptions(after.jobs.get(id), before.jobs.get(id))
}

proof fn judges_untouched(it: Delay, changes: [Change], before: Catalog, after: Catalog, run: Run) {
  require it.is_recorded_by(changes, before) and keeps_the_rest(before, after, run.job)
  require every change in changes { not change.is_about(run.job, run.slot()) }
  require after.exception(run.job, run.slot()) == before.exception(run.job, run.slot())
  claim is_run(run, after) == it.gives(run, before)

  prove not it.holds_back(run, before) by {
    prove if it.holds_back(run, before) { it.is_covered(run, changes) }
  }

  prove every was: Run {
    if it.holds_back(was, before) { not it.turns_into(was, run) }
  } by {
    has_its_slot(was, before)
  }
}

proof fn has_its_slot(run: Run, source: Catalog) {
  require is_run(run, source)
  claim if run.origin == :extra {
    run.due == run.night and source.exception(run.job, run.slot()) is not none
  }
}

proof fn is_due(run: Run, entry: Job, days: Workdays) {
  require run.is_of(run.job, entry, days) and run.origin != :extra
  claim entry.schedule.is_due(days, run.due)
}

proof fn is_alone_in_slot(one: Run, other: Run, source: Catalog) {
  require is_run(one, source) and is_run(other, source)
  require one.job == other.job and one.slot() == other.slot()
  claim one == other
}

proof fn judges_delayed(
  it: Delay,
  before: Catalog,
  after: Catalog,
  was: Run,
  saved: Exception,
  run: Run,
) {
  require it.holds_back(was, before) and was.job == run.job and it.records(saved, was, before)
  require keeps_the_rest(before, after, run.job) and after.exception(run.job, run.slot()) == saved
  claim is_run(run, after) == it.gives(run, before)

  has_its_slot(was, before)
  prove saved.slot() == run.slot()
  prove identical(
    after.calendars[before.jobs[run.job].calendar],
    before.calendars[before.jobs[run.job].calendar],
  )
  starts_later(it, before, after, was, saved, run)
  if is_run(run, before) { is_alone_in_slot(run, was, before) }

  prove every other: Run {
    if it.holds_back(other, before) and it.turns_into(other, run) { other == was }
  } by {
    has_its_slot(other, before)
    is_alone_in_slot(other, was, before)
  }
}

proof fn starts_later(
  it: Delay,
  before: Catalog,
  after: Catalog,
  was: Run,
  saved: Exception,
  run: Run,
) {
  require it.holds_back(was, before) and was.job == run.job and it.records(saved, was, before)
  require keeps_the_rest(before, after, run.job) and after.exception(run.job, run.slot()) == saved
  claim is_run(run, after) == it.turns_into(was, run)

  has_its_slot(was, before)
  (entry, edited) = (before.jobs[run.job], after.jobs[run.job])
  prove saved.slot() == run.slot()
  prove identical(after.calendars[edited.calendar], before.calendars[entry.calendar])
  prove identical(edited.schedule, entry.schedule)
  if it.turns_into(was, run) {
    if was.origin != :extra {
      is_due(was, entry, Workdays(before.calendars[entry.calendar]))
    }

    prove identical(
      Workdays(after.calendars[edited.calendar]),
      Workdays(before.calendars[entry.calendar]),
    )
    prove saved.chosen_night() == run.night
    prove timetable.dawn <= run.night
    prove edited.is_in_service(run.night)
    prove run.end == run.start + edited.minutes
    prove if was.origin != :extra {
      edited.schedule.is_due(Workdays(after.calendars[edited.calendar]), run.due)
    }

    prove run.is_of(run.job, edited, Workdays(after.calendars[edited.calendar]))
  }
}

// An extra run that passes noon leaves nothing on its old night.
proof fn judges_left(it: Delay, before: Catalog, after: Catalog, was: Run, run: Run) {
  require it.holds_back(was, before) and it.leaves_slot(was)
  require was.job == run.job and was.slot() == run.slot()
  require after.exception(run.job, run.slot()) is none
  claim not is_run(run, after) and not it.gives(run, before)

  has_its_slot(was, before)
  if is_run(run, before) { is_alone_in_slot(run, was, before) }
  prove every other: Run {
    if it.holds_back(other, before) { not it.turns_into(other, run) }
  } by {
    has_its_slot(other, before)
    if it.turns_into(other, run) { is_alone_in_slot(other, was, before) }
  }
}
