// Whether an exception is in effect, as its job and its calendar are now.
import ./catalog { Catalog }
import ./exception { Exception }
import ./job { Job, JobId }
import ./night
import ./workdays { Workdays }

pub type Lapse = not_due | skipped_by_calendar | out_of_service

// Why the exception has lapsed, or none if it's in effect.
pub fn of(it: Exception, source: Job, days: Workdays) -> Lapse? {
  claim (result is none) == is_in_effect(it, source, days)

  slot = it.slot()
  if not slot.is_extra and not source.schedule.has(days, slot.date) { return :not_due }

  date = it.chosen_night() else source.shift.apply(days, slot.date) else return :skipped_by_calendar
  if source.is_in_service(date) { none } else { :out_of_service }
}

pub spec fn is_in_effect(it: Exception, source: Job, days: Workdays) -> Bool {
  opaque
  match it {
    :skip(skip) => source.schedule.is_due(days, night.of(skip.due))
      and source.shift.apply(days, night.of(skip.due)) is some(date)
      and source.is_in_service(date)
    :move(move) => source.schedule.is_due(days, night.of(move.due))
      and source.is_in_service(night.of(move.night))
    :extra(extra) => source.is_in_service(night.of(extra.night))
  }
}

pub data Lapsed { job: JobId, exception: Exception, cause: Lapse }

// Whether both catalogs have the exception, and it's in effect only in the first.
pub spec fn lapses(it: Exception, id: JobId, before: Catalog, after: Catalog) -> Bool {
  opaque

  claim if result {
    before.jobs.has(id) and after.jobs.has(id) and after.jobs[id].exceptions.by_slot.has(it.slot())
  }

  (some(was), some(entry)) = (before.jobs.get(id), after.jobs.get(id)) else return false
  was.exceptions.get(it.slot()) == it
    and entry.exceptions.get(it.slot()) == it
    and is_in_effect(it, was, Workdays(before.calendars[was.calendar]))
    and not is_in_effect(it, entry, Workdays(after.calendars[entry.calendar]))
}

// Whether these are just the exceptions that lapse between the two catalogs, on any date.
pub spec fn are_named(named: [Lapsed], before: Catalog, after: Catalog) -> Bool {
  (every one in named { lapses(one.exception, one.job, before, after) }) and every id: JobId {
    every it: Exception {
      if lapses(it, id, before, after) {
        any one in named { one.job == id and one.exception == it }
      }
    }
  }
}

// With the catalogs the other way round, this gives those that are revived.
pub fn between(before: Catalog, after: Catalog) -> List<Lapsed> {
  claim are_named(result, before, after)

  if after.jobs.all((_, entry) => entry.exceptions.by_slot.is_empty()) { return [] }

  (old_days, days) = (before.workdays(), after.workdays())
  var found = List<Lapsed>()
  for id, entry in after.jobs {
    invariant every one in found { lapses(one.exception, one.job, before, after) }
    invariant every done: JobId {
      every it: Exception {
        if not _rest.has(done) and lapses(it, done, before, after) {
          any one in found { one.job == done and one.exception == it }
        }
      }
    }

    was = before.jobs.get(id) else continue
    found += of_job(id, before, old_days[was.calendar], after, days[entry.calendar])
  }

  found
}

fn of_job(
  id: JobId,
  before: Catalog,
  old_days: Workdays,
  after: Catalog,
  days: Workdays,
) -> List<Lapsed> {
  proved require before.jobs.has(id) and after.jobs.has(id)
  proved require identical(old_days, Workdays(before.calendars[before.jobs[id].calendar]))
  proved require identical(days, Workdays(after.calendars[after.jobs[id].calendar]))
  claim every one in result { one.job == id and lapses(one.exception, id, before, after) }
  claim every it: Exception {
    if lapses(it, id, before, after) {
      any one in result { one.exception == it }
    }
  }

  was = before.job(id)
  entry = after.job(id)
  var found = List<Lapsed>()
  for slot, it in entry.exceptions.by_slot {
    invariant every one in found { one.job == id and lapses(one.exception, id, before, after) }
    invariant every done: Exception {
      if not _rest.has(done.slot()) and lapses(done, id, before, after) {
        any one in found { one.exception == done }
      }
    }

    cause = of(it, entry, days) else continue
    if was.exceptions.get(slot) == it and of(it, was, old_days) is none {
      found.push(Lapsed { job: id, exception: it, cause })
    }
  }

  found
}
