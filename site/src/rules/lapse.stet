// Whether an exception is in effect, as its job and its calendar are now.
import ./catalog { Catalog }
import ./exception { Exception }
import ./job { Job, JobId }
import ./night
import ./workdays { Workdays }

pub type Lapse = not_due | skipped_by_calendar | out_of_service

// Why the exception has lapsed, or none if it's in effect.
pub fn of(it: Exception, source: Job, days: Workdays) -> Lapse? {
  claim (result is none) == is_in_effect(it, source, days)

  slot = it.slot()
  if not slot.is_extra and not source.schedule.has(days, slot.date) { return :not_due }

  date = it.chosen_night() else source.shift.apply(days, slot.date) else return :skipped_by_calendar
  if source.is_in_service(date) { none } else { :out_of_service }
}

pub spec fn is_in_effect(it: Exception, source: Job, days: Workdays) -> Bool {
  match it {
    :skip(skip) => source.schedule.is_due(days, night.of(skip.due))
      and source.shift.apply(days, night.of(skip.due)) is some(date)
      and source.is_in_service(date)
    :move(move) => source.schedule.is_due(days, night.of(move.due))
      and source.is_in_service(night.of(move.night))
    :extra(extra) => source.is_in_service(night.of(extra.night))
  }
}

pub data Lapsed { job: JobId, exception: Exception, cause: Lapse }

// Whether both catalogs have the exception, and it's in effect only in the first.
pub spec fn lapses(it: Exception, id: JobId, before: Catalog, after: Catalog) -> Bool {
  opaque
  (some(was), some(entry)) = (before.jobs.get(id), after.jobs.get(id)) else return false
  was.exceptions.get(it.slot()) == it
    and entry.exceptions.get(it.slot()) == it
    and is_in_effect(it, was, Workdays(before.calendars[was.calendar]))
    and not is_in_effect(it, entry, Workdays(after.calendars[entry.calendar]))
}

// Whether these are just the exceptions that lapse between the two catalogs, on any date.
pub spec fn are_named(named: [Lapsed], before: Catalog, after: Catalog) -> Bool {
  (every one in named { lapses(one.exception, one.job, before, after) }) and every id: JobId {
    every it: Exception {
      if lapses(it, id, before, after) {
        any one in named { one.job == id and one.exception == it }
      }
    }
  }
}

// With the catalogs the other way round, this gives those that are revived.
pub fn between(before: Catalog, after: Catalog) -> List<Lapsed> {
  claim are_named(result, before, after)

  if after.jobs.all((_, entry) => entry.exceptions.by_slot.is_empty()) { return [] }

  (old_days, days) = (before.workdays(), after.workdays())
  var found = List<Lapsed>()
  for id, entry in after.jobs {
    was = before.jobs.get(id) else continue
    found += of_job(id, was, old_days[was.calendar], entry, days[entry.calendar])
  }

  found
}

fn of_job(id: JobId, was: Job, old_days: Workdays, entry: Job, days: Workdays) -> List<Lapsed> {
  var found = List<Lapsed>()
  for slot, it in entry.exceptions.by_slot {
    cause = of(it, entry, days) else continue
    if was.exceptions.get(slot) == it and of(it, was, old_days) is none {
      found.push(Lapsed { job: id, exception: it, cause })
    }
  }

  found
}
