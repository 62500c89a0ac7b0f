// Whether an exception is in effect, as its job and its calendar are now.
import ./exception { Exception }
import ./job { Job }
import ./night
import ./workdays { Workdays }

pub type Lapse = not_due | skipped_by_calendar | out_of_service

// Why the exception has lapsed, or none if it's in effect.
pub fn of(it: Exception, source: Job, days: Workdays) -> Lapse? {
  claim (result is none) == is_in_effect(it, source, days)

  slot = it.slot()
  if not slot.is_extra and not source.schedule.has(days, slot.date) { return :not_due }

  date = it.chosen_night() else source.shift.apply(days, slot.date) else return :skipped_by_calendar
  if source.is_in_service(date) { none } else { :out_of_service }
}

pub spec fn is_in_effect(it: Exception, source: Job, days: Workdays) -> Bool {
  match it {
    :skip(skip) => source.schedule.is_due(days, night.of(skip.due))
      and source.shift.apply(days, night.of(skip.due)) is some(date)
      and source.is_in_service(date)
    :move(move) =>
      source.schedule.is_due(days, night.of(move.due)) and source.is_in_service(night.of(move.night))
    :extra(extra) => source.is_in_service(night.of(extra.night))
  }
}
