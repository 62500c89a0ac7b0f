// What each change has to do to a catalog, and when it's refused. Only claims use these.
part of catalog

spec fn Catalog.refuses(self, change: Change) -> Bool {
  match change {
    :save_job(id, entry) => (id is some(known) and not @jobs.has(known))
      or (any other, it in @jobs { other != id and names.is_same(it.name, entry.name) })
      or entry.writes.size + entry.reads.size == 0
      or not @calendars.has(entry.calendar)
      or (any file in entry.writes { not @files.has(file) })
      or any file, _ in entry.reads { not @files.has(file) }
    :retire_job(id, _) | :reinstate_job(id) => not @jobs.has(id)
    :delete_job(_) => false
    :save_exception(id, it) => not (@jobs.get(id) is some(entry)
      and lapse.is_in_effect(it, entry, Workdays(@calendars[entry.calendar])))
    :remove_exception(id, slot) => @exception(id, slot) is none
    :save_file(id, file) => (id is some(known) and not @files.has(known))
      or any other, it in @files { other != id and names.is_same(it.name, file.name) }
    :delete_file(id) => any _, entry in @jobs { entry.writes.has(id) or entry.reads.has(id) }
    :add_calendar(source) => any _, it in @calendars { names.is_same(it.name, source.name) }
    :edit_calendar(id, name, _) => not @calendars.has(id)
      or any other, it in @calendars { other != id and names.is_same(it.name, name) }
    :delete_calendar(id) => any _, entry in @jobs { entry.calendar == id }
    :add_holiday(id, holiday) => not @calendars.has(id)
      or any other in @calendars[id].holidays { other.rule == holiday.rule }
    :remove_holiday(id, _) => not @calendars.has(id)
  }
}

// Whether `found` is the job that has this id once the change is made. Something new gets the next
// id.
spec fn Catalog.is_job_after(self, change: Change, id: JobId, found: Job?) -> Bool {
  was = @jobs.get(id)
  match change {
    :save_job(none, entry) if Int(id) == @next_id => found == entry
    :save_job(some(saved), entry) if saved == id => was is some(before)
      and found == Job { ..entry, retired_from: before.retired_from, exceptions: before.exceptions }
    :retire_job(retired, from) if retired == id => was is some(before)
      and found == Job { ..before, retired_from: from }
    :reinstate_job(back) if back == id => was is some(before)
      and found == Job { ..before, retired_from: none }
    :delete_job(deleted) if deleted == id => found is none
    :save_exception(edited, it) if edited == id =>
      was is some(before) and has_in_slot(found, before, it.slot(), it)
    :remove_exception(edited, slot) if edited == id =>
      was is some(before) and has_in_slot(found, before, slot, none)
    else => found == was
  }
}

// Whether the job is as it was before, except that it has this in the slot.
spec fn has_in_slot(found: Job?, before: Job, slot: Slot, held: Exception?) -> Bool {
  found is some(it)
    and agree_on_form(it, before)
    and it.retired_from == before.retired_from
    and it.exceptions.get(slot) == held
    and every other: Slot {
      other == slot or it.exceptions.get(other) == before.exceptions.get(other)
    }
}

spec fn Catalog.file_after(self, change: Change, id: FileId) -> DataFile? {
  match change {
    :save_file(saved, file) if id == (saved else FileId(@next_id)) => file
    :delete_file(deleted) if deleted == id => none
    else => try @files.get(id)
  }
}

// Whether `found` is the calendar that has this id once the change is made.
spec fn Catalog.is_calendar_after(self, change: Change, id: CalendarId, found: Calendar?) -> Bool {
  was = @calendars.get(id)
  match change {
    :add_calendar(source) if Int(id) == @next_id => found == source
    :edit_calendar(edited, name, week) if edited == id => was is some(before)
      and found == Calendar { ..before, name, week }
    :delete_calendar(deleted) if deleted == id => found is none
    :add_holiday(edited, holiday) if edited == id =>
      was is some(before) and has_holidays(found, before, before.holidays + [holiday])
    :remove_holiday(edited, holiday) if edited == id => was is some(before)
      and has_holidays(found, before, before.holidays.filter(other => other != holiday))
    else => found == was
  }
}

spec fn has_holidays(found: Calendar?, before: Calendar, holidays: [Holiday]) -> Bool {
  found is some(it)
    and it.name == before.name
    and it.week == before.week
    and it.holidays == holidays
}

pub spec fn Change.is_about(self, id: JobId, slot: Slot) -> Bool {
  match self {
    :save_exception(edited, it) => edited == id and it.slot() == slot
    :remove_exception(edited, emptied) => edited == id and emptied == slot
    else => false
  }
}

// If the changes are all to exceptions, whether this catalog has them and is otherwise as before.
pub spec fn Catalog.has_exceptions_of(self, changes: [Change], before: Catalog) -> Bool {
  opaque
  if every change in changes { change is :save_exception(_, _) | :remove_exception(_, _) } {
    (every id: CalendarId { @calendars.get(id) == before.calendars.get(id) })
      and (every id: JobId {
        differ_only_in_exceptions(@jobs.get(id), before.jobs.get(id))
      })
      and every id: JobId {
        every slot: Slot { @has_slot_from(changes, before, id, slot) }
      }
  }
}

pub spec fn differ_only_in_exceptions(one: Job?, other: Job?) -> Bool {
  (some(it), some(was)) = (one, other) else return one is none and other is none
  agree_on_form(it, was) and it.retired_from == was.retired_from
}

// A slot has what one of the changes left there, and is untouched if none was about it.
pub spec fn Catalog.has_slot_from(
  self,
  changes: [Change],
  before: Catalog,
  id: JobId,
  slot: Slot,
) -> Bool {
  held = @exception(id, slot)
  if every change in changes { not change.is_about(id, slot) } {
    held == before.exception(id, slot)
  } else if held is some(it) {
    changes.has(:save_exception(id, it))
  } else {
    changes.has(:remove_exception(id, slot))
  }
}

proof fn one_more_exception(
  changes: [Change],
  at: Int,
  first: Catalog,
  previous: Catalog,
  next: Catalog,
) {
  require 0 <= at < changes.size and previous.has_exceptions_of(changes[..at], first)
  require every id: JobId { previous.is_job_after(changes[at], id, next.jobs.get(id)) }
  require every id: CalendarId {
    previous.is_calendar_after(changes[at], id, next.calendars.get(id))
  }

  claim next.has_exceptions_of(changes[..at + 1], first)

  if every change in changes[..at + 1] {
    change is :save_exception(_, _) | :remove_exception(_, _)
  } {
    prove every change in changes[..at] {
      change is :save_exception(_, _) | :remove_exception(_, _)
    }

    prove changes[at] is :save_exception(_, _) | :remove_exception(_, _)
    prove every id: JobId {
      differ_only_in_exceptions(next.jobs.get(id), first.jobs.get(id))
    }

    prove every id: JobId {
      every slot: Slot { next.has_slot_from(changes[..at + 1], first, id, slot) }
    } by {
      prove previous.has_slot_from(changes[..at], first, id, slot)
      prove changes[..at + 1] == changes[..at] + [changes[at]]
    }
  }
}
