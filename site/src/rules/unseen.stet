// Keeps a dialog that was left open from undoing what another tab has saved meanwhile.
part of catalog

// Whether what the change would replace or remove has changed since it was `seen`. Something that
// has been deleted since isn't outdated, but gone.
fn Catalog.is_outdated(self, change: Change, seen: Catalog) -> Bool {
  claim if identical(seen, self) { not result }

  match change {
    :save_job(some(id), _) =>
      @jobs.get(id) is some(entry) and not @has_form_as_seen(id, entry, seen)
    :retire_job(id, _) | :reinstate_job(id) => @jobs.get(id) is some(entry)
      and not (seen.jobs.get(id) is some(was)
        and has_same_form(was, entry)
        and was.retired_from == entry.retired_from)
    :delete_job(id) => @jobs.get(id) is some(entry)
      and not (seen.jobs.get(id) is some(was) and was.is_same_as(entry))
    :save_exception(id, it) => @has_unseen_exception(id, it.slot(), seen)
    :remove_exception(id, slot) => @has_unseen_exception(id, slot, seen)
    :save_file(some(id), _) | :delete_file(id) =>
      @files.has(id) and @files.get(id) != seen.files.get(id)
    :edit_calendar(id, _, _) => @calendars.get(id) is some(source)
      and not (seen.calendars.get(id) is some(was)
        and (was.name, was.week) == (source.name, source.week))
    :delete_calendar(id) => @calendars.has(id) and @calendars.get(id) != seen.calendars.get(id)
    :remove_holiday(id, holiday) => @has_holiday(id, holiday) and not seen.has_holiday(id, holiday)
    :save_job(none, _) | :save_file(none, _) | :add_calendar(_) | :add_holiday(_, _) => false
  }
}

// Whether the job's form would open just as it did, down to the names and the order of its files.
// open_form.stet has the form's own check on its files, and says why it takes both.
fn Catalog.has_form_as_seen(self, id: JobId, entry: Job, seen: Catalog) -> Bool {
  claim if result { seen.jobs.get(id) is some(it) and agree_on_form(it, entry) }

  was = seen.jobs.get(id) else return false
  combined(was, entry).is_same_as(entry)
    and @files.all((file, it) => not entry.uses(file) or seen.files.get(file)?.name == it.name)
}

// This ignores the order of the job's files, so a new one doesn't stop a retirement.
fn has_same_form(one: Job, other: Job) -> Bool {
  claim result == agree_on_form(one, other)

  combined(one, other) == other
}

// A job with the form's fields from one version, and the rest from another.
fn combined(form: Job, rest: Job) -> Job {
  Job { ..form, retired_from: rest.retired_from, exceptions: rest.exceptions }
}

fn Catalog.has_unseen_exception(self, id: JobId, slot: Slot, seen: Catalog) -> Bool {
  @exception(id, slot) is some(it) and seen.exception(id, slot) != it
}

fn Catalog.has_holiday(self, id: CalendarId, holiday: Holiday) -> Bool {
  @calendars.get(id) is some(source) and source.holidays.has(holiday)
}

// Whether this catalog still has all that `current` has and `seen` lacked. A job's retirement, its
// exceptions and a calendar's holidays count by themselves, since they aren't on the form.
spec fn Catalog.keeps_unseen_work(self, current: Catalog, seen: Catalog) -> Bool {
  opaque
  (every id, entry in current.jobs { keeps_job(@jobs.get(id), entry, seen.jobs.get(id)) })
    and (every id, file in current.files { seen.files.get(id) == file or @files.get(id) == file })
    and every id, source in current.calendars {
      keeps_calendar(@calendars.get(id), source, seen.calendars.get(id))
    }
}

spec fn keeps_job(kept: Job?, current: Job, seen: Job?) -> Bool {
  spec is_form_unchanged = seen is some(it) and agree_on_form(it, current)
  spec is_form_kept = kept is some(it) and agree_on_form(it, current)
  (is_form_unchanged or is_form_kept)
    and ((seen is some(it) and it.retired_from == current.retired_from)
      or (kept is some(it) and it.retired_from == current.retired_from))
    and every slot, held in current.exceptions.by_slot {
      (seen is some(it) and it.exceptions.get(slot) == held)
        or (kept is some(it) and it.exceptions.get(slot) == held)
    }
}

// Claims use this and never `has_same_form`, or a field that it overlooked would pass them too.
spec fn agree_on_form(one: Job, other: Job) -> Bool {
  one.name == other.name
    and one.calendar == other.calendar
    and one.schedule == other.schedule
    and one.shift == other.shift
    and one.starts == other.starts
    and one.minutes == other.minutes
    and one.reads == other.reads
    and one.writes == other.writes
    and one.first_night == other.first_night
}

spec fn keeps_calendar(kept: Calendar?, current: Calendar, seen: Calendar?) -> Bool {
  ((seen is some(it) and (it.name, it.week) == (current.name, current.week))
      or (kept is some(it) and (it.name, it.week) == (current.name, current.week)))
    and every holiday in current.holidays {
      (seen is some(it) and it.holidays.has(holiday))
        or (kept is some(it) and it.holidays.has(holiday))
    }
}

// A change that isn't outdated loses none of that work.
proof fn still_keeps_unseen_work(
  change: Change,
  current: Catalog,
  seen: Catalog,
  previous: Catalog,
  next: Catalog,
) {
  require previous.keeps_unseen_work(current, seen) and not current.is_outdated(change, seen)
  require every id: JobId { previous.is_job_after(change, id, next.jobs.get(id)) }
  require every id: FileId { next.files.get(id) == previous.file_after(change, id) }
  require every id: CalendarId {
    previous.is_calendar_after(change, id, next.calendars.get(id))
  }

  claim next.keeps_unseen_work(current, seen)

  prove every id, entry in current.jobs {
    keeps_job(next.jobs.get(id), entry, seen.jobs.get(id))
  } by {
    still_keeps_job(change, id, current, seen, previous, next.jobs.get(id))
  }

  prove every id, source in current.calendars {
    keeps_calendar(next.calendars.get(id), source, seen.calendars.get(id))
  } by {
    still_keeps_calendar(change, id, current, seen, previous, next.calendars.get(id))
  }
}

proof fn still_keeps_job(
  change: Change,
  id: JobId,
  current: Catalog,
  seen: Catalog,
  previous: Catalog,
  found: Job?,
) {
  require current.jobs.has(id) and not current.is_outdated(change, seen)
  require keeps_job(previous.jobs.get(id), current.jobs[id], seen.jobs.get(id))
  require previous.is_job_after(change, id, found)
  claim keeps_job(found, current.jobs[id], seen.jobs.get(id)) by { cases change }
}

proof fn still_keeps_calendar(
  change: Change,
  id: CalendarId,
  current: Catalog,
  seen: Catalog,
  previous: Catalog,
  found: Calendar?,
) {
  require current.calendars.has(id) and not current.is_outdated(change, seen)
  require keeps_calendar(previous.calendars.get(id), current.calendars[id], seen.calendars.get(id))
  require previous.is_calendar_after(change, id, found)
  claim keeps_calendar(found, current.calendars[id], seen.calendars.get(id))
}
