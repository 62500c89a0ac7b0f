// Keeps a dialog that was left open from undoing what another tab has saved meanwhile.
part of catalog

// Whether this catalog still has all that `current` has and `seen` lacked. A job's retirement and a
// calendar's holidays count by themselves, since they aren't on the form with the rest.
spec fn Catalog.keeps_unseen_work(self, current: Catalog, seen: Catalog) -> Bool {
  (every id, entry in current.jobs { keeps_job(@jobs.get(id), entry, seen.jobs.get(id)) })
    and (every id, file in current.files { seen.files.get(id) == file or @files.get(id) == file })
    and every id, source in current.calendars {
      keeps_calendar(@calendars.get(id), source, seen.calendars.get(id))
    }
}

spec fn keeps_job(kept: Job?, current: Job, seen: Job?) -> Bool {
  spec is_form_unchanged =
    seen is some(it) and Job { ..it, retired_from: current.retired_from } == current
  spec is_form_kept =
    kept is some(it) and Job { ..it, retired_from: current.retired_from } == current
  (is_form_unchanged or is_form_kept)
    and ((seen is some(it) and it.retired_from == current.retired_from)
      or (kept is some(it) and it.retired_from == current.retired_from))
}

spec fn keeps_calendar(kept: Calendar?, current: Calendar, seen: Calendar?) -> Bool {
  ((seen is some(it) and (it.name, it.week) == (current.name, current.week))
      or (kept is some(it) and (it.name, it.week) == (current.name, current.week)))
    and every holiday in current.holidays {
      (seen is some(it) and it.holidays.has(holiday))
        or (kept is some(it) and it.holidays.has(holiday))
    }
}
