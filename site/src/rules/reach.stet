// Which nights a preview has to check, to find the problems that a change would cause.
import ./catalog { Catalog, Change }
import ./exception { Exception }
import ./forecast { Forecast }
import ./harm
import ./job { CalendarId, FileId, Input, Job, JobId }
import ./night { Night, PlannedDate, Span }
import ./runs { Run }
import ./workdays { Workdays }

pub type Nights = Span where it.first <= it.last

// `coming` is the twelve months that begin with this one, and `shown` may be another twelve. A
// holiday that recurs doesn't hold the date that was `chosen` for it.
pub data Focus { coming: Nights, shown: Nights, chosen: PlannedDate? = none }

// The spans are in order, and don't overlap.
pub fn of(changes: [Change], before: Catalog, after: Catalog, focus: Focus) -> List<Nights> {
  claim are_apart(result)
  claim every other: Night {
    if focus.coming.has(other)
        or focus.shown.has(other)
        or (focus.chosen is some(date) and is_around(other, date))
        or any change in changes {
          any date in dates_of(change, before) { is_around(other, date) }
        } {
      covers(result, other)
    }
  }

  var wanted: List<Nights> = [focus.coming, focus.shown]
  if focus.chosen is some(date) { wanted.push(around(date)) }
  for change in changes {
    wanted += dates_of(change, before).map(around)
    wanted += until_missed(change, before, after, focus.coming.first)
    wanted += until_replaced(change, after)
  }

  joined(wanted)
}

pub spec fn covers(spans: [Nights], date: Night) -> Bool {
  any span in spans { span.has(date) }
}

pub spec fn are_apart(spans: [Nights]) -> Bool {
  every later in 0..spans.size {
    every earlier in 0..later { spans[earlier].last < spans[later].first }
  }
}

// The dates from which a change takes effect. One that moves a date has both the old and the new.
fn dates_of(change: Change, before: Catalog) -> List<PlannedDate> {
  dates: List<PlannedDate?> = match change {
    :save_job(none, entry) => [entry.first_night]
    :save_job(some(id), entry) => [entry.first_night, before.jobs.get(id)?.first_night]
    :retire_job(id, from) if before.jobs.get(id) is some(entry) => [
      first_night_off(entry, from),
      entry.retired_from.map(date => first_night_off(entry, date)),
    ]
    :reinstate_job(id) if before.jobs.get(id) is some(entry) => [
      entry.retired_from.map(date => first_night_off(entry, date)),
    ]
    :delete_job(id) => [before.jobs.get(id)?.first_night]
    :save_exception(id, it) => return dates_touched(it, id, before)
      + dates_touched(before.exception(id, it.slot()), id, before)
    :remove_exception(id, slot) => return dates_touched(before.exception(id, slot), id, before)
    :add_holiday(_, holiday) | :remove_holiday(_, holiday) if holiday.rule is :once(date) => [date]
    else => []
  }

  dates.filter_map(date => date)
}

fn dates_touched(exception: Exception?, id: JobId, source: Catalog) -> List<PlannedDate> {
  it = exception else return []
  entry = source.jobs.get(id) else return []
  nights = runs.nights_touched(it, id, entry, Workdays(source.calendar(entry.calendar)))
  nights.filter_map(date => PlannedDate.of(night.date(date)))
}

// A job may be retired before it has begun.
fn first_night_off(entry: Job, retired_from: PlannedDate) -> PlannedDate {
  if entry.first_night is some(first) and retired_from < first { first } else { retired_from }
}

spec fn month_of(date: Night) -> Int { night.month_number(night.date(date).year_month()) }

// Whether a night is between the start of the month before a date and a year after it.
pub spec fn is_around(other: Night, date: PlannedDate) -> Bool {
  night.has_date(other)
    and month_of(other) >= month_of(night.of(date)) - 1
    and other <= night.of(date) + 366
}

// A holiday renumbers its whole month's working days, and can shift a run into the month before.
fn around(date: PlannedDate) -> Nights {
  claim every other: Night { result.has(other) == is_around(other, date) }

  month_start = Span.of_month(date.year_month()).first
  Span {
    first: Span.of_month(night.date(month_start - 1).year_month()).first,
    last: night.of(date) + 366,
  }
}

// A job's files may not be missed for more than a year after it stops writing them, if a reader
// runs seldom, takes old files or hasn't begun, or if another job writes them until it retires.
fn until_missed(change: Change, before: Catalog, after: Catalog, soonest: Night) -> List<Nights> {
  (id, stop) = match change {
    :retire_job(id, from) if before.jobs.has(id) => (id, night.of(from))
    :save_job(some(id), _) | :delete_job(id) if before.jobs.get(id) is some(writer) =>
      (id, not_before_first_night(writer, soonest))
    else => return []
  }

  days = before.workdays()
  wrote = before.job(id).writes
  var spans = List<Nights>()
  for file in wrote {
    ends = other_retirements(file, id, before)
    later = Set.of(ends.filter_map(end => end).filter(end => end > stop)).keys()
    for from in [stop] + later { spans += for_readers(file, before, days, from) }

    // Those runs may have lacked the file anyway, and an edit may do harm only in some years.
    var searched: List<Nights> = later.map(from => Span { first: from, last: from + 366 })
    alone = last_of(ends).map(end => max(stop, end))
    if alone is some(first) {
      searched.push(Span { first, last: max(stop, night.plannable.last) })
    }

    spans += harm.firsts(file, before, after, joined(searched), alone)
  }

  // The job may also gain runs before `stop`, or a file to write. Those runs may read that file, or
  // leave it stale for a reader that had none.
  for file in Set.of(wrote.keys() + (after.jobs.get(id)?.writes.keys() else [])) {
    end = last_of(other_retirements(file, id, before)) else continue
    (first, last) =
      (max(soonest, end), if wrote.has(file) { stop - 1 } else { night.plannable.last })
    if first <= last {
      spans += harm.firsts(file, before, after, [Span { first, last }], first)
    }
  }

  spans
}

// The night from which each of the file's other writers is retired, if it ever is.
fn other_retirements(file: FileId, id: JobId, source: Catalog) -> List<Night?> {
  source.jobs.keys()
    .filter(other => other != id and source.job(other).writes.has(file))
    .map(other => source.job(other).retired_from.map(night.of))
}

// This is none if there's no other writer, or one never retires.
fn last_of(retirements: [Night?]) -> Night? {
  if retirements.has(none) { none } else { retirements.filter_map(end => end).max() }
}

// A span for each of the file's readers, up to its first run with a file too old.
fn for_readers(
  file: FileId,
  before: Catalog,
  days: Map<CalendarId, Workdays>,
  stop: Night,
) -> List<Nights> {
  var spans = List<Nights>()
  for id, reader in before.jobs {
    input = reader.reads.get(file) else continue
    too_old = not_before_first_night(reader, expiry(input, days[reader.calendar], stop))
    spans.push(Span {
      first: not_before_first_night(reader, stop),
      last: next_run(id, reader, days[reader.calendar], too_old)?.night else too_old,
    })
  }

  spans
}

// A delivery that a retired job has left unread may not be replaced for more than a year. Retiring
// the job that would have replaced it puts that night off too.
fn until_replaced(change: Change, after: Catalog) -> List<Nights> {
  :retire_job(id, from) = change else return []
  entry = after.jobs.get(id) else return []
  date = first_night_off(entry, from)

  var readers = Map<FileId, List<JobId>>()
  for other, reader in after.jobs {
    for file, input in reader.reads {
      if reader.retired_from is none or input.need == :latest { continue }
      if other == id or entry.writes.has(file) { readers.get_or_insert(file, []).push(other) }
    }
  }

  checked = around(date)
  var spans = List<Nights>()
  for file, owed in readers {
    // A write on the first night off may end sooner than one of the night before.
    by = next_write(file, after, night.of(date) + 1) else continue
    if by.night <= checked.last { continue }

    warnings = Forecast(after, Span { first: by.night, last: by.night }).warnings
    if warnings.any(it => it.file == file and owed.has(it.job) and it.kind() == :overwritten) {
      spans.push(Span { first: checked.last, last: by.night })
    }
  }

  spans
}

// Of the runs that write the file from this night on, the first to end.
fn next_write(file: FileId, source: Catalog, from: Night) -> Run? {
  days = source.workdays()
  var firsts = List<Run>()
  for id, writer in source.jobs {
    if not writer.writes.has(file) { continue }
    soonest = not_before_first_night(writer, from)
    if next_run(id, writer, days[writer.calendar], soonest) is some(run) { firsts.push(run) }
  }

  firsts.min_by(run => run.end)
}

fn not_before_first_night(entry: Job, date: Night) -> Night {
  if entry.first_night is some(first) { max(date, night.of(first)) } else { date }
}

// The night from which any file that was written before `stop` is too old.
pub fn expiry(input: Input, days: Workdays, stop: Night) -> Night {
  claim result >= stop

  var age = 0
  for date in stop..=night.plannable.last {
    if input.unit == :nights or days.is_working(date) { age += 1 }
    if age > input.max_age { return date }
  }

  max(stop, night.plannable.last)
}

fn next_run(id: JobId, entry: Job, days: Workdays, from: Night) -> Run? {
  claim if result is some(run) { run.night >= from }

  until = entry.retired_from.map(night.of) else night.plannable.last + 1
  for first in from..until by 366 {
    if runs.expand(id, entry, days, Span { first, last: first + 365 }).first() is some(run) {
      return run
    }
  }

  none
}

fn joined(spans: [Nights]) -> List<Nights> {
  claim are_apart(result)
  claim every date: Night { covers(result, date) == covers(spans, date) }

  in_order = spans.sorted_by(span => span.first)
  var merged = List<Nights>()
  for at, span in in_order {
    invariant every date: Night { covers(merged, date) == covers(in_order[..at], date) }
    invariant if merged.last() is some(latest) {
      every later in at..in_order.size { latest.first <= in_order[later].first }
    }

    if merged.last() is some(latest) and span.first <= latest.last + 1 {
      merged[merged.size - 1] = Span { first: latest.first, last: max(latest.last, span.last) }
    } else {
      merged.push(span)
    }
  }

  merged
}
