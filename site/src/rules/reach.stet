// Which nights a preview has to check, to find the problems that a change would cause.
import ./catalog { Catalog, Change }
import ./exception { Exception }
import ./forecast { Forecast }
import ./harm { Goal }
import ./job { CalendarId, FileId, Job, JobId }
import ./night { Night, Nights, PlannedDate, Span, are_apart, covers, joined }
import ./reader { expiry }
import ./runs { Run }
import ./workdays { Workdays }

// How far a preview looks past a date in the change, or past another writer's retirement.
const nights_in_year_after = 366

// `coming` is the twelve months that begin with this one, and `shown` may be another twelve. A
// holiday that recurs doesn't hold the date that was `chosen` for it.
pub data Focus { coming: Nights, shown: Nights, chosen: PlannedDate? = none }

// The spans are in order, and don't overlap.
pub fn of(changes: [Change], before: Catalog, after: Catalog, focus: Focus) -> List<Nights> {
  claim are_apart(result)
  claim every other: Night {
    if focus.coming.has(other)
        or focus.shown.has(other)
        or (focus.chosen is some(date) and is_around(other, date))
        or any change in changes {
          any date in dates_of(change, before) { is_around(other, date) }
        } {
      covers(result, other)
    }
  }

  var wanted: List<Nights> = [focus.coming, focus.shown]
  if focus.chosen is some(date) { wanted.push(around(date)) }
  for change in changes {
    wanted += dates_of(change, before).map(around)
    wanted += for_readers(change, before, after, focus.coming.first)
    wanted += until_replaced(change, after)
  }

  joined(wanted)
}

// The dates from which a change takes effect. One that moves a date has both the old and the new.
fn dates_of(change: Change, before: Catalog) -> List<PlannedDate> {
  dates: List<PlannedDate?> = match change {
    :save_job(none, entry) => [entry.first_night]
    :save_job(some(id), entry) => [entry.first_night, before.jobs.get(id)?.first_night]
    :retire_job(id, from) if before.jobs.get(id) is some(entry) => [
      first_night_off(entry, from),
      entry.retired_from.map(date => first_night_off(entry, date)),
    ]
    :reinstate_job(id) if before.jobs.get(id) is some(entry) => [
      entry.retired_from.map(date => first_night_off(entry, date)),
    ]
    :delete_job(id) => [before.jobs.get(id)?.first_night]
    :save_exception(id, it) => return dates_touched(it, id, before)
      + dates_touched(before.exception(id, it.slot()), id, before)
    :remove_exception(id, slot) => return dates_touched(before.exception(id, slot), id, before)
    :add_holiday(_, holiday) | :remove_holiday(_, holiday) if holiday.rule is :once(date) => [date]
    else => []
  }

  dates.filter_map(date => date)
}

fn dates_touched(exception: Exception?, id: JobId, source: Catalog) -> List<PlannedDate> {
  it = exception else return []
  entry = source.jobs.get(id) else return []
  nights = runs.nights_touched(it, id, entry, Workdays(source.calendar(entry.calendar)))
  nights.filter_map(date => PlannedDate.of(night.date(date)))
}

// A job may be retired before it has begun.
fn first_night_off(entry: Job, retired_from: PlannedDate) -> PlannedDate {
  if entry.first_night is some(first) and retired_from < first { first } else { retired_from }
}

spec fn month_of(date: Night) -> Int { night.month_number(night.date(date).year_month()) }

// Whether a night is between the start of the month before a date and a year after it. It
// has its own 366, so that the claims would notice a change to `nights_in_year_after`.
pub spec fn is_around(other: Night, date: PlannedDate) -> Bool {
  night.has_date(other)
    and month_of(other) >= month_of(night.of(date)) - 1
    and other <= night.of(date) + 366
}

// A holiday renumbers its whole month's working days, and can shift a run into the month before.
fn around(date: PlannedDate) -> Nights {
  claim every other: Night { result.has(other) == is_around(other, date) }

  month_start = Span.of_month(date.year_month()).first
  Span {
    first: Span.of_month(night.date(month_start - 1).year_month()).first,
    last: night.of(date) + nights_in_year_after,
  }
}

// A job's files may not be missed for more than a year after it stops writing them, if a reader
// runs seldom, takes old files or hasn't begun, or if another job writes them until it retires.
// So README.md makes three promises to the readers, under "How far a preview looks".
fn for_readers(change: Change, before: Catalog, after: Catalog, soonest: Night) -> List<Nights> {
  (id, changed_from) = changed_writer(change, before, soonest) else return []
  for_lost_writes(id, changed_from, before, after)
    + for_gained_writes(id, changed_from, soonest, before, after)
}

// Keeps all three promises from the night of the change on, for the files that the job wrote.
fn for_lost_writes(
  id: JobId,
  changed_from: Night,
  before: Catalog,
  after: Catalog,
) -> List<Nights> {
  days = before.workdays()
  onward = Span { first: changed_from, last: max(changed_from, night.plannable.last) }
  var spans = List<Nights>()
  for file in before.job(id).writes {
    others = OtherWriters(file, id, before)
    retirements = others.retirements_after(changed_from)
    for from in [changed_from] + retirements { spans += until_too_old(file, before, days, from) }

    // Those runs may have lacked the file anyway, and an edit may do harm only in some years.
    goals = in_year_after_each(retirements) + once_all_have_retired(others, onward)
    spans += harm.firsts(file, before, after, goals)
  }

  spans
}

// Keeps the third promise on the nights before the change, when the job gains runs if its first
// night is brought forward or its retirement is put off. For a file that's new to it, that's every
// night. Those runs may read the file, or leave it stale for a reader that had none.
fn for_gained_writes(
  id: JobId,
  changed_from: Night,
  soonest: Night,
  before: Catalog,
  after: Catalog,
) -> List<Nights> {
  wrote = before.job(id).writes
  files = Set.of(wrote.keys() + (after.jobs.get(id)?.writes.keys() else []))
  files.keys().flat_map(file => {
    last = if wrote.has(file) { changed_from - 1 } else { night.plannable.last }
    goals = once_all_have_retired(OtherWriters(file, id, before), Span { first: soonest, last })
    harm.firsts(file, before, after, goals)
  })
}

// The job that's retired, deleted or edited, and the night from which its files may be missed.
fn changed_writer(change: Change, before: Catalog, soonest: Night) -> (JobId, Night)? {
  match change {
    :retire_job(id, from) if before.jobs.has(id) => (id, night.of(from))
    :save_job(some(id), _) | :delete_job(id) if before.jobs.get(id) is some(writer) =>
      (id, not_before_first_night(writer, soonest))
    else => none
  }
}

// The jobs that write a file, apart from the one that's changed, by when each retires if it does.
type OtherWriters { retirements: List<Night?> }

fn OtherWriters.new(file: FileId, changed: JobId, source: Catalog) -> OtherWriters {
  ids = source.jobs.keys().filter(id => id != changed and source.job(id).writes.has(file))
  OtherWriters { retirements: ids.map(id => source.job(id).retired_from.map(night.of)) }
}

fn OtherWriters.retirements_after(self, date: Night) -> List<Night> {
  Set.of(@retirements.filter_map(from => from).filter(from => from > date)).keys()
}

// This is none if there's no other writer, or one never retires.
fn OtherWriters.last_retirement(self) -> Night? {
  if @retirements.has(none) { none } else { @retirements.filter_map(from => from).max() }
}

// The first promise: for each of the file's readers, the nights until it has run with a file that
// would be too old, if nothing wrote it `from` this night on.
fn until_too_old(
  file: FileId,
  before: Catalog,
  days: Map<CalendarId, Workdays>,
  from: Night,
) -> List<Nights> {
  var spans = List<Nights>()
  for id, entry in before.jobs {
    input = entry.reads.get(file) else continue
    too_old = not_before_first_night(entry, expiry(input, days[entry.calendar], from))
    spans.push(Span {
      first: not_before_first_night(entry, from),
      last: next_run(id, entry, days[entry.calendar], too_old)?.night else too_old,
    })
  }

  spans
}

// The second promise: each reader's earliest run that loses a good file, in the years after these
// retirements.
fn in_year_after_each(retirements: [Night]) -> List<Goal> {
  if retirements.is_empty() { return [] }
  years: List<Nights> =
    retirements.map(from => Span { first: from, last: from + nights_in_year_after })
  [Goal { nights: joined(years), counts: :loss_of_good_file }]
}

// The third promise: each reader's first run that's newly without the file, once the other writers
// have all retired. That run's file may only have gone from stale to missing, or the reverse, which
// mustn't hide the first run that loses a good one.
fn once_all_have_retired(others: OtherWriters, within: Span) -> List<Goal> {
  last_retirement = others.last_retirement() else return []
  span = Nights.of(Span { ..within, first: max(within.first, last_retirement) }) else return []
  [Goal { nights: [span], counts: :any_harm }, Goal { nights: [span], counts: :loss_of_good_file }]
}

// A delivery that a retired job has left unread may not be replaced for more than a year. Retiring
// the job that would have replaced it puts that night off too.
fn until_replaced(change: Change, after: Catalog) -> List<Nights> {
  :retire_job(id, from) = change else return []
  entry = after.jobs.get(id) else return []
  date = first_night_off(entry, from)

  var readers = Map<FileId, List<JobId>>()
  for other, reader in after.jobs {
    for file, input in reader.reads {
      if reader.retired_from is none or input.need == :latest { continue }
      if other == id or entry.writes.has(file) { readers.get_or_insert(file, []).push(other) }
    }
  }

  checked = around(date)
  var spans = List<Nights>()
  for file, owed in readers {
    // A write on the first night off may end sooner than one of the night before.
    by = next_write(file, after, night.of(date) + 1) else continue
    if by.night <= checked.last { continue }

    warnings = Forecast(after, Span { first: by.night, last: by.night }).warnings
    if warnings.any(it => it.file == file and owed.has(it.job) and it.kind() == :overwritten) {
      spans.push(Span { first: checked.last, last: by.night })
    }
  }

  spans
}

// Of the runs that write the file from this night on, the first to end.
fn next_write(file: FileId, source: Catalog, from: Night) -> Run? {
  days = source.workdays()
  var firsts = List<Run>()
  for id, writer in source.jobs {
    if not writer.writes.has(file) { continue }
    soonest = not_before_first_night(writer, from)
    if next_run(id, writer, days[writer.calendar], soonest) is some(run) { firsts.push(run) }
  }

  firsts.min_by(run => run.end)
}

fn not_before_first_night(entry: Job, date: Night) -> Night {
  if entry.first_night is some(first) { max(date, night.of(first)) } else { date }
}

// How many nights `next_run` expands at a time. Its last step isn't cut short, so it may find a run
// in 2100.
const nights_per_step = 366

fn next_run(id: JobId, entry: Job, days: Workdays, from: Night) -> Run? {
  claim if result is some(run) { run.night >= from }

  until = entry.retired_from.map(night.of) else night.plannable.last + 1
  for first in from..until by nights_per_step {
    step = Span { first, last: first + nights_per_step - 1 }
    if runs.expand(id, entry, days, step).first() is some(run) { return run }
  }

  none
}
