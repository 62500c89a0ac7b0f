// All the jobs, files and calendars, and the changes that an operator can make to them.
import json { Json }
import ./calendar { Calendar, Holiday, Name, Week }
import ./exception { Exception, Slot }
import ./job { CalendarId, FileId, Job, JobId }
import ./lapse
import ./names
import ./night { PlannedDate }
import ./stored { Stored }
import ./workdays { Workdays }

part effects
part unseen

pub data DataFile { name: Name, note: Text = "" }

pub type Catalog {
  pub readonly calendars: Map<CalendarId, Calendar>,
  pub readonly files: Map<FileId, DataFile>,
  pub readonly jobs: Map<JobId, Job>,
  next_id: Int,
}
  claim every _, entry in @jobs { @calendars.has(entry.calendar) }
  claim every _, entry in @jobs {
    (every file in entry.writes { @files.has(file) })
      and every file, _ in entry.reads { @files.has(file) }
  }
  // Every warning names a file, so a job has to have one.
  claim every _, entry in @jobs { entry.writes.size > 0 or entry.reads.size > 0 }
  claim every id, _ in @calendars { Int(id) < @next_id }
  claim every id, _ in @files { Int(id) < @next_id }
  claim every id, _ in @jobs { Int(id) < @next_id }
  // A job's form finds its files by name, and people have only names to go by in a warning.
  claim every id, one in @calendars {
    every other, it in @calendars { id == other or not names.is_same(one.name, it.name) }
  }
  claim every id, one in @files {
    every other, it in @files { id == other or not names.is_same(one.name, it.name) }
  }
  claim every id, one in @jobs {
    every other, it in @jobs { id == other or not names.is_same(one.name, it.name) }
  }

pub Catalog is Json

// Testing the claims on names as they're written would take most of a second for 300 jobs.
pub Catalog is StandIn {
  fn stand_in(self) -> Stored {
    // Whatever is saved passes the checks that it meets when it's read.
    claim result.flaw() is none and result.repeated_name() is none

    Stored { calendars: @calendars, files: @files, jobs: @jobs, next_id: @next_id }
  }

  // An import used to accept repeated names, and a catalog that was saved with some mustn't be
  // lost.
  fn from_stand_in(take contents: Stored) -> Catalog? {
    if contents.repeated_name() is not none { contents.number_repeats() }
    Catalog.of(contents)
  }
}

// With no id, a save adds something new.
pub type Change =
  | save_job(id: JobId?, job: Job)
  | retire_job(id: JobId, from: PlannedDate)
  | reinstate_job(id: JobId)
  | delete_job(id: JobId)
  | save_exception(id: JobId, exception: Exception)
  | remove_exception(id: JobId, slot: Slot)
  | save_file(id: FileId?, file: DataFile)
  | delete_file(id: FileId)
  | add_calendar(calendar: Calendar)
  | edit_calendar(id: CalendarId, name: Name, week: Week)
  | delete_calendar(id: CalendarId)
  | add_holiday(id: CalendarId, holiday: Holiday)
  | remove_holiday(id: CalendarId, holiday: Holiday)

pub table Refusal | message: Str {
  name_taken      | "That name is already taken."
  gone            | "Something that this refers to has been deleted."
  outdated        | "Another tab has changed this. Cancel, and open it again to see how."
  in_use          | "A job still uses it."
  no_files        | "A job has to read or write at least one file."
  holiday_exists  | "This calendar already has that holiday."
  not_due         | "The job isn't due on that date, so there's no run to skip or move."
  already_skipped | "That's a day off, so the job's calendar already skips that run."
  out_of_service  | "The job isn't in service on that night. It has retired by then, or hasn't begun."
}

pub fn Catalog.new() -> Catalog {
  Catalog { calendars: Map(), files: Map(), jobs: Map(), next_id: 1 }
}

// This is none if they have a flaw, or a name that's there twice.
pub fn Catalog.of(take contents: Stored) -> Catalog? {
  claim (result is none)
    == ((old contents).flaw() is not none or (old contents).repeated_name() is not none)
  claim if result is some(made) { identical(made.stand_in(), old contents) }

  if contents.flaw() is not none or contents.repeated_name() is not none { return none }
  Stored { calendars, files, jobs, next_id } = take contents
  Catalog { calendars, files, jobs, next_id }
}

pub fn Catalog.job(self, id: JobId) -> read Job { @jobs.get(id) else panic("no job has this id") }

pub fn Catalog.file(self, id: FileId) -> read DataFile {
  @files.get(id) else panic("no file has this id")
}

pub fn Catalog.calendar(self, id: CalendarId) -> read Calendar {
  @calendars.get(id) else panic("no calendar has this id")
}

pub fn Catalog.workdays(self) -> Map<CalendarId, Workdays> {
  claim every id, source in @calendars {
    result.has(id) and identical(result[id], Workdays(source))
  }

  var days = Map<CalendarId, Workdays>()
  for id, source in @calendars { days[id] = Workdays(source) }
  days
}

pub fn Catalog.exception(self, id: JobId, slot: Slot) -> read Exception? {
  (try @jobs.get(id)).exceptions.get(slot)
}

pub fn Catalog.file_named(self, name: Str) -> FileId? {
  claim every id, it in @files { (result == id) == names.is_same(it.name, name) }

  @files.keys().first_where(id => names.is_same(@file(id).name, name))
}

// Unlike `==`, this notices a new order of a job's files.
pub fn Catalog.is_same_as(self, other: Catalog) -> Bool {
  self == other and @jobs.all((id, entry) => entry.is_same_as(other.job(id)))
}

// The catalog as the changes would leave it. Fails as they would. Their author had `seen` the
// catalog as it was when a dialog opened, and another tab may have saved since.
pub fn Catalog.after(self, changes: [Change], seen: Catalog) -> Catalog {
  claim if succeeds { result.keeps_unseen_work(self, seen) }
  claim if succeeds { result.has_exceptions_of(changes, self) }

  var changed = copy self
  for at, change in changes {
    invariant changed.keeps_unseen_work(self, seen)
    invariant changed.has_exceptions_of(changes[..at], self)

    if @is_outdated(change, seen) { fail Refusal.outdated }
    spec previous = changed
    changed.apply(change)
    proof still_keeps_unseen_work(change, self, seen, previous, changed)
    proof one_more_exception(changes, at, self, previous, changed)
  }

  changed
}

// Makes all of the changes, or none of them.
pub fn Catalog.apply_all(edit self, changes: [Change], seen: Catalog) {
  claim succeeds == ((old self).after(changes, seen) succeeds)
  claim if fails {
    identical(self, old self)
  } else {
    identical(self, (old self).after(changes, seen))
  }

  self = @after(changes, seen)
}

pub fn Catalog.apply(edit self, change: Change) {
  claim fails == (old self).refuses(change)
  claim if fails { identical(self, old self) }

  // A change does what it says, and leaves everything else alone.
  claim if succeeds {
    every id: JobId { (old self).is_job_after(change, id, @jobs.get(id)) }
  }

  claim if succeeds {
    every id: FileId { @files.get(id) == (old self).file_after(change, id) }
  }

  claim if succeeds {
    every id: CalendarId { (old self).is_calendar_after(change, id, @calendars.get(id)) }
  }

  match change {
    :save_job(id, entry) => @save_job(id, entry)
    :retire_job(id, from) => @set_retirement(id, from)
    :reinstate_job(id) => @set_retirement(id, none)
    :delete_job(id) => @jobs.retain((other, _) => other != id)
    :save_exception(id, it) => @save_exception(id, it)
    :remove_exception(id, slot) => @remove_exception(id, slot)
    :save_file(id, file) => @save_file(id, file)
    :delete_file(id) => @delete_file(id)
    :add_calendar(source) => @save_calendar(none, source)
    :edit_calendar(id, name, week) =>
      @save_calendar(id, Calendar { ..@existing_calendar(id), name, week })
    :delete_calendar(id) => @delete_calendar(id)
    :add_holiday(id, holiday) => @add_holiday(id, holiday)
    :remove_holiday(id, holiday) => @remove_holiday(id, holiday)
  }
}

// A job keeps its retirement and its exceptions, which aren't on its form.
fn Catalog.save_job(edit self, id: JobId?, entry: Job) {
  claim every other, kept in old @jobs { other == id or @jobs.get(other) == kept }

  if id is some(known) and not @jobs.has(known) { fail Refusal.gone }
  if @jobs.any((other, it) => other != id and names.is_same(it.name, entry.name)) {
    fail Refusal.name_taken
  }

  if entry.writes.is_empty() and entry.reads.is_empty() { fail Refusal.no_files }
  if not @has_all_for(entry) { fail Refusal.gone }

  if id is some(known) {
    was = @job(known)
    @jobs[known] = Job { ..entry, retired_from: was.retired_from, exceptions: was.exceptions }
  } else {
    @jobs[JobId(@next_id)] = entry
    @next_id += 1
  }
}

fn Catalog.has_all_for(self, entry: Job) -> Bool {
  @calendars.has(entry.calendar)
    and entry.writes.all(file => @files.has(file))
    and entry.reads.all((file, _) => @files.has(file))
}

fn Catalog.set_retirement(edit self, id: JobId, from: PlannedDate?) {
  edit entry = @jobs.get(id) else fail Refusal.gone
  entry.retired_from = from
}

fn Catalog.save_exception(edit self, id: JobId, it: Exception) {
  edit entry = @jobs.get(id) else fail Refusal.gone
  match lapse.of(it, entry, Workdays(@calendars[entry.calendar])) {
    some(:not_due) => fail Refusal.not_due
    some(:skipped_by_calendar) => fail Refusal.already_skipped
    some(:out_of_service) => fail Refusal.out_of_service
    none => entry.exceptions.save(it)
  }
}

fn Catalog.remove_exception(edit self, id: JobId, slot: Slot) {
  if @exception(id, slot) is none { fail Refusal.gone }
  @jobs[id].exceptions.remove(slot)
}

fn Catalog.save_file(edit self, id: FileId?, file: DataFile) {
  if id is some(known) and not @files.has(known) { fail Refusal.gone }
  if @files.any((other, it) => other != id and names.is_same(it.name, file.name)) {
    fail Refusal.name_taken
  }

  @files[id else FileId(@next_id)] = file
  if id is none { @next_id += 1 }
}

fn Catalog.delete_file(edit self, id: FileId) {
  if @jobs.any((_, entry) => entry.uses(id)) { fail Refusal.in_use }
  @files.retain((other, _) => other != id)
}

fn Catalog.existing_calendar(self, id: CalendarId) -> Calendar {
  @calendars.get(id) else fail Refusal.gone
}

fn Catalog.save_calendar(edit self, id: CalendarId?, source: Calendar) {
  if id is some(known) and not @calendars.has(known) { fail Refusal.gone }
  if @calendars.any((other, it) => other != id and names.is_same(it.name, source.name)) {
    fail Refusal.name_taken
  }

  @calendars[id else CalendarId(@next_id)] = source
  if id is none { @next_id += 1 }
}

fn Catalog.delete_calendar(edit self, id: CalendarId) {
  if @jobs.any((_, entry) => entry.calendar == id) { fail Refusal.in_use }
  @calendars.retain((other, _) => other != id)
}

fn Catalog.add_holiday(edit self, id: CalendarId, holiday: Holiday) {
  edit source = @calendars.get(id) else fail Refusal.gone
  if source.holidays.any(other => other.rule == holiday.rule) { fail Refusal.holiday_exists }
  source.holidays.push(holiday)
}

fn Catalog.remove_holiday(edit self, id: CalendarId, holiday: Holiday) {
  edit source = @calendars.get(id) else fail Refusal.gone
  source.holidays.retain(other => other != holiday)
}
