// A nightly job, and the files that it reads and writes.
import time
import ./calendar { Name }
import ./exception { Exceptions }
import ./night { Night, PlannedDate }
import ./schedule { Schedule, Shift }

pub type JobId = distinct Int
pub type FileId = distinct Int
pub type CalendarId = distinct Int

pub type RunMinutes = Int where 1 <= it <= 720, "has to be from 1 to 720 minutes"
pub type AgeLimit = Int where 0 <= it <= 366, "has to be from 0 to 366"

// Working days are those of the job that reads the file.
pub table AgeUnit | singular: Str | plural: Str {
  nights          | "night"       | "nights"
  working_days    | "working day" | "working days"
}

// A job that posts transactions has to get each delivery exactly once. One that looks up exchange
// rates just wants the latest.
pub table Need  | label: Str {
  each_delivery | "each delivery"
  latest        | "the latest version"
}

pub data Input { need: Need, max_age: AgeLimit, unit: AgeUnit }

pub data Job {
  name: Name,
  calendar: CalendarId,
  schedule: Schedule,
  shift: Shift,
  starts: time.TimeOfDay,
  minutes: RunMinutes,
  reads: Map<FileId, Input> = Map(),
  writes: Set<FileId> = Set(),
  first_night: PlannedDate? = none,
  retired_from: PlannedDate? = none,
  exceptions: Exceptions = Exceptions(),
}

pub fn Job.is_in_service(self, date: Night) -> Bool {
  // The first night is served, and the night that it's retired from isn't.
  claim if @first_night is some(first) and date < night.of(first) { not result }
  claim if @retired_from is some(end) and night.of(end) <= date { not result }
  claim result
    or (@first_night is some(first) and date < night.of(first))
    or (@retired_from is some(end) and night.of(end) <= date)

  has_begun = if @first_night is some(first) { date >= night.of(first) } else { true }
  has_ended = if @retired_from is some(end) { date >= night.of(end) } else { false }
  has_begun and not has_ended
}

pub fn Job.uses(self, file: FileId) -> Bool { @writes.has(file) or @reads.has(file) }

// Compare jobs with this wherever a difference would be shown or saved. The order of a job's files
// is both, but `==` ignores it.
pub fn Job.is_same_as(self, other: Job) -> Bool {
  self == other and @reads.keys() == other.reads.keys() and @writes.keys() == other.writes.keys()
}
