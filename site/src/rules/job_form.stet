// A job as its form holds it, which may be half filled in, and may name files that don't exist yet.
import time
import unicode
import ./calendar { Name }
import ./catalog { Catalog, Change, DataFile }
import ./job { AgeLimit, AgeUnit, CalendarId, FileId, Input, Job, JobId, Need, RunMinutes }
import ./night { PlannedDate }
import ./phrase
import ./schedule { Shift }

pub data InputForm {
  key file: Text,
  need: Need = :latest,
  max_age: Int? = 0,
  unit: AgeUnit = :nights,
}

pub data JobForm {
  name: Text = "",
  due: Text = "",
  calendar: Int? = none,
  shift: Shift = :next,
  starts: time.TimeOfDay? = time.TimeOfDay.of(22, 0, 0),
  minutes: Int? = 30,
  first_night: time.Date? = none,
  reads: List<InputForm> = [],
  writes: List<Text> = [],
}

// What the person has to do before the form can be saved.
pub data Incomplete { hint: Text }

pub fn JobForm.blank(source: Catalog) -> JobForm {
  JobForm { calendar: source.calendars.keys().first().map(id => Int(id)) }
}

pub fn JobForm.of(entry: Job, source: Catalog) -> JobForm {
  JobForm {
    name: entry.name,
    due: phrase.write(entry.schedule),
    calendar: Int(entry.calendar),
    shift: entry.shift,
    starts: entry.starts,
    minutes: entry.minutes,
    first_night: entry.first_night,
    reads: entry.reads.keys().map(id => {
      input = entry.reads[id]
      InputForm {
        file: source.file(id).name,
        need: input.need,
        max_age: input.max_age,
        unit: input.unit,
      }
    }),
    writes: entry.writes.keys().map(id => source.file(id).name),
  }
}

// Files that were already read keep their limits.
pub fn JobForm.choose_inputs(edit self, files: [Text]) {
  @reads =
    files.map(file => @reads.first_where(input => input.file == file) else InputForm { file })
}

// The job's timing alone, which is enough to say when it runs. It has no name or files yet.
pub fn JobForm.timing(self) -> Job {
  Job {
    name: "Unnamed",
    schedule: phrase.read(@due) else fail Incomplete {
      hint: "Say when the job is due, as in “third working day” or “last Friday”.",
    },
    calendar: CalendarId(@calendar else fail Incomplete { hint: "Choose a calendar." }),
    shift: @shift,
    starts: @starts else fail Incomplete { hint: "Say when the job starts." },
    minutes: RunMinutes.of(@minutes else 0)
      else fail Incomplete { hint: "A run takes from 1 to 720 minutes." },
    first_night: if @first_night is some(date) {
      PlannedDate.of(date)
        else fail Incomplete { hint: "The first night has to be from 2000 to 2099." }
    } else {
      none
    },
  }
}

// The changes that add any new files, and then save the job.
pub fn JobForm.changes(self, id: JobId?, source: Catalog) -> List<Change> {
  name = Name.of(unicode.trim(@name)) else fail Incomplete { hint: "Give the job a name." }
  var entry = Job { ..@timing(), name }
  var planned = Plan { catalog: source }

  for input in @reads {
    max_age = AgeLimit.of(input.max_age else -1)
      else fail Incomplete { hint: "The age limit for {input.file} has to be from 0 to 366." }
    entry.reads[planned.file(input.file)] = Input { need: input.need, max_age, unit: input.unit }
  }

  for file in @writes { entry.writes.add(planned.file(file)) }
  planned.changes + [Change.save_job(id, entry)]
}

// New files are added to a copy of the catalog, to learn the ids that they'll get.
type Plan { catalog: Catalog, changes: List<Change> = [] }

fn Plan.file(edit self, typed: Str) -> FileId {
  name = Name.of(unicode.trim(typed)) else fail Incomplete { hint: "A file needs a name." }
  if @catalog.file_named(name) is none {
    addition = Change.save_file(none, DataFile { name })
    @catalog.apply(addition) catch _ { panic("no file has this name") }
    @changes.push(addition)
  }

  @catalog.file_named(name) else panic("it has just been added")
}
