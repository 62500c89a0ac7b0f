// A catalog as it's saved or exported. It may have been edited by hand, so nothing is claimed of
// it.
import json { Json }
import ./calendar { Calendar }
import ./catalog { DataFile }
import ./job { CalendarId, FileId, Job, JobId }
import ./names

pub data Stored {
  calendars: Map<CalendarId, Calendar>,
  files: Map<FileId, DataFile>,
  jobs: Map<JobId, Job>,
  next_id: Int,
}

pub Stored is Json

// What keeps it from being a catalog, apart from its names.
pub fn Stored.flaw(self) -> Str? {
  if not @jobs.all((_, entry) => @calendars.has(entry.calendar)) {
    return "a job's calendar is missing"
  }

  if not @jobs.all((_, entry) => @has_files_of(entry)) { return "a job's file is missing" }
  if @jobs.any((_, entry) => entry.writes.is_empty() and entry.reads.is_empty()) {
    return "a job has no files"
  }

  is_next_free = @calendars.all((id, _) => Int(id) < @next_id)
    and @files.all((id, _) => Int(id) < @next_id)
    and @jobs.all((id, _) => Int(id) < @next_id)
  if is_next_free { none } else { "next_id is too low" }
}

fn Stored.has_files_of(self, entry: Job) -> Bool {
  entry.writes.all(file => @files.has(file)) and entry.reads.all((file, _) => @files.has(file))
}

// Says which name is there twice, as in "two files named rates.csv".
pub fn Stored.repeated_name(self) -> Text? {
  claim (result is none)
    == ((every id, one in @calendars {
      every other, it in @calendars { id == other or not names.is_same(one.name, it.name) }
    })
      and (every id, one in @files {
        every other, it in @files { id == other or not names.is_same(one.name, it.name) }
      })
      and every id, one in @jobs {
        every other, it in @jobs { id == other or not names.is_same(one.name, it.name) }
      })

  if names.first_repeat(@calendars.values().map(it => it.name)) is some(name) {
    return "two calendars named {name}"
  }

  if names.first_repeat(@files.values().map(it => it.name)) is some(name) {
    return "two files named {name}"
  }

  name = try names.first_repeat(@jobs.values().map(it => it.name))
  "two jobs named {name}"
}

pub fn Stored.number_repeats(edit self) {
  calendar_names = names.numbered(@calendars.values().map(it => it.name))
  for at, id in @calendars.keys() { @calendars[id].name = calendar_names[at] }

  file_names = names.numbered(@files.values().map(it => it.name))
  for at, id in @files.keys() { @files[id].name = file_names[at] }

  job_names = names.numbered(@jobs.values().map(it => it.name))
  for at, id in @jobs.keys() { @jobs[id].name = job_names[at] }
}
