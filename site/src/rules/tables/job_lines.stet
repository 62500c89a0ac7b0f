// The rows of the table on Jobs. A search reads only a row's fields, so each text that a cell draws
// has to be in one, which its column names.
import fields
import ../catalog { Catalog }
import ../job { FileId, Job, JobId }
import ../night
import ../phrase
import ../warning { Warning }
import ../words

// `minute` puts the jobs in the order that they start during a night.
pub data JobLine {
  id: Int,
  name: Text,
  service: Text,
  schedule: Text,
  shift: Text,
  calendar: Text,
  minute: Int,
  hours: Text,
  reads: Text,
  writes: Text,
  warnings: Int,
  warnings_text: Text,
}

pub JobLine is fields.Fields

pub fn of(catalog: Catalog, warnings: [Warning]) -> List<JobLine> {
  catalog.jobs.keys().map(id => job_line(catalog, id, warnings))
}

fn job_line(catalog: Catalog, id: JobId, warnings: [Warning]) -> JobLine {
  entry = catalog.job(id)
  start = night.minute_of(0, entry.starts)
  count = warnings.count(it => it.job == id)
  JobLine {
    id: Int(id),
    name: entry.name,
    service: service(entry),
    schedule: phrase.write(entry.schedule),
    shift: if entry.schedule.pattern.can_fall_on_day_off() {
      "On a day off: {entry.shift.label.lower_ascii()}"
    } else {
      ""
    },
    calendar: catalog.calendar(entry.calendar).name,
    minute: start,
    hours: "{words.clock(start)}–{words.clock(start + entry.minutes)}",
    reads: file_names(catalog, entry.reads.keys()),
    writes: file_names(catalog, entry.writes.keys()),
    warnings: count,
    warnings_text: count.with_commas(),
  }
}

fn service(entry: Job) -> Text {
  var notes = List<Text>()
  if entry.first_night is some(date) {
    notes.push("First night {words.day_and_year(night.of(date))}")
  }

  if entry.retired_from is some(date) {
    notes.push("Retired from {words.day_and_year(night.of(date))}")
  }

  notes.join(" · ")
}

fn file_names(catalog: Catalog, files: [FileId]) -> Text {
  if files.is_empty() { "–" } else { files.map(file => catalog.file(file).name).join(", ") }
}
