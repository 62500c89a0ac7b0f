// The rows of a table of exceptions. A search reads only a row's fields, so each text that a cell
// draws has to be in one, which its column names.
import fields
import time
import ../catalog { Catalog }
import ../exception { Exception }
import ../exception_form
import ../explain
import ../forecast { Forecast }
import ../job { Job, JobId }
import ../lapse
import ../night { Night }
import ../runs
import ../words
import ../workdays { Workdays }

// `date` is the due date, or an extra run's night. `lapse` says why it has lapsed, if it has.
pub data ExceptionLine {
  job_id: Int,
  date: time.Date,
  date_text: Text,
  is_extra: Bool,
  job: Text,
  kind: Text,
  night: time.Date?,
  night_text: Text,
  starts: Text,
  starts_note: Text,
  reason: Text,
  status: Text,
  lapse: Text,
}

pub ExceptionLine is fields.Fields

// The forecast is only for its working days, so it may be of any span.
pub fn of(catalog: Catalog, outlook: Forecast, touching: Night? = none) -> List<ExceptionLine> {
  var lines = List<ExceptionLine>()
  for id, entry in catalog.jobs {
    days = outlook.workdays(entry.calendar)
    for _, it in entry.exceptions.by_slot {
      if touching is some(date) and not runs.nights_touched(it, id, entry, days).has(date) {
        continue
      }

      lines.push(exception_line(it, id, entry, days))
    }
  }

  lines.sorted_by(line => (line.date, line.job[..], line.is_extra))
}

fn exception_line(it: Exception, id: JobId, entry: Job, days: Workdays) -> ExceptionLine {
  cause = lapse.of(it, entry, days)
  starts = it.own_start() else entry.starts
  var notes = List<Text>()
  if it.chosen_night() is some(date) {
    if night.is_after_midnight(starts) { notes.push("on {words.day(date + 1)}") }
    if it.own_start() is none { notes.push("as usual") }
  }

  ExceptionLine {
    job_id: Int(id),
    date: night.date(it.slot().date),
    date_text: words.day_and_year(it.slot().date),
    is_extra: it.slot().is_extra,
    job: entry.name,
    kind: exception_form.kind_of(it).label,
    night: it.chosen_night().map(night.date),
    night_text: it.chosen_night().map(words.day_and_year) else "–",
    starts: if it is :skip(_) { "–" } else { words.clock_time(starts) },
    starts_note: notes.join(", "),
    reason: it.reason(),
    status: if cause is none { "In effect" } else { "Lapsed" },
    lapse: cause.map(why => "{explain.lapse(why)}") else "",
  }
}
