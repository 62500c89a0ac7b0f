// The rows of the catalog's tables. A search reads only a row's fields, so each text that a cell
// draws has to be in one, which its column names.
import fields
import time
import ./calendar { Calendar, Holiday }
import ./catalog { Catalog }
import ./delay { DelayMinutes }
import ./exception { Exception }
import ./exception_form
import ./explain
import ./forecast { Forecast }
import ./job { FileId, Job, JobId }
import ./lapse
import ./night { Night, Span }
import ./phrase
import ./recurrence
import ./runs { Run }
import ./warning { Warning }
import ./words
import ./workdays { Workdays }

// `minute` puts the jobs in the order that they start during a night.
pub data JobLine {
  id: Int,
  name: Text,
  service: Text,
  schedule: Text,
  shift: Text,
  calendar: Text,
  minute: Int,
  hours: Text,
  reads: Text,
  writes: Text,
  warnings: Int,
  warnings_text: Text,
}

pub JobLine is fields.Fields

pub fn jobs(catalog: Catalog, warnings: [Warning]) -> List<JobLine> {
  catalog.jobs.keys().map(id => job_line(catalog, id, warnings))
}

fn job_line(catalog: Catalog, id: JobId, warnings: [Warning]) -> JobLine {
  entry = catalog.job(id)
  start = night.minute_of(0, entry.starts)
  count = warnings.count(it => it.job == id)
  JobLine {
    id: Int(id),
    name: entry.name,
    service: service(entry),
    schedule: phrase.write(entry.schedule),
    shift: if entry.schedule.pattern.can_fall_on_day_off() {
      "On a day off: {entry.shift.label.lower_ascii()}"
    } else {
      ""
    },
    calendar: catalog.calendar(entry.calendar).name,
    minute: start,
    hours: "{words.clock(start)}–{words.clock(start + entry.minutes)}",
    reads: file_names(catalog, entry.reads.keys()),
    writes: file_names(catalog, entry.writes.keys()),
    warnings: count,
    warnings_text: count.with_commas(),
  }
}

fn service(entry: Job) -> Text {
  var notes = List<Text>()
  if entry.first_night is some(date) {
    notes.push("First night {words.day_and_year(night.of(date))}")
  }

  if entry.retired_from is some(date) {
    notes.push("Retired from {words.day_and_year(night.of(date))}")
  }

  notes.join(" · ")
}

fn file_names(catalog: Catalog, files: [FileId]) -> Text {
  if files.is_empty() { "–" } else { files.map(file => catalog.file(file).name).join(", ") }
}

// `position` is the holiday's place in its calendar. It has no `date` if it has none in the span.
pub data HolidayLine {
  position: Int,
  name: Text,
  date: time.Date?,
  substitute: Text,
  repeats: Text,
}

pub HolidayLine is fields.Fields

pub fn holidays(source: Calendar, days: Workdays, span: Span) -> List<HolidayLine> {
  List.filled_by(source.holidays.size, position => {
    holiday = source.holidays[position]
    date = date_shown(holiday, span)
    substitute = if date is some(day) { days.substitute(day, holiday.name) } else { none }
    HolidayLine {
      position,
      name: holiday.name,
      date: date.map(night.date),
      substitute: substitute.map(day => "Taken on {words.day(day)}") else "",
      repeats: recurrence.describe(holiday.rule),
    }
  })
}

// A holiday that happens only once shows its date whatever the span.
fn date_shown(holiday: Holiday, span: Span) -> Night? {
  if holiday.rule is :once(date) { return night.of(date) }
  years = [night.date(span.first).year, night.date(span.last).year]
  years.filter_map(year => holiday.rule.night_in(year)).first_where(date => span.has(date))
}

// `readers` has a line for each job that reads the file, with what it expects.
pub data FileLine {
  id: Int,
  name: Text,
  note: Text,
  writers: Text,
  writers_note: Text,
  readers: Text,
  readers_note: Text,
  warnings: Int,
  warnings_text: Text,
}

pub FileLine is fields.Fields

pub fn files(catalog: Catalog, warnings: [Warning]) -> List<FileLine> {
  entries = catalog.jobs.values()
  catalog.files.keys().map(id => {
    writers = entries.filter(entry => entry.writes.has(id)).map(entry => entry.name)
    readers = entries.filter_map(entry => expectation(entry, id))
    count = warnings.count(it => it.file == id)
    FileLine {
      id: Int(id),
      name: catalog.file(id).name,
      note: catalog.file(id).note,
      writers: words.list(writers),
      writers_note: if writers.is_empty() { "No job" } else { "" },
      readers: readers.join("\n"),
      readers_note: if readers.is_empty() { "No job" } else { "" },
      warnings: count,
      warnings_text: count.with_commas(),
    }
  })
}

fn expectation(entry: Job, file: FileId) -> Text? {
  input = try entry.reads.get(file)
  "{entry.name}: {input.need.label}, {explain.freshness(input)}"
}

// `date` is the due date, or an extra run's night. `lapse` says why it has lapsed, if it has.
pub data ExceptionLine {
  job_id: Int,
  date: time.Date,
  date_text: Text,
  is_extra: Bool,
  job: Text,
  kind: Text,
  night: time.Date?,
  night_text: Text,
  starts: Text,
  starts_note: Text,
  reason: Text,
  status: Text,
  lapse: Text,
}

pub ExceptionLine is fields.Fields

// The forecast is only for its working days, so it may be of any span.
pub fn exceptions(
  catalog: Catalog,
  outlook: Forecast,
  touching: Night? = none,
) -> List<ExceptionLine> {
  var lines = List<ExceptionLine>()
  for id, entry in catalog.jobs {
    days = outlook.workdays(entry.calendar)
    for _, it in entry.exceptions.by_slot {
      if touching is some(date) and not runs.nights_touched(it, id, entry, days).has(date) {
        continue
      }

      lines.push(exception_line(it, id, entry, days))
    }
  }

  lines.sorted_by(line => (line.date, line.job[..], line.is_extra))
}

fn exception_line(it: Exception, id: JobId, entry: Job, days: Workdays) -> ExceptionLine {
  cause = lapse.of(it, entry, days)
  starts = it.own_start() else entry.starts
  var notes = List<Text>()
  if it.chosen_night() is some(date) {
    if night.is_after_midnight(starts) { notes.push("on {words.day(date + 1)}") }
    if it.own_start() is none { notes.push("as usual") }
  }

  ExceptionLine {
    job_id: Int(id),
    date: night.date(it.slot().date),
    date_text: words.day_and_year(it.slot().date),
    is_extra: it.slot().is_extra,
    job: entry.name,
    kind: exception_form.kind_of(it).label,
    night: it.chosen_night().map(night.date),
    night_text: it.chosen_night().map(words.day_and_year) else "–",
    starts: if it is :skip(_) { "–" } else { words.clock_time(starts) },
    starts_note: notes.join(", "),
    reason: it.reason(),
    status: if cause is none { "In effect" } else { "Lapsed" },
    lapse: cause.map(why => "{explain.lapse(why)}") else "",
  }
}

// `new_night` is blank unless the run would leave its night.
pub data DelayLine { id: Text, run: Text, old_time: Text, new_time: Text, new_night: Text }
pub DelayLine is fields.Fields

// It stays the same if the run's time changes.
pub fn run_id(run: Run) -> Text { "{Int(run.job)} {run.due} {run.origin == :extra}" }

pub fn delayed(catalog: Catalog, held: [Run], minutes: DelayMinutes?) -> List<DelayLine> {
  held.map(run => {
    start = minutes.map(later => run.start + later)
    date = start.map(night.at) else run.night
    DelayLine {
      id: run_id(run),
      run: explain.named(catalog, run),
      old_time: words.clock(run.start),
      new_time: start.map(words.clock) else "–",
      new_night: if date == run.night { "" } else { "night of {words.day(date)}" },
    }
  })
}
