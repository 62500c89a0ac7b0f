// Puts warnings, and the catalog's entries, into sentences.
import ./catalog { Catalog }
import ./delay { Stuck }
import ./exception { Exception }
import ./job { AgeUnit, Input, Job }
import ./lapse { Lapse }
import ./night { Minute }
import ./runs { Run }
import ./warning { Warning }
import ./words

pub fn trouble(catalog: Catalog, it: Warning) -> Text {
  affected = catalog.job(it.job)
  match it.trouble {
    :missing(run) if it.last_write is none =>
      "{named(catalog, run)} starts at {words.clock(run.start)}, and the file isn't there."
    :missing(run) => "{named(catalog, run)} starts at {words.clock(run.start)}, and has already had the last delivery."
    :stale(run, age) => {
      input = affected.reads[it.file]
      "{named(catalog, run)} starts at {words.clock(run.start)}, when the file is {amount(age, input.unit)} old. It has to be {freshness(input)}."
    }
    :overwritten(by) => "{named(catalog, by)} replaces it at {words.clock(by.end)}, before {affected.name} has read it.{retirement(affected, by.end)}"
    :collision(together) => collision(catalog, together)
  }
}

// A name that no other run of its night has: its job, and what its calendar or an exception has
// made of it.
pub fn named(catalog: Catalog, run: Run) -> Text {
  name = catalog.job(run.job).name
  if run.origin == :scheduled and not run.is_shifted() { name } else { "{name} ({origin(run)})" }
}

pub fn origin(run: Run) -> Text {
  match run.origin {
    :scheduled => "due {words.day(run.due)}"
    :moved => "moved run, due {words.day(run.due)}"
    :extra => "extra run"
  }
}

// A retirement that comes after a delivery is replaced has no part in its loss.
fn retirement(entry: Job, replaced: Minute) -> Text {
  from = entry.retired_from.map(night.of) else return ""
  if from > night.at(replaced) { return "" }
  " {entry.name} is retired from {words.day_and_year(from)}."
}

fn collision(catalog: Catalog, together: [Run]) -> Text {
  if together.all(run => run.job == together[0].job) {
    due = together.filter(run => run.origin != :extra)
    dates = words.list(due.map(run => words.day(run.due)))
    crowd = "{catalog.job(together[0].job).name} has {together.size} runs on this night"
    if due.size == together.size { return "{crowd}, which were due on {dates}." }
    return "{crowd}: an extra run, and {if due.size == 1 { "the one" } else { "those" }} due on {dates}."
  }

  writers = together.map(run => "{catalog.job(run.job).name} ({origin(run)})")
  "{words.list(writers)} write it on the same night."
}

pub fn last_write(catalog: Catalog, it: Warning) -> Text {
  run = it.last_write else return "No run has written it"
  "{named(catalog, run)}, night of {words.day_and_year(run.night)}, {words.clock(run.end)}"
}

fn amount(count: Int, unit: AgeUnit) -> Text { count.with_noun(unit.singular, unit.plural) }

pub fn freshness(input: Input) -> Text {
  if input.max_age == 0 {
    "from the same {input.unit.singular}"
  } else {
    "at most {amount(input.max_age, input.unit)} old"
  }
}

pub fn exception(it: Exception) -> Text {
  date = words.day_and_year(it.slot().date)
  at = it.own_start().map(starts => " at {words.clock_time(starts)}") else ""
  match it {
    :skip(_) => "the skip of the run due on {date}"
    :move(move) => "the move of the run due on {date} to the night of {words.day_and_year(night.of(move.night))}{at}"
    :extra(_) => "the extra run on the night of {date}{at}"
  }
}

pub table lapse(cause: Lapse) -> Str {
  :not_due             => "The job is no longer due on that date."
  :skipped_by_calendar => "The job's calendar already skips that run."
  :out_of_service      => "The job is out of service on that night, so there's no run."
}

pub fn stuck(catalog: Catalog, it: Stuck) -> Text {
  name = named(catalog, it.run)
  leaves =
    "{name} would start at noon or later, on the night of {words.day_and_year(it.run.night + 1)}"
  match it.obstacle {
    :out_of_service => "{leaves}, when its job has retired."
    :out_of_reach => "{leaves}, which is more than {exception.max_move} days from its due date."
    :second_extra => "{leaves}, when its job already has an extra run."
    :out_of_years =>
      "{name} can't be delayed like this, since an exception's dates have to be from 2000 to 2099."
  }
}
