// Puts warnings, and the catalog's entries, into sentences.
import ./catalog { Catalog }
import ./job { AgeUnit, Input, Job }
import ./night { Minute }
import ./runs { Run }
import ./warning { Warning }
import ./words

pub fn trouble(catalog: Catalog, it: Warning) -> Text {
  affected = catalog.job(it.job)
  match it.trouble {
    :missing(run) if it.last_write is none =>
      "{affected.name} starts at {words.clock(run.start)}, and the file isn't there."
    :missing(run) =>
      "{affected.name} starts at {words.clock(run.start)}, and has already had the last delivery."
    :stale(run, age) => {
      input = affected.reads[it.file]
      "{affected.name} starts at {words.clock(run.start)}, when the file is {amount(age, input.unit)} old. It has to be {freshness(input)}."
    }
    :overwritten(by) => "{catalog.job(by.job).name} replaces it at {words.clock(by.end)}, before {affected.name} has read it.{retirement(affected, by.end)}"
    :collision(together) => collision(catalog, together)
  }
}

// A retirement that comes after a delivery is replaced has no part in its loss.
fn retirement(entry: Job, replaced: Minute) -> Text {
  from = entry.retired_from.map(night.of) else return ""
  if from > night.at(replaced) { return "" }
  " {entry.name} is retired from {words.day_and_year(from)}."
}

fn collision(catalog: Catalog, together: [Run]) -> Text {
  if together.all(run => run.job == together[0].job) {
    dates = words.list(together.map(run => words.day(run.due)))
    return "{catalog.job(together[0].job).name} has {together.size} runs on this night, which were due on {dates}."
  }

  named = together.map(run => "{catalog.job(run.job).name} (due {words.day(run.due)})")
  "{words.list(named)} write it on the same night."
}

pub fn last_write(catalog: Catalog, it: Warning) -> Text {
  run = it.last_write else return "No run has written it"
  "{catalog.job(run.job).name}, night of {words.day_and_year(run.night)}, {words.clock(run.end)}"
}

fn amount(count: Int, unit: AgeUnit) -> Text { count.with_noun(unit.singular, unit.plural) }

pub fn freshness(input: Input) -> Text {
  if input.max_age == 0 {
    "from the same {input.unit.singular}"
  } else {
    "at most {amount(input.max_age, input.unit)} old"
  }
}
