// The runs that are taken off a night, which the run chart and a night's timeline both show.
import ./catalog { Catalog }
import ./exception { Exception }
import ./forecast { Forecast }
import ./job { Job }
import ./night { Night }
import ./runs { Run }
import ./words

// What became of a run that was due on a day off, or that has an exception. A calendar shifts a
// run, and only an exception moves one, though the page says "moved" of both.
pub type Diversion =
  | shifted(to: Night)
  | skipped
  | moved_by_exception(to: Night)
  | skipped_by_exception
  | move_lapsed

pub fn Diversion.describe(self) -> Text {
  match self {
    :shifted(to) => "moved to {words.day(to)}"
    :skipped => "skipped"
    :moved_by_exception(to) => "moved by exception to {words.day(to)}"
    :skipped_by_exception => "skipped by exception"
    :move_lapsed => "no run, as its move has lapsed"
  }
}

// This is none for a run that the exception leaves on this date.
pub fn by_exception(it: Exception, entry: Job, date: Night) -> Diversion? {
  to = it.chosen_night() else return :skipped_by_exception
  if not entry.is_in_service(to) { return :move_lapsed }
  if to == date { none } else { :moved_by_exception(to) }
}

// The runs that exceptions have skipped or moved away from this night.
pub fn taken_from(date: Night, catalog: Catalog, outlook: Forecast) -> List<(Run, Diversion)> {
  var taken = List<(Run, Diversion)>()
  for id, entry in catalog.jobs {
    for _, it in entry.exceptions.by_slot {
      run = runs.displaced(it, id, entry, outlook.workdays(entry.calendar)) else continue
      if run.night == date and by_exception(it, entry, date) is some(way) { taken.push((run, way)) }
    }
  }

  taken.sorted_by(((run, _)) => run.start)
}
