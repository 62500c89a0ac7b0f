// Searches many years for the first run of each reader that a change leaves without one file. It
// expands only the jobs that use that file, since forecasts of the whole catalog would be too slow.
import ./catalog { Catalog }
import ./exception { Slot }
import ./history { History }
import ./job { CalendarId, FileId, JobId }
import ./night { Night, Span }
import ./reach { Nights }
import ./reader { Reader }
import ./runs { Run }
import ./timetable
import ./workdays { Workdays }

// For each reader that has such a run in the spans, up to a year of nights that ends with it.
pub fn firsts(file: FileId, before: Catalog, after: Catalog, spans: [Nights]) -> List<Nights> {
  if spans.is_empty() { return [] }

  (was, will_be) = (Expander(before), Expander(after))
  var unharmed = after.jobs.keys().filter(id => after.job(id).reads.has(file))
  var found = List<Nights>()
  for span in spans {
    for first in span.first..=span.last by 366 {
      if unharmed.is_empty() { return found }
      year = Span { first, last: min(first + 365, span.last) }
      (old_history, new_history) = (was.history(file, year), will_be.history(file, year))
      has_same_writes = old_history == new_history

      for id in copy unharmed {
        if has_same_writes and before.jobs.get(id) == after.job(id) { continue }
        known = Set.of(was.lacks(id, old_history, year))
        lack =
          will_be.lacks(id, new_history, year).first_where(it => not known.has(it)) else continue
        found.push(Span { first, last: lack.night })
        unharmed.retain(other => other != id)
      }
    }
  }

  found
}

// A run whose input is stale or missing.
data Lack { night: Night, slot: Slot }

type Expander { source: read Catalog, days: Map<CalendarId, Workdays> }

fn Expander.new(source: read Catalog) -> Expander { Expander { source, days: source.workdays() } }

fn Expander.runs(self, id: JobId, span: Span) -> List<Run> {
  entry = @source.job(id)
  timetable.runs_around(id, entry, @days[entry.calendar], span)
}

fn Expander.history(self, file: FileId, span: Span) -> History {
  writers = @source.jobs.keys().filter(id => @source.job(id).writes.has(file))
  History(file, writers.flat_map(id => @runs(id, span)))
}

// These are in the order that the runs start.
fn Expander.lacks(self, id: JobId, history: History, span: Span) -> List<Lack> {
  entry = @source.job(id)
  input = entry.reads.get(history.file) else return []
  Reader(id, entry, input, @days[entry.calendar], @runs(id, span))
    .bad_inputs(history, span)
    .map(it => Lack { night: it.night, slot: it.runs()[0].slot() })
}
