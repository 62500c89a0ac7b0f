// Searches many years for the first run of each reader that a change leaves without one file. It
// expands only the jobs that use that file, since forecasts of the whole catalog would be too slow.
import ./catalog { Catalog }
import ./exception { Slot }
import ./history { History }
import ./job { CalendarId, FileId, Input, JobId }
import ./night { Night, Span }
import ./reach { Nights }
import ./reader { Reader }
import ./runs { Run }
import ./timetable
import ./warning { Kind }
import ./workdays { Workdays }

// For each reader that has such a run in the spans, up to a year of nights that ends with it. If
// the file's other writers have all retired by the night `alone`, the same goes for its first from
// then on, whatever harm came before.
pub fn firsts(
  file: FileId,
  before: Catalog,
  after: Catalog,
  spans: [Nights],
  alone: Night?,
) -> List<Nights> {
  earliest = spans.first() else return []
  var goals: List<Goal> = [Goal { from: earliest.first }]
  if alone is some(from) {
    goals += [Goal { from }, Goal { from, counts_new_kind: true }]
  }

  (was, will_be) = (Expander(before), Expander(after))
  readers = after.jobs.keys().filter(id => after.job(id).reads.has(file))
  var unmet = Map.of(readers, id => (id, goals))
  var found = List<Nights>()
  for span in spans {
    for first in span.first..=span.last by 366 {
      year = Span { first, last: min(first + 365, span.last) }
      sought = readers.filter(id => unmet[id].any(goal => goal.from <= year.last))
      if sought.is_empty() { continue }
      (old_history, new_history) = (was.history(file, year), will_be.history(file, year))
      has_same_writes = old_history == new_history

      for id in sought {
        if has_same_writes and before.jobs.get(id) == after.job(id) { continue }
        (old_lacks, lacks) =
          (was.lacks(id, old_history, year), will_be.lacks(id, new_history, year))
        if lacks == old_lacks { continue }
        known = Map.of(old_lacks, it => ((it.night, it.slot), it.kind))
        for goal in copy unmet[id] {
          lack = lacks.first_where(it => goal.is_met_by(it, known.get((it.night, it.slot))))
            else continue
          found.push(Span { first: max(first, goal.from), last: lack.night })
          unmet[id].retain(other => other != goal)
        }
      }
    }
  }

  found
}

// A run whose input is stale or missing.
data Lack { night: Night, slot: Slot, kind: Kind }

// A reader's first run `from` a night on that newly lacks the file. A file that was stale and is
// now missing, or the reverse, is a new problem too. But it mustn't hide the first run that loses a
// good file, so it has a goal of its own, which `counts_new_kind`.
data Goal { from: Night, counts_new_kind: Bool = false }

// `was` is how that run lacked the file before the change, if it did.
fn Goal.is_met_by(self, lack: Lack, was: Kind?) -> Bool {
  lack.night >= @from and if @counts_new_kind { was != lack.kind } else { was is none }
}

type Expander { source: read Catalog, days: Map<CalendarId, Workdays> }

fn Expander.new(source: read Catalog) -> Expander { Expander { source, days: source.workdays() } }

fn Expander.runs(self, id: JobId, span: Span) -> List<Run> {
  entry = @source.job(id)
  timetable.runs_around(id, entry, @days[entry.calendar], span)
}

fn Expander.history(self, file: FileId, span: Span) -> History {
  writers = @source.jobs.keys().filter(id => @source.job(id).writes.has(file))
  History(file, writers.flat_map(id => @runs(id, span)))
}

// These are in the order that the runs start.
fn Expander.lacks(self, id: JobId, history: History, span: Span) -> List<Lack> {
  entry = @source.job(id)
  input = entry.reads.get(history.file) else return []
  days = @days[entry.calendar]

  // It's slow to count the working days since a write of decades ago. If they're already too many,
  // so are the nights.
  has_expired = history.writes.last() is some(write)
    and reach.expiry(input, days, write.night + 1) < min(span.first, night.plannable.last)
  limit = if has_expired { Input { ..input, unit: :nights } } else { input }
  Reader(id, entry, limit, days, @runs(id, span))
    .bad_inputs(history, span)
    .map(it => Lack { night: it.night, slot: it.runs()[0].slot(), kind: it.kind() })
}
