// Searches many years for the first run of each reader that a change leaves without one file. It
// expands only the jobs that use that file, since forecasts of the whole catalog would be too slow.
import ./catalog { Catalog }
import ./exception { Slot }
import ./history { History }
import ./job { CalendarId, FileId, Input, JobId }
import ./night { Night, Nights, Span }
import ./reader { Reader }
import ./runs { Run }
import ./timetable
import ./warning { Kind }
import ./workdays { Workdays }

// How many nights are searched at a time. A preview checks from the start of the step in which a
// run is found, so this shows in the nights that it says it checked.
const nights_per_step = 366

// A run whose input was stale and is now missing, or the reverse, is harmed but had no good file.
pub type Counted = any_harm | loss_of_good_file

// Asks for each reader's first run on these nights that's harmed in this way. The nights are in
// order, and there's at least one.
pub data Goal { nights: List<Nights>, counts: Counted }

// For each goal that a reader meets, up to a year of nights that ends with its run. The goals share
// one pass, since expanding the runs is the slow part.
pub fn firsts(file: FileId, before: Catalog, after: Catalog, goals: List<Goal>) -> List<Nights> {
  if goals.is_empty() { return [] }
  (was, will_be) = (Expander(before), Expander(after))
  readers = after.jobs.keys().filter(id => after.job(id).reads.has(file))

  var unmet = Map.of(readers, id => (id, goals))
  var found = List<Nights>()
  for step in night.joined(goals.flat_map(goal => goal.nights)).flat_map(steps_of) {
    sought = readers.filter(id => unmet[id].any(goal => goal.overlaps(step)))
    if sought.is_empty() { continue }

    comparison = Comparison(file, step, was, will_be)
    for id in sought {
      lacks = comparison.changed_lacks(id) else continue
      found += unmet[id].filter_map(goal => goal.up_to_first(lacks, step))
      unmet[id].retain(goal => goal.up_to_first(lacks, step) is none)
    }
  }

  found
}

fn steps_of(span: Nights) -> List<Nights> {
  var steps = List<Nights>()
  for first in span.first..=span.last by nights_per_step {
    steps.push(Span { first, last: min(first + nights_per_step - 1, span.last) })
  }

  steps
}

fn Goal.overlaps(self, step: Span) -> Bool {
  @nights.any(span => span.first <= step.last and step.first <= span.last)
}

// The step's nights up to the reader's first run that meets the goal, if any does.
fn Goal.up_to_first(self, lacks: Lacks, step: Span) -> Nights? {
  met = try lacks.after.first_where(
    it => @nights.any(span => span.has(it.night)) and lacks.is_counted(it, @counts)
  )

  Span { first: max(step.first, @nights[0].first), last: met.night }
}

// A run whose input is stale or missing.
data Lack { night: Night, slot: Slot, kind: Kind }

// A reader's runs that lack the file `after` the change, and how each run lacked it `before`.
data Lacks { before: Map<(Night, Slot), Kind>, after: List<Lack> }

fn Lacks.is_counted(self, it: Lack, counts: Counted) -> Bool {
  was = @before.get((it.night, it.slot))
  match counts {
    :any_harm => was != it.kind
    :loss_of_good_file => was is none
  }
}

// A file's writes during one step, before the change and after it.
type Comparison {
  step: Span,
  was: read Expander,
  will_be: read Expander,
  old_history: History,
  history: History,
  has_same_writes: Bool,
}

fn Comparison.new(
  file: FileId,
  step: Span,
  was: read Expander,
  will_be: read Expander,
) -> Comparison {
  (old_history, history) = (was.history(file, step), will_be.history(file, step))
  has_same_writes = old_history == history
  Comparison { step, was, will_be, old_history, history, has_same_writes }
}

// This is none if the change makes no difference to what the reader lacks.
fn Comparison.changed_lacks(self, id: JobId) -> Lacks? {
  if @has_same_writes and @was.source.jobs.get(id) == @will_be.source.job(id) { return none }
  (before, after) = (@was.lacks(id, @old_history, @step), @will_be.lacks(id, @history, @step))
  if before == after { return none }
  Lacks { before: Map.of(before, it => ((it.night, it.slot), it.kind)), after }
}

type Expander { source: read Catalog, days: Map<CalendarId, Workdays> }

fn Expander.new(source: read Catalog) -> Expander { Expander { source, days: source.workdays() } }

fn Expander.runs(self, id: JobId, span: Span) -> List<Run> {
  entry = @source.job(id)
  timetable.runs_around(id, entry, @days[entry.calendar], span)
}

fn Expander.history(self, file: FileId, span: Span) -> History {
  writers = @source.jobs.keys().filter(id => @source.job(id).writes.has(file))
  History(file, writers.flat_map(id => @runs(id, span)))
}

// These are in the order that the runs start.
fn Expander.lacks(self, id: JobId, history: History, span: Span) -> List<Lack> {
  entry = @source.job(id)
  input = entry.reads.get(history.file) else return []
  days = @days[entry.calendar]

  // It's slow to count the working days since a write of decades ago. If they're already too many,
  // so are the nights.
  has_expired = history.writes.last() is some(write)
    and reader.expiry(input, days, write.night + 1) < min(span.first, night.plannable.last)
  limit = if has_expired { Input { ..input, unit: :nights } } else { input }
  Reader(id, entry, limit, days, @runs(id, span))
    .bad_inputs(history, span)
    .map(it => Lack { night: it.night, slot: it.runs()[0].slot(), kind: it.kind() })
}
