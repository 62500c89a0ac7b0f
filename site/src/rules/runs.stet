// Expands a job's schedule and its exceptions into its runs.
import time
import ./exception { Exception, Exceptions, Slot }
import ./job { Job, JobId }
import ./night { Minute, Night, Span }
import ./workdays { Workdays }

// A run that only its calendar has shifted is still `scheduled`. The others come from exceptions.
pub type Origin = scheduled | moved | extra

// A run reads its inputs as it starts, and its outputs appear as it ends. An extra run is `due` on
// its own night. No two runs of a job have the same slot, though they can have the same `night`.
pub data Run {
  job: JobId,
  due: Night,
  night: Night,
  start: Minute,
  end: Minute,
  origin: Origin = :scheduled,
}

pub fn Run.slot(self) -> Slot { Slot { date: @due, is_extra: @origin == :extra } }

// Its job and its slot, as text for a row's key or a choice. It stays the same if its time changes.
pub fn Run.id(self) -> Text { "{Int(@job)} {@due} {@origin == :extra}" }

// Whether it counts as shifted, for collisions.
pub fn Run.is_shifted(self) -> Bool { @due != @night or @origin == :extra }

// Whether this is one of a job's runs, on any night.
pub spec fn Run.is_of(self, id: JobId, source: Job, days: Workdays) -> Bool {
  @job == id
    and source.is_in_service(@night)
    and @is_placed(source, days)
    and @end == @start + source.minutes
}

// Whether it has the night and the start that its exception gives it, or else its schedule.
spec fn Run.is_placed(self, source: Job, days: Workdays) -> Bool {
  opaque

  claim if result { night.opening(@night) <= @start < night.opening(@night + 1) }

  match source.exceptions.get(@slot()) {
    none => @origin == :scheduled
      and source.schedule.is_due(days, @due)
      and source.shift.apply(days, @due) == @night
      and @starts_at(source.starts)
    some(:skip(_)) => false
    some(:move(it)) => @origin == :moved
      and source.schedule.is_due(days, @due)
      and @night == night.of(it.night)
      and @starts_at(it.starts else source.starts)
    some(:extra(it)) => @night == night.of(it.night) and @starts_at(it.starts else source.starts)
  }
}

spec fn Run.starts_at(self, clock_time: time.TimeOfDay) -> Bool {
  @start == night.opening(@night) + night.minutes_until(clock_time)
}

// Whether no due date has two of the runs, and no night has two extra ones.
pub spec fn are_distinct(runs: [Run]) -> Bool {
  every later in 0..runs.size {
    every earlier in 0..later { runs[earlier].slot() != runs[later].slot() }
  }
}

// A job's runs on the nights of a span, in the order that they start. Those that start together
// are in the order that they're due, with an extra one last.
pub fn expand(id: JobId, source: Job, days: Workdays, span: Span) -> List<Run> {
  claim every run in result { run.is_of(id, source, days) and span.has(run.night) }
  claim every run: Run {
    if span.has(run.night) and run.is_of(id, source, days) { result.has(run) }
  }

  claim are_distinct(result)
  claim every later in 0..result.size {
    every earlier in 0..later { result[earlier].start <= result[later].start }
  }

  by_start(place(id, source, days, slots_around(source, days, span), span))
}

fn by_start(runs: [Run]) -> List<Run> {
  proved require are_distinct(runs)
  claim are_distinct(result) and every run: Run { result.has(run) == runs.has(run) }

  runs.sorted_by(run => run.start)
}

// Whether the slot is a date on which the job is due, or the night of one of its extra runs.
spec fn has_slot(source: Job, days: Workdays, slot: Slot) -> Bool {
  if slot.is_extra {
    source.exceptions.by_slot.has(slot)
  } else {
    source.schedule.is_due(days, slot.date)
  }
}

spec fn has_no_repeats(slots: [Slot]) -> Bool {
  every later in 0..slots.size {
    every earlier in 0..later { slots[earlier] != slots[later] }
  }
}

fn slots_around(source: Job, days: Workdays, span: Span) -> List<Slot> {
  claim every slot in result { has_slot(source, days, slot) }
  claim every slot: Slot {
    if span.first - 31 <= slot.date <= span.last + 31 and has_slot(source, days, slot) {
      result.has(slot)
    }
  }

  claim has_no_repeats(result)

  // A run that's due just outside the span may be shifted or moved into it.
  reached = span.widened(max(workdays.max_shift, exception.max_move))
  source.schedule.due_dates(days, reached).map(date => Slot { date })
    + source.exceptions.by_slot.keys().filter(slot => slot.is_extra)
}

fn place(id: JobId, source: Job, days: Workdays, slots: [Slot], span: Span) -> List<Run> {
  proved require has_no_repeats(slots) and every slot in slots { has_slot(source, days, slot) }
  claim are_distinct(result)
  claim every run in result { run.is_of(id, source, days) and span.has(run.night) }
  claim every run: Run {
    if slots.has(run.slot()) and span.has(run.night) and run.is_of(id, source, days) {
      result.has(run)
    }
  }

  var runs = List<Run>()
  for at, slot in slots {
    invariant every run in runs {
      slots[..at].has(run.slot()) and run.is_of(id, source, days) and span.has(run.night)
    }

    if run_in(slot, id, source, days) is some(run) and span.has(run.night) { runs.push(run) }
  }

  runs
}

fn run_in(slot: Slot, id: JobId, source: Job, days: Workdays) -> Run? {
  proved require has_slot(source, days, slot)

  // No run is dropped, or merged with another that's shifted onto its night.
  claim every run: Run {
    (result == run) == (run.slot() == slot and run.is_of(id, source, days))
  }

  // Every run belongs to the night in which it starts, even if that's after midnight.
  claim if result is some(run) { night.at(run.start) == run.night }
  claim if result is some(run) and run.origin == :scheduled {
    source.shift == :stay or days.is_working(run.night)
  }

  claim if result is some(run) and source.first_night is some(first) {
    run.night >= night.of(first)
  }

  claim if result is some(run) and source.retired_from is some(end) { run.night < night.of(end) }

  (origin, date, starts) = match source.exceptions.get(slot) {
    none => (Origin.scheduled, try source.shift.apply(days, slot.date), source.starts)
    some(:skip(_)) => return none
    some(:move(it)) => (Origin.moved, night.of(it.night), it.starts else source.starts)
    some(:extra(it)) => (Origin.extra, night.of(it.night), it.starts else source.starts)
  }

  if not source.is_in_service(date) { return none }
  start = night.minute_of(date, starts)
  Run { job: id, due: slot.date, night: date, start, end: start + source.minutes, origin }
}

// The run that there'd be without the exception, which it skips or moves.
pub fn displaced(it: Exception, id: JobId, source: Job, days: Workdays) -> Run? {
  slot = it.slot()
  if slot.is_extra or not source.schedule.has(days, slot.date) { return none }
  run_in(slot, id, Job { ..source, exceptions: Exceptions() }, days)
}

// An exception's due date, its chosen night, and the night that its run would have had.
pub fn nights_touched(it: Exception, id: JobId, source: Job, days: Workdays) -> List<Night> {
  [it.slot().date, it.chosen_night(), displaced(it, id, source, days)?.night].filter_map(
    date => date
  )
}
