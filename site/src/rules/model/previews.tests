// Compares the previews of generated changes with the model.
import time
import ../calendar { Holiday }
import ../catalog { Change }
import ../helpers { job_id, job_index, london, munich }
import ../impact
import ../lapse { Lapsed }
import ../reach { Focus }
import ../warning { Warning }
import ./model { Actor, Finding, Play, lines, modeled }
import ./translation { as_catalog, as_exception, as_job, finding_of }
import ./world { DayOff, DrawnException, HalfHours, Sketch, When, World, date_of, enterable }

type JobIndex = Int where 0 <= it <= 3

type Step =
  | holiday(DayOff)
  | retire(JobIndex, from: When)
  | retime(JobIndex, hour: time.Hour, length: HalfHours)
  | rewrite(JobIndex, Sketch)
  | add_exception(JobIndex, DrawnException)
  | remove_exceptions(JobIndex)

// The world after a step, and the change that an operator would make to take it.
fn World.after(self, step: Step) -> (World, List<Change>) {
  var next = copy self
  match step {
    :holiday(off) => {
      date = enterable(@first() + off.day)
      if @holidays(off.is_in_munich).has(date) or @days_off.size == 12 { return (next, []) }
      next.days_off = @days_off + [off]
      holiday = Holiday { name: "New", rule: :once(date_of(date)) }
      (next, [:add_holiday(if off.is_in_munich { munich } else { london }, holiday)])
    }
    :retire(index, from) => {
      next.sketches[index].retired = from
      (next, [:retire_job(job_id(index), date_of(@date(from)))])
    }
    :retime(index, hour, length) =>
      @after(:rewrite(index, Sketch { ..@sketches[index], hour, length }))
    :rewrite(index, sketch) => {
      next.sketches[index] = Sketch { ..sketch, exceptions: @sketches[index].exceptions }
      next = next.busy()
      (next, [:save_job(job_id(index), as_job(self, index, next.sketches[index]))])
    }
    :add_exception(index, drawn) => {
      sketch = @sketches[index]
      is_idle = Actor(self, index, sketch).has_lapsed(@date(:nearby(drawn.day)), drawn.kind)
      if is_idle or sketch.exceptions.size == 16 { return (next, []) }
      next.sketches[index].exceptions = sketch.exceptions + [drawn]
      (next, [:save_exception(job_id(index), as_exception(self, drawn))])
    }
    :remove_exceptions(index) => {
      next.sketches[index].exceptions = []
      slots =
        Set.of(@sketches[index].exceptions.map(drawn => as_exception(self, drawn).slot())).keys()
      (next, slots.map(slot => Change.remove_exception(job_id(index), slot)))
    }
  }
}

// Whether both are about this run, or this delivery, on one night. Times and ages don't count.
fn Finding.shares(self, play: Play, other: Finding) -> Bool {
  if (@night, @file) != (other.night, other.file) { return false }
  if @kind == "overwritten" {
    return @job == other.job
      and @last_write.map(lost => lost.identity()) == other.last_write.map(lost => lost.identity())
  }

  other.about.any(it => it.identity() == play.identity())
}

fn Finding.is_new(self, was: [Finding]) -> Bool {
  @about.any(play => not was.any(other => other.kind == @kind and @shares(play, other)))
}

fn Finding.is_cleared(self, will_be: [Finding]) -> Bool {
  bad_input = ["missing", "stale"]
  alike = will_be.filter(
    other => other.kind == @kind or (bad_input.has(other.kind) and bad_input.has(@kind))
  )

  not @about.any(play => alike.any(other => @shares(play, other)))
}

// Each lapsed exception's job and date, and whether it's an extra run.
fn World.lapsed(self) -> List<(Int, Int, Bool)> {
  var found = List<(Int, Int, Bool)>()
  for index, sketch in @jobs() {
    actor = Actor(self, index, sketch)
    for date, kind in actor.altered {
      if actor.has_lapsed(date, kind) { found.push((index, date, false)) }
    }

    for date, hour in actor.added {
      if actor.has_lapsed(date, :extra(hour)) { found.push((index, date, true)) }
    }
  }

  found.sorted()
}

fn identities(named: [Lapsed]) -> List<(Int, Int, Bool)> {
  named
    .map(it => (job_index(it.job), it.exception.slot().date, it.exception.slot().is_extra))
    .sorted()
}

// A preview also checks nights that the model doesn't play out.
fn World.compared(self, warnings: [Warning]) -> List<Finding> {
  warnings.filter(it => @span().has(it.night)).map(finding_of)
}

test "a preview has the problems that the model finds only after a change, or only before it" (
  generated: World,
  step: Step,
) {
  set_time_limit(120s)
  world = generated.busy()
  (next, changes) = world.after(step)
  (was, will_be) = (modeled(world), modeled(next))

  focus = Focus { coming: world.span(), shown: world.span() }
  effect = impact.preview(as_catalog(world), changes, as_catalog(world), focus)
  expect lines(world.compared(effect.introduced)) == lines(will_be.filter(it => it.is_new(was)))
  expect lines(world.compared(effect.resolved)) == lines(was.filter(it => it.is_cleared(will_be)))

  // A lapsed exception that's replaced or removed isn't revived.
  (lapsed, lapsing) = if step is :add_exception(_, _) | :remove_exceptions(_) {
    ([], [])
  } else {
    (world.lapsed(), next.lapsed())
  }

  expect identities(effect.lapsed) == lapsing.filter(it => not lapsed.has(it))
  expect identities(effect.revived) == lapsed.filter(it => not lapsing.has(it))
}
