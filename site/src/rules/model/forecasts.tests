// Compares forecasts with the model.
import ../forecast { Forecast }
import ../helpers { day }
import ../night { PlannedDate, Span, Weekday }
import ../schedule { Pattern, Shift }
import ./model { Finding, lines, modeled }
import ./translation { as_catalog, finding_of }
import ./world { Closure, DrawnException, DrawnExceptions, Sketch, Wish, World }

fn forecasted(world: World) -> List<Finding> {
  Forecast(as_catalog(world), world.span()).warnings.map(finding_of)
}

test "the forecast agrees with a model that plays out every run" (generated: World) {
  set_time_limit(120s)
  world = generated.with_short_past()
  expect lines(forecasted(world)) == lines(modeled(world))
}

type EarlyDate = PlannedDate where it.year <= 2007

test "it agrees about jobs that have been running since 1999" (
  generated: World,
  first_compared: EarlyDate,
) {
  set_time_limit(120s)
  world = World { ..generated, first_compared }
  expect lines(forecasted(world)) == lines(modeled(world))
}

// Then every night is at both edges of a span.
fn night_by_night(world: World) -> List<Finding> {
  catalog = as_catalog(world)
  world.span()
    .nights()
    .flat_map(date => Forecast(catalog, Span { first: date, last: date }).warnings)
    .map(finding_of)
}

test "it agrees about busy jobs, when each night is checked by itself" (generated: World) {
  set_time_limit(120s)
  world = generated.busy()
  expect lines(night_by_night(world)) == lines(modeled(world))
}

test "it agrees about runs that go on past noon, into the next night" {
  wish = Wish { need: :each_delivery, max_age: 1, unit: :nights }
  writer = Sketch {
    pattern: each(Pattern.day_of_month(15), Pattern.every_working_day),
    hour: 11,
    length: each(2, 3, 24),
    output: :claims,
  }

  reader = Sketch { pattern: :every_working_day, hour: each(11, 12, 22), output: :nothing }
  world = World {
    first_compared: day("2027-03-01"),
    sketches: [writer, Sketch { ..reader, reads_claims: wish }, reader, reader],
  }.with_short_past()

  expect lines(night_by_night(world)) == lines(modeled(world))
}

test "it agrees about a job that writes nothing, and is shifted out of a long closure" {
  wish = Wish { need: :latest, max_age: 0, unit: :nights }
  idle = Sketch { pattern: :every_working_day, output: :nothing }
  reader = Sketch {
    is_in_munich: true,
    pattern: :weekdays(Weekday.all),
    shift: each(Shift.next, Shift.previous),
    output: :nothing,
    reads_claims: wish,
    reads_ledger: wish,
    is_ledger_first: each(false, true),
  }

  world = World {
    first_compared: day("2027-03-01"),
    sketches: [reader, Sketch { ..idle, output: :both }, idle, idle],
    closure: Closure { from: 8, days: 45 },
  }.with_short_past()

  expect modeled(world).any(it => it.kind == "collision" and it.about.size == 1 + 31)
  expect lines(night_by_night(world)) == lines(modeled(world))
}

test "it agrees about exceptions that crowd one night, and about runs of one job that overlap" {
  set_time_limit(120s)
  wish = Wish { need: :each_delivery, max_age: 1, unit: :nights }
  idle = Sketch { pattern: :every_working_day, output: :nothing }
  exceptions: DrawnExceptions = [
    DrawnException { day: 7, kind: :retime(11) },
    DrawnException { day: 8, kind: :extra(each(some(12), none)) },
    DrawnException { day: 9, kind: :move(-1, each(some(13), none)) },
    DrawnException { day: 10, kind: :skip },
    DrawnException { day: 39, kind: :move(-31, none) },
  ]

  writer = Sketch { ..idle, hour: 20, length: each(1, 24), output: :claims, exceptions }
  world = World {
    first_compared: day("2027-03-01"),
    sketches: [writer, Sketch { ..idle, reads_claims: wish, exceptions }, idle, idle],
  }.with_short_past()

  expect modeled(world).count(it => it.kind == "collision" and it.about.size == 4) == 2
  expect lines(night_by_night(world)) == lines(modeled(world))
}
