// Compares delays with the model.
import ../delay { Delay, DelayMinutes }
import ../forecast { Forecast }
import ../helpers { day }
import ./model { Actor, Play, actors_of, lines, played_out }
import ./translation { as_catalog, finding_of, play_of }
import ./world { DrawnException, DrawnExceptions, Sketch, Wish, World, date_of, enterable }

fn Play.after_delay(self, first: Play, minutes: Int) -> Play {
  if @night != first.night or @start < first.start { return self }
  next_noon = ((@night + 1) * 24 + 12) * 60
  Play {
    ..self,
    night: if @start + minutes < next_noon { @night } else { @night + 1 },
    start: @start + minutes,
    end: @end + minutes,
    is_moved: not @is_extra,
    due: if @is_extra and @start + minutes >= next_noon { @due + 1 } else { @due },
  }
}

// Whether exceptions could give a job these runs.
fn Actor.can_record(self, plays: [Play]) -> Bool {
  chosen = plays.filter(play => play.is_moved or play.is_extra)
  chosen.all(
    play => @is_serving(play.night)
      and (play.night - play.due).abs() <= 31
      and [play.night, play.due].all(date => enterable(date) == date)
      and chosen.count(other => other.identity() == play.identity()) == 1
  )
}

// The span's runs and warnings after a delay, or none if it's refused.
fn modeled_delay(world: World, first: Play, minutes: Int) -> List<Text>? {
  actors = actors_of(world)
  plays = actors.map(actor => actor.plays().map(play => play.after_delay(first, minutes)))
  if not actors.all(actor => actor.can_record(plays[actor.index])) { return none }

  shown = plays.flat_map(own => own).filter(play => world.span().has(play.night))
  shown.map(play => play.line()).sorted() + lines(played_out(world, actors, plays))
}

fn forecasted_delay(world: World, first: Play, minutes: DelayMinutes) -> List<Text>? {
  catalog = as_catalog(world)
  held = Delay { night: date_of(first.night), from: first.start, minutes, reason: "Late" }
  changes = held.changes(catalog) catch _ { return none }
  outlook = Forecast(catalog.after(changes, catalog), world.span())
  outlook.all_runs().map(run => play_of(run).line()).sorted()
    + lines(outlook.warnings.map(finding_of))
}

// The runs that an operator could delay from.
fn World.firsts(self) -> List<Play> {
  actors_of(self)
    .flat_map(actor => actor.plays())
    .filter(play => @span().has(play.night) and enterable(play.night) == play.night)
}

test "a delay gives the runs and the warnings that the model does" (
  generated: World,
  pick: u16,
  minutes: DelayMinutes,
) {
  set_time_limit(120s)
  world = generated.busy()
  firsts = world.firsts()
  if firsts.is_empty() { return }

  first = firsts[Int(pick) % firsts.size]
  expect forecasted_delay(world, first, minutes) == modeled_delay(world, first, minutes)
}

test "it agrees about delays that reach noon, and about which of them are refused" {
  set_time_limit(120s)
  wish = Wish { need: :each_delivery, max_age: 0, unit: :nights }
  idle = Sketch { pattern: :every_working_day, output: :nothing }
  exceptions: DrawnExceptions = [
    DrawnException { day: 0, kind: :move(31, none) },
    DrawnException { day: 2, kind: :move(30, none) },
    DrawnException { day: 7, kind: :extra(none) },
    DrawnException { day: 8, kind: :extra(some(10)) },
    DrawnException { day: 9, kind: :skip },
  ]

  writer = Sketch { ..idle, hour: 11, output: :claims, exceptions, retired: :nearby(40) }
  world = World {
    first_compared: day("2027-03-01"),
    sketches: [writer, Sketch { ..idle, reads_claims: wish }, idle, idle],
  }.with_short_past()

  var refused = Set<Int>()
  for first in world.firsts() {
    expected = modeled_delay(world, first, 120)
    expect forecasted_delay(world, first, 120) == expected
    if expected is none { refused.add(first.night - world.first()) }
  }

  expect refused.keys().sorted() == [7, 31, 39]
}
