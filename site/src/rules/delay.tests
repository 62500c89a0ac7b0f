import ./helpers {
  catalog_of, claims, clock_time, day, excepting, extra, job_at, job_id, london, move, on, skip,
  writing,
}
import ./job { Job }
import ./calendar { Holiday }
import ./explain

fn nightly(name: Str, starts: Str) -> Job {
  writing(claims, job_at(name, "every night", starts, shift: :stay))
}

fn late(date: Str, from: Str, minutes: DelayMinutes) -> Delay {
  Delay {
    night: day(date),
    from: night.minute_of(on(date), clock_time(from)),
    minutes,
    reason: "Late",
  }
}

fn Delay.made(self, source: Catalog) -> Catalog { source.after(@changes(source), source) }

fn recorded(source: Catalog) -> List<Text> {
  source.jobs.values().flat_map(entry => entry.exceptions.by_slot.values().map(it => {
    chosen = it.chosen_night().map(date => "{night.date(date)}") else "-"
    starts = it.own_start().map(at => "{at}") else "-"
    due = if it is :extra(_) { "extra" } else { "{night.date(it.slot().date)}" }
    "{entry.name} {due} to {chosen} {starts}: {it.reason()}"
  }))
}

test "a delay moves the runs that start in its minute or later, even after midnight" {
  source = catalog_of([
    nightly("A", "01:00"), nightly("B", "20:59"), nightly("C", "21:00"), nightly("D", "21:00"),
  ])
  expect recorded(late("2027-03-09", "21:00", 180).made(source)) == [
    "A 2027-03-09 to 2027-03-09 04:00:00: Late",
    "C 2027-03-09 to 2027-03-09 00:00:00: Late",
    "D 2027-03-09 to 2027-03-09 00:00:00: Late",
  ]
}

test "a moved or extra run keeps its kind and its reason, and one that's gone is left alone" {
  source = catalog_of([
    excepting(
      [move("2027-03-05", "2027-03-09", at: "22:00"), skip("2027-03-09")],
      nightly("A", "20:00"),
    ),
    excepting([move("2027-03-09", "2027-03-10"), extra("2027-03-09")], nightly("B", "20:00")),
  ])
  expect recorded(late("2027-03-09", "20:00", 1).made(source)) == [
    "A 2027-03-05 to 2027-03-09 22:01:00: Agreed; Late",
    "A 2027-03-09 to - -: Agreed",
    "B 2027-03-09 to 2027-03-10 -: Agreed",
    "B extra to 2027-03-09 20:01:00: Agreed; Late",
  ]
}

test "a run that's delayed until noon belongs to the next night, and an extra one leaves its own" {
  source = catalog_of([excepting([extra("2027-03-09")], nightly("A", "11:00"))])
  expect recorded(late("2027-03-09", "11:00", 59).made(source))
    == ["A extra to 2027-03-09 11:59:00: Agreed; Late", "A 2027-03-09 to 2027-03-09 11:59:00: Late"]
  expect recorded(late("2027-03-09", "11:00", 60).made(source))
    == ["A 2027-03-09 to 2027-03-10 12:00:00: Late", "A extra to 2027-03-10 12:00:00: Agreed; Late"]
}

test "a delay is refused if one of its runs can't be on the next night" {
  entry = nightly("A", "11:00")
  (stuck, date, obstacle) = each(
    (Job { ..entry, retired_from: day("2027-03-10") }, "2027-03-09", Obstacle.out_of_service),
    (excepting([move("2027-02-06", "2027-03-09")], entry), "2027-03-09", Obstacle.out_of_reach),
    (
      excepting([extra("2027-03-09"), extra("2027-03-10")], entry),
      "2027-03-09",
      Obstacle.second_extra,
    ),
    (entry, "2099-12-31", Obstacle.out_of_years),
  )

  source = catalog_of([stuck, nightly("B", "20:00")])
  expect late(date, "20:00", 59).made(source) succeeds
  expect late(date, "20:00", 60).changes(source) fails Stuck { .. }
  _ = late(date, "20:00", 60).changes(source) catch given {
    expect given.run.job == job_id(0) and given.obstacle == obstacle
  }
}

test "a run that was due in 1999 can't be delayed, since no exception can name that date" {
  var source = catalog_of([writing(claims, job_at("A", "last day", "20:00"))])
  source.apply(:add_holiday(london, Holiday { name: "Eve", rule: :yearly(12, 31) }))
  expect late("2000-01-03", "20:00", 1).changes(source) fails Stuck { obstacle: :out_of_years, .. }
}

test "each reason for refusing a delay names the run" {
  source = catalog_of([excepting([move("2027-02-06", "2027-03-09")], nightly("A", "11:00"))])
  run = runs_on(source, day("2027-03-09"))[0]
  leaves =
    "A (moved run, due Sat 6 Feb) would start at noon or later, on the night of Wed 10 Mar 2027"
  expect Obstacle.all.map(obstacle => explain.stuck(source, Stuck { run, obstacle })) == [
    "{leaves}, when its job has retired.",
    "{leaves}, which is more than 31 days from its due date.",
    "{leaves}, when its job already has an extra run.",
    "A (moved run, due Sat 6 Feb) can't be delayed like this, since an exception's dates have to be from 2000 to 2099.",
  ]
}
