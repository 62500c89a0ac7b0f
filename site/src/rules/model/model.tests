// A slow model that plays out every run of a world, and shares none of the forecast's logic.
// This folder's tests compare it with the program, by way of translation.tests.
import time
import ../calendar { Week, monday_to_friday }
import ../helpers { claims, day, ledger }
import ../job { AgeUnit, FileId }
import ./world { DrawnKind, Sketch, World, date_of, enterable }

// A job, with its dates worked out.
pub data Actor {
  index: Int,
  sketch: Sketch,
  week: Week,
  holidays: Set<Int>,
  from: Int,
  until: Int,
  altered: Map<Int, DrawnKind>,
  added: Map<Int, time.Hour>,
}

pub data Play {
  job: Int,
  due: Int,
  night: Int,
  start: Int,
  end: Int,
  is_moved: Bool = false,
  is_extra: Bool = false,
}

// `about` are the runs that miss the file or collide, or the one that replaces a delivery.
pub data Finding {
  night: Int,
  kind: Text,
  file: FileId,
  job: Int,
  last_write: Play?,
  about: List<Play>,
  age: Int? = none,
}

pub fn Actor.new(world: World, index: Int, sketch: Sketch) -> Actor {
  var altered = Map<Int, DrawnKind>(), added = Map<Int, time.Hour>()
  for drawn in sketch.exceptions {
    date = world.date(:nearby(drawn.day))
    if drawn.kind is :extra(hour) {
      added[date] = hour else sketch.hour
    } else {
      altered[date] = drawn.kind
    }
  }

  Actor {
    index,
    sketch,
    week: if sketch.is_in_munich { world.munich_week } else { monday_to_friday },
    holidays: world.holidays(sketch.is_in_munich),
    from: sketch.begins.map(when => world.date(when)) else day("1999-01-01").day_number(),
    until: sketch.retired.map(when => world.date(when)) else world.last() + 99,
    altered,
    added,
  }
}

pub fn Actor.is_serving(self, date: Int) -> Bool { @from <= date < @until }

fn is_one_of(week: Week, date: Int) -> Bool {
  number = date_of(date).weekday()
  week.any(weekday => Int(weekday) + 1 == number)
}

fn Actor.works(self, date: Int) -> Bool { is_one_of(@week, date) and not @holidays.has(date) }

fn Actor.due_in(self, month: time.YearMonth) -> List<Int> {
  if not @sketch.months.is_empty() and not @sketch.months.has(month.month) { return [] }
  dates = month.first_day().through(month.last_day()).map(date => Int(date.day_number()))
  found = match @sketch.pattern {
    :every_working_day => return dates.filter(date => @works(date))
    :weekdays(week) => return dates.filter(date => is_one_of(week, date))
    :working_day(number) => dates.filter(date => @works(date)).get(number - 1)
    :working_day_from_end(number) => dates.filter(date => @works(date)).reversed().get(number - 1)
    :weekday_of_month(:last, weekday) => dates.last_where(date => is_one_of([weekday], date))
    :weekday_of_month(ordinal, weekday) =>
      dates.filter(date => is_one_of([weekday], date)).get(Int(ordinal))
    :day_of_month(number) => dates.get(number - 1) else dates.last()
  }

  if found is some(date) { [date] } else { [] }
}

fn Actor.night_for(self, due: Int) -> Int? {
  if @sketch.shift == :stay or @works(due) { return due }
  if @sketch.shift == :skip { return none }
  step = if @sketch.shift == :next { 1 } else { -1 }
  List.filled_by(31, days => due + step * (days + 1)).first_where(date => @works(date))
}

fn Actor.play(self, due: Int, date: Int, hour: Int) -> Play {
  start = (date * 24 + hour + if hour < 12 { 24 } else { 0 }) * 60
  Play { job: @index, due, night: date, start, end: start + @sketch.length * 30 }
}

pub fn Actor.plays(self) -> List<Play> {
  var plays = List<Play>()
  for month in date_of(@from - 62).year_month().through(date_of(@until + 62).year_month()) {
    for due in @due_in(month) {
      match @altered.get(due) {
        none => if @night_for(due) is some(date) { plays.push(@play(due, date, @sketch.hour)) }
        some(:retime(hour)) => plays.push(Play { ..@play(due, due, hour), is_moved: true })
        some(:move(days, hour)) => plays.push(Play {
          ..@play(due, enterable(due + days), hour else @sketch.hour),
          is_moved: true,
        })
        else => {}
      }
    }
  }

  for date, hour in @added {
    plays.push(Play { ..@play(date, date, hour), is_extra: true })
  }

  plays.filter(play => @is_serving(play.night))
}

pub fn Actor.has_lapsed(self, date: Int, kind: DrawnKind) -> Bool {
  is_due = @due_in(date_of(date).year_month()).has(date)
  match kind {
    :skip => not (is_due and @night_for(date) is some(usual) and @is_serving(usual))
    :retime(_) => not is_due or not @is_serving(date)
    :move(days, _) => not is_due or not @is_serving(enterable(date + days))
    :extra(_) => not @is_serving(date)
  }
}

fn Actor.age(self, write: Play, date: Int, unit: AgeUnit) -> Int {
  if unit == :nights { return date - write.night }
  List.filled_by(date - write.night, days => date - days).count(other => @works(other))
}

// Follows one file through time, as one job sees it.
fn Actor.follow(self, file: FileId, writes: [Play], reads: [Play], world: World) -> List<Finding> {
  wish = @sketch.wish(file) else return []
  events = writes.map(play => (play.end, false, play)) + reads.map(play => (play.start, true, play))
  (first, last) = (world.first(), world.last())

  var held: Play? = none, is_taken = false, found = List<Finding>()
  for (_, is_read, play) in events.sorted_by(event => (event.0, event.1)) {
    if first <= play.night <= last {
      plain = Finding {
        night: play.night,
        kind: "",
        file,
        job: @index,
        last_write: held,
        about: [play],
      }

      wants_each = wish.need == :each_delivery
      match held {
        none => if is_read { found.push(Finding { ..plain, kind: "missing" }) }
        some(_) if is_read and wants_each and is_taken =>
          found.push(Finding { ..plain, kind: "missing" })
        some(write) if is_read => {
          age = @age(write, play.night, wish.unit)
          if age > wish.max_age { found.push(Finding { ..plain, kind: "stale", age }) }
        }
        some(write) => {
          is_owed = wants_each and @is_serving(write.night)
          if is_owed and not is_taken { found.push(Finding { ..plain, kind: "overwritten" }) }
        }
      }
    }

    is_taken = is_read
    if not is_read { held = play }
  }

  found
}

// A collision is put down to the shifted run that ends first, and names the write that it finds.
fn crowded(file: FileId, rivals: [Play], writes: [Play], world: World) -> List<Finding> {
  recent = rivals.filter(play => play.night >= world.first())
  var found = List<Finding>()
  for date in world.first()..=world.last() {
    about = recent.filter(play => play.night == date)
    blamed = about
        .filter(play => play.is_extra or play.due != date)
        .sorted_by(play => play.end)
        .first()
      else continue
    if about.size < 2 { continue }
    last_write = writes.filter(play => play.end <= blamed.start).sorted_by(play => play.end).last()
    found.push(Finding { night: date, kind: "collision", file, job: blamed.job, last_write, about })
  }

  found
}

pub fn actors_of(world: World) -> List<Actor> {
  sketches = world.jobs()
  List.filled_by(sketches.size, index => Actor(world, index, sketches[index]))
}

pub fn modeled(world: World) -> List<Finding> {
  actors = actors_of(world)
  played_out(world, actors, actors.map(actor => actor.plays()))
}

pub fn played_out(world: World, actors: [Actor], plays: [List<Play>]) -> List<Finding> {
  var found = List<Finding>()
  for file in [claims, ledger] {
    writes = actors.filter(actor => actor.sketch.writes(file)).flat_map(actor => plays[actor.index])
    found += crowded(file, writes, writes, world)
    for actor in actors {
      found += actor.follow(file, writes, plays[actor.index], world)
      if actor.sketch.output == :nothing and actor.sketch.inputs()[0] == file {
        found += crowded(file, plays[actor.index], writes, world)
      }
    }
  }

  found
}

pub fn Play.identity(self) -> (Int, Int, Bool) { (@job, @due, @is_extra) }

pub fn Play.line(self) -> Text {
  "job {@job} due {date_of(@due)} on {date_of(@night)} from {@start} to {@end}, moved {@is_moved}, extra {@is_extra}"
}

pub fn lines(found: [Finding]) -> List<Text> {
  found
    .map(it => {
      about = it.about.map(play => play.line()).sorted().join(", ")
      write = it.last_write.map(play => play.line()) else "none"
      age = it.age.map(count => " aged {count}") else ""
      "{date_of(it.night)} {it.kind} {Int(it.file)}{age} for {it.job}: {about}, after {write}"
    })
    .sorted()
}
