// Compares the forecast with a slow model that plays out every run, and shares none of its logic.
import time
import ./calendar { Holiday, Week, monday_to_friday }
import ./catalog { Catalog, Change }
import ./delay { Delay, DelayMinutes }
import ./exception { Exception, Exceptions, Extra, Move, Skip }
import ./forecast { Forecast }
import ./helpers { catalog_of, claims, day, ledger, london, munich }
import ./impact
import ./job { AgeUnit, FileId, Input, Job, JobId, Need }
import ./lapse { Lapsed }
import ./night { PlannedDate, Span, Weekday }
import ./reach { Focus }
import ./report
import ./runs { Run }
import ./schedule { Pattern, Schedule, Shift }
import ./warning { Warning }
import ./words

const nights_compared = 61

// Dates are counted from the first night that's compared.
type NearbyDay = Int where -28 <= it <= 66
type MonthsAgo = Int where 1 <= it <= 90
type When = nearby(NearbyDay) | long_ago(MonthsAgo)

type HalfHours = Int where 1 <= it <= 24
type SmallAge = Int where 0 <= it <= 4
type Wish { need: Need, max_age: SmallAge, unit: AgeUnit }
type Output = claims | ledger | both | nothing

// An exception. Many are for dates when their job isn't due or in service, and so have lapsed.
type MovedBy = Int where -31 <= it <= 31

type DrawnKind =
  | skip
  | retime(time.Hour)
  | move(MovedBy, hour: time.Hour?)
  | extra(hour: time.Hour?)

type DrawnException { day: NearbyDay, kind: DrawnKind }
type DrawnExceptions = List<DrawnException> where it.size <= 16

// Jobs start and end on the half hour, so that many of them tie.
type Sketch {
  is_in_munich: Bool = false,
  pattern: Pattern,
  months: List<time.Month> = [],
  shift: Shift = :next,
  hour: time.Hour = 22,
  length: HalfHours = 1,
  output: Output,
  reads_claims: Wish? = none,
  reads_ledger: Wish? = none,
  is_ledger_first: Bool = false,
  begins: When? = none,
  retired: When? = none,
  exceptions: DrawnExceptions = [],
}

type DayOff { is_in_munich: Bool, day: NearbyDay }
type DaysOff = List<DayOff> where it.size <= 12

// Munich may close for longer than a run can be shifted.
type ClosedDays = Int where 1 <= it <= 45
type Closure { from: NearbyDay, days: ClosedDays }

type World {
  first_compared: PlannedDate,
  sketches: [Sketch; 4],
  days_off: DaysOff = [],
  munich_week: Week = monday_to_friday,
  closure: Closure? = none,
}

fn date_of(number: Int) -> time.Date { time.Date.from_day_number(number) }

fn World.first(self) -> Int { @first_compared.day_number() }

fn World.last(self) -> Int { @first() + nights_compared - 1 }

// The closest date that an operator could enter.
fn enterable(number: Int) -> Int {
  number.clamp(day("2000-01-01").day_number(), day("2099-12-31").day_number())
}

fn World.date(self, when: When) -> Int {
  match when {
    :nearby(days) => enterable(@first() + days)
    :long_ago(months) => enterable(@first() - 30 * months)
  }
}

fn World.holidays(self, is_in_munich: Bool) -> Set<Int> {
  var offsets: List<Int> = []
  for off in @days_off {
    if off.is_in_munich == is_in_munich { offsets.push(off.day) }
  }

  if is_in_munich and @closure is some(closed) {
    offsets += List.filled_by(closed.days, days => closed.from + days)
  }

  Set.of(offsets.map(days => enterable(@first() + days)))
}

fn Sketch.writes(self, file: FileId) -> Bool {
  @output == :both or @output == if file == claims { :claims } else { :ledger }
}

fn Sketch.wish(self, file: FileId) -> Wish? {
  if file == claims { @reads_claims } else { @reads_ledger }
}

fn Sketch.inputs(self) -> List<FileId> {
  files = if @is_ledger_first { [ledger, claims] } else { [claims, ledger] }
  files.filter(file => @wish(file) is not none)
}

// A job with no files can't be saved, so it's left out.
fn World.jobs(self) -> List<Sketch> {
  @sketches.filter(sketch => sketch.output != :nothing or not sketch.inputs().is_empty())
}

// The model

// A job, with its dates worked out.
type Actor {
  index: Int,
  sketch: Sketch,
  week: Week,
  holidays: Set<Int>,
  from: Int,
  until: Int,
  altered: Map<Int, DrawnKind>,
  added: Map<Int, time.Hour>,
}

type Play {
  job: Int,
  due: Int,
  night: Int,
  start: Int,
  end: Int,
  is_moved: Bool = false,
  is_extra: Bool = false,
}

// `about` are the runs that miss the file or collide, or the one that replaces a delivery.
type Finding {
  night: Int,
  kind: Text,
  file: FileId,
  job: Int,
  last_write: Play?,
  about: List<Play>,
  age: Int? = none,
}

fn Actor.new(world: World, index: Int, sketch: Sketch) -> Actor {
  var altered = Map<Int, DrawnKind>(), added = Map<Int, time.Hour>()
  for drawn in sketch.exceptions {
    date = world.date(:nearby(drawn.day))
    if drawn.kind is :extra(hour) {
      added[date] = hour else sketch.hour
    } else {
      altered[date] = drawn.kind
    }
  }

  Actor {
    index,
    sketch,
    week: if sketch.is_in_munich { world.munich_week } else { monday_to_friday },
    holidays: world.holidays(sketch.is_in_munich),
    from: sketch.begins.map(when => world.date(when)) else day("1999-01-01").day_number(),
    until: sketch.retired.map(when => world.date(when)) else world.last() + 99,
    altered,
    added,
  }
}

fn Actor.is_serving(self, date: Int) -> Bool { @from <= date < @until }

fn is_one_of(week: Week, date: Int) -> Bool {
  number = date_of(date).weekday()
  week.any(weekday => Int(weekday) + 1 == number)
}

fn Actor.works(self, date: Int) -> Bool { is_one_of(@week, date) and not @holidays.has(date) }

fn Actor.due_in(self, month: time.YearMonth) -> List<Int> {
  if not @sketch.months.is_empty() and not @sketch.months.has(month.month) { return [] }
  dates = month.first_day().through(month.last_day()).map(date => Int(date.day_number()))
  found = match @sketch.pattern {
    :every_working_day => return dates.filter(date => @works(date))
    :weekdays(week) => return dates.filter(date => is_one_of(week, date))
    :working_day(number) => dates.filter(date => @works(date)).get(number - 1)
    :working_day_from_end(number) => dates.filter(date => @works(date)).reversed().get(number - 1)
    :weekday_of_month(:last, weekday) => dates.last_where(date => is_one_of([weekday], date))
    :weekday_of_month(ordinal, weekday) =>
      dates.filter(date => is_one_of([weekday], date)).get(Int(ordinal))
    :day_of_month(number) => dates.get(number - 1) else dates.last()
  }

  if found is some(date) { [date] } else { [] }
}

fn Actor.night_for(self, due: Int) -> Int? {
  if @sketch.shift == :stay or @works(due) { return due }
  if @sketch.shift == :skip { return none }
  step = if @sketch.shift == :next { 1 } else { -1 }
  List.filled_by(31, days => due + step * (days + 1)).first_where(date => @works(date))
}

fn Actor.play(self, due: Int, date: Int, hour: Int) -> Play {
  start = (date * 24 + hour + if hour < 12 { 24 } else { 0 }) * 60
  Play { job: @index, due, night: date, start, end: start + @sketch.length * 30 }
}

fn Actor.plays(self) -> List<Play> {
  var plays = List<Play>()
  for month in date_of(@from - 62).year_month().through(date_of(@until + 62).year_month()) {
    for due in @due_in(month) {
      match @altered.get(due) {
        none => if @night_for(due) is some(date) { plays.push(@play(due, date, @sketch.hour)) }
        some(:retime(hour)) => plays.push(Play { ..@play(due, due, hour), is_moved: true })
        some(:move(days, hour)) => plays.push(Play {
          ..@play(due, enterable(due + days), hour else @sketch.hour),
          is_moved: true,
        })
        else => {}
      }
    }
  }

  for date, hour in @added {
    plays.push(Play { ..@play(date, date, hour), is_extra: true })
  }

  plays.filter(play => @is_serving(play.night))
}

fn Actor.has_lapsed(self, date: Int, kind: DrawnKind) -> Bool {
  is_due = @due_in(date_of(date).year_month()).has(date)
  match kind {
    :skip => not (is_due and @night_for(date) is some(usual) and @is_serving(usual))
    :retime(_) => not is_due or not @is_serving(date)
    :move(days, _) => not is_due or not @is_serving(enterable(date + days))
    :extra(_) => not @is_serving(date)
  }
}

fn Actor.age(self, write: Play, date: Int, unit: AgeUnit) -> Int {
  if unit == :nights { return date - write.night }
  List.filled_by(date - write.night, days => date - days).count(other => @works(other))
}

// Follows one file through time, as one job sees it.
fn Actor.follow(self, file: FileId, writes: [Play], reads: [Play], world: World) -> List<Finding> {
  wish = @sketch.wish(file) else return []
  events = writes.map(play => (play.end, false, play)) + reads.map(play => (play.start, true, play))
  (first, last) = (world.first(), world.last())

  var held: Play? = none, is_taken = false, found = List<Finding>()
  for (_, is_read, play) in events.sorted_by(event => (event.0, event.1)) {
    if first <= play.night <= last {
      plain = Finding {
        night: play.night,
        kind: "",
        file,
        job: @index,
        last_write: held,
        about: [play],
      }

      wants_each = wish.need == :each_delivery
      match held {
        none => if is_read { found.push(Finding { ..plain, kind: "missing" }) }
        some(_) if is_read and wants_each and is_taken =>
          found.push(Finding { ..plain, kind: "missing" })
        some(write) if is_read => {
          age = @age(write, play.night, wish.unit)
          if age > wish.max_age { found.push(Finding { ..plain, kind: "stale", age }) }
        }
        some(write) => {
          is_owed = wants_each and @is_serving(write.night)
          if is_owed and not is_taken { found.push(Finding { ..plain, kind: "overwritten" }) }
        }
      }
    }

    is_taken = is_read
    if not is_read { held = play }
  }

  found
}

// A collision is put down to the shifted run that ends first, and names the write that it finds.
fn crowded(file: FileId, rivals: [Play], writes: [Play], world: World) -> List<Finding> {
  recent = rivals.filter(play => play.night >= world.first())
  var found = List<Finding>()
  for date in world.first()..=world.last() {
    about = recent.filter(play => play.night == date)
    blamed = about
        .filter(play => play.is_extra or play.due != date)
        .sorted_by(play => play.end)
        .first()
      else continue
    if about.size < 2 { continue }
    last_write = writes.filter(play => play.end <= blamed.start).sorted_by(play => play.end).last()
    found.push(Finding { night: date, kind: "collision", file, job: blamed.job, last_write, about })
  }

  found
}

fn World.actors(self) -> List<Actor> {
  sketches = @jobs()
  List.filled_by(sketches.size, index => Actor(self, index, sketches[index]))
}

fn modeled(world: World) -> List<Finding> {
  actors = world.actors()
  played_out(world, actors, actors.map(actor => actor.plays()))
}

fn played_out(world: World, actors: [Actor], plays: [List<Play>]) -> List<Finding> {
  var found = List<Finding>()
  for file in [claims, ledger] {
    writes = actors.filter(actor => actor.sketch.writes(file)).flat_map(actor => plays[actor.index])
    found += crowded(file, writes, writes, world)
    for actor in actors {
      found += actor.follow(file, writes, plays[actor.index], world)
      if actor.sketch.output == :nothing and actor.sketch.inputs()[0] == file {
        found += crowded(file, plays[actor.index], writes, world)
      }
    }
  }

  found
}

// The same world, in the program's terms

// The jobs' ids count up from here.
const first_job_id = 5

fn World.exception(self, drawn: DrawnException) -> Exception {
  number = @date(:nearby(drawn.day))
  (due, reason) = (date_of(number), "Agreed")
  match drawn.kind {
    :skip => :skip(Skip { due, reason })
    :retime(hour) => :move(Move { due, night: due, starts: on_the(hour), reason })
    :move(days, hour) => :move(Move {
      due,
      night: date_of(enterable(number + days)),
      starts: hour.map(on_the),
      reason,
    })
    :extra(hour) => :extra(Extra { night: due, starts: hour.map(on_the), reason })
  }
}

fn on_the(hour: time.Hour) -> time.TimeOfDay {
  time.TimeOfDay { hour, minute: 0, second: 0, ms: 0 }
}

fn World.job(self, index: Int, sketch: Sketch) -> Job {
  var reads = Map<FileId, Input>()
  for file in sketch.inputs() {
    wish = sketch.wish(file) else panic("an input has a wish")
    reads[file] = Input { need: wish.need, max_age: wish.max_age, unit: wish.unit }
  }

  var exceptions = Exceptions()
  for drawn in sketch.exceptions { exceptions.save(@exception(drawn)) }

  Job {
    name: "Job {index}",
    calendar: if sketch.is_in_munich { munich } else { london },
    schedule: Schedule { pattern: sketch.pattern, months: sketch.months },
    shift: sketch.shift,
    starts: on_the(sketch.hour),
    minutes: sketch.length * 30,
    reads,
    writes: Set.of([claims, ledger].filter(file => sketch.writes(file))),
    first_night: sketch.begins.map(when => date_of(@date(when))),
    retired_from: sketch.retired.map(when => date_of(@date(when))),
    exceptions,
  }
}

fn World.catalog(self) -> Catalog {
  sketches = @jobs()
  var made = catalog_of(List.filled_by(sketches.size, index => @job(index, sketches[index])))
  made.apply(:edit_calendar(munich, "Munich", @munich_week))
  for id in [london, munich] {
    for date in @holidays(id == munich) {
      made.apply(:add_holiday(id, Holiday { name: "Off", rule: :once(date_of(date)) }))
    }
  }

  made
}

fn World.span(self) -> Span { Span { first: @first(), last: @last() } }

fn play_of(run: Run) -> Play {
  Play {
    job: Int(run.job) - first_job_id,
    due: run.due,
    night: run.night,
    start: run.start,
    end: run.end,
    is_moved: run.origin == :moved,
    is_extra: run.origin == :extra,
  }
}

fn finding_of(it: Warning) -> Finding {
  Finding {
    night: it.night,
    kind: it.kind().name,
    file: it.file,
    job: Int(it.job) - first_job_id,
    last_write: it.last_write.map(play_of),
    about: it.runs().map(play_of),
    age: if it.trouble is :stale(_, age) { age } else { none },
  }
}

fn Play.line(self) -> Text {
  "job {@job} due {date_of(@due)} on {date_of(@night)} from {@start} to {@end}, moved {@is_moved}, extra {@is_extra}"
}

fn lines(found: [Finding]) -> List<Text> {
  found
    .map(it => {
      about = it.about.map(play => play.line()).sorted().join(", ")
      write = it.last_write.map(play => play.line()) else "none"
      age = it.age.map(count => " aged {count}") else ""
      "{date_of(it.night)} {it.kind} {Int(it.file)}{age} for {it.job}: {about}, after {write}"
    })
    .sorted()
}

fn forecasted(world: World) -> List<Finding> {
  Forecast(world.catalog(), world.span()).warnings.map(finding_of)
}

// A job with no first night has to be played out from 1999, so here each of them is given one.
fn World.with_short_past(take self) -> World {
  for edit sketch in @sketches { sketch.begins = sketch.begins else :nearby(-28) }
  self
}

test "the forecast agrees with a model that plays out every run" (generated: World) {
  set_time_limit(120s)
  world = generated.with_short_past()
  expect lines(forecasted(world)) == lines(modeled(world))
}

type EarlyDate = PlannedDate where it.year <= 2007

test "it agrees about jobs that have been running since 1999" (
  generated: World,
  first_compared: EarlyDate,
) {
  set_time_limit(120s)
  world = World { ..generated, first_compared }
  expect lines(forecasted(world)) == lines(modeled(world))
}

// Generated jobs are often idle. These all run, and a job with no output reads both files.
fn World.busy(take self) -> World {
  for edit sketch in @sketches {
    (sketch.months, sketch.begins, sketch.retired) = ([], :long_ago(3), none)
    if sketch.output == :nothing {
      wish = Wish { need: :each_delivery, max_age: 1, unit: :nights }
      sketch.reads_claims = sketch.reads_claims else wish
      sketch.reads_ledger = sketch.reads_ledger else wish
    }
  }

  self
}

// Then every night is at both edges of a span.
fn night_by_night(world: World) -> List<Finding> {
  catalog = world.catalog()
  world.span()
    .nights()
    .flat_map(date => Forecast(catalog, Span { first: date, last: date }).warnings)
    .map(finding_of)
}

test "it agrees about busy jobs, when each night is checked by itself" (generated: World) {
  set_time_limit(120s)
  world = generated.busy()
  expect lines(night_by_night(world)) == lines(modeled(world))
}

test "it agrees about runs that go on past noon, into the next night" {
  wish = Wish { need: :each_delivery, max_age: 1, unit: :nights }
  writer = Sketch {
    pattern: each(Pattern.day_of_month(15), Pattern.every_working_day),
    hour: 11,
    length: each(2, 3, 24),
    output: :claims,
  }

  reader = Sketch { pattern: :every_working_day, hour: each(11, 12, 22), output: :nothing }
  world = World {
    first_compared: day("2027-03-01"),
    sketches: [writer, Sketch { ..reader, reads_claims: wish }, reader, reader],
  }.with_short_past()

  expect lines(night_by_night(world)) == lines(modeled(world))
}

test "it agrees about a job that writes nothing, and is shifted out of a long closure" {
  wish = Wish { need: :latest, max_age: 0, unit: :nights }
  idle = Sketch { pattern: :every_working_day, output: :nothing }
  reader = Sketch {
    is_in_munich: true,
    pattern: :weekdays(Weekday.all),
    shift: each(Shift.next, Shift.previous),
    output: :nothing,
    reads_claims: wish,
    reads_ledger: wish,
    is_ledger_first: each(false, true),
  }

  world = World {
    first_compared: day("2027-03-01"),
    sketches: [reader, Sketch { ..idle, output: :both }, idle, idle],
    closure: Closure { from: 8, days: 45 },
  }.with_short_past()

  expect modeled(world).any(it => it.kind == "collision" and it.about.size == 1 + 31)
  expect lines(night_by_night(world)) == lines(modeled(world))
}

test "it agrees about exceptions that crowd one night, and about runs of one job that overlap" {
  set_time_limit(120s)
  wish = Wish { need: :each_delivery, max_age: 1, unit: :nights }
  idle = Sketch { pattern: :every_working_day, output: :nothing }
  exceptions: DrawnExceptions = [
    DrawnException { day: 7, kind: :retime(11) },
    DrawnException { day: 8, kind: :extra(each(some(12), none)) },
    DrawnException { day: 9, kind: :move(-1, each(some(13), none)) },
    DrawnException { day: 10, kind: :skip },
    DrawnException { day: 39, kind: :move(-31, none) },
  ]

  writer = Sketch { ..idle, hour: 20, length: each(1, 24), output: :claims, exceptions }
  world = World {
    first_compared: day("2027-03-01"),
    sketches: [writer, Sketch { ..idle, reads_claims: wish, exceptions }, idle, idle],
  }.with_short_past()

  expect modeled(world).count(it => it.kind == "collision" and it.about.size == 4) == 2
  expect lines(night_by_night(world)) == lines(modeled(world))
}

// Sentences

fn Play.name(self) -> Text {
  if @is_extra { return "Job {@job} (extra run)" }
  if @is_moved { return "Job {@job} (moved run, due {words.day(@due)})" }
  if @due == @night { "Job {@job}" } else { "Job {@job} (due {words.day(@due)})" }
}

test "no two warnings read alike, and each says which runs it means" (generated: World) {
  set_time_limit(120s)
  world = generated.busy()
  warnings = Forecast(world.catalog(), world.span()).warnings
  listed = report.lines(world.catalog(), warnings)
  expect Set.of(listed.map(it => (it.date, it.file, it.detail, it.last_write))).size == listed.size

  for at, it in warnings.map(finding_of) {
    verb = if it.kind == "overwritten" { "replaces" } else { "starts" }
    expect it.kind == "collision" or listed[at].detail.starts_with("{it.about[0].name()} {verb}")
    if it.last_write is some(write) {
      expect listed[at].last_write.starts_with("{write.name()}, night of")
    }
  }
}

// Previews

type JobIndex = Int where 0 <= it <= 3

type Step =
  | holiday(DayOff)
  | retire(JobIndex, from: When)
  | retime(JobIndex, hour: time.Hour, length: HalfHours)
  | rewrite(JobIndex, Sketch)
  | add_exception(JobIndex, DrawnException)
  | remove_exceptions(JobIndex)

// The world after a step, and the change that an operator would make to take it.
fn World.after(self, step: Step) -> (World, List<Change>) {
  var next = copy self
  match step {
    :holiday(off) => {
      date = enterable(@first() + off.day)
      if @holidays(off.is_in_munich).has(date) or @days_off.size == 12 { return (next, []) }
      next.days_off = @days_off + [off]
      holiday = Holiday { name: "New", rule: :once(date_of(date)) }
      (next, [:add_holiday(if off.is_in_munich { munich } else { london }, holiday)])
    }
    :retire(index, from) => {
      next.sketches[index].retired = from
      (next, [:retire_job(JobId(first_job_id + index), date_of(@date(from)))])
    }
    :retime(index, hour, length) =>
      @after(:rewrite(index, Sketch { ..@sketches[index], hour, length }))
    :rewrite(index, sketch) => {
      next.sketches[index] = Sketch { ..sketch, exceptions: @sketches[index].exceptions }
      next = next.busy()
      (next, [:save_job(JobId(first_job_id + index), @job(index, next.sketches[index]))])
    }
    :add_exception(index, drawn) => {
      sketch = @sketches[index]
      is_idle = Actor(self, index, sketch).has_lapsed(@date(:nearby(drawn.day)), drawn.kind)
      if is_idle or sketch.exceptions.size == 16 { return (next, []) }
      next.sketches[index].exceptions = sketch.exceptions + [drawn]
      (next, [:save_exception(JobId(first_job_id + index), @exception(drawn))])
    }
    :remove_exceptions(index) => {
      next.sketches[index].exceptions = []
      slots = Set.of(@sketches[index].exceptions.map(drawn => @exception(drawn).slot())).keys()
      (next, slots.map(slot => Change.remove_exception(JobId(first_job_id + index), slot)))
    }
  }
}

fn Play.identity(self) -> (Int, Int, Bool) { (@job, @due, @is_extra) }

// Whether both are about this run, or this delivery, on one night. Times and ages don't count.
fn Finding.shares(self, play: Play, other: Finding) -> Bool {
  if (@night, @file) != (other.night, other.file) { return false }
  if @kind == "overwritten" {
    return @job == other.job
      and @last_write.map(lost => lost.identity()) == other.last_write.map(lost => lost.identity())
  }

  other.about.any(it => it.identity() == play.identity())
}

fn Finding.is_new(self, was: [Finding]) -> Bool {
  @about.any(play => not was.any(other => other.kind == @kind and @shares(play, other)))
}

fn Finding.is_cleared(self, will_be: [Finding]) -> Bool {
  bad_input = ["missing", "stale"]
  alike = will_be.filter(
    other => other.kind == @kind or (bad_input.has(other.kind) and bad_input.has(@kind))
  )

  not @about.any(play => alike.any(other => @shares(play, other)))
}

// Each lapsed exception's job and date, and whether it's an extra run.
fn World.lapsed(self) -> List<(Int, Int, Bool)> {
  var found = List<(Int, Int, Bool)>()
  for index, sketch in @jobs() {
    actor = Actor(self, index, sketch)
    for date, kind in actor.altered {
      if actor.has_lapsed(date, kind) { found.push((index, date, false)) }
    }

    for date, hour in actor.added {
      if actor.has_lapsed(date, :extra(hour)) { found.push((index, date, true)) }
    }
  }

  found.sorted()
}

fn identities(named: [Lapsed]) -> List<(Int, Int, Bool)> {
  named
    .map(it => (Int(it.job) - first_job_id, it.exception.slot().date, it.exception.slot().is_extra))
    .sorted()
}

// A preview also checks nights that the model doesn't play out.
fn World.compared(self, warnings: [Warning]) -> List<Finding> {
  warnings.filter(it => @span().has(it.night)).map(finding_of)
}

test "a preview has the problems that the model finds only after a change, or only before it" (
  generated: World,
  step: Step,
) {
  set_time_limit(120s)
  world = generated.busy()
  (next, changes) = world.after(step)
  (was, will_be) = (modeled(world), modeled(next))

  focus = Focus { coming: world.span(), shown: world.span() }
  effect = impact.preview(world.catalog(), changes, world.catalog(), focus)
  expect lines(world.compared(effect.introduced)) == lines(will_be.filter(it => it.is_new(was)))
  expect lines(world.compared(effect.resolved)) == lines(was.filter(it => it.is_cleared(will_be)))

  // A lapsed exception that's replaced or removed isn't revived.
  (lapsed, lapsing) = if step is :add_exception(_, _) | :remove_exceptions(_) {
    ([], [])
  } else {
    (world.lapsed(), next.lapsed())
  }

  expect identities(effect.lapsed) == lapsing.filter(it => not lapsed.has(it))
  expect identities(effect.revived) == lapsed.filter(it => not lapsing.has(it))
}

// Delays

fn Play.after_delay(self, first: Play, minutes: Int) -> Play {
  if @night != first.night or @start < first.start { return self }
  next_noon = ((@night + 1) * 24 + 12) * 60
  Play {
    ..self,
    night: if @start + minutes < next_noon { @night } else { @night + 1 },
    start: @start + minutes,
    end: @end + minutes,
    is_moved: not @is_extra,
    due: if @is_extra and @start + minutes >= next_noon { @due + 1 } else { @due },
  }
}

// Whether exceptions could give a job these runs.
fn Actor.can_record(self, plays: [Play]) -> Bool {
  chosen = plays.filter(play => play.is_moved or play.is_extra)
  chosen.all(
    play => @is_serving(play.night)
      and (play.night - play.due).abs() <= 31
      and [play.night, play.due].all(date => enterable(date) == date)
      and chosen.count(other => other.identity() == play.identity()) == 1
  )
}

// The span's runs and warnings after a delay, or none if it's refused.
fn modeled_delay(world: World, first: Play, minutes: Int) -> List<Text>? {
  actors = world.actors()
  plays = actors.map(actor => actor.plays().map(play => play.after_delay(first, minutes)))
  if not actors.all(actor => actor.can_record(plays[actor.index])) { return none }

  shown = plays.flat_map(own => own).filter(play => world.span().has(play.night))
  shown.map(play => play.line()).sorted() + lines(played_out(world, actors, plays))
}

fn forecasted_delay(world: World, first: Play, minutes: DelayMinutes) -> List<Text>? {
  catalog = world.catalog()
  held = Delay { night: date_of(first.night), from: first.start, minutes, reason: "Late" }
  changes = held.changes(catalog) catch _ { return none }
  outlook = Forecast(catalog.after(changes, catalog), world.span())
  outlook.all_runs().map(run => play_of(run).line()).sorted()
    + lines(outlook.warnings.map(finding_of))
}

// The runs that an operator could delay from.
fn World.firsts(self) -> List<Play> {
  @actors()
    .flat_map(actor => actor.plays())
    .filter(play => @span().has(play.night) and enterable(play.night) == play.night)
}

test "a delay gives the runs and the warnings that the model does" (
  generated: World,
  pick: u16,
  minutes: DelayMinutes,
) {
  set_time_limit(120s)
  world = generated.busy()
  firsts = world.firsts()
  if firsts.is_empty() { return }

  first = firsts[Int(pick) % firsts.size]
  expect forecasted_delay(world, first, minutes) == modeled_delay(world, first, minutes)
}

test "it agrees about delays that reach noon, and about which of them are refused" {
  set_time_limit(120s)
  wish = Wish { need: :each_delivery, max_age: 0, unit: :nights }
  idle = Sketch { pattern: :every_working_day, output: :nothing }
  exceptions: DrawnExceptions = [
    DrawnException { day: 0, kind: :move(31, none) },
    DrawnException { day: 2, kind: :move(30, none) },
    DrawnException { day: 7, kind: :extra(none) },
    DrawnException { day: 8, kind: :extra(some(10)) },
    DrawnException { day: 9, kind: :skip },
  ]

  writer = Sketch { ..idle, hour: 11, output: :claims, exceptions, retired: :nearby(40) }
  world = World {
    first_compared: day("2027-03-01"),
    sketches: [writer, Sketch { ..idle, reads_claims: wish }, idle, idle],
  }.with_short_past()

  var refused = Set<Int>()
  for first in world.firsts() {
    expected = modeled_delay(world, first, 120)
    expect forecasted_delay(world, first, 120) == expected
    if expected is none { refused.add(first.night - world.first()) }
  }

  expect refused.keys().sorted() == [7, 31, 39]
}
