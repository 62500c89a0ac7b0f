// The catalogs that are generated for the model, in terms of its own. model.tests plays them out.
import time
import ../calendar { Week, monday_to_friday }
import ../helpers { claims, day, ledger }
import ../job { AgeUnit, FileId, Need }
import ../night { PlannedDate, Span }
import ../schedule { Pattern, Shift }

const nights_compared = 61

// Dates are counted from the first night that's compared.
type NearbyDay = Int where -28 <= it <= 66
type MonthsAgo = Int where 1 <= it <= 90
pub type When = nearby(NearbyDay) | long_ago(MonthsAgo)

pub type HalfHours = Int where 1 <= it <= 24
type SmallAge = Int where 0 <= it <= 4
pub data Wish { need: Need, max_age: SmallAge, unit: AgeUnit }
pub type Output = claims | ledger | both | nothing

// An exception. Many are for dates when their job isn't due or in service, and so have lapsed.
type MovedBy = Int where -31 <= it <= 31

pub type DrawnKind =
  | skip
  | retime(time.Hour)
  | move(MovedBy, hour: time.Hour?)
  | extra(hour: time.Hour?)

pub data DrawnException { day: NearbyDay, kind: DrawnKind }
pub type DrawnExceptions = List<DrawnException> where it.size <= 16

// Jobs start and end on the half hour, so that many of them tie.
pub data Sketch {
  is_in_munich: Bool = false,
  pattern: Pattern,
  months: List<time.Month> = [],
  shift: Shift = :next,
  hour: time.Hour = 22,
  length: HalfHours = 1,
  output: Output,
  reads_claims: Wish? = none,
  reads_ledger: Wish? = none,
  is_ledger_first: Bool = false,
  begins: When? = none,
  retired: When? = none,
  exceptions: DrawnExceptions = [],
}

pub data DayOff { is_in_munich: Bool, day: NearbyDay }
type DaysOff = List<DayOff> where it.size <= 12

// Munich may close for longer than a run can be shifted.
type ClosedDays = Int where 1 <= it <= 45
pub data Closure { from: NearbyDay, days: ClosedDays }

pub data World {
  first_compared: PlannedDate,
  sketches: [Sketch; 4],
  days_off: DaysOff = [],
  munich_week: Week = monday_to_friday,
  closure: Closure? = none,
}

pub fn date_of(number: Int) -> time.Date { time.Date.from_day_number(number) }

pub fn World.first(self) -> Int { @first_compared.day_number() }

pub fn World.last(self) -> Int { @first() + nights_compared - 1 }

// The closest date that an operator could enter.
pub fn enterable(number: Int) -> Int {
  number.clamp(day("2000-01-01").day_number(), day("2099-12-31").day_number())
}

pub fn World.date(self, when: When) -> Int {
  match when {
    :nearby(days) => enterable(@first() + days)
    :long_ago(months) => enterable(@first() - 30 * months)
  }
}

pub fn World.holidays(self, is_in_munich: Bool) -> Set<Int> {
  var offsets: List<Int> = []
  for off in @days_off {
    if off.is_in_munich == is_in_munich { offsets.push(off.day) }
  }

  if is_in_munich and @closure is some(closed) {
    offsets += List.filled_by(closed.days, days => closed.from + days)
  }

  Set.of(offsets.map(days => enterable(@first() + days)))
}

pub fn Sketch.writes(self, file: FileId) -> Bool {
  @output == :both or @output == if file == claims { :claims } else { :ledger }
}

pub fn Sketch.wish(self, file: FileId) -> Wish? {
  if file == claims { @reads_claims } else { @reads_ledger }
}

pub fn Sketch.inputs(self) -> List<FileId> {
  files = if @is_ledger_first { [ledger, claims] } else { [claims, ledger] }
  files.filter(file => @wish(file) is not none)
}

// A job with no files can't be saved, so it's left out.
pub fn World.jobs(self) -> List<Sketch> {
  @sketches.filter(sketch => sketch.output != :nothing or not sketch.inputs().is_empty())
}

pub fn World.span(self) -> Span { Span { first: @first(), last: @last() } }

// A job with no first night has to be played out from 1999, so here each of them is given one.
pub fn World.with_short_past(take self) -> World {
  for edit sketch in @sketches { sketch.begins = sketch.begins else :nearby(-28) }
  self
}

// Generated jobs are often idle. These all run, and a job with no output reads both files.
pub fn World.busy(take self) -> World {
  for edit sketch in @sketches {
    (sketch.months, sketch.begins, sketch.retired) = ([], :long_ago(3), none)
    if sketch.output == :nothing {
      wish = Wish { need: :each_delivery, max_age: 1, unit: :nights }
      sketch.reads_claims = sketch.reads_claims else wish
      sketch.reads_ledger = sketch.reads_ledger else wish
    }
  }

  self
}
