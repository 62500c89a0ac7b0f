// When a job is due, and what happens if that isn't a working day.
import time
import ./calendar { Ordinal, Week }
import ./night { Night, Span, Weekday }
import ./workdays { Workdays }

pub type Pattern =
  | every_working_day
  | weekdays(days: Week)
  // A month with too few working days has no such date.
  | working_day(number: time.Day)
  | working_day_from_end(number: time.Day)
  | weekday_of_month(ordinal: Ordinal, weekday: Weekday)
  // A month that's too short uses its last day, so 31 stands for the end of any month.
  | day_of_month(day: time.Day)

// With no `months`, the schedule applies to all of them.
pub data Schedule { pattern: Pattern, months: List<time.Month> = [] }

pub table Shift | label: Str {
  next          | "Next working day"
  previous      | "Previous working day"
  skip          | "Skip the run"
  stay          | "Run anyway"
}

// A pattern that counts working days never needs a shift.
pub fn Pattern.can_fall_on_day_off(self) -> Bool {
  self is :weekdays(_) | :weekday_of_month(_, _) | :day_of_month(_)
}

// What it means for a job to be due on a date.
pub spec fn Schedule.is_due(self, days: Workdays, date: Int) -> Bool {
  if not night.has_date(date) { return false }
  month = night.date(date).year_month()
  (@months.is_empty() or @months.has(month.month))
    and @pattern.falls_on(days, Span.of_month(month), date)
}

spec fn Pattern.falls_on(self, days: Workdays, month: Span, date: Night) -> Bool {
  worked = days.counted(month.first, date)
  match self {
    :every_working_day => days.is_working(date)
    :weekdays(week) => week.has(night.weekday(date))
    :working_day(number) => days.is_working(date) and worked == number
    :working_day_from_end(number) =>
      days.is_working(date) and days.counted(month.first, month.last) - worked == number - 1
    :weekday_of_month(:last, weekday) => night.weekday(date) == weekday and date + 7 > month.last
    :weekday_of_month(ordinal, weekday) =>
      night.weekday(date) == weekday and (date - month.first) / 7 == Int(ordinal)
    :day_of_month(day) =>
      date - month.first + 1 == day or (date == month.last and date - month.first + 1 < day)
  }
}

// The dates on which a job is due, in each month that the span reaches into.
pub fn Schedule.due_dates(self, days: Workdays, span: Span) -> List<Night> {
  claim every date in result { @is_due(days, date) }
  claim every date: Night {
    if span.has(date) and @is_due(days, date) { result.has(date) }
  }

  claim night.is_ascending(result)

  reached = span.months()
  var dates = List<Night>()
  for at, month in reached {
    invariant night.is_ascending(dates)
    invariant every date in dates { @is_due(days, date) }
    invariant every date in dates {
      every later in at..reached.size { date < Span.of_month(reached[later]).first }
    }

    invariant every date: Night {
      if @is_due(days, date) and reached[..at].has(night.date(date).year_month()) {
        dates.has(date)
      }
    }

    if @months.is_empty() or @months.has(month.month) {
      dates += @pattern.due_in(days, Span.of_month(month))
    }
  }

  dates
}

pub fn Schedule.has(self, days: Workdays, date: Night) -> Bool {
  claim result == @is_due(days, date)

  @due_dates(days, Span { first: date, last: date }).has(date)
}

fn Pattern.due_in(self, days: Workdays, month: Span) -> List<Night> {
  require month.last - month.first >= 27
  claim every date in result { month.has(date) and @falls_on(days, month, date) }
  claim every date in month.first..=month.last {
    if @falls_on(days, month, date) { result.has(date) }
  }

  claim night.is_ascending(result)

  match self {
    :every_working_day => days.within(month)
    :weekdays(week) => month.nights().filter(date => week.has(night.weekday(date)))
    :working_day(number) => at_most_one(working_day(days, month, number))
    :working_day_from_end(number) => at_most_one(working_day_from_end(days, month, number))
    :weekday_of_month(ordinal, weekday) => [calendar.weekday_in(month, ordinal, weekday)]
    :day_of_month(day) => [min(month.first + day - 1, month.last)]
  }
}

fn at_most_one(date: Night?) -> List<Night> {
  if date is some(found) { [found] } else { [] }
}

// The third working day is the working day that has two others before it in its month.
fn working_day(days: Workdays, month: Span, number: Int) -> Night? {
  require number >= 1
  claim match result {
    some(found) =>
      month.has(found) and days.is_working(found) and days.counted(month.first, found) == number
    none => days.counted(month.first, month.last) < number
  }

  var seen = 0
  for date in month.first..=month.last {
    invariant seen == days.counted(month.first, date - 1) and seen < number

    if days.is_working(date) { seen += 1 }
    if seen == number { return date }
  }

  none
}

fn working_day_from_end(days: Workdays, month: Span, number: time.Day) -> Night? {
  spec total = days.counted(month.first, month.last)
  claim match result {
    some(found) => month.has(found)
      and days.is_working(found)
      and total - days.counted(month.first, found) == number - 1
    none => total < number
  }

  from_start = days.count(month) - number + 1
  if from_start < 1 { none } else { working_day(days, month, from_start) }
}

// The night on which a run that's due on this date takes place, or none if it's skipped.
pub fn Shift.apply(self, days: Workdays, due: Night) -> Night? {
  claim if self == :stay or days.is_working(due) { result == due }
  claim if result is some(date) and self != :stay { days.is_working(date) }
  claim if result is some(date) { (date - due).abs() <= workdays.max_shift }
  claim if result is some(date) and date > due { self == :next }
  claim if result is some(date) and date < due { self == :previous }
  claim if self == :next { result == days.nearest(due, :later) }
  claim if self == :previous { result == days.nearest(due, :earlier) }

  match self {
    :next => days.nearest(due, :later)
    :previous => days.nearest(due, :earlier)
    :skip => if days.is_working(due) { due } else { none }
    :stay => due
  }
}
