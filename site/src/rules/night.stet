// Business dates, and the nights that they name. A night runs from noon to the next noon, so a run
// after midnight belongs to the date on which its night began.
import time

pub const first_year = 2000
pub const last_year = 2099

const minutes_a_day = 24 * 60
const noon = 12 * 60

// A date that an operator may enter. Holidays are only worked out around these years.
pub type PlannedDate = time.Date
  where first_year <= it.year <= last_year, "has to be in the years 2000 to 2099"

// A business date, as a count of days from 1 January 1970.
pub type Night = Int

// A time on the scheduler's clock, in minutes from the midnight that began 1 January 1970.
pub type Minute = Int

pub table Weekday | label: Str {
  monday          | "Monday"
  tuesday         | "Tuesday"
  wednesday       | "Wednesday"
  thursday        | "Thursday"
  friday          | "Friday"
  saturday        | "Saturday"
  sunday          | "Sunday"
}

pub fn of(date: time.Date) -> Night { date.day_number() }

pub fn date(night: Night) -> time.Date { time.Date.from_day_number(night) }

// Only the nights of the years 0 to 9999 have a date.
pub spec fn has_date(night: Int) -> Bool { -719_528 <= night <= 2_932_896 }

// Day 0 was a Thursday.
pub fn weekday(night: Night) -> Weekday { Weekday.all[(night + 3).floor_mod(7)] }

// The night that's under way at this minute.
pub fn at(minute: Minute) -> Night { (minute - noon).floor_div(minutes_a_day) }

// Someone who's on shift before 06:00 still means the night that began yesterday.
pub fn tonight(now: Minute) -> Night { (now - 6 * 60).floor_div(minutes_a_day) }

// The minute at which a night begins.
pub spec fn opening(night: Int) -> Int { night * minutes_a_day + noon }

// How long after its opening a night's clock shows this time.
pub spec fn minutes_until(clock_time: time.TimeOfDay) -> Int {
  (clock_time.hour * 60 + clock_time.minute + noon) % minutes_a_day
}

pub fn midnight(night: Night) -> Minute { (night + 1) * minutes_a_day }

pub fn clock(minute: Minute) -> time.TimeOfDay {
  time.TimeOfDay.from_ms_since_midnight(minute.floor_mod(minutes_a_day) * 60_000)
}

pub fn is_after_midnight(clock_time: time.TimeOfDay) -> Bool { clock_time.hour < 12 }

// When the clock shows this time during this night.
pub fn minute_of(night: Night, clock_time: time.TimeOfDay) -> Minute {
  claim at(result) == night
  claim result.floor_mod(minutes_a_day) == clock_time.hour * 60 + clock_time.minute

  // On a wall calendar, a time after midnight is already on the next date.
  claim result.floor_div(minutes_a_day) == if clock_time.hour < 12 { night + 1 } else { night }

  day = if is_after_midnight(clock_time) { night + 1 } else { night }
  day * minutes_a_day + clock_time.hour * 60 + clock_time.minute
}

// Whether the nights are in order, with none there twice.
pub spec fn is_ascending(nights: [Night]) -> Bool {
  every later in 0..nights.size {
    every earlier in 0..later { nights[earlier] < nights[later] }
  }
}

// The nights from `first` to `last`, including both.
pub data Span { first: Night, last: Night }

// The nights of the dates that an operator may enter.
pub const plannable = Span {
  first: of(time.Date { year: first_year, month: 1, day: 1 }),
  last: of(time.Date { year: last_year, month: 12, day: 31 }),
}

pub fn Span.has(self, night: Night) -> Bool { @first <= night <= @last }

pub fn Span.nights(self) -> List<Night> {
  claim every date: Night { result.has(date) == @has(date) }
  claim is_ascending(result)

  dates = List.filled_by(max(0, @last - @first + 1), offset => @first + offset)
  prove every day in @first..=@last { dates[day - @first] == day }
  dates
}

pub fn Span.widened(self, nights: Int) -> Span {
  Span { first: @first - nights, last: @last + nights }
}

pub fn Span.of_month(month: time.YearMonth) -> Span {
  claim 27 <= result.last - result.first <= 30
  claim every day: time.DayNumber { result.has(day) == (date(day).year_month() == month) }

  Span { first: of(month.first_day()), last: of(month.last_day()) }
}

// The months that the span reaches into.
pub fn Span.months(self) -> List<time.YearMonth> {
  claim every day: time.DayNumber {
    if @has(day) { result.has(date(day).year_month()) }
  }

  claim every later in 0..result.size {
    every earlier in 0..later {
      Span.of_month(result[earlier]).last < Span.of_month(result[later]).first
    }
  }

  (from, to) = (date(@first).year_month(), date(@last).year_month())
  months = from.through(to)

  // The months are consecutive, so a month's number says where it is in the list.
  prove months.size == max(0, month_number(to) - month_number(from) + 1)
  prove every i in 0..months.size { month_number(months[i]) == month_number(from) + i }
  prove every day: time.DayNumber {
    if @has(day) { months.has(date(day).year_month()) }
  } by {
    prove months[month_number(date(day).year_month()) - month_number(from)]
      == date(day).year_month()
  }

  months
}

pub spec fn month_number(month: time.YearMonth) -> Int { month.year * 12 + month.month }

// The twelve months that begin with this one.
pub fn Span.year_from(month: time.YearMonth) -> Span {
  last_month = month.plus_months(11) else panic("the page stays far below the year 9999")
  Span { first: of(month.first_day()), last: of(last_month.last_day()) }
}

// A span that has at least one night.
pub type Nights = Span where it.first <= it.last

pub spec fn covers(spans: [Nights], date: Night) -> Bool {
  any span in spans { span.has(date) }
}

pub spec fn are_apart(spans: [Nights]) -> Bool {
  every later in 0..spans.size {
    every earlier in 0..later { spans[earlier].last < spans[later].first }
  }
}

// The same nights, as spans that are in order and don't overlap.
pub fn joined(spans: [Nights]) -> List<Nights> {
  claim are_apart(result)
  claim every date: Night { covers(result, date) == covers(spans, date) }

  in_order = spans.sorted_by(span => span.first)
  var merged = List<Nights>()
  for at, span in in_order {
    invariant every date: Night { covers(merged, date) == covers(in_order[..at], date) }
    invariant if merged.last() is some(latest) {
      every later in at..in_order.size { latest.first <= in_order[later].first }
    }

    if merged.last() is some(latest) and span.first <= latest.last + 1 {
      merged[merged.size - 1] = Span { first: latest.first, last: max(latest.last, span.last) }
    } else {
      merged.push(span)
    }
  }

  merged
}
