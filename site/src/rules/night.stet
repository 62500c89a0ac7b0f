// Business dates, and the nights that they name. A night runs from noon to the next noon, so a run
// after midnight belongs to the date on which its night began.
import time

pub const first_year = 2000
pub const last_year = 2099

const minutes_a_day = 24 * 60
const noon = 12 * 60

// A date that an operator may enter. Holidays are only worked out around these years.
pub type PlannedDate = time.Date
  where first_year <= it.year <= last_year, "has to be in the years 2000 to 2099"

// A business date, as a count of days from 1 January 1970.
pub type Night = Int

// A time on the scheduler's clock, in minutes from the midnight that began 1 January 1970.
pub type Minute = Int

pub table Weekday | label: Str {
  monday          | "Monday"
  tuesday         | "Tuesday"
  wednesday       | "Wednesday"
  thursday        | "Thursday"
  friday          | "Friday"
  saturday        | "Saturday"
  sunday          | "Sunday"
}

pub fn of(date: time.Date) -> Night { date.day_number() }

pub fn date(night: Night) -> time.Date { time.Date.from_day_number(night) }

// Day 0 was a Thursday.
pub fn weekday(night: Night) -> Weekday { Weekday.all[(night + 3).floor_mod(7)] }

// The night that's under way at this minute.
pub fn at(minute: Minute) -> Night { (minute - noon).floor_div(minutes_a_day) }

pub fn midnight(night: Night) -> Minute { (night + 1) * minutes_a_day }

pub fn clock(minute: Minute) -> time.TimeOfDay {
  time.TimeOfDay.from_ms_since_midnight(minute.floor_mod(minutes_a_day) * 60_000)
}

pub fn is_after_midnight(clock_time: time.TimeOfDay) -> Bool { clock_time.hour < 12 }

// When the clock shows this time during this night.
pub fn minute_of(night: Night, clock_time: time.TimeOfDay) -> Minute {
  claim at(result) == night
  claim result.floor_mod(minutes_a_day) == clock_time.hour * 60 + clock_time.minute

  // On a wall calendar, a time after midnight is already on the next date.
  claim result.floor_div(minutes_a_day) == if clock_time.hour < 12 { night + 1 } else { night }

  day = if is_after_midnight(clock_time) { night + 1 } else { night }
  day * minutes_a_day + clock_time.hour * 60 + clock_time.minute
}

// The nights from `first` to `last`, including both.
pub data Span { first: Night, last: Night }

pub fn Span.has(self, night: Night) -> Bool { @first <= night <= @last }

pub fn Span.nights(self) -> List<Night> {
  List.filled_by(max(0, @last - @first + 1), offset => @first + offset)
}

pub fn Span.widened(self, nights: Int) -> Span {
  Span { first: @first - nights, last: @last + nights }
}

pub fn Span.of_month(month: time.YearMonth) -> Span {
  Span { first: of(month.first_day()), last: of(month.last_day()) }
}

// The months that the span reaches into.
pub fn Span.months(self) -> List<time.YearMonth> {
  date(@first).year_month().through(date(@last).year_month())
}

// The twelve months that begin with this one.
pub fn Span.year_from(month: time.YearMonth) -> Span {
  last_month = month.plus_months(11) else panic("the page stays far below the year 9999")
  Span { first: of(month.first_day()), last: of(last_month.last_day()) }
}
