// A regional calendar as an operator keeps it: the working week, and rules for the holidays.
import time
import ./night { Night, PlannedDate, Weekday }

pub type Name = Text where not it.is_blank(), "can't be blank"

pub type Week = List<Weekday> where not it.is_empty(), "needs at least one day"

// Which of a month's Mondays, say, is meant. Every month has at least four.
pub table Ordinal | label: Str {
  first           | "first"
  second          | "second"
  third           | "third"
  fourth          | "fourth"
  last            | "last"
}

pub type DaysFromEaster = Int where -70 <= it <= 70

pub type HolidayRule =
  | once(date: PlannedDate)
  // A year that lacks the date, as most lack 29 February, has no such holiday.
  | yearly(month: time.Month, day: time.Day)
  | weekday_of_month(ordinal: Ordinal, weekday: Weekday, month: time.Month)
  | from_easter(days: DaysFromEaster)

// If a holiday `has_substitute` and falls on a day that's already off, the next working day is off.
pub data Holiday { name: Name, rule: HolidayRule, has_substitute: Bool = false }

pub data Calendar { name: Name, week: Week, holidays: List<Holiday> = [] }

pub const monday_to_friday: Week = [:monday, :tuesday, :wednesday, :thursday, :friday]

pub fn HolidayRule.night_in(self, year: time.Year) -> Night? {
  match self {
    :once(date) => if date.year == year { night.of(date) } else { none }
    :yearly(month, day) => night.of(try time.Date.of(year, month, day))
    :weekday_of_month(ordinal, weekday, month) =>
      weekday_in(night.Span.of_month(time.YearMonth { year, month }), ordinal, weekday)
    :from_easter(days) => easter(year) + days
  }
}

// Finds a date such as the last Friday of a month.
pub fn weekday_in(month: night.Span, ordinal: Ordinal, weekday: Weekday) -> Night {
  require month.last - month.first >= 27
  claim month.has(result) and night.weekday(result) == weekday
  claim if ordinal == :last {
    result + 7 > month.last
  } else {
    (result - month.first) / 7 == Int(ordinal)
  }

  if ordinal == :last {
    return month.last - (Int(night.weekday(month.last)) - Int(weekday)).floor_mod(7)
  }

  month.first + (Int(weekday) - Int(night.weekday(month.first))).floor_mod(7) + 7 * Int(ordinal)
}

// Western Easter Sunday, by Lichtenberg's form of Gauss's formula.
pub fn easter(year: time.Year) -> Night {
  century = year / 100
  leap_days_dropped = (3 * century + 3) / 4
  moon_shift = 15 + leap_days_dropped - (8 * century + 13) / 25
  lunar_year = year % 19
  moon_age = (19 * lunar_year + moon_shift) % 30
  days_to_full_moon = moon_age - (moon_age + lunar_year / 11) / 29

  equinox = time.Date.of(year, 3, 21) else panic("every year has a 21 March")
  full_moon = night.of(equinox) + days_to_full_moon
  full_moon + 7 - (Int(night.weekday(full_moon)) + 1) % 7
}
