import time
import ./calendar { HolidayRule, Week, monday_to_friday }
import ./helpers { day, on }
import ./night { PlannedDate }

fn workdays_with(holidays: List<Holiday>) -> Workdays {
  Workdays(Calendar { name: "Test", week: monday_to_friday, holidays })
}

fn christmas() -> Workdays {
  workdays_with([
    Holiday { name: "Christmas", rule: :yearly(12, 25), has_substitute: true },
    Holiday { name: "Boxing Day", rule: :yearly(12, 26), has_substitute: true },
  ])
}

test "Easter falls on its published dates" () {
  for text in [
    "2000-04-23", "2008-03-23", "2024-03-31", "2027-03-28", "2038-04-25", "2049-04-18",
    "2076-04-19",
  ] {
    expect calendar.easter(day(text).year) == on(text)
  }
}

test "each kind of holiday closes its own date" {
  workdays = workdays_with([
    Holiday { name: "Good Friday", rule: :from_easter(-2) },
    Holiday { name: "Spring", rule: :weekday_of_month(:last, :monday, 5) },
    Holiday { name: "Thanksgiving", rule: :weekday_of_month(:fourth, :thursday, 11) },
    Holiday { name: "Leap day", rule: :yearly(2, 29) },
    Holiday { name: "Audit", rule: :once(day("2027-06-09")) },
  ])

  in_two_years =
    workdays.holidays.keys().filter(date => on("2027-01-01") <= date <= on("2028-12-31"))
  expect in_two_years.sorted().map(date => "{night.date(date)}") == [
    "2027-03-26", "2027-05-31", "2027-06-09", "2027-11-25",
    "2028-02-29", "2028-04-14", "2028-05-29", "2028-11-23",
  ]
}

test "two holidays on a weekend get a substitute each" {
  expect christmas().holiday(on("2027-12-27")) == "Christmas (substitute)"
  expect christmas().holiday(on("2027-12-28")) == "Boxing Day (substitute)"
  expect christmas().is_working(on("2027-12-29"))
}

test "a substitute steps over the next day's own holiday" {
  expect christmas().holiday(on("2022-12-26")) == "Boxing Day"
  expect christmas().holiday(on("2022-12-27")) == "Christmas (substitute)"
  expect christmas().is_working(on("2022-12-28"))
}

test "a substitute for New Year's Eve steps over New Year's Day" {
  workdays = workdays_with([
    Holiday { name: "Eve", rule: :yearly(12, 31), has_substitute: true },
    Holiday { name: "New Year", rule: :yearly(1, 1) },
  ])

  expect workdays.holiday(on("2024-01-01")) == "New Year"
  expect workdays.holiday(on("2024-01-02")) == "Eve (substitute)"
}

test "the nearest working day is found across a weekend and its substitutes" {
  expect christmas().nearest(on("2027-12-26"), :later) == on("2027-12-29")
  expect christmas().nearest(on("2027-12-28"), :earlier) == on("2027-12-24")
  expect christmas().nearest(on("2027-12-24"), :later) == on("2027-12-24")
}

// The Gregorian rule as Meeus gives it, which shares no step with the program's formula.
fn easter_by_meeus(year: time.Year) -> time.Date? {
  (golden, century, in_century) = (year % 19, year / 100, year % 100)
  moon_correction = (century - (century + 8) / 25 + 1) / 3
  epact = (19 * golden + century - century / 4 - moon_correction + 15) % 30
  to_sunday = (32 + 2 * (century % 4) + 2 * (in_century / 4) - epact - in_century % 4) % 7
  days = epact + to_sunday - 7 * ((golden + 11 * epact + 22 * to_sunday) / 451) + 114
  time.Date.of(year, days / 31, days % 31 + 1)
}

test "Easter agrees with another formula, in every year that has holidays" {
  for year in 1998..=2101 {
    expect night.date(calendar.easter(year)) == easter_by_meeus(year)
  }
}

fn falls_on(rule: HolidayRule, date: time.Date) -> Bool {
  match rule {
    :once(only) => date == only
    :yearly(month, number) => (date.month, date.day) == (month, number)
    :weekday_of_month(ordinal, weekday, month) => (date.month, Int(date.weekday()))
        == (month, Int(weekday) + 1)
      and if ordinal == :last {
        date.plus_days(7)?.month != month
      } else {
        (date.day - 1) / 7 == Int(ordinal)
      }
    :from_easter(days) =>
      easter_by_meeus(date.year).map(sunday => sunday.day_number() + days) == date.day_number()
  }
}

type FewHolidays = List<Holiday> where it.size <= 4

// The model walks through the days, and takes off a free one whenever a substitute is owed. Four
// holidays are always made up for within 31 days, even if the week has only one working day.
test "just the holidays and their substitutes are taken off" (
  week: Week,
  holidays: FewHolidays,
  first: PlannedDate,
) {
  workdays = Workdays(Calendar { name: "Test", week, holidays })
  var owed = 0
  for date in night.of(first) - 70..night.of(first) + 400 {
    today = holidays.filter(holiday => falls_on(holiday.rule, night.date(date)))
    is_in_week = week.any(weekday => Int(weekday) + 1 == night.date(date).weekday())
    is_free = is_in_week and today.is_empty()
    if date >= night.of(first) { expect workdays.is_working(date) == (is_free and owed == 0) }

    if is_free { owed = max(0, owed - 1) }
    owed += today.count(holiday => holiday.has_substitute)

    // One of them has the day itself, if that's a working day that no fixed holiday has taken.
    if is_in_week and not is_free and today.all(holiday => holiday.has_substitute) { owed -= 1 }
  }
}
