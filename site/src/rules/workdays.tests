import ./calendar { Holiday, monday_to_friday }
import ./helpers { day, on }

fn with_holidays(holidays: List<Holiday>) -> Workdays {
  Workdays(Calendar { name: "Test", week: monday_to_friday, holidays })
}

fn christmas() -> Workdays {
  with_holidays([
    Holiday { name: "Christmas", rule: :yearly(12, 25), has_substitute: true },
    Holiday { name: "Boxing Day", rule: :yearly(12, 26), has_substitute: true },
  ])
}

test "Easter falls on its published dates" () {
  for text in [
    "2000-04-23", "2008-03-23", "2024-03-31", "2027-03-28", "2038-04-25", "2049-04-18",
    "2076-04-19",
  ] {
    expect calendar.easter(day(text).year) == on(text)
  }
}

test "each kind of holiday closes its own date" {
  workdays = with_holidays([
    Holiday { name: "Good Friday", rule: :from_easter(-2) },
    Holiday { name: "Spring", rule: :weekday_of_month(:last, :monday, 5) },
    Holiday { name: "Thanksgiving", rule: :weekday_of_month(:fourth, :thursday, 11) },
    Holiday { name: "Leap day", rule: :yearly(2, 29) },
    Holiday { name: "Audit", rule: :once(day("2027-06-09")) },
  ])

  in_two_years =
    workdays.holidays.keys().filter(date => on("2027-01-01") <= date <= on("2028-12-31"))
  expect in_two_years.sorted().map(date => "{night.date(date)}") == [
    "2027-03-26", "2027-05-31", "2027-06-09", "2027-11-25",
    "2028-02-29", "2028-04-14", "2028-05-29", "2028-11-23",
  ]
}

test "two holidays on a weekend get a substitute each" {
  expect christmas().holiday(on("2027-12-27")) == "Christmas (substitute)"
  expect christmas().holiday(on("2027-12-28")) == "Boxing Day (substitute)"
  expect christmas().is_working(on("2027-12-29"))
}

test "a substitute steps over the next day's own holiday" {
  expect christmas().holiday(on("2022-12-26")) == "Boxing Day"
  expect christmas().holiday(on("2022-12-27")) == "Christmas (substitute)"
  expect christmas().is_working(on("2022-12-28"))
}

test "a substitute for New Year's Eve steps over New Year's Day" {
  workdays = with_holidays([
    Holiday { name: "Eve", rule: :yearly(12, 31), has_substitute: true },
    Holiday { name: "New Year", rule: :yearly(1, 1) },
  ])

  expect workdays.holiday(on("2024-01-01")) == "New Year"
  expect workdays.holiday(on("2024-01-02")) == "Eve (substitute)"
}

test "the nearest working day is found across a weekend and its substitutes" {
  expect christmas().nearest(on("2027-12-26"), :later) == on("2027-12-29")
  expect christmas().nearest(on("2027-12-28"), :earlier) == on("2027-12-24")
  expect christmas().nearest(on("2027-12-24"), :later) == on("2027-12-24")
}
