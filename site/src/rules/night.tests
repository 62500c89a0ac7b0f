import ./helpers { clock_time, day, on }

test "a night goes from noon, through midnight, to just before the next noon" {
  friday = on("2027-04-30")
  minutes = ["12:00", "23:59", "00:00", "11:59"].map(text => minute_of(friday, clock_time(text)))
  expect minutes.map(minute => minute - midnight(friday)) == [-720, -1, 0, 719]
  expect minutes.all(minute => at(minute) == friday)
  expect clock(minutes[3]) == clock_time("11:59")
}

test "weekdays agree with the standard library's" (date: time.Date) {
  expect Int(weekday(of(date))) + 1 == date.weekday()
}

test "a year is twelve whole months, with any leap day" {
  span = Span.year_from(day("2027-03-15").year_month())
  expect span == Span { first: on("2027-03-01"), last: on("2028-02-29") }
  expect span.months().size == 12
}
