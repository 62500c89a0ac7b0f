fn pattern_of(text: Str) -> Pattern? { read(text)?.pattern }

test "the usual phrases are understood" {
  expect pattern_of("third working day") == :working_day(3)
  expect pattern_of("The 12th business day of the month") == :working_day(12)
  expect pattern_of("second to last working day") == :working_day_from_end(2)
  expect pattern_of("last Friday") == :weekday_of_month(:last, :friday)
  expect pattern_of("2nd tues of each month") == :weekday_of_month(:second, :tuesday)
  expect pattern_of("Thursdays, Mondays") == :weekdays([:monday, :thursday])
  expect pattern_of("on the 15th") == :day_of_month(15)
  expect read("last day of Dec and June")
    == Schedule { pattern: :day_of_month(31), months: [6, 12] }
}

test "a phrase that could mean something else is refused" {
  unclear = [
    "",
    "every",
    "fifth Friday",
    "every other Monday",
    "32nd",
    "last Friday of",
    "Monday to Friday",
    "first and third Monday",
    "every second Tuesday",
    "every third working day",
    "every second day",
    "15th of Ma",
    "last working day of the quarter",
  ]
  for text in unclear { expect read(text) is none }
}

test "each example is written as the page would write it" {
  for example in examples { expect read(example).map(write) == example }
}

test "any schedule reads back from its phrase" (source: Schedule) {
  pattern = match source.pattern {
    :weekdays(week) => Pattern.weekdays(Weekday.all.filter(weekday => week.has(weekday)))
    else => source.pattern
  }

  again = read(write(source)) else panic("it wasn't understood")
  expect again.pattern == pattern
  for month in 1..=12 { expect again.months.has(month) == source.months.has(month) }
}

test "a range takes in both its ends and all between" {
  for text in ["Mon-Fri", "Mon–Fri", "every Mon - Fri", "Monday to Friday"] {
    expect pattern_of(text) == :weekdays([:monday, :tuesday, :wednesday, :thursday, :friday])
  }

  expect pattern_of("Sun-Thu") == :weekdays([:monday, :tuesday, :wednesday, :thursday, :sunday])
  expect pattern_of("Mon, Wed-Fri") == :weekdays([:monday, :wednesday, :thursday, :friday])
  expect read("every working day in April-September")
    == Schedule { pattern: :every_working_day, months: [4, 5, 6, 7, 8, 9] }
}
