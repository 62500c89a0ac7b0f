import ./helpers { on }
import ./night { Span }
import ./regions
import ./workdays { Workdays }

fn pattern_of(text: Str) -> Pattern? { read(text)?.pattern }

test "the usual phrases are understood" {
  expect pattern_of("third working day") == :working_day(3)
  expect pattern_of("The 12th business day of the month") == :working_day(12)
  expect pattern_of("second to last working day") == :working_day_from_end(2)
  expect pattern_of("last Friday") == :weekday_of_month(:last, :friday)
  expect pattern_of("2nd tues of each month") == :weekday_of_month(:second, :tuesday)
  expect pattern_of("Thursdays, Mondays") == :weekdays([:monday, :thursday])
  expect pattern_of("on the 15th") == :day_of_month(15)
  expect read("last day of Dec and June")
    == Schedule { pattern: :day_of_month(31), months: [6, 12] }
}

test "a phrase that could mean something else is refused" {
  unclear = [
    "",
    "every",
    "fifth Friday",
    "every other Monday",
    "32nd",
    "last Friday of",
    "first and third Monday",
    "every second Tuesday",
    "every third working day",
    "every second day",
    "15th of Ma",
    "last working day of the quarter",
    "day of the month",
    "working day of March",
  ]
  for text in unclear { expect read(text) is none }
}

test "each example is written as the page would write it" {
  for example in examples { expect read(example).map(write) == example }
}

test "any schedule reads back from its phrase" (source: Schedule) {
  pattern = match source.pattern {
    :weekdays(week) => Pattern.weekdays(Weekday.all.filter(weekday => week.has(weekday)))
    else => source.pattern
  }

  again = read(write(source)) else panic("it wasn't understood")
  expect again.pattern == pattern
  for month in 1..=12 { expect again.months.has(month) == source.months.has(month) }
}

test "a range takes in both its ends and all between" {
  for text in ["Mon-Fri", "Mon–Fri", "every Mon - Fri", "Monday to Friday"] {
    expect pattern_of(text) == :weekdays([:monday, :tuesday, :wednesday, :thursday, :friday])
  }

  expect pattern_of("Sun-Thu") == :weekdays([:monday, :tuesday, :wednesday, :thursday, :sunday])
  expect pattern_of("Mon, Wed-Fri") == :weekdays([:monday, :wednesday, :thursday, :friday])
  expect read("every working day in April-September")
    == Schedule { pattern: :every_working_day, months: [4, 5, 6, 7, 8, 9] }
}

// Lists as an operator might type them, whose meaning is known before they're read.
table Dash  | typed: Str {
  hyphen    | "-"
  spaced    | " - "
  leading   | " -"
  trailing  | "- "
  en_dash   | "–"
  spaced_en | " – "
  word      | " to "
}

table Separator | typed: Str {
  comma         | ", "
  tight         | ","
  word          | " and "
  both          | ", and "
  space         | " "
}

type Steps = Int where 0 <= it < 12

// One name, or a range that goes `steps` forward from it. Both wrap around the week or the year.
data Item { start: Steps, steps: Steps, dash: Dash, is_short: Bool, separator: Separator }
type Items = List<Item> where 1 <= it.size <= 3

const week_days: List<Text> = [
  "Monday", "Tuesday", "Wednesday", "Thursday", "Friday", "Saturday", "Sunday",
]

const calendar_months: List<Text> = [
  "January", "February", "March", "April", "May", "June", "July", "August", "September", "October",
  "November", "December",
]

fn Item.named(self, names: [Text]) -> List<Text> {
  List.filled_by(@steps % names.size + 1, step => names[(@start + step) % names.size])
}

fn Item.typed(self, names: [Text]) -> Text {
  spelled = @named(names).map(name => if @is_short { "{name[..3]}" } else { name })
  if spelled.size == 1 { return spelled[0] }
  "{spelled[0]}{@dash.typed}{spelled[spelled.size - 1]}"
}

fn typed_list(items: [Item], names: [Text]) -> Text {
  items[0].typed(names) + items[1..].map(it => "{it.separator.typed}{it.typed(names)}").join("")
}

test "any lists of weekdays and months are due on just the dates that they name" (
  days: Items,
  months: Items,
) {
  text = "{typed_list(days, week_days)} in {typed_list(months, calendar_months)}"
  year = Span { first: on("2027-01-01"), last: on("2027-12-31") }
  named = year.nights().filter(date => {
    days.any(it => it.named(week_days).has(night.weekday(date).label))
      and months.any(
        it => it.named(calendar_months).has(calendar_months[night.date(date).month - 1])
      )
  })

  working = Workdays(regions.england())
  expect read(text).map(it => it.due_dates(working, year)) == named
}

test "a broken range is refused, however it's joined and wherever it stands" {
  (lead, a, b, c) = each(("every ", "Mon", "Wed", "Fri"), ("15th of ", "Jan", "Apr", "Jul"))
  for dash in Dash.all.map(it => "{it.typed}") {
    broken = ["{a}{dash}", "{dash}{a}", "{a}{dash}{a}", "{a}{dash}15th", "Sun{dash}Dec"]
      + Dash.all.map(other => "{a}{dash}{b}{other.typed}{c}")
      + Dash.all.map(other => "{a}{dash}{other.typed}{c}")
    for range in broken {
      for list in [range, "{b}, {range}", "{range}, {b}", "{b} and {range}", "{range} and {b}"] {
        text = "{lead}{list}"
        expect (text, read(text)) == (text, none)
      }
    }
  }
}

test "two dates of a month, or a count below zero, aren't taken for another date" {
  unclear = [
    "First and last working day",
    "2nd and last working day",
    "1st, last working day",
    "-1st working day",
    "1st and 15th",
  ]
  for text in unclear { expect read(text) is none }
}

// All that can be said with the words in the next test, apart from an opening "on" or "the".
table meaning(position: Str, noun: Str) -> Pattern? {
  ""     | "working day" => :every_working_day
  ""     | "day"         => :weekdays(Weekday.all)
  ""     | "Friday"      => :weekdays([:friday])
  "1st"  | "working day" => :working_day(1)
  "2nd"  | "working day" => :working_day(2)
  "last" | "working day" => :working_day_from_end(1)
  "2nd last" or "2nd to last" or "2nd to the last" | "working day" => :working_day_from_end(2)
  "1st"  | "day"         => :day_of_month(1)
  "2nd"  | "day"         => :day_of_month(2)
  "last" | "day"         => :day_of_month(31)
  "1st"  | "Friday"      => :weekday_of_month(:first, :friday)
  "2nd"  | "Friday"      => :weekday_of_month(:second, :friday)
  "last" | "Friday"      => :weekday_of_month(:last, :friday)
  _      | _             => none
}

// Every sequence of up to `most` of the pieces.
fn sequences(pieces: [Text], most: Int) -> List<List<Text>> {
  var all: List<List<Text>> = [[]]
  if most == 0 { return all }
  for rest in sequences(pieces, most - 1) {
    for piece in pieces { all.push([piece] + rest) }
  }

  all
}

test "no mix of numbers, marks and small words is read as a date that it doesn't name" {
  (noun, space) = (each("working day", "day", "Friday"), each(" ", "-"))
  for pieces in sequences(["1st", "2nd", "last", "and", ",", "-", "to", "on", "the"], 4) {
    text = (pieces + ["{noun}"]).join(space)
    position = "{pieces.join(" ")} ".trim_prefix("on ").trim_prefix("the ").trim()
    expect (text, pattern_of(text)) == (text, meaning(position, noun))
  }
}

test "any schedule is refused if a part of it seems to be missing" (source: Schedule) {
  whole = write(source)
  var cut_short = List<Text>()
  for link in ["and", "to", "-", "–"] { cut_short.push("{link} {whole}") }
  for link in ["and", "to", "-", "–", "on", "the", ", on"] {
    cut_short.push("{whole} {link}")
    cut_short.push("{write_pattern(source.pattern)} {link} in March")
    cut_short.push("{write_pattern(source.pattern)} in March {link}")
  }

  for text in cut_short { expect (text, read(text)) == (text, none) }
}

// Each way to name one day, with what it means when it's all such days.
fn singulars() -> List<(Text, Pattern)> {
  var nouns: List<(Text, Pattern)> = [
    ("day", :weekdays(Weekday.all)),
    ("night", :weekdays(Weekday.all)),
    ("weekday", :weekdays(Weekday.all[..5])),
    ("working day", :every_working_day),
    ("business day", :every_working_day),
  ]
  for i, name in week_days {
    for letters in 3..=name.size {
      nouns.push(("{name[..letters]}", :weekdays([Weekday.all[i]])))
    }
  }

  nouns
}

test "one day of a month is refused unless it says which, however it's spelled" {
  (opening, space) = (each("", "the ", "on ", "On the "), each(" ", "-"))
  for (noun, pattern) in singulars() {
    for months in ["the month", "each month", "every month", "March", "Jan and Jul", "Nov-Feb"] {
      for text in ["{opening}{noun} of {months}".replace(" ", space), "{noun}, of {months}"] {
        expect (text, read(text)) == (text, none)
      }

      for text in ["every {noun} of {months}", "each {noun} of {months}", "{noun} in {months}"] {
        expect (text, pattern_of("{opening}{text}".replace(" ", space))) == (text, pattern)
      }
    }
  }
}

test "marks and small words that leave no doubt change nothing" {
  spellings = [
    ("Mon Wed Fri", "Every Monday, Wednesday and Friday"),
    ("on Mondays, and on Fridays", "Every Monday and Friday"),
    ("Mon,Fri,", "Every Monday and Friday"),
    ("Mon-and-Fri", "Every Monday and Friday"),
    ("every-Monday", "Every Monday"),
    ("on weekdays", "Every Monday, Tuesday, Wednesday, Thursday and Friday"),
    ("each and every business day", "Every working day"),
    ("on every working-day of the month", "Every working day"),
    ("daily, in Jan Feb", "Every night in January and February"),
    ("every last Friday", "Last Friday"),
    ("last-Friday-of-the-month", "Last Friday"),
    ("on the 15th, of March, and June", "15th of March and June"),
    ("15th-of-March", "15th of March"),
    ("Friday", "Every Friday"),
    ("every Friday of the month", "Every Friday"),
    ("Fridays of the month", "Every Friday"),
    ("Friday in March", "Every Friday in March"),
    ("each Friday of March", "Every Friday in March"),
    ("Last Friday of the month", "Last Friday"),
    ("Mon-Fri of the month", "Every Monday, Tuesday, Wednesday, Thursday and Friday"),
    ("weekdays of the month", "Every Monday, Tuesday, Wednesday, Thursday and Friday"),
    ("Monday and Friday of the month", "Every Monday and Friday"),
  ]
  for (typed, written) in spellings {
    expect (typed, read(typed).map(write)) == (typed, "{written}")
  }
}
