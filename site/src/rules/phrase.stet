// Schedules in the words that operators use, such as "third working day" and "last Friday of June".
import time
import ./calendar { Ordinal, Week }
import ./night { Weekday }
import ./schedule { Pattern, Schedule }
import ./words

pub const examples: List<Text> = [
  "Every working day",
  "Every night",
  "Every Monday and Thursday",
  "Third working day",
  "Last working day",
  "Second-last working day",
  "Last Friday",
  "15th of the month",
  "Last day of March, June, September and December",
]

// These words change nothing in a phrase.
const fillers: List<Text> = ["and", "on", "the"]

pub fn write(source: Schedule) -> Text {
  when = words.capitalized(write_pattern(source.pattern))
  months = words.list(in_order(source.months).map(month => "{words.month_name(month)}"))
  match source.pattern {
    :day_of_month(_) if months.is_empty() => "{when} of the month"
    _ if months.is_empty() => when
    :every_working_day | :weekdays(_) => "{when} in {months}"
    else => "{when} of {months}"
  }
}

fn write_pattern(pattern: Pattern) -> Text {
  match pattern {
    :every_working_day => "every working day"
    :weekdays(week) if Weekday.all.all(weekday => week.has(weekday)) => "every night"
    :weekdays(week) =>
      "every {words.list(Weekday.all.filter(day => week.has(day)).map(day => "{day.label}"))}"
    :working_day(number) => "{words.ordinal(number)} working day"
    :working_day_from_end(1) => "last working day"
    :working_day_from_end(number) => "{words.ordinal(number)}-last working day"
    :weekday_of_month(ordinal, weekday) => "{ordinal.label} {weekday.label}"
    :day_of_month(31) => "last day"
    :day_of_month(day) => words.numeral(day)
  }
}

// Returns none unless every word is understood, since a guess could move a job's runs.
pub fn read(text: Str) -> Schedule? {
  plain = text.lower_ascii().replace(",", " ").replace("-", " ")
  tokens = plain
    .replace("business", "working")
    .replace("each", "every")
    .words()
    .list()
    .filter(word => not fillers.any(filler => filler == word))
  split = tokens.find_where(word => word == "of" or word == "in")
    else return Schedule { pattern: try read_pattern(tokens) }

  Schedule {
    pattern: try read_pattern(tokens[..split]),
    months: try read_months(tokens[split + 1..]),
  }
}

fn read_pattern(tokens: [Str]) -> Pattern? {
  match tokens {
    // "Every second Tuesday" may mean once a fortnight.
    ["every", nth, ..] if words.read_ordinal(nth) is not none => none
    ["every", ..] => read_pattern(tokens[1..])
    ["working", "day" | "days"] => :every_working_day
    ["day" | "night" | "daily" | "nightly"] => :weekdays(Weekday.all)
    ["weekday" | "weekdays"] => :weekdays(calendar.monday_to_friday)
    ["last", "working", "day"] => :working_day_from_end(1)
    [nth, "working", "day"] => :working_day(try words.read_ordinal(nth))
    [nth, "last", "working", "day"] | [nth, "to", "last", "working", "day"] =>
      :working_day_from_end(try words.read_ordinal(nth))
    ["last", "day"] => :day_of_month(31)
    [nth] | [nth, "day"] if words.read_ordinal(nth) is some(day) => :day_of_month(day)
    [nth, name] if read_position(nth) is some(ordinal) =>
      :weekday_of_month(ordinal, try read_weekday(name))
    else => :weekdays(try read_week(tokens))
  }
}

fn read_position(word: Str) -> Ordinal? {
  if word == "last" { return :last }
  number = try words.read_ordinal(word)
  if number <= 4 { Ordinal.all[number - 1] } else { none }
}

fn read_week(tokens: [Str]) -> Week? {
  named = tokens.filter_map(read_weekday)
  if named.size < tokens.size { return none }
  Week.of(Weekday.all.filter(weekday => named.has(weekday)))
}

fn read_weekday(word: Str) -> Weekday? {
  Weekday.all.first_where(weekday => abbreviates(word, "{weekday.label}s"))
}

fn read_months(tokens: [Str]) -> List<time.Month>? {
  if tokens is ["month"] | ["every", "month"] { return [] }
  named = tokens.filter_map(read_month)
  if named.is_empty() or named.size < tokens.size { return none }
  in_order(named)
}

fn read_month(word: Str) -> time.Month? {
  time.Month.of(1 + try time.month_names.find_where(name => abbreviates(word, name)))
}

// Three letters are enough to tell the months apart, and the weekdays.
fn abbreviates(word: Str, name: Str) -> Bool {
  word.size >= 3 and name.lower_ascii().starts_with(word)
}

fn in_order(months: [time.Month]) -> List<time.Month> { Set.of(months).keys().sorted() }
