// Schedules in the words that operators use, such as "third working day" and "last Friday of June".
import time
import ./calendar { Ordinal, Week }
import ./night { Weekday }
import ./schedule { Pattern, Schedule }
import ./words

pub const examples: List<Text> = [
  "Every working day",
  "Every night",
  "Every Monday and Thursday",
  "Third working day",
  "Last working day",
  "Second-last working day",
  "Last Friday",
  "15th of the month",
  "Last day of March, June, September and December",
]

// "Mondays" is understood as well as "Monday".
const weekday_names: List<Text> = Weekday.all.map(weekday => "{weekday.label}s")
const month_names: List<Text> = time.month_names.map(name => "{name}")

pub fn write(source: Schedule) -> Text {
  when = words.capitalized(write_pattern(source.pattern))
  months = words.list(in_order(source.months).map(month => "{words.month_name(month)}"))
  match source.pattern {
    :day_of_month(_) if months.is_empty() => "{when} of the month"
    _ if months.is_empty() => when
    :every_working_day | :weekdays(_) => "{when} in {months}"
    else => "{when} of {months}"
  }
}

fn write_pattern(pattern: Pattern) -> Text {
  match pattern {
    :every_working_day => "every working day"
    :weekdays(week) if Weekday.all.all(weekday => week.has(weekday)) => "every night"
    :weekdays(week) =>
      "every {words.list(Weekday.all.filter(day => week.has(day)).map(day => "{day.label}"))}"
    :working_day(number) => "{words.ordinal(number)} working day"
    :working_day_from_end(1) => "last working day"
    :working_day_from_end(number) => "{words.ordinal(number)}-last working day"
    :weekday_of_month(ordinal, weekday) => "{ordinal.label} {weekday.label}"
    :day_of_month(31) => "last day"
    :day_of_month(day) => words.numeral(day)
  }
}

// Returns none unless every word is understood, since a guess could move a job's runs.
pub fn read(text: Str) -> Schedule? {
  plain = text.lower_ascii()
    .replace(",", " , ")
    .replace("–", " - ")
    .replace("business", "working")
    .replace("each", "every")
  tokens = without_fillers(plain.words().list().flat_map(split_at_hyphens))

  split = tokens.find_where(word => word == "of" or word == "in")
    else return Schedule { pattern: try read_pattern(tokens) }

  // "Friday of the month" doesn't say which.
  if tokens[split] == "of" and is_one_day(tokens[..split]) { return none }

  Schedule {
    pattern: try read_pattern(tokens[..split]),
    months: try read_months(tokens[split + 1..]),
  }
}

fn is_one_day(tokens: [Str]) -> Bool {
  match tokens {
    ["day" | "night" | "weekday"] | ["working", "day"] => true
    [name] => read_weekday(name) is not none and not name.ends_with("days")
    else => false
  }
}

// In "second-last" and "last-Friday-of-June", a hyphen only stands for a space. One that could be
// part of a range is kept, as "-".
fn split_at_hyphens(word: Str) -> List<Str> {
  parts = word.split('-').list()
  var tokens = List<Str>()
  for i, part in parts {
    if i > 0 and could_be_range(parts[i - 1], part) { tokens.push("-") }
    if not part.is_empty() { tokens.push(part) }
  }

  tokens
}

fn could_be_range(left: Str, right: Str) -> Bool {
  is_name = find_name(left, weekday_names + month_names) is not none
  left.is_empty() or right.is_empty() or (is_name and right is not "and" | "of" | "in")
}

// A comma, "on" or "the" is dropped only where it can't change the meaning. Elsewhere it can, as in
// "2nd, last working day" or "15th on".
fn without_fillers(tokens: [Str]) -> List<Str> {
  var kept = List<Str>()
  for i, token in tokens {
    (left, right) = (tokens.get(i - 1) else "", tokens.get(i + 1) else "")
    ends_part = right is "" | "," | "and" | "of" | "in"
    is_filler = match token {
      "," => ends_part
      "on" => not ends_part and left is "" | "," | "and"
      "the" => not ends_part and left is "" | "," | "and" | "on" | "to" | "of" | "in"
      else => false
    }

    if not is_filler { kept.push(token) }
  }

  kept
}

fn read_pattern(tokens: [Str]) -> Pattern? {
  match tokens {
    // "Every second Tuesday" may mean once a fortnight.
    ["every", nth, ..] if words.read_ordinal(nth) is not none => none
    ["every", "and", "every", ..] => read_pattern(tokens[2..])
    ["every", ..] => read_pattern(tokens[1..])
    ["working", "day" | "days"] => :every_working_day
    ["day" | "night" | "daily" | "nightly"] => :weekdays(Weekday.all)
    ["weekday" | "weekdays"] => :weekdays(calendar.monday_to_friday)
    ["last", "working", "day"] => :working_day_from_end(1)
    [nth, "working", "day"] => :working_day(try words.read_ordinal(nth))
    // "First to last working day" may mean all of them.
    ["first" | "1st", "last" | "to", ..] => none
    [nth, "last", "working", "day"] | [nth, "to", "last", "working", "day"] =>
      :working_day_from_end(try words.read_ordinal(nth))
    ["last", "day"] => :day_of_month(31)
    [nth] | [nth, "day"] if words.read_ordinal(nth) is some(day) => :day_of_month(day)
    [nth, name] if read_position(nth) is some(ordinal) =>
      :weekday_of_month(ordinal, try read_weekday(name))
    else => :weekdays(try read_week(tokens))
  }
}

fn read_position(word: Str) -> Ordinal? {
  if word == "last" { return :last }
  number = try words.read_ordinal(word)
  if number <= 4 { Ordinal.all[number - 1] } else { none }
}

fn read_week(tokens: [Str]) -> Week? {
  named = try read_list(tokens, weekday_names)
  Week.of(Weekday.all.filter(weekday => named.has(Int(weekday))))
}

fn read_weekday(word: Str) -> Weekday? { Weekday.all[try find_name(word, weekday_names)] }

fn read_months(tokens: [Str]) -> List<time.Month>? {
  if tokens is ["month"] | ["every", "month"] { return [] }
  named = try read_list(tokens, month_names)
  in_order(named.map(position => time.Month(position + 1)))
}

// Reads names and ranges, as in "Mon, Wed-Fri", and returns the positions in `names` that they
// cover.
fn read_list(tokens: [Str], names: [Text]) -> Set<Int>? {
  var named = Set<Int>(), rest = tokens
  loop {
    first = try find_name(try rest.first(), names)
    named.add(first)
    rest = rest[1..]
    if rest is ["-" | "to", end, ..] {
      last = try find_name(end, names)
      if last == first { return none }
      for step in 1..=(last - first).floor_mod(names.size) {
        named.add((first + step) % names.size)
      }

      rest = rest[2..]
    }

    if rest.is_empty() { return named }
    if rest is ["," | "and", ..] { rest = rest[1..] }
  }
}

// Three letters are enough to tell the months apart, and the weekdays.
fn find_name(word: Str, names: [Text]) -> Int? {
  names.find_where(name => word.size >= 3 and name.lower_ascii().starts_with(word))
}

fn in_order(months: [time.Month]) -> List<time.Month> { Set.of(months).keys().sorted() }
