// How the page writes dates, times and lists. They're in English, like the schedules.
import time
import ./night { Minute, Night, Span }

const ordinals: List<Text> = [
  "first", "second", "third", "fourth", "fifth", "sixth", "seventh", "eighth", "ninth", "tenth",
]

pub fn month_name(month: time.Month) -> Str { time.month_names[month - 1] }

pub fn short_month(month: time.Month) -> Str { month_name(month)[..3] }

pub fn month_and_year(month: time.YearMonth) -> Text { "{month_name(month.month)} {month.year}" }

// Fri 26 Mar
pub fn day(date: Night) -> Text {
  written = night.date(date)
  "{night.weekday(date).label[..3]} {written.day} {short_month(written.month)}"
}

// Fri 26 Mar 2027
pub fn day_and_year(date: Night) -> Text { "{day(date)} {night.date(date).year}" }

// Friday 26 March 2027
pub fn long_day(date: Night) -> Text {
  written = night.date(date)
  "{night.weekday(date).label} {written.day} {month_and_year(written.year_month())}"
}

pub fn span(dates: Span) -> Text {
  "{day_and_year(dates.first)[4..]} to {day_and_year(dates.last)[4..]}"
}

pub fn clock_time(shown: time.TimeOfDay) -> Text {
  "{shown.hour.zero_pad(2)}:{shown.minute.zero_pad(2)}"
}

pub fn clock(minute: Minute) -> Text { clock_time(night.clock(minute)) }

// Monday, Wednesday and Friday
pub fn list(items: [Text]) -> Text {
  if items.size < 2 { return items.join("") }
  "{items[..items.size - 1].join(", ")} and {items[items.size - 1]}"
}

pub fn capitalized(text: Str) -> Text {
  initial = text.first_bytes(1)
  "{initial.upper_ascii()}{text[initial.size..]}"
}

// 1st, 12th, 23rd
pub fn numeral(number: Int) -> Text {
  suffix = match number % 10 {
    _ if 11 <= number % 100 <= 13 => "th"
    1 => "st"
    2 => "nd"
    3 => "rd"
    else => "th"
  }

  "{number}{suffix}"
}

// Third, or from the 11th on, a numeral.
pub fn ordinal(number: Int) -> Text { ordinals.get(number - 1) else numeral(number) }

// Reads "third" or "3rd", up to the 31st.
pub fn read_ordinal(word: Str) -> time.Day? {
  for number in 1..=31 {
    if word == ordinal(number) or word == numeral(number) { return number }
  }

  none
}

expect [1, 2, 3, 4, 11, 12, 13, 21, 22, 31].map(numeral).join(" ")
  == "1st 2nd 3rd 4th 11th 12th 13th 21st 22nd 31st"

expect list([]) == "" and list(["a"]) == "a" and list(["a", "b", "c"]) == "a, b and c"
expect day_and_year(20_903) == "Fri 26 Mar 2027" and long_day(20_903) == "Friday 26 March 2027"
