// The ways that a holiday can come round again, and the words for them.
import time
import ./calendar { DaysFromEaster, HolidayRule, Ordinal }
import ./night { PlannedDate, Span }
import ./words

pub type Recurrence = once | same_date | same_weekday | last_weekday | with_easter

// The rule by which a holiday on this date recurs in this way, if it can.
pub fn Recurrence.rule_for(self, date: PlannedDate) -> HolidayRule? {
  day = night.of(date)
  week = (date.day - 1) / 7
  is_last = not Span.of_month(date.year_month()).has(day + 7)
  match self {
    :once => :once(date)
    :same_date => :yearly(date.month, date.day)
    :same_weekday if week < 4 =>
      :weekday_of_month(Ordinal.all[week], night.weekday(day), date.month)
    :last_weekday if is_last => :weekday_of_month(:last, night.weekday(day), date.month)
    :with_easter => :from_easter(try DaysFromEaster.of(day - calendar.easter(date.year)))
    else => none
  }
}

pub fn describe(rule: HolidayRule) -> Text {
  match rule {
    :once(date) => "Only in {date.year}"
    :yearly(month, day) => "Every {day} {words.month_name(month)}"
    :weekday_of_month(ordinal, weekday, month) =>
      "The {ordinal.label} {weekday.label} of every {words.month_name(month)}"
    :from_easter(0) => "Every Easter Sunday"
    :from_easter(days) => "{days.abs().with_noun("day", "days")} {if days < 0 { "before" } else { "after" }} every Easter Sunday"
  }
}

test "whichever way a holiday recurs, it falls on the date that was chosen" (
  date: PlannedDate,
  way: Recurrence,
) {
  if way.rule_for(date) is some(rule) { expect rule.night_in(date.year) == night.of(date) }
}

test "only the ways that fit a date are offered" {
  offered = [(5, 17), (5, 31), (10, 25)].map(((month, day)) => {
    date = time.Date { year: 2027, month, day }
    Recurrence.all.filter_map(way => way.rule_for(date)).map(describe)[2..].join("; ")
  })

  expect offered == [
    "The third Monday of every May; 50 days after every Easter Sunday",
    "The last Monday of every May; 64 days after every Easter Sunday",
    "The fourth Monday of every October; The last Monday of every October",
  ]
}
