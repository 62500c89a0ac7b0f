// The rows of a calendar's table of holidays.
import fields
import time
import ../calendar { Calendar, Holiday }
import ../night { Night, Span }
import ../recurrence
import ../words
import ../workdays { Workdays }

// `position` is the holiday's place in its calendar. It has no `date` if it has none in the span.
pub data HolidayLine {
  position: Int,
  name: Text,
  date: time.Date?,
  substitute: Text,
  repeats: Text,
}

pub HolidayLine is fields.Fields

pub fn of(source: Calendar, days: Workdays, span: Span) -> List<HolidayLine> {
  List.filled_by(source.holidays.size, position => {
    holiday = source.holidays[position]
    date = date_shown(holiday, span)
    substitute = if date is some(day) { days.substitute(day, holiday.name) } else { none }
    HolidayLine {
      position,
      name: holiday.name,
      date: date.map(night.date),
      substitute: substitute.map(day => "Taken on {words.day(day)}") else "",
      repeats: recurrence.describe(holiday.rule),
    }
  })
}

// A holiday that happens only once shows its date whatever the span.
fn date_shown(holiday: Holiday, span: Span) -> Night? {
  if holiday.rule is :once(date) { return night.of(date) }
  years = [night.date(span.first).year, night.date(span.last).year]
  years.filter_map(year => holiday.rule.night_in(year)).first_where(date => span.has(date))
}
