// A calendar with its holidays worked out, which answers questions about working days.
import ./calendar { Calendar, Holiday }
import ./night { Night, Span, Weekday }

// How far a run or a holiday is moved in search of a working day.
pub const max_shift = 31

// A forecast looks a little way past the years that can be entered, at both ends.
const from_year = night.first_year - 2
const until_year = night.last_year + 3

pub type Direction = earlier | later

pub type Workdays {
  week: List<Weekday>,
  holidays: Map<Night, Text>,
  substitutes: Map<(Night, Text), Night> = Map(),
}

pub fn Workdays.new(source: Calendar) -> Workdays {
  claim result.week == source.week

  // No holiday is worked, in any year that a forecast can reach.
  claim every holiday in source.holidays {
    every year in 1998..=2101 {
      if holiday.rule.night_in(year) is some(date) { not result.is_working(date) }
    }
  }

  var workdays = Workdays { week: source.week, holidays: Map() }
  var owed = List<(Night, Text)>()

  // Of two holidays on one date, the one that can have a substitute gives way.
  in_order = source.holidays.sorted_by(holiday => holiday.has_substitute)
  for at, holiday in in_order {
    invariant every done in in_order[..at] { closes(workdays.holidays, done, until_year) }

    for year in from_year..until_year {
      invariant every done in in_order[..at] { closes(workdays.holidays, done, until_year) }
      invariant closes(workdays.holidays, holiday, year)

      date = holiday.rule.night_in(year) else continue
      if holiday.has_substitute and not workdays.is_working(date) {
        owed.push((date, holiday.name))
      }

      if not workdays.holidays.has(date) { workdays.holidays[date] = holiday.name }
    }
  }

  // Substitutes are placed last, so that Christmas Day's can't land on Boxing Day.
  for (date, name) in owed.sorted() {
    invariant every done in in_order { closes(workdays.holidays, done, until_year) }

    substitute = workdays.nearest(date, :later) else continue
    workdays.holidays[substitute] = "{name} (substitute)"
    workdays.substitutes[(date, name)] = substitute
  }

  workdays
}

// Whether the holiday's date is closed in each year before `until`.
spec fn closes(closed: Map<Night, Text>, holiday: Holiday, until: Int) -> Bool {
  every year in from_year..min(until, until_year) {
    if holiday.rule.night_in(year) is some(date) { closed.has(date) }
  }
}

pub fn Workdays.holiday(self, date: Night) -> Str? { try @holidays.get(date) }

// The day that's taken off in place of the named holiday on this date, if one is.
pub fn Workdays.substitute(self, date: Night, name: Str) -> Night? {
  @substitutes.get((date, "{name}"))
}

pub fn Workdays.is_working(self, date: Night) -> Bool {
  @week.has(night.weekday(date)) and not @holidays.has(date)
}

// The closest working day in one direction, which is `date` itself if that's one.
pub fn Workdays.nearest(self, date: Night, direction: Direction) -> Night? {
  claim if result is some(found) {
    @is_working(found) and 0 <= steps(date, found, direction) <= max_shift
  }

  // No working day is passed over.
  spec passed = if result is some(found) { steps(date, found, direction) } else { max_shift + 1 }
  claim every other: Night {
    if 0 <= steps(date, other, direction) < passed { not @is_working(other) }
  }

  for distance in 0..=max_shift {
    candidate = if direction == :later { date + distance } else { date - distance }
    if @is_working(candidate) { return candidate }
  }

  none
}

spec fn steps(from: Int, to: Int, direction: Direction) -> Int {
  if direction == :later { to - from } else { from - to }
}

// The working days of a span, in order.
pub fn Workdays.within(self, span: Span) -> List<Night> {
  claim every date: Night { result.has(date) == (span.has(date) and @is_working(date)) }
  claim every i in 1..result.size { result[i - 1] < result[i] }

  var dates = List<Night>()
  for date in span.first..=span.last {
    if @is_working(date) { dates.push(date) }
  }

  dates
}

pub fn Workdays.count(self, span: Span) -> Int {
  claim result == @counted(span.first, span.last)

  var count = 0
  for date in span.first..=span.last {
    if @is_working(date) { count += 1 }
  }

  count
}

// What claims mean by the number of working days from `first` to `last`, including both.
pub spec fn Workdays.counted(self, first: Int, last: Int) -> Int {
  decreases last - first + 1
  claim 0 <= result <= max(0, last - first + 1)

  if last < first { return 0 }
  is_counted = Int.min_value() <= last <= Int.max_value() and @is_working(last)
  @counted(first, last - 1) + if is_counted { 1 } else { 0 }
}
