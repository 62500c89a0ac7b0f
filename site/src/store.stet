// The catalog, which is saved in the browser, and its forecast for the year that's shown.
import locale
import storage
import time
import extra/undo
import ./rules/catalog { Catalog, Change }
import ./rules/forecast { Forecast }
import ./rules/night { Minute, Span }
import ./rules/sample

// Once another tab has changed the catalog, an undo here would erase its work.
live saved = storage.slot("catalog", sample.insurer(), on.outside_change: @history.clear())

var history = undo.History<Catalog>.new(max_steps: 100)

var now = local_minute()
var years_moved = 0

pub live today = night.date(night.tonight(@now))
pub live catalog = @saved.value
pub live year = Span.year_from(first_month(@today, @years_moved))
pub live coming_year = Span.year_from(@today.year_month())
pub live forecast = Forecast(@catalog, @year)

// On the first of a month, last night has left the twelve months, but may have runs still to start.
live last_night: Forecast? = if @today.day == 1 {
  Forecast(@catalog, Span { first: night.of(@today) - 1, last: night.of(@today) - 1 })
} else {
  none
}

pub live next_warning = @last_night?.next_warning(@now) else @forecast.next_warning(@now)

pub live is_this_year = @years_moved == 0

pub live is_sample = @catalog.is_same_as(sample.insurer())
pub live is_unreadable = @saved.is_unreadable
pub live can_undo = @history.can_undo()
pub live can_redo = @history.can_redo()

// Fails with a Refusal, and then nothing has changed. `seen` is the catalog that the person saw.
pub fn commit(changes: [Change], seen: Catalog) {
  before = @saved.change(newest => {
    unchanged = copy newest
    newest.apply_all(changes, seen)
    unchanged
  })

  if not before.is_same_as(@catalog) { @history.record(before) }
}

pub fn replace_catalog(take other: Catalog) {
  @history.record(@catalog)
  @saved.set(other)
}

pub fn undo_change() {
  var restored = copy @catalog
  if @history.undo(edit restored) { @saved.set(restored) }
}

pub fn redo_change() {
  var restored = copy @catalog
  if @history.redo(edit restored) { @saved.set(restored) }
}

fn local_minute() -> Minute {
  moment = Clock.now()
  (moment + (locale.utc_offset(moment) else 0s)).ms().floor_div(60_000)
}

// The page may be left open on a wall for weeks.
task follow_the_clock {
  loop {
    await sleep(1m)
    @now = local_minute()
  }
}

fn first_month(date: time.Date, years_later: Int) -> time.YearMonth {
  date.year_month().plus_months(12 * years_later)
    else panic("the page stays far below the year 9999")
}

// Moves the year that's shown, unless that would leave the years that have holidays.
pub fn move_year(years: Int) {
  moved = first_month(@today, @years_moved + years)
  if night.first_year <= moved.year < night.last_year { @years_moved += years }
}

pub fn show_this_year() { @years_moved = 0 }
