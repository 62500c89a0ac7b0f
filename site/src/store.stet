// The catalog, which is saved in the browser, and its forecast for the year that's shown.
import locale
import storage
import time
import ./rules/forecast { Forecast }
import ./rules/night { Span }
import ./rules/sample

live saved = storage.slot("catalog", sample.insurer())

pub var today = local_date()
var first_month = local_date().year_month()

pub live catalog = @saved.value
pub live year = Span.year_from(@first_month)
pub live forecast = Forecast(@catalog, @year)

pub live is_this_year = @first_month == @today.year_month()

fn local_date() -> time.Date { locale.local_date(Clock.now()) else time.date(Clock.now()) }

// The page may be left open on a wall for weeks.
task follow_the_date {
  loop {
    await sleep(1m)
    @today = local_date()
  }
}

// Moves the year that's shown, unless that would leave the years that have holidays.
pub fn move_year(years: Int) {
  moved = @first_month.plus_months(12 * years) else return
  if night.first_year <= moved.year < night.last_year { @first_month = moved }
}

pub fn show_this_year() { @first_month = @today.year_month() }
