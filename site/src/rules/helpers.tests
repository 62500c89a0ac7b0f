// Short ways for tests to write dates and times.
import time
import ./night { Night }

pub fn day(text: Str) -> time.Date { time.Date.parse(text) else panic("that isn't a date") }

pub fn on(text: Str) -> Night { night.of(day(text)) }

pub fn clock_time(text: Str) -> time.TimeOfDay {
  time.TimeOfDay.parse(text) else panic("that isn't a time")
}
