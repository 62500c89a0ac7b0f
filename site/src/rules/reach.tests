// How far a preview looks. What it calls new or cleared on those nights is in impact.tests.
import ./calendar { Calendar, Week }
import ./helpers {
  bad_inputs, catalog_of, claims, day, day_off, excepting, extra, intake_id, job_at, ledger, london,
  move, munich, nights, on, posting_id, preview_in, reading, regional_catalog_of, run_of,
  two_regions, writing,
}
import ./impact { Impact }
import ./job { Input, Need }
import ./schedule { Schedule, Shift }
import ./shared_file {
  Alteration, DaysAhead, Intake, Month, Office, Routine, SharedFile, Soon, Stop, Timing, ahead,
  last_retirement,
}
import ./words

// Around a change's dates

test "a holiday outside the year that's shown is still checked" {
  impact = preview_in(2027, two_regions(), :add_holiday(london, day_off("2031-06-09")))
  expect nights(impact.introduced) == ["2031-06-09"]
  expect impact.checked.map(span => "{night.date(span.first)} {night.date(span.last)}")
    == ["2027-01-01 2027-12-31", "2031-05-01 2032-06-09"]
}

test "retiring a job on the year's last night shows the problems in the next year" {
  impact = preview_in(2027, two_regions(), :retire_job(intake_id, day("2027-12-31")))
  expect nights(impact.introduced[..2]) == ["2027-12-31", "2028-01-03"]
  expect impact.introduced.size == 1 + 260
}

test "the first and last dates that can be entered are previewed" {
  for date in ["2000-01-03", "2099-12-31"] {
    expect nights(preview_in(2027, two_regions(), :add_holiday(london, day_off(date))).introduced)
      == [date]
  }
}

test "reinstating a job that was retired before it began is checked from its first night" {
  var catalog = two_regions()
  catalog.apply(:add_holiday(london, day_off("2031-06-09")))
  catalog.apply(:save_job(posting_id, Job {
    ..catalog.job(posting_id),
    first_night: day("2031-01-01"),
  }))

  catalog.apply(:retire_job(posting_id, day("2027-01-01")))
  expect nights(preview_in(2027, catalog, :reinstate_job(posting_id)).introduced) == ["2031-06-09"]
}

type Service { begins: DaysAhead?, ends: DaysAhead? }

test "a preview checks the first night on which a job is put into service, or out of it" (
  was: Service,
  next: DaysAhead?,
  way: u8,
) {
  var catalog = two_regions()
  catalog.apply(:save_job(posting_id, Job {
    ..catalog.job(posting_id),
    first_night: was.begins.map(ahead),
  }))

  if was.ends is some(days) { catalog.apply(:retire_job(posting_id, ahead(days))) }

  entry = catalog.job(posting_id)
  impact = preview_in(2027, catalog, match (way % 3, next) {
    (0, _) => :save_job(posting_id, Job { ..entry, first_night: next.map(ahead) })
    (1, some(days)) => :retire_job(posting_id, ahead(days))
    (1, none) => :reinstate_job(posting_id)
    else => :delete_job(posting_id)
  })

  nights_ahead = Span { first: night.of(ahead(0)), last: night.of(ahead(2200)) }.nights()
  altered = nights_ahead.first_where(
    date => entry.is_in_service(date)
      != (impact.after.jobs.get(posting_id) is some(it) and it.is_in_service(date))
  )
  if altered is some(date) { expect impact.checked.any(span => span.has(date)) }
}

test "an exception is previewed around all of its dates, and those of the one that it replaces" {
  var catalog = two_regions()
  late = move("2031-06-09", "2031-07-10")
  added = preview_in(2027, catalog, :save_exception(intake_id, late))
  expect words.span(added.checked[1]) == "1 May 2031 to 10 Jul 2032"
  expect nights(added.introduced) == ["2031-06-09", "2031-07-10"]

  catalog.apply(:save_exception(intake_id, late))
  removed = preview_in(2027, catalog, :remove_exception(intake_id, late.slot()))
  expect removed.checked == added.checked and removed.resolved == added.introduced

  replaced = preview_in(2027, catalog, :save_exception(intake_id, move("2031-06-09", "2031-05-09")))
  expect words.span(replaced.checked[1]) == "1 Apr 2031 to 10 Jul 2032"
}

// Until a stopped writer's file is missed

// A job reads the file that Intake writes every night, so it has no problems yet.
type Pair {
  schedule: Schedule,
  shift: Shift,
  input: Input,
  week: Week,
  writer_begins: DaysAhead?,
  reader_begins: DaysAhead?,
}

fn Pair.catalog(self) -> Catalog {
  writer = Job {
    ..writing(claims, job_at("Intake", "every night", "20:00", shift: :stay)),
    first_night: @writer_begins.map(ahead),
  }

  var reader = Job {
    ..job_at("Posting", "every night", "22:00", shift: @shift),
    calendar: munich,
    schedule: @schedule,
    first_night: [@writer_begins, @reader_begins].filter_map(days => days).max().map(ahead),
  }

  reader.reads[claims] = @input
  var made = catalog_of([writer, reader])
  made.apply(:edit_calendar(munich, "Munich", @week))
  made
}

// The first night of the next twenty years on which a run newly lacks its input.
fn first_harm(before: Catalog, after: Catalog) -> Night? {
  for year in 2027..2047 {
    span = Span.year_from(day("{year}-01-01").year_month())
    known = Set.of(Forecast(before, span).warnings.map(it => (it.night, it.trouble)))
    harm = Forecast(after, span).warnings
      .first_where(it => it.kind() is :missing | :stale and not known.has((it.night, it.trouble)))

    if harm is some(it) { return it.night }
  }

  none
}

test "however a file's writer is stopped, the preview has the first run to go without" (
  pair: Pair,
  stop: Stop<Soon>,
) {
  set_time_limit(120s)
  catalog = pair.catalog()
  impact = preview_in(2027, catalog, stop.change(catalog))
  if first_harm(catalog, impact.after) is some(date) {
    expect impact.introduced.any(it => it.night == date)
  }
}

// After the file's other writers retire

test "once a file's other writers have retired, the preview has each reader's first new lack" (
  shared: SharedFile,
  alteration: Alteration<Timing, Soon>,
) {
  set_time_limit(120s)
  catalog = shared.catalog()
  impact = preview_in(2027, catalog, alteration.change(catalog))

  rest = Span { first: last_retirement(shared.rivals), last: on("2099-12-31") }
  known = Set.of(bad_inputs(Forecast(catalog, rest).warnings).map(run_of))
  harms = bad_inputs(Forecast(impact.after, rest).warnings).filter(it => not known.has(run_of(it)))
  for id, _ in catalog.jobs {
    first = harms.first_where(it => it.job == id) else continue
    expect bad_inputs(impact.introduced).map(run_of).has(run_of(first))
  }
}

fn expect_each_first_harm(office: Office, change: Change) {
  catalog = office.catalog()
  effect = preview_in(2090, catalog, change)
  listed = bad_inputs(effect.introduced)

  rest = Span { first: on("2090-01-01"), last: on("2099-12-31") }
  was = Map.of(bad_inputs(Forecast(catalog, rest).warnings), it => (run_of(it), it.kind()))
  caused =
    bad_inputs(Forecast(effect.after, rest).warnings).filter(it => was.get(run_of(it)) != it.kind())
  expect listed == caused.filter(it => effect.checked.any(span => span.has(it.night)))

  if not [catalog, effect.after].any(it => it.jobs.get(intake_id)?.writes.has(claims) else false) {
    return
  }

  for id, _ in catalog.jobs {
    own = caused.filter(it => it.job == id and it.night >= last_retirement(office.rivals))

    // The first may be a run whose file was stale and is now missing, or the reverse. That mustn't
    // hide the first run that had a good file until now.
    if own.first() is some(it) { expect listed.has(it) }
    if own.first_where(it => not was.has(run_of(it))) is some(it) { expect listed.has(it) }
  }
}

test "whatever else a preview lists, it has each reader's first harm once the other writers retire" (
  office: Office,
  alteration: Alteration<Routine, Month>,
) {
  set_time_limit(120s)
  expect_each_first_harm(office, alteration.change(office.catalog()))
}

test "it has them too if the whole of the writer's form is changed" (
  office: Office,
  intake: Intake,
) {
  set_time_limit(120s)
  expect_each_first_harm(office, :save_job(intake_id, intake.job()))
}

// Intake and Rival both write each working day. Posting reads the file that same night.
fn with_rival(retires: Str, posting_due: Str = "every working day") -> Catalog {
  rival = writing(claims, job_at("Rival", "every working day", "20:00"))
  catalog_of([
    writing(claims, job_at("Intake", "every working day", "21:00")),
    reading(claims, Job { ..job_at("Posting", posting_due, "01:00"), calendar: munich }),
    Job { ..rival, retired_from: day(retires) },
  ])
}

test "a preview goes on past a run whose file would have been too old anyway" {
  var catalog = with_rival("2031-06-09")
  catalog.apply(:add_holiday(london, day_off("2031-06-09")))
  change = each(Change.retire_job(intake_id, day("2027-04-01")), Change.delete_job(intake_id))
  expect nights(preview_in(2027, catalog, change).introduced) == ["2031-06-10"]
}

test "an edit is previewed on the night that it does harm, decades after the other writer retires" {
  var catalog = with_rival("2031-06-09")
  catalog.apply(:edit_calendar(munich, "Munich", [:monday]))
  catalog.apply(:add_calendar(Calendar {
    name: "Leeds",
    week: [:monday],
    holidays: [day_off("2090-06-05")],
  }))

  moved = Job { ..catalog.job(intake_id), calendar: catalog.calendars.keys()[2] }
  expect nights(preview_in(2027, catalog, :save_job(intake_id, moved)).introduced) == ["2090-06-05"]
}

test "a preview checks from each later retirement, though a third writer goes on" {
  var catalog = with_rival("2031-06-09", posting_due: "second Monday")
  seasonal = job_at("Seasonal", "every working day in Jan-Nov", "19:00")
  catalog.apply(:save_job(none, writing(claims, seasonal)))
  for change in [Change.retire_job(intake_id, day("2030-01-01")), Change.delete_job(intake_id)] {
    expect nights(preview_in(2027, catalog, change).introduced) == ["2031-12-08"]
  }
}

test "a preview follows another writer that retires on the last date that can be entered" {
  catalog = with_rival("2099-12-31", posting_due: "second Monday")
  expect nights(preview_in(2027, catalog, :delete_job(intake_id)).introduced) == ["2100-01-11"]
}

fn nightly(name: Str, starts: Str) -> Job { job_at(name, "every night", starts, shift: :stay) }

fn rival() -> Job {
  Job { ..writing(claims, nightly("Rival", "21:00")), retired_from: day("2094-06-01") }
}

fn new_problems(effect: Impact) -> List<Text> {
  effect.introduced.map(it => "{it.kind().label} {night.date(it.night)}")
}

test "a file that's always stale is previewed as going missing, once nothing writes it" {
  catalog = catalog_of([
    writing(claims, nightly("Intake", "21:00")),
    reading(claims, nightly("Posting", "20:00"), need: :each_delivery),
    rival(),
  ])

  problems = new_problems(preview_in(2090, catalog, :delete_job(intake_id)))
  expect problems == ["Missing 2094-06-02"]
}

test "a stale file that goes missing doesn't hide the first run that loses a good one" {
  intake = writing(claims, job_at("Intake", "15th of August", "21:00", shift: :stay))
  yearly = writing(claims, job_at("Yearly", "15th of January", "21:00", shift: :stay))
  catalog = catalog_of([
    excepting([extra("2094-07-01")], intake),
    reading(claims, job_at("Posting", "15th", "22:00", shift: :stay), need: :each_delivery),
    Job { ..rival(), retired_from: day("2092-06-01") },
    Job { ..yearly, retired_from: day("2094-06-01") },
  ])

  expect new_problems(preview_in(2090, catalog, :delete_job(intake_id)))
    == ["Missing 2092-08-15", "Missing 2094-07-15", "Missing 2094-08-15"]
}

test "a writer that gains runs is previewed when they first find its own file stale" {
  intake = reading(claims, writing(claims, nightly("Intake", "22:00")))
  (was, change) = each(
    (Job { ..intake, first_night: day("2097-01-01") }, Change.save_job(intake_id, intake)),
    (
      Job { ..intake, retired_from: day("2091-01-01") },
      Change.retire_job(intake_id, day("2097-01-01")),
    ),
    (writing(ledger, nightly("Intake", "22:00")), Change.save_job(intake_id, intake)),
  )

  expect new_problems(preview_in(2090, catalog_of([was, rival()]), change)).has("Stale 2094-06-01")
}

// Counting each run's age in working days, back to 2028, would take minutes.
test "the rest of the century is quick to search, though nothing will write the file either way" {
  var jobs = [("Intake", "2028-10-01"), ("Rival", "2028-07-01"), ("Successor", "2029-01-01")].map(
    ((name, end)) => Job {
      ..writing(claims, job_at(name, "every working day", "20:00")),
      retired_from: day(end),
    }
  )

  jobs[2].calendar = munich
  for number in 1..=10 {
    reader = job_at("Reader {number}", "every working day", "01:00")
    jobs.push(reading(claims, reader, unit: :working_days))
  }

  effect = preview_in(2027, regional_catalog_of(jobs), :delete_job(intake_id))
  expect new_problems(effect) == List.filled(10, "Stale 2028-08-15")
}

// Until an unread delivery is replaced

type DayOfJune = Int where 1 <= it <= 30

fn in_june(number: DayOfJune) -> PlannedDate { night.date(on("2027-05-31") + number) }

// Intake writes on the 15th until Successor begins, which may be years after Intake has retired.
fn handed_over(need: Need, successor_begins: DaysAhead) -> Catalog {
  successor = writing(claims, job_at("Successor", "15th", "20:00"))
  catalog_of([
    writing(claims, job_at("Intake", "15th", "20:00")),
    reading(claims, job_at("Posting", "25th", "22:00"), need: need, max_age: 15),
    Job { ..successor, first_night: ahead(successor_begins) },
  ])
}

test "a retirement is checked as far as any unread delivery's replacement, and no further" (
  need: Need,
  successor_begins: DaysAhead,
  writer_ends: DayOfJune,
  reader_ends: DayOfJune,
  is_reader_first: Bool,
) {
  writer = (intake_id, in_june(writer_ends))
  reader = (posting_id, in_june(reader_ends))
  (earlier, (id, from)) = if is_reader_first { (reader, writer) } else { (writer, reader) }
  var catalog = handed_over(need, successor_begins)
  catalog.apply(:retire_job(earlier.0, earlier.1))
  impact = preview_in(2027, catalog, :retire_job(id, from))

  years = Span { first: on("2027-01-01"), last: on("2033-12-31") }
  losses = Forecast(impact.after, years).warnings.filter(it => it.kind() == :overwritten)
  last = (losses.map(it => it.night) + [night.of(from) + 366]).max()
  expect impact.checked.size == 1 and impact.checked[0].last == last
}

test "a delivery that's replaced years later is previewed, whichever job is retired second" {
  (first, second) = each((intake_id, posting_id), (posting_id, intake_id))
  var catalog = handed_over(:each_delivery, on("2030-01-01") - on("2027-01-01"))
  catalog.apply(:retire_job(first, in_june(20)))
  expect nights(preview_in(2027, catalog, :retire_job(second, in_june(20))).introduced)
    == ["2030-01-15"]
}

test "a write that ends before the unread delivery does isn't taken for its replacement" {
  slow = job_at("Intake", "third Tuesday of June", "11:00")
  catalog = catalog_of([
    writing(claims, Job { ..slow, minutes: 120 }),
    reading(claims, job_at("Posting", "25th of June", "22:00"), need: :each_delivery),
    writing(claims, job_at("Top-up", "third Wednesday of June", "12:00")),
  ])

  expect nights(preview_in(2027, catalog, :retire_job(posting_id, in_june(16))).introduced)
    == ["2028-06-21"]
}
