import time
import ./calendar { Calendar, Week }
import ./exception { Exception }
import ./helpers {
  catalog_of, claims, clock_time, day, day_off, extra, intake_id, job_at, ledger, london, move,
  munich, on, posting_id, reading, regional_catalog_of, skip, writing,
}
import ./job { Input, Job, Need }
import ./night { PlannedDate, Span }
import ./schedule { Schedule, Shift }
import ./words

fn two_regions() -> Catalog {
  catalog_of([
    writing(claims, job_at("Intake", "every working day", "22:00")),
    reading(claims, Job { ..job_at("Posting", "every working day", "01:00"), calendar: munich }),
  ])
}

fn in_2027(catalog: Catalog, change: Change) -> Impact {
  year = Span.year_from(day("2027-01-01").year_month())
  preview(catalog, [change], catalog, Focus { coming: year, shown: year })
}

fn nights(warnings: [Warning]) -> List<Text> { warnings.map(it => "{night.date(it.night)}") }

test "a holiday shows the problems that it adds, and not those that were there" {
  var catalog = two_regions()
  catalog.apply(:add_holiday(london, day_off("2027-06-08")))
  impact = in_2027(catalog, :add_holiday(london, day_off("2027-06-09")))
  expect nights(impact.introduced) == ["2027-06-09"] and impact.resolved == []

  mended = in_2027(catalog, :add_holiday(munich, day_off("2027-06-08")))
  expect mended.introduced == [] and nights(mended.resolved) == ["2027-06-08"]
}

test "a holiday outside the year that's shown is still checked" {
  impact = in_2027(two_regions(), :add_holiday(london, day_off("2031-06-09")))
  expect nights(impact.introduced) == ["2031-06-09"]
  expect impact.checked.map(span => "{night.date(span.first)} {night.date(span.last)}")
    == ["2027-01-01 2027-12-31", "2031-05-01 2032-06-09"]
}

test "retiring a job on the year's last night shows the problems in the next year" {
  impact = in_2027(two_regions(), :retire_job(intake_id, day("2027-12-31")))
  expect nights(impact.introduced[..2]) == ["2027-12-31", "2028-01-03"]
  expect impact.introduced.size == 1 + 260
}

test "a problem whose details change isn't new" {
  var catalog = two_regions()
  catalog.apply(:add_holiday(london, day_off("2027-06-08")))
  later = Job { ..catalog.job(posting_id), starts: clock_time("02:00") }
  impact = in_2027(catalog, :save_job(posting_id, later))
  expect impact.introduced == [] and impact.resolved == []
}

test "the first and last dates that can be entered are previewed" {
  for date in ["2000-01-03", "2099-12-31"] {
    expect nights(in_2027(two_regions(), :add_holiday(london, day_off(date))).introduced) == [date]
  }
}

test "a collision that gains a run is a new problem" {
  catalog =
    catalog_of([writing(claims, job_at("Intake", "every Saturday, Monday and Tuesday", "22:00"))])
  impact = in_2027(catalog, :add_holiday(london, day_off("2027-06-07")))
  expect nights(impact.introduced) == ["2027-06-08"] and nights(impact.resolved) == ["2027-06-07"]

  shifting_back = catalog_of([
    writing(
      claims,
      job_at("Intake", "every Friday, Saturday and Monday", "22:00", shift: :previous),
    ),
  ])
  worse = in_2027(shifting_back, :add_holiday(london, day_off("2027-06-07")))
  expect worse.introduced.map(it => (it.night, it.runs().size)) == [(on("2027-06-04"), 3)]
}

fn three_collide() -> Catalog {
  catalog_of(
    ["5th", "6th", "7th"].map(due => writing(claims, job_at(due, "{due} of June", "20:00")))
  )
}

test "retiring one of three colliding jobs causes no problem, and clears none" {
  impact = in_2027(three_collide(), :retire_job(intake_id, day("2027-01-01")))
  expect nights(Forecast(impact.after, impact.checked[0]).warnings) == ["2027-06-07"]
  expect impact.introduced == [] and impact.resolved == []
}

test "a collision that gets worse isn't cleared" {
  fourth = writing(claims, job_at("Intake", "first Monday of June", "21:00"))
  impact = in_2027(three_collide(), :save_job(none, fourth))
  expect nights(impact.introduced) == ["2027-06-07"] and impact.resolved == []
}

test "a stale file isn't cleared by going missing" {
  var catalog = two_regions()
  catalog.apply(:add_holiday(london, day_off("2027-06-08")))
  impact = in_2027(catalog, :delete_job(intake_id))
  expect nights(impact.introduced).has("2027-06-08") and impact.resolved == []
}

test "a collision isn't new if its runs only end in another order" {
  catalog = catalog_of([
    writing(claims, job_at("Intake", "5th of June", "20:00")),
    writing(claims, job_at("Posting", "6th of June", "21:00")),
  ])

  later = Job { ..catalog.job(intake_id), starts: clock_time("22:00") }
  impact = in_2027(catalog, :save_job(intake_id, later))
  expect nights(Forecast(catalog, impact.checked[0]).warnings) == ["2027-06-07"]
  expect impact.introduced == [] and impact.resolved == []
}

test "reinstating a job that was retired before it began is checked from its first night" {
  var catalog = two_regions()
  catalog.apply(:add_holiday(london, day_off("2031-06-09")))
  catalog.apply(:save_job(posting_id, Job {
    ..catalog.job(posting_id),
    first_night: day("2031-01-01"),
  }))

  catalog.apply(:retire_job(posting_id, day("2027-01-01")))
  expect nights(in_2027(catalog, :reinstate_job(posting_id)).introduced) == ["2031-06-09"]
}

// Dates up to six years after the year that's shown begins.
type DaysAhead = Int where 0 <= it <= 2200

fn ahead(days: DaysAhead) -> PlannedDate { night.date(on("2027-01-01") + days) }

// A job reads the file that Intake writes every night, so it has no problems yet.
type Pair {
  schedule: Schedule,
  shift: Shift,
  input: Input,
  week: Week,
  writer_begins: DaysAhead?,
  reader_begins: DaysAhead?,
}

fn Pair.catalog(self) -> Catalog {
  writer = Job {
    ..writing(claims, job_at("Intake", "every night", "20:00", shift: :stay)),
    first_night: @writer_begins.map(ahead),
  }

  var reader = Job {
    ..job_at("Posting", "every night", "22:00", shift: @shift),
    calendar: munich,
    schedule: @schedule,
    first_night: [@writer_begins, @reader_begins].filter_map(days => days).max().map(ahead),
  }

  reader.reads[claims] = @input
  var made = catalog_of([writer, reader])
  made.apply(:edit_calendar(munich, "Munich", @week))
  made
}

type Stop = retire(DaysAhead) | delete | put_off(DaysAhead) | write_another_file

fn Stop.change(self, writer: Job) -> Change {
  match self {
    :retire(days) => :retire_job(intake_id, ahead(days))
    :delete => :delete_job(intake_id)
    :put_off(days) => :save_job(intake_id, Job { ..writer, first_night: ahead(days) })
    :write_another_file => :save_job(intake_id, Job { ..writer, writes: Set.of([ledger]) })
  }
}

// The first night of the next twenty years on which a run newly lacks its input.
fn first_harm(before: Catalog, after: Catalog) -> Night? {
  for year in 2027..2047 {
    span = Span.year_from(day("{year}-01-01").year_month())
    known = Set.of(Forecast(before, span).warnings.map(it => (it.night, it.trouble)))
    harm = Forecast(after, span).warnings
      .first_where(it => it.kind() is :missing | :stale and not known.has((it.night, it.trouble)))

    if harm is some(it) { return it.night }
  }

  none
}

test "however a file's writer is stopped, the preview has the first run to go without" (
  pair: Pair,
  stop: Stop,
) {
  set_time_limit(120s)
  catalog = pair.catalog()
  impact = in_2027(catalog, stop.change(catalog.job(intake_id)))
  if first_harm(catalog, impact.after) is some(date) {
    expect impact.introduced.any(it => it.night == date)
  }
}

// Each run that lacks its input, as its job, its night and its due date.
fn lacking(warnings: [Warning]) -> List<(JobId, Night, Slot)> {
  warnings
    .filter(it => it.kind() is :missing | :stale)
    .map(it => (it.job, it.night, it.runs()[0].slot()))
}

type Timing { schedule: Schedule, shift: Shift, hour: time.Hour, is_in_munich: Bool }

fn Timing.job(self, name: Str) -> Job {
  Job {
    ..job_at(name, "every night", "{@hour.zero_pad(2)}:00", shift: @shift),
    schedule: @schedule,
    calendar: if @is_in_munich { munich } else { london },
  }
}

type Rival { timing: Timing, retires: DaysAhead }
type Rivals = List<Rival> where 1 <= it.size <= 3

// Intake shares its file with writers that all retire. With no `timing`, it writes every night.
type SharedFile { timing: Timing?, rivals: Rivals, readers: [(Timing, Input); 2] }

fn SharedFile.catalog(self) -> Catalog {
  intake = @timing?.job("Intake") else job_at("Intake", "every night", "13:00", shift: :stay)
  var jobs: List<Job> = [writing(claims, intake)]
  for (timing, input) in @readers {
    var reader = timing.job("Reader {jobs.size}")
    reader.reads[claims] = input
    jobs.push(reader)
  }

  for rival in @rivals {
    writer = writing(claims, rival.timing.job("Rival {jobs.size}"))
    jobs.push(Job { ..writer, retired_from: ahead(rival.retires) })
  }

  regional_catalog_of(jobs)
}

type Alteration = stop(Stop) | retime(Timing)

test "once a file's other writers have retired, the preview has each reader's first new lack" (
  shared: SharedFile,
  alteration: Alteration,
) {
  set_time_limit(120s)
  catalog = shared.catalog()
  impact = in_2027(catalog, match alteration {
    :stop(way) => way.change(catalog.job(intake_id))
    :retime(timing) => :save_job(intake_id, writing(claims, timing.job("Intake")))
  })

  alone = night.of(ahead(shared.rivals.map(rival => rival.retires).max() else 0))
  rest = Span { first: alone, last: on("2099-12-31") }
  known = Set.of(lacking(Forecast(catalog, rest).warnings))
  harms = lacking(Forecast(impact.after, rest).warnings).filter(it => not known.has(it))
  for id, _ in catalog.jobs {
    first = harms.first_where(it => it.0 == id) else continue
    expect lacking(impact.introduced).has(first)
  }
}

// Intake and Rival both write each working day. Posting reads the file that same night.
fn with_rival(retires: Str, posting_due: Str = "every working day") -> Catalog {
  rival = writing(claims, job_at("Rival", "every working day", "20:00"))
  catalog_of([
    writing(claims, job_at("Intake", "every working day", "21:00")),
    reading(claims, Job { ..job_at("Posting", posting_due, "01:00"), calendar: munich }),
    Job { ..rival, retired_from: day(retires) },
  ])
}

test "a preview goes on past a run whose file would have been too old anyway" {
  var catalog = with_rival("2031-06-09")
  catalog.apply(:add_holiday(london, day_off("2031-06-09")))
  change = each(Change.retire_job(intake_id, day("2027-04-01")), Change.delete_job(intake_id))
  expect nights(in_2027(catalog, change).introduced) == ["2031-06-10"]
}

test "an edit is previewed on the night that it does harm, decades after the other writer retires" {
  var catalog = with_rival("2031-06-09")
  catalog.apply(:edit_calendar(munich, "Munich", [:monday]))
  catalog.apply(:add_calendar(Calendar {
    name: "Leeds",
    week: [:monday],
    holidays: [day_off("2090-06-05")],
  }))

  moved = Job { ..catalog.job(intake_id), calendar: catalog.calendars.keys()[2] }
  expect nights(in_2027(catalog, :save_job(intake_id, moved)).introduced) == ["2090-06-05"]
}

test "a preview checks from each later retirement, though a third writer goes on" {
  var catalog = with_rival("2031-06-09", posting_due: "second Monday")
  seasonal = job_at("Seasonal", "every working day in Jan-Nov", "19:00")
  catalog.apply(:save_job(none, writing(claims, seasonal)))
  for change in [Change.retire_job(intake_id, day("2030-01-01")), Change.delete_job(intake_id)] {
    expect nights(in_2027(catalog, change).introduced) == ["2031-12-08"]
  }
}

test "a preview follows another writer that retires on the last date that can be entered" {
  catalog = with_rival("2099-12-31", posting_due: "second Monday")
  expect nights(in_2027(catalog, :delete_job(intake_id)).introduced) == ["2100-01-11"]
}

type DayOfJune = Int where 1 <= it <= 30

fn in_june(number: DayOfJune) -> PlannedDate { night.date(on("2027-05-31") + number) }

// Intake writes on the 15th until Successor begins, which may be years after Intake has retired.
fn handed_over(need: Need, successor_begins: DaysAhead) -> Catalog {
  successor = writing(claims, job_at("Successor", "15th", "20:00"))
  catalog_of([
    writing(claims, job_at("Intake", "15th", "20:00")),
    reading(claims, job_at("Posting", "25th", "22:00"), need: need, max_age: 15),
    Job { ..successor, first_night: ahead(successor_begins) },
  ])
}

test "a retirement is checked as far as any unread delivery's replacement, and no further" (
  need: Need,
  successor_begins: DaysAhead,
  writer_ends: DayOfJune,
  reader_ends: DayOfJune,
  is_reader_first: Bool,
) {
  writer = (intake_id, in_june(writer_ends))
  reader = (posting_id, in_june(reader_ends))
  (earlier, (id, from)) = if is_reader_first { (reader, writer) } else { (writer, reader) }
  var catalog = handed_over(need, successor_begins)
  catalog.apply(:retire_job(earlier.0, earlier.1))
  impact = in_2027(catalog, :retire_job(id, from))

  years = Span { first: on("2027-01-01"), last: on("2033-12-31") }
  losses = Forecast(impact.after, years).warnings.filter(it => it.kind() == :overwritten)
  last = (losses.map(it => it.night) + [night.of(from) + 366]).max()
  expect impact.checked.size == 1 and impact.checked[0].last == last
}

test "a delivery that's replaced years later is previewed, whichever job is retired second" {
  (first, second) = each((intake_id, posting_id), (posting_id, intake_id))
  var catalog = handed_over(:each_delivery, on("2030-01-01") - on("2027-01-01"))
  catalog.apply(:retire_job(first, in_june(20)))
  expect nights(in_2027(catalog, :retire_job(second, in_june(20))).introduced) == ["2030-01-15"]
}

test "a write that ends before the unread delivery does isn't taken for its replacement" {
  slow = job_at("Intake", "third Tuesday of June", "11:00")
  catalog = catalog_of([
    writing(claims, Job { ..slow, minutes: 120 }),
    reading(claims, job_at("Posting", "25th of June", "22:00"), need: :each_delivery),
    writing(claims, job_at("Top-up", "third Wednesday of June", "12:00")),
  ])

  expect nights(in_2027(catalog, :retire_job(posting_id, in_june(16))).introduced) == ["2028-06-21"]
}

type Service { begins: DaysAhead?, ends: DaysAhead? }

test "a preview checks the first night on which a job is put into service, or out of it" (
  was: Service,
  next: DaysAhead?,
  way: u8,
) {
  var catalog = two_regions()
  catalog.apply(:save_job(posting_id, Job {
    ..catalog.job(posting_id),
    first_night: was.begins.map(ahead),
  }))

  if was.ends is some(days) { catalog.apply(:retire_job(posting_id, ahead(days))) }

  entry = catalog.job(posting_id)
  impact = in_2027(catalog, match (way % 3, next) {
    (0, _) => :save_job(posting_id, Job { ..entry, first_night: next.map(ahead) })
    (1, some(days)) => :retire_job(posting_id, ahead(days))
    (1, none) => :reinstate_job(posting_id)
    else => :delete_job(posting_id)
  })

  nights_ahead = Span { first: night.of(ahead(0)), last: night.of(ahead(2200)) }.nights()
  altered = nights_ahead.first_where(
    date => entry.is_in_service(date)
      != (impact.after.jobs.get(posting_id) is some(it) and it.is_in_service(date))
  )
  if altered is some(date) { expect impact.checked.any(span => span.has(date)) }
}

test "an exception is previewed around all of its dates, and those of the one that it replaces" {
  var catalog = two_regions()
  late = move("2031-06-09", "2031-07-10")
  added = in_2027(catalog, :save_exception(intake_id, late))
  expect words.span(added.checked[1]) == "1 May 2031 to 10 Jul 2032"
  expect nights(added.introduced) == ["2031-06-09", "2031-07-10"]

  catalog.apply(:save_exception(intake_id, late))
  removed = in_2027(catalog, :remove_exception(intake_id, late.slot()))
  expect removed.checked == added.checked and removed.resolved == added.introduced

  replaced = in_2027(catalog, :save_exception(intake_id, move("2031-06-09", "2031-05-09")))
  expect words.span(replaced.checked[1]) == "1 Apr 2031 to 10 Jul 2032"
}

test "an extra run's problem is new, though the night's own run has the same one" {
  var catalog = two_regions()
  catalog.apply(:add_holiday(london, day_off("2027-06-08")))
  impact = in_2027(catalog, :save_exception(posting_id, extra("2027-06-08")))
  expect nights(impact.introduced) == ["2027-06-08", "2027-06-08"]
  expect impact.introduced.map(it => it.kind()) == [:stale, :collision]
}

test "a preview names the exceptions that lapse or are revived, beyond the nights that it checks" {
  (skipped, moved, added) =
    (skip("2041-06-03"), move("2041-06-04", "2041-06-08"), extra("2041-06-09"))
  var catalog = two_regions()
  for it in [skipped, moved, added] { catalog.apply(:save_exception(intake_id, it)) }

  intake = catalog.job(intake_id)
  cases: List<(Change, List<Exception>)> = [
    (Change.edit_calendar(london, "London", [:tuesday]), [skipped]),
    (Change.add_holiday(london, day_off("2041-06-04")), [moved]),
    (Change.add_holiday(munich, day_off("2041-06-04")), []),
    (
      Change.save_job(intake_id, writing(claims, job_at("Intake", "15th", "22:00"))),
      [skipped, moved],
    ),
    (Change.save_job(intake_id, Job { ..intake, first_night: day("2041-06-08") }), [skipped]),
    (Change.retire_job(intake_id, day("2041-06-08")), [moved, added]),
    (Change.retire_job(intake_id, day("2027-06-01")), [skipped, moved, added]),
    (Change.delete_job(intake_id), []),
  ]

  for (change, lapsing) in cases {
    impact = in_2027(catalog, change)
    expect impact.lapsed.map(it => it.exception) == lapsing and impact.revived == []
  }

  // The skip has two causes to lapse, and only one of them goes.
  catalog.apply(:retire_job(intake_id, day("2027-06-01")))
  catalog.apply(:add_holiday(london, day_off("2041-06-03")))
  back = in_2027(catalog, :reinstate_job(intake_id))
  expect back.revived.map(it => it.exception) == [moved, added] and back.lapsed == []
}
