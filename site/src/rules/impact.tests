import ./helpers {
  catalog_of, claims, clock_time, day, day_off, job_at, london, munich, on, reading, writing,
}
import ./job { Job }

const intake_id = JobId(5)
const posting_id = JobId(6)

fn two_regions() -> Catalog {
  catalog_of([
    writing(claims, job_at("Intake", "every working day", "22:00")),
    reading(claims, Job { ..job_at("Posting", "every working day", "01:00"), calendar: munich }),
  ])
}

fn in_2027(catalog: Catalog, change: Change, date: Str) -> Impact {
  preview(catalog, [change], catalog, Span.year_from(day("2027-01-01").year_month()), on(date))
}

fn nights(warnings: [Warning]) -> List<Text> { warnings.map(it => "{night.date(it.night)}") }

test "a holiday shows the problems that it adds, and not those that were there" {
  var catalog = two_regions()
  catalog.apply(:add_holiday(london, day_off("2027-06-08")))
  impact = in_2027(catalog, :add_holiday(london, day_off("2027-06-09")), "2027-06-09")
  expect nights(impact.introduced) == ["2027-06-09"] and impact.resolved == []

  mended = in_2027(catalog, :add_holiday(munich, day_off("2027-06-08")), "2027-06-08")
  expect mended.introduced == [] and nights(mended.resolved) == ["2027-06-08"]
}

test "a holiday outside the year that's shown is still checked" {
  impact = in_2027(two_regions(), :add_holiday(london, day_off("2031-06-09")), "2031-06-09")
  expect nights(impact.introduced) == ["2031-06-09"]
  expect impact.checked.map(span => "{night.date(span.first)} {night.date(span.last)}")
    == ["2027-01-01 2027-12-31", "2031-05-01 2032-06-09"]
}

test "retiring a job on the year's last night shows the problems in the next year" {
  impact = in_2027(two_regions(), :retire_job(intake_id, day("2027-12-31")), "2027-12-31")
  expect nights(impact.introduced[..2]) == ["2027-12-31", "2028-01-03"]
  expect impact.introduced.size == 1 + 260
}

test "a problem whose details change isn't new" {
  var catalog = two_regions()
  catalog.apply(:add_holiday(london, day_off("2027-06-08")))
  later = Job { ..catalog.job(posting_id), starts: clock_time("02:00") }
  impact = in_2027(catalog, :save_job(posting_id, later), "2027-06-08")
  expect impact.introduced == [] and impact.resolved == []
}

test "the first and last dates that can be entered are previewed" {
  for date in ["2000-01-03", "2099-12-31"] {
    expect nights(in_2027(two_regions(), :add_holiday(london, day_off(date)), date).introduced)
      == [date]
  }
}

test "a collision that gains a run is a new problem" {
  catalog =
    catalog_of([writing(claims, job_at("Intake", "every Saturday, Monday and Tuesday", "22:00"))])
  impact = in_2027(catalog, :add_holiday(london, day_off("2027-06-07")), "2027-06-07")
  expect nights(impact.introduced) == ["2027-06-08"] and nights(impact.resolved) == ["2027-06-07"]

  shifting_back = catalog_of([
    writing(
      claims,
      job_at("Intake", "every Friday, Saturday and Monday", "22:00", shift: :previous),
    ),
  ])
  worse = in_2027(shifting_back, :add_holiday(london, day_off("2027-06-07")), "2027-06-07")
  expect worse.introduced.map(it => (it.night, it.runs().size)) == [(on("2027-06-04"), 3)]
}

test "a collision isn't new if its runs only end in another order" {
  catalog = catalog_of([
    writing(claims, job_at("Intake", "5th of June", "20:00")),
    writing(claims, job_at("Posting", "6th of June", "21:00")),
  ])

  later = Job { ..catalog.job(intake_id), starts: clock_time("22:00") }
  impact = in_2027(catalog, :save_job(intake_id, later), "2027-06-07")
  expect nights(Forecast(catalog, impact.checked[0]).warnings) == ["2027-06-07"]
  expect impact.introduced == [] and impact.resolved == []
}
