// The catalog that a first visit shows: an insurer with offices in London, Glasgow and Munich.
import time
import ./catalog { Catalog, DataFile }
import ./job { AgeLimit, AgeUnit, Input, Job, RunMinutes }
import ./phrase
import ./regions
import ./schedule { Shift }

table SampleFile | file_name: Str           | note: Str {
  rates          | "fx_rates.csv"           | "Closing exchange rates, from group treasury"
  policies       | "policy_master.dat"      | "Every policy that's in force"
  claims         | "claims_daily.dat"       | "The day's new and amended claims"
  valued         | "claims_valued.dat"      | "Open claims, valued in sterling"
  fraud          | "fraud_flags.csv"        | "Claims to hold back for review"
  payments       | "bacs_payments.txt"      | "Claim payments for the bank"
  letters        | "renewal_letters.pdf"    | "Goes to the print house"
  premiums       | "premiums_collected.dat" | "The month's direct debits"
  commission     | "broker_commission.csv"  | "What each broker has earned"
  reserves       | "reserves.dat"           | "Month-end claim reserves"
  ledger         | "general_ledger.dat"     | "The closed month"
  bordereau      | "bordereau.xml"          | "Premiums and claims ceded to the reinsurer"
}

table Office | calendar_name: Str {
  london     | "England"
  glasgow    | "Scotland"
  munich     | "Bavaria"
}

data SampleJob {
  name: Text,
  office: Office,
  due: Text,
  shift: Shift = :next,
  starts: Text,
  minutes: RunMinutes,
  reads: List<(SampleFile, Input)> = [],
  writes: List<SampleFile> = [],
}

fn latest(file: SampleFile, max_age: AgeLimit, unit: AgeUnit) -> (SampleFile, Input) {
  (file, Input { need: :latest, max_age, unit })
}

fn every_delivery(file: SampleFile, max_age: AgeLimit, unit: AgeUnit) -> (SampleFile, Input) {
  (file, Input { need: :each_delivery, max_age, unit })
}

const daily_jobs: List<SampleJob> = [
  SampleJob {
    name: "FX rates load",
    office: :munich,
    due: "every working day",
    starts: "18:00",
    minutes: 20,
    writes: [:rates],
  },
  SampleJob {
    name: "Policy extract",
    office: :london,
    due: "every night",
    shift: :stay,
    starts: "18:30",
    minutes: 70,
    writes: [:policies],
  },
  SampleJob {
    name: "Claims intake",
    office: :london,
    due: "every working day",
    starts: "19:30",
    minutes: 50,
    writes: [:claims],
  },
  SampleJob {
    name: "Claims valuation",
    office: :london,
    due: "every working day",
    starts: "21:00",
    minutes: 110,
    reads: [every_delivery(:claims, 0, :nights), latest(:rates, 0, :nights)],
    writes: [:valued],
  },
  SampleJob {
    name: "Fraud screening",
    office: :glasgow,
    due: "every working day",
    starts: "23:15",
    minutes: 95,
    reads: [every_delivery(:claims, 1, :working_days), latest(:policies, 0, :nights)],
    writes: [:fraud],
  },
  SampleJob {
    name: "Claim payments",
    office: :london,
    due: "every Tuesday and Friday",
    shift: :previous,
    starts: "01:30",
    minutes: 45,
    reads: [latest(:valued, 0, :nights), latest(:fraud, 0, :nights)],
    writes: [:payments],
  },
  SampleJob {
    name: "Renewal letters",
    office: :glasgow,
    due: "every Monday and Tuesday",
    starts: "20:00",
    minutes: 150,
    reads: [latest(:policies, 0, :nights)],
    writes: [:letters],
  },
]

const monthly_jobs: List<SampleJob> = [
  SampleJob {
    name: "Premium collection",
    office: :london,
    due: "15th",
    starts: "22:00",
    minutes: 120,
    reads: [latest(:policies, 0, :nights)],
    writes: [:premiums],
  },
  SampleJob {
    name: "Broker commission",
    office: :glasgow,
    due: "last Friday",
    shift: :previous,
    starts: "00:30",
    minutes: 80,
    reads: [every_delivery(:premiums, 15, :nights)],
    writes: [:commission],
  },
  SampleJob {
    name: "Month-end reserves",
    office: :london,
    due: "last working day",
    starts: "02:00",
    minutes: 210,
    reads: [latest(:valued, 0, :nights), latest(:rates, 1, :working_days)],
    writes: [:reserves],
  },
  SampleJob {
    name: "Ledger close",
    office: :london,
    due: "third working day",
    starts: "23:00",
    minutes: 180,
    reads: [every_delivery(:reserves, 3, :working_days), every_delivery(:commission, 14, :nights)],
    writes: [:ledger],
  },
  SampleJob {
    name: "Reinsurance return",
    office: :munich,
    due: "fourth working day",
    starts: "03:00",
    minutes: 60,
    reads: [latest(:ledger, 5, :working_days)],
    writes: [:bordereau],
  },
  SampleJob {
    name: "Solvency report",
    office: :london,
    due: "tenth working day of Jan, Apr, Jul and Oct",
    starts: "04:00",
    minutes: 150,
    reads: [latest(:ledger, 10, :working_days), latest(:bordereau, 10, :working_days)],
  },
]

pub fn insurer() -> Catalog {
  build() catch _ { panic("the sample breaks a rule of the catalog") }
}

fn build() -> Catalog {
  var made = Catalog()
  for region in [regions.england(), regions.scotland(), regions.bavaria()] {
    made.apply(:add_calendar(region))
  }

  for file in SampleFile.all {
    made.apply(:save_file(none, DataFile { name: file.file_name, note: file.note }))
  }

  for entry in daily_jobs + monthly_jobs { made.apply(:save_job(none, job_for(entry, made))) }
  made
}

fn job_for(entry: SampleJob, made: Catalog) -> Job {
  calendar_ids = Map.of(made.calendars.keys(), id => (made.calendar(id).name, id))
  file_ids = Map.of(made.files.keys(), id => (made.file(id).name, id))
  Job {
    name: entry.name,
    calendar: calendar_ids[entry.office.calendar_name],
    schedule: phrase.read(entry.due) else panic("a sample's schedule isn't understood"),
    shift: entry.shift,
    starts: time.TimeOfDay.parse(entry.starts) else panic("a sample's time isn't understood"),
    minutes: entry.minutes,
    reads: Map.of(entry.reads, ((file, input)) => (file_ids[file.file_name], input)),
    writes: Set.of(entry.writes.map(file => file_ids[file.file_name])),
  }
}
