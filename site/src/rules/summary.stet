// The totals that the page shows about a forecast.
import ./catalog { Catalog }
import ./forecast { Forecast }
import ./job { FileId, JobId }
import ./night { Night }
import ./warning { Kind, Warning }
import ./words

// With no kind, this keeps them all.
pub fn of_kind(warnings: [Warning], kind: Kind?) -> List<Warning> {
  warnings.filter(it => kind is none or it.kind() == kind)
}

pub fn count_nights(warnings: [Warning]) -> Int { Set.of(warnings.map(it => it.night)).size }

// The kinds that occur among the warnings, once each.
pub fn kinds(warnings: [Warning]) -> List<Kind> {
  Kind.all.filter(kind => warnings.any(it => it.kind() == kind))
}

// Warnings of one kind about one job and file. There's at least one.
pub data Group { key subject: (JobId, FileId, Kind), warnings: List<Warning> }

pub fn grouped(warnings: [Warning]) -> List<Group> {
  var groups = Map<(JobId, FileId, Kind), List<Warning>>()
  for it in warnings {
    groups.get_or_insert((it.job, it.file, it.kind()), []).push(it)
  }

  groups.keys().map(subject => Group { subject, warnings: groups[subject] })
}

// Names each calendar's holiday on a date, as in "Good Friday (England and Scotland)".
pub fn holidays_on(catalog: Catalog, outlook: Forecast, date: Night) -> List<Text> {
  var regions = Map<Text, List<Text>>()
  for id, source in catalog.calendars {
    name = outlook.workdays(id).holiday(date) else continue
    regions.get_or_insert(name, []).push(source.name)
  }

  regions.keys().map(name => "{name} ({words.list(regions[name])})")
}
