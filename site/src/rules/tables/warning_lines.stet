// The rows of the table of warnings, on the page or in a spreadsheet. A search reads only a row's
// fields, so each text that a cell draws has to be in one, which its column names.
import csv
import fields
import time
import ../catalog { Catalog }
import ../explain
import ../night
import ../warning { Kind, Warning }
import ../words

// The list is sorted by `date`, and shows `date_text`.
pub data WarningLine {
  key id: Int,
  date: time.Date,
  date_text: Text,
  kind: Kind,
  file: Text,
  job: Text,
  detail: Text,
  last_write: Text,
}

pub WarningLine is fields.Fields

pub fn of(catalog: Catalog, warnings: [Warning]) -> List<WarningLine> {
  List.filled_by(warnings.size, id => warning_line(catalog, id, warnings[id]))
}

fn warning_line(catalog: Catalog, id: Int, it: Warning) -> WarningLine {
  WarningLine {
    id,
    date: night.date(it.night),
    date_text: words.day_and_year(it.night),
    kind: it.kind(),
    file: catalog.file(it.file).name,
    job: catalog.job(it.job).name,
    detail: explain.trouble(catalog, it),
    last_write: explain.last_write(catalog, it),
  }
}

pub fn as_csv(listed: [WarningLine]) -> Text {
  var sheet = csv.Writer.for_people(',')
  sheet.write_row(["Night", "Warning", "File", "Job", "What happens", "Last written by"])
  for it in listed {
    sheet.write_row(["{it.date}", it.kind.label, it.file, it.job, it.detail, it.last_write])
  }

  // Without the byte-order mark, Excel garbles accented names.
  "\u{feff}{sheet.take_text()}"
}
