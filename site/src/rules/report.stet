// The list of warnings as people read it, on the page or in a spreadsheet.
import csv
import fields
import time
import ./catalog { Catalog }
import ./explain
import ./night
import ./warning { Kind, Warning }
import ./words

// The list is sorted by `date`, and shows `date_text`.
pub data Line {
  key id: Int,
  date: time.Date,
  date_text: Text,
  kind: Kind,
  file: Text,
  job: Text,
  detail: Text,
  last_write: Text,
}

pub Line is fields.Fields

pub fn lines(catalog: Catalog, warnings: [Warning]) -> List<Line> {
  List.filled_by(warnings.size, id => line(catalog, id, warnings[id]))
}

fn line(catalog: Catalog, id: Int, it: Warning) -> Line {
  Line {
    id,
    date: night.date(it.night),
    date_text: words.day_and_year(it.night),
    kind: it.kind(),
    file: catalog.file(it.file).name,
    job: catalog.job(it.job).name,
    detail: explain.trouble(catalog, it),
    last_write: explain.last_write(catalog, it),
  }
}

pub fn as_csv(listed: [Line]) -> Text {
  var sheet = csv.Writer.for_people(',')
  sheet.write_row(["Night", "Warning", "File", "Job", "What happens", "Last written by"])
  for it in listed {
    sheet.write_row(["{it.date}", it.kind.label, it.file, it.job, it.detail, it.last_write])
  }

  // Without the byte-order mark, Excel garbles accented names.
  "\u{feff}{sheet.take_text()}"
}
