// The rows of the table on Files. A search reads only a row's fields, so each text that a cell
// draws has to be in one, which its column names.
import fields
import ../catalog { Catalog }
import ../explain
import ../job { FileId, Job }
import ../warning { Warning }
import ../words

// `readers` has a line for each job that reads the file, with what it expects.
pub data FileLine {
  id: Int,
  name: Text,
  note: Text,
  writers: Text,
  writers_note: Text,
  readers: Text,
  readers_note: Text,
  warnings: Int,
  warnings_text: Text,
}

pub FileLine is fields.Fields

pub fn of(catalog: Catalog, warnings: [Warning]) -> List<FileLine> {
  entries = catalog.jobs.values()
  catalog.files.keys().map(id => {
    writers = entries.filter(entry => entry.writes.has(id)).map(entry => entry.name)
    readers = entries.filter_map(entry => expectation(entry, id))
    count = warnings.count(it => it.file == id)
    FileLine {
      id: Int(id),
      name: catalog.file(id).name,
      note: catalog.file(id).note,
      writers: words.list(writers),
      writers_note: if writers.is_empty() { "No job" } else { "" },
      readers: readers.join("\n"),
      readers_note: if readers.is_empty() { "No job" } else { "" },
      warnings: count,
      warnings_text: count.with_commas(),
    }
  })
}

fn expectation(entry: Job, file: FileId) -> Text? {
  input = try entry.reads.get(file)
  "{entry.name}: {input.need.label}, {explain.freshness(input)}"
}
