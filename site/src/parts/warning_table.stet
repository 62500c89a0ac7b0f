import browser
import icons { Icon }
import extra/data_table { DataTable, Query }
import ../rules/tables/warning_lines
import ../rules/warning { Warning }
import ../store
import ./kinds { KindBadge }

pub view WarningTable(warnings: List<Warning>, query: Query, on.query: Query) {
  live columns = [
    data_table.column("date", "Night", cell_class: "card-top", also_shows: ["date_text"]),
    data_table.column("kind", "Warning", cell_class: "card-top"),
    data_table.column("file", "File", filter: true),
    data_table.column("job", "Job", filter: true, hidden: true),
    data_table.column("detail", "What happens", sortable: false, cell_class: "wrap whole-row"),
    data_table.column("last_write", "Last written by", sortable: false, cell_class: "wrap"),
  ]
  live lines = warning_lines.of(store.catalog, warnings)
  live table = data_table.table(
    @lines,
    line => "{line.id}",
    @columns,
    query,
    default_sort: "date",
    on.query: on.query(value),
  )

  fn download() {
    Files.download(File([warning_lines.as_csv(@table.matching_rows())], "nightwatch-warnings.csv"))
  }

  <DataTable
    table={@table}
    label="Warnings"
    empty="There are no warnings to list for these twelve months."
  >
    view buttons() {
      <button disabled={@table.total == 0} on.click={download()}>
        <Icon name={icons.download}/>"Download CSV"
      </button>
    }
    view cell(line, field) {
      match field {
        "date" => <a class="row-link" href="/nights/{line.date}">{line.date_text}</a>
        "kind" => <KindBadge kind={line.kind}/>
        "file" => <span class="file-name">{line.file}</span>
        else => "{@table.cell_text(line, field)}"
      }
    }
  </DataTable>
}

// A count of one job's or file's warnings, which links to the table with that column filtered.
pub view WarningCount(count: Int, column: Str, name: Text) {
  if count == 0 {
    <span class="muted">"0"</span>
  } else {
    filter = Query {}.with_filter(column, name, true).filter
    <a
      class="badge danger"
      href="/?filter={filter}#warnings"
      aria-label="{count.with_noun("warning", "warnings")} for {name}"
    >
      "{count.with_commas()}"
    </a>
  }
}
