import browser
import icons { Icon }
import extra/data_table { DataTable }
import ../rules/night
import ../rules/report
import ../rules/warning { Warning }
import ../rules/words
import ../store
import ./kinds { KindBadge }

pub view WarningTable(warnings: List<Warning>) {
  live columns = [
    data_table.column("date", "Night", cell_class: "card-top"),
    data_table.column("kind", "Warning", cell_class: "card-top"),
    data_table.column("file", "File", filter: true),
    data_table.column("job", "Job", filter: true, hidden: true),
    data_table.column("detail", "What happens", sortable: false, cell_class: "wrap"),
    data_table.column("last_write", "Last written by", sortable: false, cell_class: "wrap"),
  ]
  live lines = report.lines(store.catalog, warnings)
  live table = data_table.table(@lines, line => "{line.id}", @columns, default_sort: "date")

  fn download() {
    Files.download(File([report.as_csv(@table.matching_rows())], "nightwatch-warnings.csv"))
  }

  <DataTable
    table={@table}
    label="Warnings"
    empty="There are no warnings to list for these twelve months."
  >
    view buttons() {
      <button disabled={@table.total == 0} on.click={download()}>
        <Icon name={icons.download}/>"Download CSV"
      </button>
    }
    view cell(line, field) {
      match field {
        "date" => <a class="row-link" href="/nights/{line.date}">
          {words.day_and_year(night.of(line.date))}
        </a>
        "kind" => <KindBadge kind={line.kind}/>
        "file" => <span class="file-name">{line.file}</span>
        else => "{@table.cell_text(line, field)}"
      }
    }
  </DataTable>
}
