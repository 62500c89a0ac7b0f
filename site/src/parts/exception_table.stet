import time
import extra/data_table { DataTable }
import ../rules/listing { ExceptionLine }
import ../rules/night
import ../rules/words

pub view ExceptionTable(lines: List<ExceptionLine>) {
  live columns = [
    data_table.column("date", "Date", cell_class: "card-top"),
    data_table.column("job", "Job", filter: true, cell_class: "card-top"),
    data_table.column("kind", "Kind"),
    data_table.column("night", "Chosen night"),
    data_table.column("starts", "Starts", sortable: false, also_shows: ["starts_note"]),
    data_table.column("reason", "Reason", sortable: false, cell_class: "wrap whole-row"),
    data_table.column("status", "Status", filter: true, cell_class: "wrap", also_shows: ["lapse"]),
  ]
  live table = data_table.table(
    lines,
    line => "{line.job_id} {line.date} {line.is_extra}",
    @columns,
    default_sort: "date",
  )

  <DataTable
    table={@table}
    label="Exceptions"
    empty="There are no exceptions, so every job keeps to its schedule."
  >
    view cell(line, field) { <ExceptionCell line={line} field={field}/> }
  </DataTable>
}

view ExceptionCell(line: ExceptionLine, field: Str) {
  match field {
    "date" => <NightLink date={line.date}/>
    "job" => "{line.job}"
    "kind" => "{line.kind}"
    "night" => if line.night is some(date) { <NightLink date={date}/> } else { "–" }
    "starts" => <span class="two-lines">{line.starts}<small>{line.starts_note}</small></span>
    "reason" => "{line.reason}"
    else => <span class="two-lines">
      <span class="badge" class.warning={not line.lapse.is_empty()}>{line.status}</span>
      <small>{line.lapse}</small>
    </span>
  }
}

view NightLink(date: time.Date) {
  <a href="/nights/{date}">{words.day_and_year(night.of(date))}</a>
}
