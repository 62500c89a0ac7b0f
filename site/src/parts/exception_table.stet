import icons { Icon }
import extra/data_table { DataTable }
import widgets/menus
import ../dialogs/exception_editor { ExceptionTask }
import ../rules/exception { Slot }
import ../rules/explain
import ../rules/job { JobId }
import ../rules/tables/exception_lines { ExceptionLine }
import ../rules/night
import ../store

pub view ExceptionTable(lines: List<ExceptionLine>, on.open: ExceptionTask) {
  live columns = [
    data_table.column("date", "Date", cell_class: "card-top", also_shows: ["date_text"]),
    data_table.column("job", "Job", filter: true, cell_class: "card-top"),
    data_table.column("kind", "Kind"),
    data_table.column("night", "Chosen night", also_shows: ["night_text"]),
    data_table.column("starts", "Starts", sortable: false, also_shows: ["starts_note"]),
    data_table.column("reason", "Reason", sortable: false, cell_class: "wrap whole-row"),
    data_table.column("status", "Status", filter: true, cell_class: "wrap", also_shows: ["lapse"]),
    data_table.actions_column("Actions"),
  ]
  live table = data_table.table(
    lines,
    line => "{line.job_id} {line.date} {line.is_extra}",
    @columns,
    default_sort: "date",
  )

  <DataTable
    table={@table}
    label="Exceptions"
    empty="There are no exceptions, so every job keeps to its schedule."
  >
    view cell(line, field) {
      <ExceptionCell line={line} field={field} on.open={on.open(value)}/>
    }
  </DataTable>
}

view ExceptionCell(line: ExceptionLine, field: Str, on.open: ExceptionTask) {
  match field {
    "date" => <a href="/nights/{line.date}">{line.date_text}</a>
    "job" => "{line.job}"
    "kind" => "{line.kind}"
    "night" => if line.night is some(date) {
      <a href="/nights/{date}">{line.night_text}</a>
    } else {
      {line.night_text}
    }
    "starts" => <span class="two-lines">{line.starts}<small>{line.starts_note}</small></span>
    "reason" => "{line.reason}"
    "status" => <span class="two-lines">
      <span class="badge" class.warning={not line.lapse.is_empty()}>{line.status}</span>
      <small>{line.lapse}</small>
    </span>
    else => <ExceptionMenu line={line} on.open={on.open(value)}/>
  }
}

view ExceptionMenu(line: ExceptionLine, on.open: ExceptionTask) {
  id = JobId(line.job_id)
  slot = Slot { date: night.of(line.date), is_extra: line.is_extra }
  it = store.catalog.exception(id, slot) else return

  <menus.Menu class="ghost icon" aria-label="Actions for {line.job}: {explain.exception(it)}">
    view label() { <Icon name={icons.ellipsis}/> }
    <menus.MenuItem on.click={on.open(:change(id, it))}>"Change…"</menus.MenuItem>
    <menus.MenuItem on.click={on.open(:remove(id, it))}>"Remove…"</menus.MenuItem>
  </menus.Menu>
}
