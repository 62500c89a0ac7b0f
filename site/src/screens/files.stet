// The catalog's files, with the jobs that write and read each one.
import icons { Icon }
import extra/data_table { DataTable }
import widgets/toasts
import ../dialogs/file_editor { FileEditor }
import ../parts/layout { Layout }
import ../parts/warning_table { WarningCount }
import ../rules/catalog { DataFile }
import ../rules/job { FileId }
import ../rules/tables/file_lines { FileLine }
import ../rules/words
import ../store

view FilesScreen() at "/files" in Layout {
  var is_adding = false
  var edited: (FileId, DataFile)? = none

  live columns = [
    data_table.column("name", "File", cell_class: "card-top", also_shows: ["note"]),
    data_table.column("writers", "Written by", cell_class: "wrap", also_shows: ["writers_note"]),
    data_table.column("readers", "Read by", sortable: false, cell_class: "wrap", also_shows: [
      "readers_note",
    ]),
    data_table.column("warnings", "Warnings", also_shows: ["warnings_text"]),
    data_table.actions_column("Actions"),
  ]
  live lines = file_lines.of(store.catalog, store.forecast.warnings)
  live table = data_table.table(@lines, line => "{line.id}", @columns, default_sort: "name")

  <title>"Files · Nightwatch"</title>
  <header>
    <hgroup>
      <h1>"Files"</h1>
      <p>"Warnings are counted from {words.span(store.year)}."</p>
    </hgroup>
    <button class="primary" on.click={@is_adding = true}>
      <Icon name={icons.plus}/>"Add a file"
    </button>
  </header>
  <DataTable table={@table} label="Files" empty="There are no files yet.">
    view cell(line, field) {
      <FileCell line={line} field={field} on.open={@edited = (value, store.catalog.file(value))}/>
    }
  </DataTable>
  if @is_adding or @edited is not none {
    <FileEditor existing={@edited} on.close={(@is_adding, @edited) = (false, none)}/>
  }
}

view FileCell(line: FileLine, field: Str, on.open: FileId) {
  match field {
    "name" => <span class="two-lines">
      <button class="link file-name" on.click={on.open(FileId(line.id))}>{line.name}</button>
      <small>{line.note}</small>
    </span>
    "writers" => if line.writers.is_empty() {
      <span class="muted">{line.writers_note}</span>
    } else {
      {line.writers}
    }
    "readers" => if line.readers.is_empty() {
      <span class="muted">{line.readers_note}</span>
    } else {
      <span class="readers">{line.readers}</span>
    }
    "warnings" => <WarningCount count={line.warnings} column="file" name={line.name}/>
    else => if line.writers.is_empty() and line.readers.is_empty() {
      <button class="ghost icon" aria-label="Delete {line.name}" on.click={delete(line)}>
        <Icon name={icons.trash_2}/>
      </button>
    }
  }
}

fn delete(line: FileLine) {
  store.commit([:delete_file(FileId(line.id))], store.catalog) catch refusal {
    return toasts.show(refusal.message, kind: :error)
  }

  toasts.show("Deleted {line.name}.", kind: :success)
}
