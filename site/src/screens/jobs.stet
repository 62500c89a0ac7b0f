// The catalog's jobs.
import icons { Icon }
import extra/data_table { DataTable }
import widgets/menus
import ../dialogs/change { ChangeDialog }
import ../dialogs/job_editor { JobEditor }
import ../dialogs/retire { RetireDialog }
import ../parts/layout { Layout }
import ../parts/warning_table { WarningCount }
import ../rules/job { Job, JobId }
import ../rules/job_form { JobForm }
import ../rules/tables/job_lines { JobLine }
import ../rules/words
import ../store

// The dialog that's open. It keeps its own copy of the job, which another tab may delete.
type Task = write(JobId?, JobForm) | retire(JobId, Job) | reinstate(JobId, Job) | delete(JobId, Job)

view JobsScreen() at "/jobs" in Layout {
  var open: Task? = none

  live columns = [
    data_table.column("name", "Job", cell_class: "card-top", also_shows: ["service"]),
    data_table.column("schedule", "Schedule", cell_class: "wrap", also_shows: ["shift"]),
    data_table.column("calendar", "Calendar", filter: true),
    data_table.column("minute", "Hours", searchable: false, also_shows: ["hours"]),
    data_table.column("reads", "Reads", sortable: false, cell_class: "wrap"),
    data_table.column("writes", "Writes", sortable: false, cell_class: "wrap"),
    data_table.column("warnings", "Warnings", also_shows: ["warnings_text"]),
    data_table.actions_column("Actions"),
  ]
  live lines = job_lines.of(store.catalog, store.forecast.warnings)
  live table = data_table.table(@lines, line => "{line.id}", @columns, default_sort: "minute")

  <title>"Jobs · Nightwatch"</title>
  <header>
    <hgroup>
      <h1>"Jobs"</h1>
      <p>"Warnings are counted from {words.span(store.year)}."</p>
    </hgroup>
    <button class="primary" on.click={@open = :write(none, JobForm.blank(store.catalog))}>
      <Icon name={icons.plus}/>"Add a job"
    </button>
  </header>
  <DataTable table={@table} label="Jobs" empty="There are no jobs yet.">
    view cell(line, field) {
      <JobCell line={line} field={field} on.open={@open = value}/>
    }
  </DataTable>
  if @open is some(chosen) { <TaskDialog chosen={chosen} on.close={@open = none}/> }
}

view JobCell(line: JobLine, field: Str, on.open: Task) {
  id = JobId(line.id)
  entry = store.catalog.jobs.get(id) else return

  match field {
    "name" => <span class="two-lines">
      <button class="link" on.click={on.open(:write(id, JobForm.of(entry, store.catalog)))}>
        {line.name}
      </button>
      <small>{line.service}</small>
    </span>
    "schedule" => <span class="two-lines">{line.schedule}<small>{line.shift}</small></span>
    "calendar" => "{line.calendar}"
    "minute" => "{line.hours}"
    "reads" => <span class="file-name">{line.reads}</span>
    "writes" => <span class="file-name">{line.writes}</span>
    "warnings" => <WarningCount count={line.warnings} column="job" name={line.name}/>
    else => <JobMenu id={id} entry={entry} on.open={on.open(value)}/>
  }
}

view JobMenu(id: JobId, entry: Job, on.open: Task) {
  <menus.Menu class="ghost icon" aria-label="Actions for {entry.name}">
    view label() { <Icon name={icons.ellipsis}/> }
    <menus.MenuItem on.click={on.open(:write(id, JobForm.of(entry, store.catalog)))}>
      "Edit…"
    </menus.MenuItem>
    <menus.MenuItem
      on.click={on.open(:write(none, JobForm { ..JobForm.of(entry, store.catalog), name: "" }))}
    >
      "Duplicate…"
    </menus.MenuItem>
    <menus.MenuItem on.click={on.open(:retire(id, entry))}>
      if entry.retired_from is none { "Retire…" } else { "Change retirement…" }
    </menus.MenuItem>
    if entry.retired_from is not none {
      <menus.MenuItem on.click={on.open(:reinstate(id, entry))}>"Reinstate…"</menus.MenuItem>
    }
    <menus.MenuItem on.click={on.open(:delete(id, entry))}>"Delete…"</menus.MenuItem>
  </menus.Menu>
}

view TaskDialog(chosen: Task, on.close) {
  match chosen {
    :write(id, initial) => <JobEditor id={id} initial={initial} on.close={on.close()}/>
    :retire(id, entry) => <RetireDialog id={id} entry={entry} on.close={on.close()}/>
    :reinstate(id, entry) => <ChangeDialog
      title="Reinstate {entry.name}"
      proposal={:ready([:reinstate_job(id)])}
      accept="Reinstate job"
      done="Reinstated {entry.name}."
      on.close={on.close()}
    >
      <p class="muted">"The job will run as if it had never been retired."</p>
    </ChangeDialog>
    :delete(id, entry) => <ChangeDialog
      title="Delete {entry.name}"
      proposal={:ready([:delete_job(id)])}
      accept="Delete job"
      done="Deleted {entry.name}."
      on.close={on.close()}
    >
      <p class="muted">
        "The catalog will forget that this job ever ran. To stop it from a date, retire it instead."
      </p>
      if not entry.exceptions.by_slot.is_empty() {
        <p>
          "That also removes its {entry.exceptions.by_slot.size.with_noun("exception", "exceptions")}."
        </p>
      }
    </ChangeDialog>
  }
}
