// Adds a job or edits one.
import ../rules/job { JobId }
import ../rules/job_form { JobForm }
import ../store
import ./change { ChangeDialog, Proposal }
import ./job_files { FileFields }
import ./job_timing { TimingFields }

// With no `id`, the job is new.
pub view JobEditor(id: JobId?, initial: JobForm, on.close) {
  var draft = copy initial
  var typed_file = ""

  live retired_from = if id is some(known) {
    store.catalog.jobs.get(known)?.retired_from
  } else {
    none
  }

  // Leaving its field would add this file, too late for the preview if that's by a click on Save.
  live proposal = if @typed_file.is_blank() {
    propose(id, initial, @draft)
  } else {
    :incomplete("Press Enter to add {@typed_file.trim()}.")
  }

  <ChangeDialog
    title={if id is none { "Add a job" } else { "Edit {initial.name}" }}
    proposal={@proposal}
    accept="Save job"
    done="Saved {@draft.name.trim()}."
    is_tall={true}
    on.close={on.close()}
  >
    <label>"Name" <input autofocus autocomplete="off" value={edit @draft.name}/></label>
    <TimingFields draft={edit @draft} retired_from={@retired_from}/>
    <FileFields draft={edit @draft} typed={edit @typed_file}/>
  </ChangeDialog>
}

fn propose(id: JobId?, initial: JobForm, draft: JobForm) -> Proposal {
  // Another tab may have changed the job since the form was opened.
  if draft == initial and id is some(known) and store.catalog.jobs.has(known) { return :ready([]) }

  changes = draft.changes(id, store.catalog) catch unfinished {
    return :incomplete(unfinished.hint)
  }

  :ready(changes)
}
