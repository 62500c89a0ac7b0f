// Adds a job or edits one.
import widgets/dialog
import ../rules/job { Job, JobId }
import ../rules/job_form { JobForm }
import ../rules/open_form { OpenForm }
import ../store
import ./change { ChangeDialog, Proposal }
import ./job_files { FileFields }
import ./job_timing { TimingFields }

// With no `id`, the job is new.
pub view JobEditor(id: JobId?, initial: JobForm, on.close) {
  var draft = copy initial
  var typed_file = ""
  var is_asking = false
  var opened = OpenForm(id, initial)

  live saved: Job? = if id is some(known) { store.catalog.jobs.get(known) } else { none }

  // Leaving its field would add this file, too late for the preview if that's by a click on Save.
  live proposal = if @typed_file.is_blank() {
    propose(@opened, @draft)
  } else {
    :incomplete("Press Enter to add {@typed_file.trim()}.")
  }

  task remember_files {
    restart on store.catalog.files

    @opened.remember_files(store.catalog)
  }

  // The draft has no trace of a half-typed file or date. The browser marks such a date as invalid.
  fn has_edits() -> Bool {
    @draft != initial
      or not @typed_file.is_empty()
      or not Window.find("dialog input:invalid", "").is_empty()
  }

  // The question has to go first, or the focus can't return to what opened the form.
  action discard() {
    skip if running

    @is_asking = false
    await next_draw()
    await on.close()
  }

  <ChangeDialog
    title={if id is none { "Add a job" } else { "Edit {initial.name}" }}
    proposal={@proposal}
    accept="Save job"
    done="Saved {@draft.name.trim()}."
    is_tall={true}
    closes_on_escape={false}
    on.escape={if has_edits() { @is_asking = true } else { on.close() }}
    on.close={on.close()}
  >
    <label>"Name" <input autofocus autocomplete="off" value={edit @draft.name}/></label>
    <TimingFields draft={edit @draft} saved={@saved}/>
    <FileFields draft={edit @draft} typed={edit @typed_file} keeps_typed={@is_asking}/>
  </ChangeDialog>
  if @is_asking {
    <DiscardQuestion on.keep={@is_asking = false} on.discard={discard()}/>
  }
}

// This takes Escape for itself, which `dialog.confirm` doesn't. When that key is pressed several
// times running, Chromium would send it to the form's dialog too, which would ask again.
view DiscardQuestion(on.keep, on.discard) {
  <dialog.AlertDialog
    class="confirm"
    aria-label="Discard your changes?"
    on.close={on.keep()}
    on.keydown.escape.prevent={on.keep()}
  >
    <h2>"Discard your changes?"</h2>
    // Keeping is a submit, since an `on.click` would clear a number that's mistyped in the job.
    <form on.submit={on.keep()}>
      <div class="confirm-buttons">
        <button autofocus>"Keep editing"</button>
        <button type="button" class="danger" on.click={on.discard()}>"Discard changes"</button>
      </div>
    </form>
  </dialog.AlertDialog>
}

fn propose(opened: OpenForm, draft: JobForm) -> Proposal {
  changes = opened.changes(draft, store.catalog) catch stopped { return :incomplete(stopped.hint) }
  :ready(changes)
}
