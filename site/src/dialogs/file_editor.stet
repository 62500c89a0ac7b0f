// Adds a file or renames one. Neither can change the forecast, so there's no preview.
import unicode
import widgets/dialog
import widgets/toasts
import ../rules/calendar { Name }
import ../rules/catalog { DataFile }
import ../rules/job { FileId }
import ../store

// With nothing `existing`, the file is new.
pub view FileEditor(existing: (FileId, DataFile)?, on.close) {
  var name = if existing is some((_, file)) { "{file.name}" } else { "" }
  var note = existing?.1.note else ""
  var problem: Text? = none
  var seen = copy store.catalog

  fn submit() {
    given = Name.of(unicode.trim(@name)) else {
      @problem = "Give the file a name."
      return
    }

    file = DataFile { name: given, note: unicode.trim(@note) }
    store.commit([:save_file(existing?.0, file)], @seen) catch refusal {
      @problem = refusal.message
      return
    }

    toasts.show("Saved {given}.", kind: :success)
    on.close()
  }

  title = if existing is none { "Add a file" } else { "Edit file" }

  <dialog.AlertDialog aria-label={title} on.close={on.close()}>
    <form on.submit={submit()}>
      <h2>{title}</h2>
      <label>
        "Name" <input autofocus autocomplete="off" value={edit @name} on.input={@problem = none}/>
      </label>
      <label>"What it holds" <input autocomplete="off" value={edit @note}/></label>
      if @problem is some(message) { <p class="alert danger" role="alert">{message}</p> }
      <footer>
        <button type="button" on.click={on.close()}>"Cancel"</button>
        <button class="primary">"Save file"</button>
      </footer>
    </form>
  </dialog.AlertDialog>
}
