// A job's form while it's open, and whether another tab has outdated it. That takes two checks,
// which both notice a renamed file:
// - `lists_changed_file` looks at the names on the form, before they're turned into ids. Only it
//   covers a new job, a duplicate, an untouched form, and a file that the saved job doesn't have.
// - `Catalog.has_form_as_seen` looks at the saved job, as part of the check that every dialog's
//   save meets. Only it covers the job's other fields, a file that has been taken off the form, and
//   a change that this tab hasn't heard of yet.
import ./calendar { Name }
import ./catalog { Catalog, Change, Refusal }
import ./job { FileId, JobId }
import ./job_form { Incomplete, JobForm }
import ./names

// Each file that the catalog has had since a form opened, under each name that it's had.
type KnownFiles = Set<(FileId, Name)>

// With no `id`, the job is new.
pub type OpenForm { id: JobId?, initial: JobForm, known: KnownFiles = Set() }

pub fn OpenForm.new(id: JobId?, initial: JobForm) -> OpenForm { OpenForm { id, initial } }

// Another tab may add a file and then delete it, all while the form is open.
pub fn OpenForm.remember_files(edit self, source: Catalog) {
  for id, file in source.files { @known.add((id, file.name)) }
}

// What saving the draft would change. Fails with Incomplete if it's unfinished or outdated.
pub fn OpenForm.changes(self, draft: JobForm, source: Catalog) -> List<Change> {
  if lists_changed_file(draft, @known, source) {
    fail Incomplete { hint: Refusal.outdated.message }
  }

  // An untouched form saves nothing, so another tab's edit of the job neither stops it nor is lost.
  if draft == @initial and @id is some(id) and source.jobs.has(id) { return [] }
  draft.changes(@id, source)
}

// The form has only names, so it would bring back a file that another tab has deleted or renamed,
// or take another file for it.
fn lists_changed_file(draft: JobForm, known: KnownFiles, source: Catalog) -> Bool {
  // If it passes, each of its names still finds any file that it has found since the form opened.
  claim result or every (id, name) in known {
    (every it in draft.reads {
      not names.is_same(it.file, name) or source.file_named(it.file) == id
    }) and every it in draft.writes { not names.is_same(it, name) or source.file_named(it) == id }
  }

  // A form isn't stopped unless a file has been deleted or renamed.
  claim if result {
    any (id, name) in known { source.files.get(id)?.name != name }
  }

  known.any(
    ((id, name)) => source.files.get(id)?.name != name
      and (draft.reads.any(it => names.is_same(it.file, name))
        or draft.writes.any(it => names.is_same(it, name)))
  )
}
