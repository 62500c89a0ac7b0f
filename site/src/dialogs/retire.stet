import ../rules/job { Job, JobId }
import ../rules/night { PlannedDate }
import ../store
import ./change { ChangeDialog, Proposal }

pub view RetireDialog(id: JobId, entry: Job, on.close) {
  var from: PlannedDate? = entry.retired_from else PlannedDate.of(store.today)

  live proposal: Proposal = match @from {
    some(date) => :ready([:retire_job(id, date)])
    none => :incomplete("Choose a date from 2000 to 2099.")
  }

  <ChangeDialog
    title="Retire {entry.name}"
    proposal={@proposal}
    accept="Retire job"
    done="Retired {entry.name}."
    on.close={on.close()}
  >
    <p class="muted">
      "The job stays in the catalog with its earlier runs, and its files keep whatever it last wrote."
    </p>
    <label>
      "First night without it"
      <input type="date" autofocus value={edit @from}/>
    </label>
  </ChangeDialog>
}
