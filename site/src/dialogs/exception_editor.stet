// Adds an exception, changes one or removes one.
import ../rules/catalog { Change }
import ../rules/exception { Exception, Reason, Slot }
import ../rules/exception_form { ExceptionForm, ExceptionKind }
import ../rules/explain
import ../rules/job { JobId }
import ../rules/night { PlannedDate }
import ../rules/runs { Run }
import ../rules/warning { Warning }
import ../rules/words
import ../store
import ./change { ChangeDialog, Proposal, with_reason }

// The dialog that's open. It keeps its own copy of the exception, which another tab may remove.
pub type ExceptionTask =
  | add(ExceptionForm)
  | for_warning(Warning)
  | change(JobId, Exception)
  | remove(JobId, Exception)

pub view ExceptionDialog(chosen: ExceptionTask, on.close) {
  match chosen {
    :add(initial) => <ExceptionEditor initial={initial} changed={none} on.close={on.close()}/>
    :for_warning(warning) => {
      (initial, removable) = exception_form.first_choice(warning)
      <ExceptionEditor
        initial={initial}
        changed={none}
        removable={removable}
        on.close={on.close()}
      />
    }
    :change(id, it) => <ExceptionEditor
      initial={ExceptionForm.of(id, it)}
      changed={(id, it.slot())}
      on.close={on.close()}
    />
    :remove(id, it) => <ChangeDialog
      title="Remove an exception"
      proposal={:ready([:remove_exception(id, it.slot())])}
      accept="Remove exception"
      done="Removed the exception."
      on.close={on.close()}
    >
      <Notice verb="removes" id={id} slot={it.slot()}/>
    </ChangeDialog>
  }
}

// With nothing `changed`, the exception is new. If an extra run is `removable`, that's one more
// choice, and the first.
view ExceptionEditor(
  initial: ExceptionForm,
  changed: (JobId, Slot)?,
  removable: Run? = none,
  on.close,
) {
  var draft = copy initial
  var removed = removable

  live proposal: Proposal = match @removed {
    some(run) => :ready([:remove_exception(run.job, run.slot())])
    none => with_reason(@draft.reason, reason => propose(@draft, changed, reason))
  }

  <ChangeDialog
    title={if changed is none { "Make an exception" } else { "Change an exception" }}
    proposal={@proposal}
    accept={if @removed is none { "Save exception" } else { "Remove exception" }}
    done={if @removed is none { "Saved the exception." } else { "Removed the exception." }}
    on.close={on.close()}
  >
    <fieldset class="choices">
      <legend>"Kind"</legend>
      if removable is not none {
        <Choice
          label="Remove the extra run"
          is_chosen={@removed is not none}
          on.choose={@removed = removable}
        />
      }
      for kind in ExceptionKind.all {
        <Choice
          label={kind.label}
          is_chosen={@removed is none and @draft.kind == kind}
          on.choose={(@removed, @draft.kind) = (none, kind)}
        />
      }
    </fieldset>
    if @removed is some(run) {
      <Notice verb="removes" id={run.job} slot={run.slot()}/>
    } else {
      <ExceptionFields draft={edit @draft}/>
      if @draft.subject() is some((id, slot)) and changed != (id, slot) {
        <Notice verb="replaces" id={id} slot={slot}/>
      }
      <label>
        "Reason"
        <input
          autofocus={initial.job is not none}
          autocomplete="off"
          aria-required="true"
          value={edit @draft.reason}
        />
      </label>
    }
  </ChangeDialog>
}

view Choice(label: Str, is_chosen: Bool, on.choose) {
  <label>
    <input type="radio" name="kind" checked={is_chosen} on.change={on.choose()}/>{label}
  </label>
}

view ExceptionFields(edit draft: ExceptionForm) {
  <label>
    "Job"
    <select value={edit @draft.job}>
      <option value="">"Choose a job"</option>
      for id in store.catalog.jobs.keys()
          .sorted_by(it => store.catalog.job(it).name.lower_ascii()) {
        <option value="{Int(id)}">{store.catalog.jobs.get(id)?.name else ""}</option>
      }
    </select>
  </label>
  <div class="field">
    <div class="fields-row">
      if @draft.kind != :extra {
        <label>"Due date" <input type="date" value={edit @draft.due}/></label>
      }
      if @draft.kind != :skip {
        <label>"Night to run" <input type="date" value={edit @draft.night}/></label>
        <label>"Start time, if any" <input type="time" value={edit @draft.starts}/></label>
      }
    </div>
    if start_note(@draft) is some(note) { <small class="start-note">{note}</small> }
  </div>
}

// Says what becomes of the exception that's in the slot, if there is one.
view Notice(verb: Str, id: JobId, slot: Slot) {
  entry = store.catalog.jobs.get(id) else return
  it = entry.exceptions.get(slot) else return

  <p class="alert warning notice" role="status">
    "For {entry.name}, this {verb} {explain.exception(it)} (“{it.reason()}”)."
  </p>
}

fn start_note(draft: ExceptionForm) -> Text? {
  if draft.kind == :skip { return none }
  date = night.of(try PlannedDate.of(try draft.night))
  starts = draft.starts else (try store.catalog.jobs.get(JobId(try draft.job))).starts
  at = "{if draft.starts is none { "the job's usual " } else { "" }}{words.clock_time(starts)}"
  if night.is_after_midnight(starts) {
    "It starts at {at} the next morning, on {words.long_day(date + 1)}."
  } else {
    "It starts at {at} on {words.long_day(date)}."
  }
}

fn propose(draft: ExceptionForm, changed: (JobId, Slot)?, reason: Reason) -> Proposal {
  id = draft.job else return :incomplete("Choose a job.")
  it = draft.exception(reason) catch unfinished { return :incomplete(unfinished.hint) }

  var changes = List<Change>()
  if changed is some((old_id, slot)) { changes.push(:remove_exception(old_id, slot)) }
  changes.push(:save_exception(JobId(id), it))
  :ready(changes)
}
