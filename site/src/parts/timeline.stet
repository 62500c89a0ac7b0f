// One night's runs, as bars on a clock that goes through midnight.
import ../dialogs/exception_editor { ExceptionTask }
import ../rules/axis { Axis }
import ../rules/diversion { Diversion }
import ../rules/exception_form { ExceptionForm, ExceptionKind }
import ../rules/explain
import ../rules/night { Night }
import ../rules/runs { Run }
import ../rules/warning { Kind, Warning }
import ../rules/words
import ../store
import ./kinds { KindIcon }

// `taken` are the runs that exceptions have taken from the night.
pub view Timeline(
  date: Night,
  runs: List<Run>,
  taken: List<(Run, Diversion)>,
  warnings: List<Warning>,
  on.open: ExceptionTask,
) {
  live axis = Axis(date, runs + taken.map(it => it.0))

  <div class="timeline dark" style.--midnight="{@axis.percent(night.midnight(date))}%">
    <div class="lane scale">
      <span></span>
      <div class="track">
        <b>{words.day(date)}</b>
        <b class="morning">
          "{words.day(date + 1)}"
          <span class="wide-only">", still {night.weekday(date).label}'s night"</span>
        </b>
        for tick in @axis.ticks() {
          <small style.left="{@axis.percent(tick)}%">{words.clock(tick)}</small>
        }
      </div>
    </div>
    for run in runs key (run.job, run.slot()) {
      <Lane
        run={run}
        axis={@axis}
        kind={warnings.first_where(it => it.runs().has(run))?.kind()}
        on.open={on.open(value)}
      />
    }
    for (run, way) in taken key (run.job, run.due) { <EmptyLane run={run} way={way} axis={@axis}/> }
  </div>
}

view Lane(run: Run, axis: Axis, kind: Kind?, on.open: ExceptionTask) {
  entry = store.catalog.jobs.get(run.job) else return
  (left, right) = (axis.percent(run.start), axis.percent(run.end))
  written = entry.writes.keys().map(file => store.catalog.file(file).name)

  <div class="lane run" data-kind={kind?.name}>
    <span class="job">
      <b>
        {entry.name} if kind is some(it) { <KindIcon kind={it}/> }
      </b>
      <small>
        "{words.clock(run.start)}–{words.clock(run.end)}"
        if run.is_shifted() or run.origin == :moved { <em>" · {explain.origin(run)}"</em> }
      </small>
    </span>
    <RunButtons run={run} name={entry.name} on.open={on.open(value)}/>
    <div class="track">
      <i
        class="bar"
        class.excepted={run.origin != :scheduled}
        style.left="{left}%"
        style.width="{right - left}%"
      ></i>
      if not written.is_empty() {
        <span
          class="output file-name wide-only"
          class.before={right > 75.0}
          style.--start="{left}%"
          style.--end="{right}%"
        >
          "writes {written.join(", ")}"
        </span>
      }
    </div>
  </div>
}

view RunButtons(run: Run, name: Str, on.open: ExceptionTask) {
  subject = "{name} ({explain.origin(run)})"
  existing = store.catalog.exception(run.job, run.slot())

  <span class="buttons">
    if run.origin == :extra and existing is some(it) {
      <button
        class="ghost small"
        aria-label="Remove {subject}"
        on.click={on.open(:remove(run.job, it))}
      >
        "Remove…"
      </button>
    } else {
      for kind in [ExceptionKind.skip, ExceptionKind.move] {
        <button
          class="ghost small"
          aria-label="{kind.label} {subject}"
          on.click={on.open(:add(form_for(kind, run)))}
        >
          "{kind.label}…"
        </button>
      }
    }
  </span>
}

// A run that's moved again keeps any time that it was given.
fn form_for(kind: ExceptionKind, run: Run) -> ExceptionForm {
  starts = store.catalog.exception(run.job, run.slot())?.own_start()
  ExceptionForm { ..ExceptionForm.for_run(kind, run), starts }
}

view EmptyLane(run: Run, way: Diversion, axis: Axis) {
  entry = store.catalog.jobs.get(run.job) else return
  (left, right) = (axis.percent(run.start), axis.percent(run.end))

  <div class="lane taken">
    <span class="job">
      <s>{entry.name}</s> <small><em>{words.capitalized(way.describe())}</em></small>
    </span>
    <div class="track"><i class="bar" style.left="{left}%" style.width="{right - left}%"></i></div>
  </div>
}
