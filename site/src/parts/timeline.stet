// One night's runs, as bars on a clock that goes through midnight.
import ../rules/axis { Axis }
import ../rules/night { Night }
import ../rules/runs { Run }
import ../rules/warning { Kind, Warning }
import ../rules/words
import ../store
import ./kinds { KindIcon }

pub view Timeline(date: Night, runs: List<Run>, warnings: List<Warning>) {
  live axis = Axis(date, runs)

  <div class="timeline dark" style.--midnight="{@axis.percent(night.midnight(date))}%">
    <div class="lane scale">
      <span></span>
      <div class="track">
        <b>{words.day(date)}</b>
        <b class="morning">
          "{words.day(date + 1)}"
          <span class="wide-only">", still {night.weekday(date).label}'s night"</span>
        </b>
        for tick in @axis.ticks() {
          <small style.left="{@axis.percent(tick)}%">{words.clock(tick)}</small>
        }
      </div>
    </div>
    for run in runs key (run.job, run.slot()) {
      <Lane run={run} axis={@axis} kind={warnings.first_where(it => it.runs().has(run))?.kind()}/>
    }
  </div>
}

view Lane(run: Run, axis: Axis, kind: Kind?) {
  entry = store.catalog.jobs.get(run.job) else return
  (left, right) = (axis.percent(run.start), axis.percent(run.end))
  written = entry.writes.keys().map(file => store.catalog.file(file).name)

  <div class="lane run" data-kind={kind?.name}>
    <span class="job">
      <b>
        {entry.name} if kind is some(it) { <KindIcon kind={it}/> }
      </b>
      <small>
        "{words.clock(run.start)}–{words.clock(run.end)}"
        if run.is_shifted() { <em>" · due {words.day(run.due)}"</em> }
      </small>
    </span>
    <div class="track">
      <i class="bar" style.left="{left}%" style.width="{right - left}%"></i>
      if not written.is_empty() {
        <span
          class="output file-name wide-only"
          class.before={right > 75.0}
          style.--start="{left}%"
          style.--end="{right}%"
        >
          "writes {written.join(", ")}"
        </span>
      }
    </div>
  </div>
}
