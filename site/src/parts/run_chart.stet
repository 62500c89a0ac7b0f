// A row for each job and a column for each night of a forecast.
import ../rules/chart { Cell }
import ../rules/forecast { Forecast }
import ../rules/job { JobId }
import ../rules/night { Night }
import ../rules/runs { Run }
import ../rules/warning { Kind, Warning }
import ../rules/words
import ../store

// The `focus` is the night to highlight, and `ringed` is a run to draw attention to.
pub view RunChart(
  outlook: Forecast,
  jobs: List<JobId>,
  marked: List<Warning>,
  focus: Night,
  ringed: Run? = none,
) {
  nights = outlook.span.nights()

  <div class="run-chart" style.--nights="{nights.size}">
    <div class="chart-row">
      <span class="job"></span>
      for date in nights {
        <a
          class="heading"
          class.focus={date == focus}
          href="/nights/{night.date(date)}"
          aria-label={words.day_and_year(date)}
        >
          <small>{night.weekday(date).label[..1]}</small>
          "{night.date(date).day}"
        </a>
      }
    </div>
    for id in jobs {
      entry = store.catalog.jobs.get(id) else continue
      <div class="chart-row" role="group" aria-label={entry.name}>
        <span class="job">
          {entry.name} <small>{store.catalog.calendar(entry.calendar).name}</small>
        </span>
        for cell in chart.row(store.catalog, outlook, id, marked) {
          <ChartCell cell={cell} is_focus={cell.night == focus} ringed={ringed}/>
        }
      </div>
    }
  </div>
}

view ChartCell(cell: Cell, is_focus: Bool, ringed: Run?) {
  <span
    class="cell"
    class.off={not cell.is_working}
    class.holiday={cell.holiday is not none}
    class.focus={is_focus}
    data-kind={cell.kinds.first()?.name}
    role="img"
    aria-label={cell.describe()}
    data-tip={cell.describe()}
  >
    for run in cell.runs key run.slot() {
      <i
        class="run"
        class.shifted={run.origin == :scheduled and run.is_shifted()}
        class.moved={run.origin == :moved}
        class.extra={run.origin == :extra}
        class.ringed={run == ringed}
      ></i>
    }
    match cell.diversion {
      some(:shifted(to)) => if to > cell.night { "→" } else { "←" }
      some(:skipped) => "×"
      some(:moved_by_exception(to)) => if to > cell.night { "⇒" } else { "⇐" }
      some(:skipped_by_exception | :move_lapsed) => "⊘"
      none => {}
    }
  </span>
}

pub view ChartLegend(shows_ring: Bool = false) {
  <ul class="legend">
    <li><i class="run"></i>"A run"</li>
    if shows_ring { <li><i class="run ringed"></i>"The last write"</li> }
    <li><i class="run shifted"></i>"A shifted run"</li>
    <li><b>"→"</b>"Due, but moved"</li>
    <li><b>"×"</b>"Skipped"</li>
    <li><i class="run extra"></i>"An extra run"</li>
    <li><i class="run moved"></i>"Moved here by exception"</li>
    <li><b>"⇒"</b>"Moved away by exception"</li>
    <li><b>"⊘"</b>"No run, by exception"</li>
    <li><span class="cell sample off"></span>"A day off"</li>
    <li><span class="cell sample off holiday"></span>"A holiday"</li>
    for kind in Kind.all {
      <li><span class="cell sample" data-kind={kind.name}></span>{kind.label}</li>
    }
  </ul>
}
