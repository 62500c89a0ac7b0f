// One night: its runs, and for each warning, the nights that led up to it.
import icons { Icon }
import ../dialogs/delay_runs { DelayDialog }
import ../dialogs/exception_editor { ExceptionDialog, ExceptionTask }
import ../dialogs/holiday { HolidayDialog }
import ../parts/exception_table { ExceptionTable }
import ../parts/kinds { KindBadge }
import ../parts/layout { Layout }
import ../parts/run_chart { ChartLegend, RunChart }
import ../parts/timeline { Timeline }
import ../rules/chart
import ../rules/diversion
import ../rules/exception_form { ExceptionForm }
import ../rules/explain
import ../rules/forecast { Forecast }
import ../rules/tables/exception_lines
import ../rules/night { Night, PlannedDate, Span }
import ../rules/summary
import ../rules/warning { Warning }
import ../rules/words
import ../store

view NightScreen(date: PlannedDate) at "/nights/{date}" in Layout {
  var open: ExceptionTask? = none
  var delayed: PlannedDate? = none

  live shown = night.of(date)
  live nearby = Forecast(store.catalog, Span { first: @shown - 10, last: @shown + 3 })
  live warnings = @nearby.warnings.filter(it => it.night == @shown)
  live is_crowded = chart.are_too_many(store.catalog, @warnings)
  live runs = @nearby.all_runs().filter(run => run.night == @shown)
  live taken = diversion.taken_from(@shown, store.catalog, @nearby)
  live exceptions = exception_lines.of(store.catalog, @nearby, touching: @shown)
  live totals = [
    "{@runs.size.with_noun("run", "runs")}, {@warnings.size.with_noun("warning", "warnings")}",
  ]

  <title>"{words.day_and_year(@shown)} · Nightwatch"</title>
  <header>
    <hgroup>
      <h1>"The night of {words.long_day(@shown)}"</h1>
      <p>{(@totals + summary.holidays_on(store.catalog, @nearby, @shown)).join(" · ")}</p>
    </hgroup>
    <Buttons
      date={@shown}
      has_runs={not @runs.is_empty()}
      on.add_run={@open = :add(ExceptionForm(:extra, none, @shown))}
      on.delay={@delayed = date}
    />
  </header>
  if @runs.is_empty() { <p class="empty">"Nothing runs on this night."</p> }
  if not @runs.is_empty() or not @taken.is_empty() {
    <Timeline
      date={@shown}
      runs={@runs}
      taken={@taken}
      warnings={@warnings}
      on.open={@open = value}
    />
  }
  for i, it in @warnings key (@shown, i) {
    <WarningCard
      warning={it}
      nearby={@nearby}
      is_crowded={@is_crowded}
      on.make_exception={@open = :for_warning(it)}
    />
  }
  if not @warnings.is_empty() { <ChartLegend shows_ring={true}/> }
  if not @exceptions.is_empty() {
    <section>
      <h2>"Exceptions that touch this night"</h2>
      <ExceptionTable key={@shown} lines={@exceptions} on.open={@open = value}/>
    </section>
  }
  if @open is some(chosen) {
    <ExceptionDialog chosen={chosen} on.close={@open = none}/>
  }
  if @delayed is some(chosen) { <DelayDialog date={chosen} on.close={@delayed = none}/> }
}

view Buttons(date: Night, has_runs: Bool, on.add_run, on.delay) {
  var is_adding_holiday = false

  if @is_adding_holiday {
    <HolidayDialog
      first_calendar={store.catalog.calendars.keys().first()}
      first_date={night.date(date)}
      on.close={@is_adding_holiday = false}
    />
  }
  <div class="row">
    <button on.click={on.add_run()}><Icon name={icons.plus}/>"Add a run…"</button>
    if has_runs {
      <button on.click={on.delay()}><Icon name={icons.clock}/>"Delay runs…"</button>
    }
    <button on.click={@is_adding_holiday = true}>
      <Icon name={icons.calendar_plus}/>"Make it a holiday…"
    </button>
    <div class="row">
      if store.year.has(date)
          and store.forecast.warnings.first_where(it => it.night > date) is some(next) {
        <a class="button" href="/nights/{night.date(next.night)}">"Next warning"</a>
      }
      if PlannedDate.of(night.date(date - 1)) is some(before) {
        <a class="button icon" href="/nights/{before}" aria-label="The night before">
          <Icon name={icons.chevron_left}/>
        </a>
      }
      if PlannedDate.of(night.date(date + 1)) is some(after) {
        <a class="button icon" href="/nights/{after}" aria-label="The night after">
          <Icon name={icons.chevron_right}/>
        </a>
      }
    </div>
  </div>
}

// On a night that `is_crowded`, the chart waits until it's asked for.
view WarningCard(warning: Warning, nearby: Forecast, is_crowded: Bool, on.make_exception) {
  var is_asked_for = false

  <article class="card warning-card" class.crowded={is_crowded} data-kind={warning.kind().name}>
    <div class="stack">
      <h2 class="row">
        <KindBadge kind={warning.kind()}/>
        <span class="file-name">{store.catalog.file(warning.file).name}</span>
      </h2>
      <p>{explain.trouble(store.catalog, warning)}</p>
      <p class="muted">"Last written by: {explain.last_write(store.catalog, warning)}"</p>
      <div class="row">
        <button on.click={on.make_exception()}>"Make an exception…"</button>
        if is_crowded {
          <button class="ghost" on.click={@is_asked_for = not @is_asked_for}>
            if @is_asked_for { "Hide chart" } else { "Show chart" }
          </button>
        }
      </div>
    </div>
    if @is_asked_for or not is_crowded {
      <RunChart
        outlook={nearby}
        jobs={chart.involved(store.catalog, warning.file, warning.job)}
        marked={[warning]}
        focus={warning.night}
        ringed={warning.last_write}
      />
    }
  </article>
}
