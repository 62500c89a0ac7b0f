// A month of every job's runs.
import icons { Icon }
import time
import ../parts/layout { Layout }
import ../parts/run_chart { ChartLegend, RunChart }
import ../rules/chart
import ../rules/forecast { Forecast }
import ../rules/night { Span }
import ../rules/words
import ../store

type PlannedMonth = time.YearMonth where night.first_year <= it.year <= night.last_year

view RunsScreen(edit month: PlannedMonth? = none) at "/runs" in Layout {
  live shown = @month else store.today.year_month()
  live outlook = Forecast(store.catalog, Span.of_month(@shown))

  fn move(months: Int) {
    if @shown.plus_months(months) is some(moved) and PlannedMonth.of(moved) is some(planned) {
      @month = planned
    }
  }

  <title>"Runs · Nightwatch"</title>
  <header>
    <hgroup>
      <h1>"Runs in {words.month_and_year(@shown)}"</h1>
      <p>
        "{@outlook.all_runs().size.with_noun("run", "runs")}, with {@outlook.warnings.size.with_noun("warning", "warnings")}. Choose a date to see its night."
      </p>
    </hgroup>
    <div class="row">
      if @shown != store.today.year_month() {
        <button class="ghost" on.click={@month = none}>"Back to now"</button>
      }
      <button class="icon" aria-label="A month earlier" on.click={move(-1)}>
        <Icon name={icons.chevron_left}/>
      </button>
      <button class="icon" aria-label="A month later" on.click={move(1)}>
        <Icon name={icons.chevron_right}/>
      </button>
    </div>
  </header>
  if store.catalog.jobs.is_empty() {
    <p class="empty">"There are no jobs yet."</p>
  } else {
    <RunChart
      outlook={@outlook}
      jobs={chart.by_start(store.catalog)}
      marked={@outlook.warnings}
      focus={night.of(store.today)}
    />
    <ChartLegend/>
  }
}
