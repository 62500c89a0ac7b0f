// The first screen: a year of nights, and what goes wrong on them.
import extra/data_table { Query }
import ../parts/kinds { KindIcon }
import ../parts/layout { Layout }
import ../parts/planner { Planner }
import ../parts/warning_table { WarningTable }
import ../parts/year_picker { YearPicker }
import ../rules/night
import ../rules/summary
import ../rules/warning { Kind }
import ../rules/words
import ../store

// The table's state is in the address, so it's still there after a visit to one of its nights.
view YearScreen(
  edit kind: Kind? = none,
  edit search: Text = "",
  edit filter: Text = "",
  edit sort: Text = "",
  edit page: Int = 1,
  edit page_size: Int = 25,
) at "/" in Layout {
  live query = Query {
    search: @search,
    filter: @filter,
    sort: @sort,
    page: @page,
    page_size: @page_size,
  }

  <title>"Nightwatch"</title>
  <header>
    <Headline/>
    <YearPicker/>
  </header>
  if store.catalog.jobs.is_empty() {
    <p class="alert">
      "There's nothing to check yet. "
      <a href="/jobs">"Add your first job"</a>
      ", and its runs will be checked here."
    </p>
  }
  <div class="tiles" role="group" aria-label="Show one kind of warning">
    for it in Kind.all {
      <Tile
        kind={it}
        is_chosen={@kind == it}
        on.choose={@kind = if @kind == it { none } else { it }}
      />
    }
  </div>
  <div><Planner kind={@kind}/></div>
  <section id="warnings">
    <h2>
      if @kind is some(chosen) { "Warnings: {chosen.label}" } else { "Warnings" }
    </h2>
    <WarningTable
      warnings={summary.of_kind(store.forecast.warnings, @kind)}
      query={@query}
      on.query={(@search, @filter, @sort, @page, @page_size) = value.parts()}
    />
  </section>
}

view Headline() {
  live nights = summary.count_nights(store.forecast.warnings)
  live runs = store.forecast.all_runs().size

  <hgroup>
    <h1>
      match @nights {
        0 if store.catalog.jobs.is_empty() => "An empty year"
        0 => "Every run gets its input"
        1 => "1 night needs attention"
        else => "{@nights} nights need attention"
      }
    </h1>
    <p>
      "Checked {@runs.with_noun("run", "runs")} of {store.catalog.jobs.size.with_noun("job", "jobs")}."
      if store.is_this_year and store.next_warning is some(date) {
        " The next warning is for "
        <a href="/nights/{night.date(date)}">{words.long_day(date)}</a> "."
      }
    </p>
    if store.is_sample {
      <p>
        "This is a sample insurer. Try "
        <a href="/calendars">"adding a holiday"</a>
        " or "
        <a href="/jobs">"retiring a job"</a>
        ", or start your own from Catalog."
      </p>
    }
  </hgroup>
}

view Tile(kind: Kind, is_chosen: Bool, on.choose) {
  live count = summary.of_kind(store.forecast.warnings, kind).size

  <button
    class="plain tile"
    class.clear={@count == 0}
    data-kind={kind.name}
    aria-pressed={is_chosen}
    on.click={on.choose()}
  >
    <span class="emblem"><KindIcon kind={kind}/></span>
    <b>"{@count.with_commas()} " <span>{kind.label}</span></b>
    <small>{kind.meaning}</small>
  </button>
}
