// The frame around every screen.
import icons { Icon }
import router
import widgets/tooltips

pub view Layout(children: view()) {
  <div class="shell">
    <header class="dark">
      <a class="brand" href="/"><Icon name={icons.moon_star}/>"Nightwatch"</a>
      <nav>
        <a href="/" aria-current={current("")}><Icon name={icons.calendar_range}/>"Year"</a>
        <a href="/runs" aria-current={current("runs")}>
          <Icon name={icons.chart_no_axes_gantt}/>"Runs"
        </a>
      </nav>
    </header>
    <main class="flow">children()</main>
    <tooltips.Tooltips/>
  </div>
}

fn current(section: Str) -> Str? {
  if (router.segments().first() else "") == section { "page" } else { none }
}
