// The frame around every screen.
import icons { Icon }
import router
import widgets/dialog
import widgets/shortcuts { Command }
import widgets/toasts
import widgets/tooltips
import ../dialogs/transfer { TransferDialog }
import ../store

type Step = undo | redo

const commands = [
  Command { id: Step.undo, label: "Undo", keys: "mod+z" },
  Command { id: Step.redo, label: "Redo", keys: "mod+shift+z" },
]

pub view Layout(children: view()) {
  var listener = shortcuts.Listener()
  var is_transferring = false

  <div
    class="shell"
    on.keydown={match @listener.press(event, commands) {
      some(:undo) => store.undo_change()
      some(:redo) => store.redo_change()
      none => {}
    }}
  >
    <header class="dark">
      <a class="brand" href="/"><Icon name={icons.moon_star}/>"Nightwatch"</a>
      <Navigation/>
      <div class="row">
        <UndoButtons/>
        <button class="ghost" aria-label="Catalog" on.click={@is_transferring = true}>
          <Icon name={icons.database}/><span class="wide-only">"Catalog"</span>
        </button>
      </div>
    </header>
    <main class="flow">
      if store.is_unreadable {
        <p class="alert danger" role="alert">
          "The catalog that's saved in this browser can't be read, so this is the sample. If you change it, the old text is kept under “catalog.unread” in the browser's storage."
        </p>
      }
      children()
    </main>
    if @is_transferring { <TransferDialog on.close={@is_transferring = false}/> }
    <dialog.ConfirmDialog/>
    <toasts.ToastList/>
    <tooltips.Tooltips/>
  </div>
}

view UndoButtons() {
  <button
    class="ghost icon"
    aria-label="Undo"
    data-tip="Undo"
    disabled={not store.can_undo}
    on.click={store.undo_change()}
  >
    <Icon name={icons.undo_2}/>
  </button>
  <button
    class="ghost icon"
    aria-label="Redo"
    data-tip="Redo"
    disabled={not store.can_redo}
    on.click={store.redo_change()}
  >
    <Icon name={icons.redo_2}/>
  </button>
}

view Navigation() {
  <nav>
    <a href="/" aria-current={current("")}><Icon name={icons.calendar_range}/>"Year"</a>
    <a href="/runs" aria-current={current("runs")}>
      <Icon name={icons.chart_no_axes_gantt}/>"Runs"
    </a>
    <a href="/jobs" aria-current={current("jobs")}><Icon name={icons.cog}/>"Jobs"</a>
    <a href="/files" aria-current={current("files")}><Icon name={icons.file_text}/>"Files"</a>
    <a href="/calendars" aria-current={current("calendars")}>
      <Icon name={icons.globe}/>"Calendars"
    </a>
    <a href="/exceptions" aria-current={current("exceptions")}>
      <Icon name={icons.calendar_cog}/>"Exceptions"
    </a>
  </nav>
}

fn current(section: Str) -> Str? {
  if (router.segments().first() else "") == section { "page" } else { none }
}
