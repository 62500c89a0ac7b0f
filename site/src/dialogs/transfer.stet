// Exports the whole catalog, or replaces it.
import browser
import icons { Icon }
import json
import uploads
import widgets/dialog
import widgets/toasts
import ../rules/calendar { Calendar }
import ../rules/catalog { Catalog }
import ../rules/sample
import ../rules/stored { Stored }
import ../rules/words
import ../store

// A higher one can only have been written by hand, and may leave no ids for what's added later.
const highest_next_id = 1 << 53

pub view TransferDialog(on.close) {
  var problem: Text? = none

  fn replace_with(other: Catalog, question: Str) {
    @problem = none
    detail = "That replaces the {contents(store.catalog)} that you have now."
    if not await dialog.confirm(question, detail: detail, accept: "Replace", is_destructive: true) {
      return
    }

    store.replace_catalog(other)
    toasts.show("The catalog now has {contents(other)}.", kind: :success)
    await on.close()
  }

  fn refuse(reason: Str) {
    @problem = "That isn't a Nightwatch catalog, so nothing has changed. ({reason})"
  }

  action import_file(file: File) {
    skip if running

    text = await Files.read_text(file) else ""
    found = json.decode_strict<Stored>(text) catch error { return refuse("{error}") }
    if found.flaw() is some(flaw) { return refuse(flaw) }
    if found.next_id > highest_next_id { return refuse("next_id is too high") }
    if found.repeated_name() is some(repeat) {
      @problem = "That catalog has {repeat}, so nothing has changed."
      return
    }

    imported = Catalog.of(found) else panic("it has just been checked")
    await replace_with(imported, "Import {contents(imported)}?")
  }

  <dialog.Dialog aria-label="Your catalog" on.close={on.close()}>
    <div class="stack">
      <h2>"Your catalog"</h2>
      <p class="muted">
        "Its {contents(store.catalog)} are kept in this browser, and nowhere else. Export them for a backup, or to share them."
      </p>
      <div class="row">
        <button class="primary" on.click={export_file()}>
          <Icon name={icons.download}/>"Export"
        </button>
        <uploads.FileButton
          accept=".json,application/json"
          multiple={false}
          on.files={for file in value { import_file(file) }}
        >
          <Icon name={icons.upload}/>"Import…"
        </uploads.FileButton>
      </div>
      if @problem is some(message) { <p class="alert danger" role="alert">{message}</p> }
      <hr/>
      <div class="row">
        <button on.click={await replace_with(fresh_start(), "Start a new catalog?")}>
          "Start afresh…"
        </button>
        <button on.click={await replace_with(sample.insurer(), "Load the sample insurer?")}>
          "Load the sample…"
        </button>
        <button class="ghost end" on.click={on.close()}>"Close"</button>
      </div>
    </div>
  </dialog.Dialog>
}

fn export_file() {
  Files.download(File([json.pretty(json.encode(store.catalog))], "nightwatch-{store.today}.json"))
}

// It has one calendar, so that a job can be added straight away.
fn fresh_start() -> Catalog {
  var fresh = Catalog()
  fresh.apply(:add_calendar(Calendar {
    name: "Weekdays",
    week: calendar.monday_to_friday,
  })) catch _ {
    panic("no name is taken yet")
  }

  fresh
}

fn contents(source: Catalog) -> Text {
  var counts: List<Text> = [
    source.jobs.size.with_noun("job", "jobs"),
    source.files.size.with_noun("file", "files"),
    source.calendars.size.with_noun("calendar", "calendars"),
  ]

  exceptions = source.jobs.values().sum(entry => entry.exceptions.by_slot.size)
  if exceptions > 0 { counts.push(exceptions.with_noun("exception", "exceptions")) }
  words.list(counts)
}
