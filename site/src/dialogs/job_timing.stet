// The fields that say when a job runs.
import text_search
import widgets/combobox
import ../rules/exception { Exceptions }
import ../rules/explain
import ../rules/job { Job, JobId }
import ../rules/job_form { JobForm }
import ../rules/night { Span }
import ../rules/phrase
import ../rules/runs { Run }
import ../rules/schedule { Shift }
import ../rules/words
import ../store

const dates_shown = 4

// How far ahead the form looks for those dates. It has no bearing on the preview.
const nights_ahead = 366

// A job that's `saved` already will keep its retirement and its exceptions.
pub view TimingFields(edit draft: JobForm, saved: Job?) {
  live can_shift = phrase.read(@draft.due)?.pattern.can_fall_on_day_off() else false
  live suggestions = phrase.examples.filter(
    example => example != @draft.due and text_search.contains(example, @draft.due)
  )

  <div class="field">
    <label for="due">"Due"</label>
    <combobox.Combobox
      id="due"
      aria-describedby="upcoming"
      placeholder="Third working day, last Friday, 15th…"
      text={@draft.due}
      options={@suggestions}
      no_options=""
      on.input={@draft.due = value}
      on.pick={@draft.due = value}
    >
      view row(example) { {example} }
    </combobox.Combobox>
    <small id="upcoming">{upcoming(@draft, saved)}</small>
  </div>
  <div class="fields-row">
    <label>
      "Calendar"
      <select value={edit @draft.calendar}>
        for id, source in store.catalog.calendars {
          <option value="{Int(id)}">{source.name}</option>
        }
      </select>
    </label>
    if @can_shift {
      <label>
        "On a day off"
        <select value={edit @draft.shift}>
          for shift in Shift.all { <option value={shift.name}>{shift.label}</option> }
        </select>
      </label>
    }
  </div>
  <div class="field">
    <div class="fields-row">
      <label>"Starts at" <input type="time" value={edit @draft.starts}/></label>
      <label>"Minutes to run" <input inputmode="numeric" value={edit @draft.minutes}/></label>
      <label>"First night, if any" <input type="date" value={edit @draft.first_night}/></label>
    </div>
    if @draft.starts is some(starts) and night.is_after_midnight(starts) {
      <small>
        "That's after midnight, so Monday's run starts at {words.clock_time(starts)} on Tuesday."
      </small>
    }
  </div>
}

// Shows how the schedule was understood, by its next few nights.
fn upcoming(draft: JobForm, saved: Job?) -> Text {
  if phrase.read(draft.due) is none {
    return "Try “every working day”, “every Monday and Thursday” or “last Friday of March and June”."
  }

  timing = draft.timing() catch _ { return "" }
  retired_from = saved?.retired_from
  entry = Job { ..timing, retired_from, exceptions: saved?.exceptions else Exceptions() }
  if not store.catalog.calendars.has(entry.calendar) { return "" }
  first = max(night.of(store.today), entry.first_night.map(night.of) else 0)
  ahead = Span { first, last: first + nights_ahead }
  coming = runs.expand(JobId(0), entry, store.forecast.workdays(entry.calendar), ahead)

  if coming.is_empty() and retired_from is some(end) and night.of(end) <= ahead.last {
    return "It has no more runs before it's retired, from {words.day_and_year(night.of(end))}."
  }

  if coming.is_empty() { return "On this calendar, it wouldn't run in the next year." }
  "Next: {coming[..min(dates_shown, coming.size)].map(night_of).join(" · ")}"
}

fn night_of(run: Run) -> Text {
  date = words.day_and_year(run.night)
  if run.origin == :scheduled { date } else { "{date} ({explain.origin(run)})" }
}
