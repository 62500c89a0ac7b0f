// Adds a calendar, or changes one's name and working week.
import unicode
import ../rules/calendar { Calendar, Name, Week }
import ../rules/job { CalendarId }
import ../rules/night { Weekday }
import ../rules/regions
import ./change { ChangeDialog, Proposal }

const templates: List<Calendar> = [regions.england(), regions.scotland(), regions.bavaria()]

// With nothing `existing`, the calendar is new.
pub view CalendarEditor(existing: (CalendarId, Calendar)?, on.close) {
  var name = if existing is some((_, source)) { "{source.name}" } else { "" }
  var week: List<Weekday> = if existing is some((_, source)) {
    source.week
  } else {
    calendar.monday_to_friday
  }

  var template = ""

  fn tick(weekday: Weekday, is_ticked: Bool) {
    @week = Weekday.all.filter(other => if other == weekday { is_ticked } else { @week.has(other) })
  }

  <ChangeDialog
    title={if existing is some((_, source)) { "Edit {source.name}" } else { "Add a calendar" }}
    proposal={propose(existing?.0, @name, @week, @template)}
    accept="Save calendar"
    done="Saved {@name.trim()}."
    on.close={on.close()}
  >
    <label>"Name" <input autofocus autocomplete="off" value={edit @name}/></label>
    <fieldset class="choices">
      <legend>"Working days"</legend>
      for weekday in Weekday.all {
        <label>
          <input type="checkbox" checked={@week.has(weekday)} on.change={tick(weekday, checked)}/>
          {weekday.label[..3]}
        </label>
      }
    </fieldset>
    if existing is none {
      <label>
        "Holidays to start with"
        <select value={edit @template}>
          <option value="">"None"</option>
          for region in templates key region.name {
            <option value={region.name}>{region.name}</option>
          }
        </select>
      </label>
    }
  </ChangeDialog>
}

fn propose(id: CalendarId?, typed: Str, ticked: List<Weekday>, template: Str) -> Proposal {
  name = Name.of(unicode.trim(typed)) else return :incomplete("Give the calendar a name.")
  week = Week.of(ticked) else return :incomplete("Choose at least one working day.")
  if id is some(known) { return :ready([:edit_calendar(known, name, week)]) }

  holidays = templates.filter(region => region.name == template).flat_map(region => region.holidays)
  :ready([:add_calendar(Calendar { name, week, holidays })])
}
