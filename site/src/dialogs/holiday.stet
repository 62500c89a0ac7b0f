// Adds a holiday to one calendar or several.
import time
import unicode
import ../rules/calendar { Holiday, Name }
import ../rules/catalog { Change }
import ../rules/job { CalendarId }
import ../rules/night { PlannedDate }
import ../rules/recurrence { Recurrence }
import ../store
import ./change { ChangeDialog, Proposal }

pub view HolidayDialog(first_calendar: CalendarId?, first_date: time.Date, on.close) {
  var date: PlannedDate? = PlannedDate.of(first_date)
  var name = ""
  var calendars = store.catalog.calendars.keys().filter(id => id == first_calendar)
  var wanted = Recurrence.once
  var has_substitute = false

  // A new date may not be able to recur in the way that was chosen for the old one.
  live offered = if @date is some(day) {
    Recurrence.all.filter_map(way => way.rule_for(day).map(rule => (way, rule)))
  } else {
    []
  }

  live chosen = @offered.first_where(it => it.0 == @wanted).map(it => it.0) else Recurrence.once
  live title: Name = Name.of(unicode.trim(@name)) else "Holiday"
  live proposal = propose(@calendars, @date, @title, @chosen, @has_substitute)

  fn tick(id: CalendarId, is_ticked: Bool) {
    @calendars.retain(other => other != id)
    if is_ticked { @calendars.push(id) }
  }

  <ChangeDialog
    title="Add a holiday"
    proposal={@proposal}
    accept="Add holiday"
    done="Added {@title}."
    chosen={@date}
    on.close={on.close()}
  >
    <div class="fields-row">
      <label>"Date" <input type="date" autofocus value={edit @date}/></label>
      <label>"Name" <input placeholder="Holiday" autocomplete="off" value={edit @name}/></label>
    </div>
    <fieldset class="choices">
      <legend>"Calendars"</legend>
      for id, source in store.catalog.calendars {
        <label>
          <input type="checkbox" checked={@calendars.has(id)} on.change={tick(id, checked)}/>
          {source.name}
        </label>
      }
    </fieldset>
    <label>
      "Repeats"
      <select disabled={@date is none} value={@chosen} on.change={@wanted = value}>
        for (way, rule) in @offered key way {
          <option value={way.name}>{recurrence.describe(rule)}</option>
        }
      </select>
    </label>
    <label>
      <input type="checkbox" checked={edit @has_substitute}/>
      "If it falls on a day off, take the next working day off too"
    </label>
  </ChangeDialog>
}

fn propose(
  calendars: [CalendarId],
  date: PlannedDate?,
  name: Name,
  way: Recurrence,
  has_substitute: Bool,
) -> Proposal {
  day = date else return :incomplete("Choose a date from 2000 to 2099.")
  if calendars.is_empty() { return :incomplete("Choose at least one calendar.") }
  rule = way.rule_for(day) else panic("only the ways that fit the date are offered")
  :ready(calendars.map(id => Change.add_holiday(id, Holiday { name, rule, has_substitute })))
}
