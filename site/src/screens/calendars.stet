// The regional calendars, and each one's holidays.
import icons { Icon }
import extra/data_table
import widgets/tabs
import ../dialogs/calendar_editor { CalendarEditor }
import ../dialogs/change { ChangeDialog }
import ../dialogs/holiday { HolidayDialog }
import ../parts/layout { Layout }
import ../parts/year_picker { YearPicker }
import ../rules/calendar { Calendar, Holiday }
import ../rules/job { CalendarId }
import ../rules/tables/holiday_lines
import ../rules/night
import ../rules/words
import ../store

// The dialog that's open.
type Task =
  | add
  | revise(id: CalendarId, source: Calendar)
  | delete(id: CalendarId, name: Text)
  | add_holiday(id: CalendarId)
  | remove_holiday(id: CalendarId, holiday: Holiday)

view CalendarsScreen() at "/calendars" in Layout {
  var open: Task? = none
  var wanted: CalendarId? = none
  var count_before_adding = 0

  live ids = store.catalog.calendars.keys()
  live shown = if @wanted is some(id) and @ids.has(id) { some(id) } else { @ids.first() }

  fn start_adding() { (@open, @count_before_adding) = (:add, @ids.size) }

  fn close() {
    if @open == :add and @ids.size > @count_before_adding { @wanted = @ids.last() }
    @open = none
  }

  <title>"Calendars · Nightwatch"</title>
  <header>
    <hgroup>
      <h1>"Calendars"</h1>
      <p>"A job's calendar decides which of its days are working days."</p>
    </hgroup>
    <button on.click={start_adding()}><Icon name={icons.plus}/>"Add a calendar"</button>
  </header>
  if @shown is some(id) {
    <tabs.Tabs
      id="calendars"
      aria-label="Calendars"
      items={@ids}
      selected={id}
      on.select={@wanted = value}
    >
      view label(item) { {store.catalog.calendars.get(item)?.name else ""} }
    </tabs.Tabs>
    <tabs.Panel id="calendars" class="stack">
      <Overview id={id} on.open={@open = value}/>
      <Holidays key={id} id={id} on.open={@open = value}/>
    </tabs.Panel>
  } else {
    <p class="empty">"There are no calendars yet, and every job needs one."</p>
  }
  if @open is some(chosen) { <TaskDialog chosen={chosen} on.close={close()}/> }
}

view Overview(id: CalendarId, on.open: Task) {
  source = store.catalog.calendars.get(id) else return
  users = store.catalog.jobs.values().filter(entry => entry.calendar == id).map(entry => entry.name)

  <dl class="facts">
    <div>
      <dt>"Working week"</dt><dd>{words.list(source.week.map(day => "{day.label[..3]}"))}</dd>
    </div>
    <div>
      <dt>"Working days in these twelve months"</dt>
      <dd>"{store.forecast.workdays(id).count(store.year)}"</dd>
    </div>
    <div>
      <dt>"Used by"</dt>
      <dd>
        if users.is_empty() { "No jobs" } else { {words.list(users)} }
      </dd>
    </div>
  </dl>
  <div class="row">
    <button class="primary" on.click={on.open(:add_holiday(id))}>
      <Icon name={icons.calendar_plus}/>"Add a holiday"
    </button>
    <button class="ghost" on.click={on.open(:revise(id, source))}>"Edit calendar"</button>
    if users.is_empty() {
      <button class="ghost" on.click={on.open(:delete(id, source.name))}>"Delete calendar…"</button>
    }
    <div class="end"><YearPicker/></div>
  </div>
}

view Holidays(id: CalendarId, on.open: Task) {
  live columns = [
    data_table.column("name", "Holiday", cell_class: "card-top"),
    data_table.column("date", "Date"),
    data_table.column("repeats", "Repeats", sortable: false, cell_class: "wrap"),
    data_table.actions_column("Actions"),
  ]
  live lines = store.catalog.calendars.get(id)
    .map(source => holiday_lines.of(source, store.forecast.workdays(id), store.year))
  live table = data_table.table(
    @lines,
    line => "{line.position}",
    @columns,
    default_sort: "date",
    is_paged: false,
  )

  fn remove(position: Int) {
    holiday = store.catalog.calendar(id).holidays.get(position) else return
    on.open(:remove_holiday(id, holiday))
  }

  <data_table.Table table={@table} label="Holidays" empty="This calendar has no holidays.">
    view cell(line, field) {
      match field {
        "name" | "repeats" => "{@table.cell_text(line, field)}"
        "date" => if line.date is some(date) {
          <a href="/nights/{date}">{words.day_and_year(night.of(date))}</a> " "
          <small class="muted">{line.substitute}</small>
        } else {
          <span class="muted">"Not in these twelve months"</span>
        }
        else => <button
          class="ghost icon"
          aria-label="Remove {line.name}"
          on.click={remove(line.position)}
        >
          <Icon name={icons.trash_2}/>
        </button>
      }
    }
  </data_table.Table>
}

view TaskDialog(chosen: Task, on.close) {
  match chosen {
    :add => <CalendarEditor existing={none} on.close={on.close()}/>
    :revise(id, source) => <CalendarEditor existing={(id, copy source)} on.close={on.close()}/>
    :add_holiday(id) => <HolidayDialog
      first_calendar={id}
      first_date={store.today}
      on.close={on.close()}
    />
    :delete(id, name) => <ChangeDialog
      title="Delete {name}"
      proposal={:ready([:delete_calendar(id)])}
      accept="Delete calendar"
      done="Deleted {name}."
      on.close={on.close()}
    >
      <p class="muted">"Its holidays are deleted with it."</p>
    </ChangeDialog>
    :remove_holiday(id, holiday) => <ChangeDialog
      title="Remove {holiday.name}"
      proposal={:ready([:remove_holiday(id, holiday)])}
      accept="Remove holiday"
      done="Removed {holiday.name}."
      on.close={on.close()}
    >
      <p class="muted">"Jobs on this calendar will treat it as an ordinary day."</p>
    </ChangeDialog>
  }
}
