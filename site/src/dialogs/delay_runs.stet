// Delays a night's runs, from one of them on.
import extra/data_table
import ../rules/delay { Delay, DelayMinutes }
import ../rules/exception { Reason }
import ../rules/explain
import ../rules/tables/delay_lines { DelayLine }
import ../rules/night { PlannedDate }
import ../rules/runs { Run }
import ../rules/words
import ../store
import ./change { ChangeDialog, Proposal, with_reason }

pub view DelayDialog(date: PlannedDate, on.close) {
  var first_id = delay.runs_on(store.catalog, date).first()?.id() else ""
  var typed_minutes: Int? = none
  var reason = ""

  // Another tab may change these, and take the first one away.
  live choices = delay.runs_on(store.catalog, date)
  live first = @choices.first_where(run => run.id() == @first_id)

  live minutes = DelayMinutes.of(@typed_minutes else 0)
  live held = @first.map(run => delay.runs_from(store.catalog, date, run.start)) else []

  <ChangeDialog
    title="Delay runs on {words.day_and_year(night.of(date))}"
    proposal={with_reason(@reason, given => propose(date, @first, @minutes, given))}
    accept="Delay runs"
    done="Delayed {@held.size.with_noun("run", "runs")}."
    is_tall={true}
    on.close={on.close()}
  >
    <label>
      "First run to delay"
      <select value={edit @first_id}>
        if @first is none { <option value={@first_id}>"Choose a run"</option> }
        for run in @choices key run.id() {
          <option value={run.id()}>
            "{words.clock(run.start)} {explain.named(store.catalog, run)}"
          </option>
        }
      </select>
    </label>
    <label>
      "Minutes"
      <input autofocus autocomplete="off" inputmode="numeric" value={edit @typed_minutes}/>
    </label>
    <label>"Reason" <input autocomplete="off" aria-required="true" value={edit @reason}/></label>
    <DelayTable lines={delay_lines.of(store.catalog, @held, @minutes)}/>
  </ChangeDialog>
}

view DelayTable(lines: List<DelayLine>) {
  live columns = [
    data_table.column("run", "Run", sortable: false, cell_class: "wrap"),
    data_table.column("old_time", "Old time", sortable: false, width: 76),
    data_table.column("new_time", "New time", sortable: false, width: 92, cell_class: "wrap"),
  ]
  live table = data_table.table(lines, line => line.id, @columns, is_paged: false)

  <data_table.Table
    class="delayed"
    table={@table}
    label="Runs to delay"
    empty="No run is chosen."
    cards={false}
    style.max-height="32rem"
  >
    view cell(line, field) {
      match field {
        "run" => "{line.run}"
        "old_time" => "{line.old_time}"
        else => <span class="two-lines">{line.new_time}<small>{line.new_night}</small></span>
      }
    }
  </data_table.Table>
}

fn propose(date: PlannedDate, first: Run?, chosen: DelayMinutes?, reason: Reason) -> Proposal {
  from = first?.start
    else return :incomplete("Another tab has taken that run off this night. Choose another.")
  minutes = chosen else return :incomplete("Give a whole number of minutes, from 1 to 720.")

  held = Delay { night: date, from, minutes, reason }
  changes = held.changes(store.catalog) catch stuck {
    return :incomplete(explain.stuck(store.catalog, stuck))
  }

  :ready(changes)
}
