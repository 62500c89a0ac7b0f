// The rows of the table of runs that a delay would hold back.
import fields
import ../catalog { Catalog }
import ../delay { DelayMinutes }
import ../explain
import ../night
import ../runs { Run }
import ../words

// `new_night` is blank unless the run would leave its night.
pub data DelayLine { id: Text, run: Text, old_time: Text, new_time: Text, new_night: Text }
pub DelayLine is fields.Fields

pub fn of(catalog: Catalog, held: [Run], minutes: DelayMinutes?) -> List<DelayLine> {
  held.map(run => {
    start = minutes.map(later => run.start + later)
    date = start.map(night.at) else run.night
    DelayLine {
      id: run.id(),
      run: explain.named(catalog, run),
      old_time: words.clock(run.start),
      new_time: start.map(words.clock) else "–",
      new_night: if date == run.night { "" } else { "night of {words.day(date)}" },
    }
  })
}
