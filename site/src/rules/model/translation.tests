// Turns a world into a catalog, and the program's answers back into the model's terms.
import time
import ../calendar { Holiday }
import ../catalog { Catalog }
import ../exception { Exception, Exceptions, Extra, Move, Skip }
import ../helpers { catalog_of, claims, job_index, ledger, london, munich }
import ../job { FileId, Input, Job }
import ../runs { Run }
import ../schedule { Schedule }
import ../warning { Warning }
import ./model { Finding, Play }
import ./world { DrawnException, Sketch, World, date_of, enterable }

pub fn as_exception(world: World, drawn: DrawnException) -> Exception {
  number = world.date(:nearby(drawn.day))
  (due, reason) = (date_of(number), "Agreed")
  match drawn.kind {
    :skip => :skip(Skip { due, reason })
    :retime(hour) => :move(Move { due, night: due, starts: on_the(hour), reason })
    :move(days, hour) => :move(Move {
      due,
      night: date_of(enterable(number + days)),
      starts: hour.map(on_the),
      reason,
    })
    :extra(hour) => :extra(Extra { night: due, starts: hour.map(on_the), reason })
  }
}

fn on_the(hour: time.Hour) -> time.TimeOfDay {
  time.TimeOfDay { hour, minute: 0, second: 0, ms: 0 }
}

pub fn as_job(world: World, index: Int, sketch: Sketch) -> Job {
  var reads = Map<FileId, Input>()
  for file in sketch.inputs() {
    wish = sketch.wish(file) else panic("an input has a wish")
    reads[file] = Input { need: wish.need, max_age: wish.max_age, unit: wish.unit }
  }

  var exceptions = Exceptions()
  for drawn in sketch.exceptions { exceptions.save(as_exception(world, drawn)) }

  Job {
    name: "Job {index}",
    calendar: if sketch.is_in_munich { munich } else { london },
    schedule: Schedule { pattern: sketch.pattern, months: sketch.months },
    shift: sketch.shift,
    starts: on_the(sketch.hour),
    minutes: sketch.length * 30,
    reads,
    writes: Set.of([claims, ledger].filter(file => sketch.writes(file))),
    first_night: sketch.begins.map(when => date_of(world.date(when))),
    retired_from: sketch.retired.map(when => date_of(world.date(when))),
    exceptions,
  }
}

pub fn as_catalog(world: World) -> Catalog {
  sketches = world.jobs()
  var made =
    catalog_of(List.filled_by(sketches.size, index => as_job(world, index, sketches[index])))
  made.apply(:edit_calendar(munich, "Munich", world.munich_week))
  for id in [london, munich] {
    for date in world.holidays(id == munich) {
      made.apply(:add_holiday(id, Holiday { name: "Off", rule: :once(date_of(date)) }))
    }
  }

  made
}

pub fn play_of(run: Run) -> Play {
  Play {
    job: job_index(run.job),
    due: run.due,
    night: run.night,
    start: run.start,
    end: run.end,
    is_moved: run.origin == :moved,
    is_extra: run.origin == :extra,
  }
}

pub fn finding_of(it: Warning) -> Finding {
  Finding {
    night: it.night,
    kind: it.kind().name,
    file: it.file,
    job: job_index(it.job),
    last_write: it.last_write.map(play_of),
    about: it.runs().map(play_of),
    age: if it.trouble is :stale(_, age) { age } else { none },
  }
}
