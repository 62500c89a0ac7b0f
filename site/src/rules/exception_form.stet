// An exception as its form holds it, which may be half filled in.
import time
import ./exception { Exception, Extra, Move, Reason, Skip, Slot }
import ./job { JobId }
import ./job_form { Incomplete }
import ./night { Night, PlannedDate }
import ./runs { Run }
import ./warning { Warning }

pub table ExceptionKind | label: Str {
  skip                  | "Skip"
  move                  | "Move"
  extra                 | "Extra run"
}

// It keeps both dates whatever the kind, so that either is there if that's changed.
pub data ExceptionForm {
  job: Int?,
  kind: ExceptionKind,
  due: time.Date?,
  night: time.Date?,
  starts: time.TimeOfDay? = none,
  reason: Text = "",
}

pub fn ExceptionForm.new(kind: ExceptionKind, id: JobId?, date: Night) -> ExceptionForm {
  ExceptionForm { job: id.map(it => Int(it)), kind, due: night.date(date), night: night.date(date) }
}

pub fn ExceptionForm.for_run(kind: ExceptionKind, run: Run) -> ExceptionForm {
  ExceptionForm { ..ExceptionForm(kind, run.job, run.night), due: night.date(run.due) }
}

// What a warning offers first. An extra run can't be skipped, so it's given too, to be removed.
pub fn first_choice(it: Warning) -> (ExceptionForm, Run?) {
  match it.trouble {
    :missing(reader) => dropping(reader)
    :stale(reader, _) => {
      write = it.last_write else panic("a stale file has been written")
      (ExceptionForm { ..ExceptionForm.for_run(:extra, reader), job: Int(write.job) }, none)
    }
    :overwritten(_) => {
      lost = it.last_write else panic("a lost delivery has been written")
      (ExceptionForm(:extra, it.job, lost.night), none)
    }
    :collision(together) => {
      shifted = together.filter(run => run.job == it.job and run.is_shifted())
      dropping(shifted.min_by(run => run.end) else panic("it's put down to a shifted run"))
    }
  }
}

fn dropping(run: Run) -> (ExceptionForm, Run?) {
  (ExceptionForm.for_run(:skip, run), if run.origin == :extra { run } else { none })
}

pub fn ExceptionForm.of(id: JobId, it: Exception) -> ExceptionForm {
  ExceptionForm {
    job: Int(id),
    kind: kind_of(it),
    due: night.date(it.slot().date),
    night: night.date(it.chosen_night() else it.slot().date),
    starts: it.own_start(),
    reason: it.reason(),
  }
}

pub fn kind_of(it: Exception) -> ExceptionKind {
  match it {
    :skip(_) => :skip
    :move(_) => :move
    :extra(_) => :extra
  }
}

// The run that it's about, once that has been said.
pub fn ExceptionForm.subject(self) -> (JobId, Slot)? {
  is_extra = @kind == :extra
  date = try if is_extra { @night } else { @due }
  (JobId(try @job), Slot { date: night.of(date), is_extra })
}

pub fn ExceptionForm.exception(self, reason: Reason) -> Exception {
  if @kind == :extra {
    return :extra(Extra { night: planned(@night, "night"), starts: @starts, reason })
  }

  due = planned(@due, "due date")
  if @kind == :skip { return :skip(Skip { due, reason }) }

  chosen = planned(@night, "night")
  if not exception.is_within_reach(due, chosen) {
    fail Incomplete {
      hint: "A run can be moved at most {exception.max_move} days from its due date.",
    }
  }

  :move(Move { due, night: chosen, starts: @starts, reason })
}

fn planned(date: time.Date?, field: Str) -> PlannedDate {
  if date is some(typed) and PlannedDate.of(typed) is some(valid) { return valid }
  fail Incomplete { hint: "Choose a {field} from 2000 to 2099." }
}
