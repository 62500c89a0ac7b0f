// Checks one job's runs against the history of one file that it reads.
import ./history { History }
import ./job { Input, Job, JobId }
import ./night { Minute, Night, Span }
import ./runs { Run }
import ./warning { Trouble, Warning }
import ./workdays { Workdays }

pub type Reader {
  pub readonly id: JobId,
  pub readonly job: read Job,
  pub readonly input: Input,
  pub readonly days: read Workdays,
  pub readonly runs: List<Run>,
}
  claim every later in 0..@runs.size {
    every earlier in 0..later { @runs[earlier].start <= @runs[later].start }
  }

pub fn Reader.new(
  id: JobId,
  job: read Job,
  input: Input,
  days: read Workdays,
  runs: [Run],
) -> Reader {
  claim result.id == id and identical(result.job, job) and result.input == input
  claim identical(result.days, days) and is_permutation(result.runs, runs)

  Reader { id, job, input, days, runs: runs.sorted_by(run => run.start) }
}

// Age is counted in business dates, so a file from before midnight is no older after it.
pub spec fn Reader.exact_age(self, written: Night, used: Night) -> Int {
  if @input.unit == :nights { used - written } else { @days.counted(written + 1, used) }
}

fn Reader.age(self, written: Night, used: Night) -> Int {
  claim result == @exact_age(written, used)

  match @input.unit {
    :nights => used - written
    :working_days => @days.count(Span { first: written + 1, last: used })
  }
}

// The first night on which any file that was written before `from` is too old.
pub fn expiry(input: Input, days: Workdays, from: Night) -> Night {
  claim result >= from

  var age = 0
  for date in from..=night.plannable.last {
    if input.unit == :nights or days.is_working(date) { age += 1 }
    if age > input.max_age { return date }
  }

  max(from, night.plannable.last)
}

// What's wrong with the input of the run at this position, if anything.
pub fn Reader.check_run(self, history: History, position: Int) -> Warning? {
  require 0 <= position < @runs.size
  spec this = @runs[position]
  spec found = history.last_write(this.start)
  spec is_used_up = @input.need == :each_delivery
    and found is some(write)
    and any earlier in 0..position { @runs[earlier].start >= write.end }

  // A run passes exactly when the file is there, is fresh, and hasn't been used up.
  claim (result is none)
    == (found is some(write)
      and @age(write.night, this.night) <= @input.max_age
      and (@input.need == :latest
        or every earlier in 0..position { @runs[earlier].start < write.end }))
  claim if result is some(it) {
    it.night == this.night and it.file == history.file and it.last_write == found and it.job == @id
  }

  // It's missing if it's absent or used up, even if it's old too. Otherwise it's stale.
  claim if result is some(it) {
    it.trouble == match found {
      none => Trouble.missing(this)
      some(_) if is_used_up => Trouble.missing(this)
      some(write) => Trouble.stale(this, @age(write.night, this.night))
    }
  }

  run = @runs[position]
  last_write = history.last_write(run.start)
  trouble = try @find_trouble(position, last_write)
  Warning { night: run.night, file: history.file, last_write, job: @id, trouble }
}

fn Reader.find_trouble(self, position: Int, last_write: Run?) -> Trouble? {
  run = @runs[position]
  write = last_write else return :missing(run)
  was_taken = position > 0 and @runs[position - 1].start >= write.end
  if @input.need == :each_delivery and was_taken { return :missing(run) }

  age = @age(write.night, run.night)
  if age > @input.max_age { :stale(run, age) } else { none }
}

// The runs in a span whose input is missing or stale.
pub fn Reader.bad_inputs(self, history: History, span: Span) -> List<Warning> {
  claim every position in 0..@runs.size {
    if span.has(@runs[position].night) and @check_run(history, position) is some(it) {
      result.has(it)
    }
  }

  claim every it in result {
    span.has(it.night) and any position in 0..@runs.size { @check_run(history, position) == it }
  }

  // Any run that isn't warned about finds a fresh file.
  claim every run in @runs {
    if span.has(run.night) {
      (history.last_write(run.start) is some(write)
          and @exact_age(write.night, run.night) <= @input.max_age)
        or any it in result { it.is_about_input(run, history.file) }
    }
  }

  var found = List<Warning>()
  for position in 0..@runs.size {
    if span.has(@runs[position].night) and @check_run(history, position) is some(it) {
      found.push(it)
    }
  }

  found
}

// No delivery is processed twice without a warning.
pub proof fn never_twice(reader: Reader, history: History, first: Int, second: Int) {
  require 0 <= first < second < reader.runs.size and reader.input.need == :each_delivery
  require history.finished_by(reader.runs[first].start)
    == history.finished_by(reader.runs[second].start)
  claim reader.check_run(history, second) is some(it) and it.trouble is :missing(_)
}

fn Reader.starts_between(self, from: Minute, until: Minute) -> Bool {
  claim result == any run in @runs { from <= run.start < until }

  next = @runs.partition_point(run => run.start < from)
  next < @runs.size and @runs[next].start < until
}

// Whether the job is owed the delivery that `write` made. Retiring afterwards doesn't change that.
fn Reader.is_owed(self, write: Run) -> Bool {
  claim if @input.need == :latest { not result }
  claim if @input.need == :each_delivery { result == @job.is_in_service(write.night) }

  @input.need == :each_delivery and @job.is_in_service(write.night)
}

// Whether a warning names the night of a loss, the file, the job that was owed the delivery and
// never read it, the run that made it, and the write at this position that replaced it.
pub spec fn Reader.is_loss(self, it: Warning, history: History, position: Int) -> Bool {
  require 1 <= position < history.writes.size

  (write, next) = (history.writes[position - 1], history.writes[position])
  (it.night, it.file, it.job) == (next.night, history.file, @id)
    and it.last_write == write
    and it.trouble == :overwritten(next)
    and @is_owed(write)
    and every run in @runs { not write.end <= run.start < next.end }
}

// The deliveries that are replaced during a span, before the job has read them.
pub fn Reader.lost_deliveries(self, history: History, span: Span) -> List<Warning> {
  // No delivery vanishes without a warning: either some run gets it, or it's named here.
  claim every i in 1..history.writes.size {
    if span.has(history.writes[i].night) and @is_owed(history.writes[i - 1]) {
      (any run in @runs { history.finished_by(run.start) == i }) or result.has(@loss(history, i))
    }
  }

  claim every it in result {
    span.has(it.night) and any i in 1..history.writes.size { @is_loss(it, history, i) }
  }

  // A job that wants the latest version is never told of one that it missed.
  claim if @input.need == :latest { result.is_empty() }

  // There's no warning about a delivery that the job did get.
  claim every it in result {
    any i in 1..history.writes.size {
      it == @loss(history, i) and every run in @runs { history.finished_by(run.start) != i }
    }
  }

  var found = List<Warning>()
  for i in 1..history.writes.size {
    (write, next) = (history.writes[i - 1], history.writes[i])
    if span.has(next.night) and @is_owed(write) and not @starts_between(write.end, next.end) {
      found.push(@loss(history, i))
    }
  }

  found
}

// The warning that the write at this position replaces the one before it.
fn Reader.loss(self, history: History, position: Int) -> Warning {
  (write, next) = (history.writes[position - 1], history.writes[position])
  Warning {
    night: next.night,
    file: history.file,
    last_write: write,
    job: @id,
    trouble: :overwritten(next),
  }
}
