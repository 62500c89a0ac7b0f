// The hours along a night's timeline.
import ./job
import ./night { Minute, Night }
import ./runs { Run }

pub type Axis { from: Minute, until: Minute }

// It always has 18:00 to 06:00, and grows by whole hours to fit the runs.
pub fn Axis.new(date: Night, runs: [Run]) -> Axis {
  var from = night.midnight(date) - 6 * 60, until = night.midnight(date) + 6 * 60
  for run in runs {
    from = min(from, run.start.floor_div(60) * 60)
    until = max(until, run.end.ceil_div(60) * 60)
  }

  Axis { from, until }
}

pub fn Axis.percent(self, minute: Minute) -> F64 {
  F64(minute - @from) * 100.0 / F64(@until - @from)
}

// The hours to label. A long axis has fewer, but midnight is always one of them.
pub fn Axis.ticks(self) -> List<Minute> {
  hours = (@until - @from) / 60
  step = if hours <= 16 { 2 * 60 } else { 4 * 60 }
  List.filled_by(hours, hour => @from + hour * 60).filter(minute => minute % step == 0)
}

test "the axis grows to fit a run that ends after noon" {
  late = Run { job: job.JobId(1), due: 0, night: 0, start: 35 * 60, end: 37 * 60 + 1 }
  axis = Axis(0, [late])
  expect axis.percent(night.midnight(0)) == 30.0 and axis.percent(late.start) == 85.0
  expect axis.ticks().map(minute => night.clock(minute).hour) == [20, 0, 4, 8, 12]
}
