// What can go wrong on a night.
import ./job { FileId, JobId }
import ./night { Night }
import ./runs { Run }

pub table Kind | label: Str    | meaning: Str {
  missing      | "Missing"     | "The file is absent or used up"
  stale        | "Stale"       | "The file is older than the job allows"
  overwritten  | "Overwritten" | "A delivery is replaced before it's read"
  collision    | "Collision"   | "Runs are shifted onto the same night"
}

pub type Trouble =
  | missing(reader: Run)
  | stale(reader: Run, age: Int)
  | overwritten(by: Run)
  | collision(runs: List<Run>)

// Every warning names the date, the file and the last run that wrote it before the trouble, which
// is none only if no run had. `job` is the one that's affected.
pub data Warning { night: Night, file: FileId, last_write: Run?, job: JobId, trouble: Trouble }

pub fn Warning.kind(self) -> Kind {
  match @trouble {
    :missing(_) => :missing
    :stale(_, _) => :stale
    :overwritten(_) => :overwritten
    :collision(_) => :collision
  }
}

// The runs of this night that the warning is about.
pub fn Warning.runs(self) -> List<Run> {
  match @trouble {
    :missing(run) | :stale(run, _) | :overwritten(run) => [run]
    :collision(together) => together
  }
}

// Whether this warns that the file is missing or stale for the run.
pub spec fn Warning.is_about_input(self, run: Run, file: FileId) -> Bool {
  match @trouble {
    :missing(reader) | :stale(reader, _) => reader == run and @night == run.night and @file == file
    else => false
  }
}

// Whether this warns that the job never gets the delivery of the file that the run wrote.
pub spec fn Warning.is_loss_of(self, lost: Run, id: JobId, file: FileId) -> Bool {
  @trouble is :overwritten(_) and @last_write == lost and @job == id and @file == file
}

// Whether this warns, under the file, that these two runs collide.
pub spec fn Warning.is_collision_of(self, run: Run, other: Run, file: FileId) -> Bool {
  :collision(together) = @trouble else return false
  together.has(run) and together.has(other) and @night == run.night and @file == file
}
