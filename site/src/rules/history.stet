// The runs that write one file, in the order that they finish.
import ./job { FileId }
import ./night { Minute }
import ./runs { Run }

pub type History { pub readonly file: FileId, pub readonly writes: List<Run> }
  claim every later in 0..@writes.size {
    every earlier in 0..later { @writes[earlier].end <= @writes[later].end }
  }

pub fn History.new(file: FileId, writes: [Run]) -> History {
  claim result.file == file and is_permutation(result.writes, writes)

  History { file, writes: writes.sorted_by(write => write.end) }
}

// How many writes have finished by this minute.
pub fn History.finished_by(self, minute: Minute) -> Int {
  claim 0 <= result <= @writes.size
  claim every i in 0..@writes.size { (i < result) == (@writes[i].end <= minute) }

  @writes.partition_point(write => write.end <= minute)
}

// The run whose version of the file is there at this minute.
pub fn History.last_write(self, minute: Minute) -> Run? {
  claim (result is none) == every write in @writes { write.end > minute }
  claim if result is some(last) {
    @writes.has(last)
      and last.end <= minute
      and every write in @writes { not last.end < write.end <= minute }
  }

  finished = @finished_by(minute)
  if finished == 0 { none } else { @writes[finished - 1] }
}
