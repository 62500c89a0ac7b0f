// The runs of a job that an operator has skipped, moved or added.
import json { Json }
import time
import ./night { Night, PlannedDate }

// How many days from its due date a run may be moved.
pub const max_move = 31

pub type Reason = Text where not it.is_blank(), "can't be blank"

pub data Skip { due: PlannedDate, reason: Reason }

// With no time of its own, a moved or an extra run `starts` when its job does.
pub data Move { due: PlannedDate, night: PlannedDate, starts: time.TimeOfDay?, reason: Reason }
  where is_within_reach(due, night), "can't move a run more than 31 days from its due date"

pub data Extra { night: PlannedDate, starts: time.TimeOfDay?, reason: Reason }

pub type Exception = skip(Skip) | move(Move) | extra(Extra)
pub Exception is Json { tag = :member("kind") }

pub fn is_within_reach(due: PlannedDate, chosen: PlannedDate) -> Bool {
  claim result == (-31 <= night.of(chosen) - night.of(due) <= 31)

  (night.of(chosen) - night.of(due)).abs() <= max_move
}

// Which of a job's runs is meant: the one that's due on a date, or the extra one on that night.
pub data Slot { date: Night, is_extra: Bool = false }

pub fn Exception.slot(self) -> Slot {
  match self {
    :skip(it) => Slot { date: night.of(it.due) }
    :move(it) => Slot { date: night.of(it.due) }
    :extra(it) => Slot { date: night.of(it.night), is_extra: true }
  }
}

pub fn Exception.chosen_night(self) -> Night? {
  match self {
    :skip(_) => none
    :move(it) => night.of(it.night)
    :extra(it) => night.of(it.night)
  }
}

pub fn Exception.own_start(self) -> time.TimeOfDay? {
  match self {
    :skip(_) => none
    :move(it) => it.starts
    :extra(it) => it.starts
  }
}

pub fn Exception.reason(self) -> Str {
  match self {
    :skip(it) => it.reason
    :move(it) => it.reason
    :extra(it) => it.reason
  }
}

// A job has at most one exception for each slot.
pub type Exceptions { pub readonly by_slot: Map<Slot, Exception> }
  claim every slot, it in @by_slot { it.slot() == slot }

pub Exceptions is Json

pub Exceptions is StandIn {
  rejection = "can't have two exceptions for one run"

  fn stand_in(self) -> List<Exception> { @by_slot.values() }

  fn from_stand_in(take listed: List<Exception>) -> Exceptions? {
    var found = Exceptions()
    for it in listed {
      if found.by_slot.has(it.slot()) { return none }
      found.save(it)
    }

    found
  }
}

pub fn Exceptions.new() -> Exceptions { Exceptions { by_slot: Map() } }

pub fn Exceptions.get(self, slot: Slot) -> read Exception? { @by_slot.get(slot) }

// This replaces any other in its slot.
pub fn Exceptions.save(edit self, it: Exception) { @by_slot[it.slot()] = it }

pub fn Exceptions.remove(edit self, slot: Slot) { @by_slot.retain((other, _) => other != slot) }
