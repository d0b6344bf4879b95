// How the sums and the number of open debts grow. Each climbs a ladder of its own, two steps to a
// level, and moves at most one step after each stop.
import json { Json }
import ./marking { Marking }
import ./mistake { Skill }

pub const steps_per_level = 2

pub type SumsLevel = Int where 1 <= it <= 8

// The memory level is the number of debts that are open at once, so it ends at one for each row.
pub type MemoryLevel = Int where 1 <= it <= 5

type SumsStep = Int where 0 <= it <= 15
type MemoryStep = Int where 0 <= it <= 9

// A newcomer gets the smallest sums, and two debts at once.
pub data Progress { sums: SumsStep = 0, memory: MemoryStep = 2 }
pub Progress is Json

pub type Move = up | stay | down

pub fn top_level(skill: Skill) -> Int {
  if skill == :sums { 8 } else { 5 }
}

pub fn Progress.sums_level(self) -> SumsLevel { @sums / steps_per_level + 1 }

pub fn Progress.memory_level(self) -> MemoryLevel { @memory / steps_per_level + 1 }

pub fn Progress.step(self, skill: Skill) -> Int {
  if skill == :sums { @sums } else { @memory }
}

pub fn Progress.level(self, skill: Skill) -> Int {
  if skill == :sums { @sums_level() } else { @memory_level() }
}

pub fn move_for(skill: Skill, marking: Marking) -> Move {
  is_faulted = marking.counts_against(skill)
  match skill {
    // Once rows are mixed up, there's no telling which call a wrong amount was meant for.
    :sums if is_faulted => if marking.has_mix_up() { :stay } else { :down }
    :sums => if marking.has_good_sum() { :up } else { :stay }
    :memory if is_faulted => :down
    :memory => if marking.was_repeated { :stay } else { :up }
  }
}

pub fn Progress.after(self, marking: Marking) -> Progress {
  // Each skill only falls for a mistake of its own kind, and then never rises.
  claim if result.sums < @sums { marking.counts_against(:sums) }
  claim if result.memory < @memory { marking.counts_against(:memory) }
  claim if marking.counts_against(:sums) { result.sums <= @sums }
  claim if marking.counts_against(:memory) { result.memory == max(@memory - 1, 0) }

  // A mistake of the other kind doesn't hold it back.
  claim if marking.has_good_sum() and not marking.counts_against(:sums) {
    result.sums == min(@sums + 1, 15)
  }

  claim if not marking.was_repeated and not marking.counts_against(:memory) {
    result.memory == min(@memory + 1, 9)
  }

  Progress {
    sums: (@sums + steps_in(move_for(:sums, marking))).clamp(0, 15),
    memory: (@memory + steps_in(move_for(:memory, marking))).clamp(0, 9),
  }
}

table steps_in(move: Move) -> Int {
  :up   => 1
  :stay => 0
  :down => -1
}

// Starts one skill at the foot of a level that the player chose, if there is such a level.
pub fn Progress.with_level(self, skill: Skill, level: Int) -> Progress {
  claim every other: Skill { other == skill or result.step(other) == @step(other) }
  claim if 1 <= level <= top_level(skill) { result.level(skill) == level } else { result == self }

  if level < 1 or level > top_level(skill) { return self }
  step = (level - 1) * steps_per_level
  match skill {
    :sums => Progress { ..self, sums: step }
    :memory => Progress { ..self, memory: step }
  }
}
