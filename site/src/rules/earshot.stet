// Keeps the calls that the player has seen apart from those that are still to come. A stop is
// marked on `heard` alone, and a call can only get there by being on show first.
import ./call { Call }
import ./dealer { Turn }
import ./debt { Debt }
import ./shout { Shout }

pub type Earshot {
  pub readonly reminder: Debt?,
  coming: List<Turn>,
  pub readonly heard: List<Call>,
}
  // However often a call is repeated, it's owed only once.
  claim @heard.all_distinct(call => call)

// The turns that are still to be finished. Any reminder goes ahead of them.
pub spec fn Earshot.queue(self) -> [Turn] { @coming }

pub spec fn Earshot.has_in_queue(self, call: Call) -> Bool {
  @coming.any(turn => turn.call == call)
}

pub fn Earshot.new(turns: [Turn]) -> Earshot {
  claim result.heard.is_empty() and result.queue() == turns and result.reminder is none

  Earshot { reminder: none, coming: turns, heard: [] }
}

pub fn Earshot.on_show(self) -> Shout? {
  claim match result {
    some(:reminder(debt)) => @reminder == debt
    some(:turn(turn)) => @reminder is none and @queue().first() == turn
    none => @reminder is none and @queue().is_empty()
  }

  if @reminder is some(debt) { :reminder(debt) } else { :turn(try @coming.first()) }
}

// Call this once the shout that's on show has had its time on the screen.
pub fn Earshot.finish_shout(edit self) {
  claim every call in @heard { old @heard.has(call) or (old self).on_show()?.call() == call }
  claim every call in old @heard { @heard.has(call) }
  claim if (old self).on_show() is some(:turn(turn)) { @heard.has(turn.call) }

  // The next turn comes on show, and none is skipped.
  claim match (old self).on_show() {
    some(:reminder(_)) => identical(self, Earshot { ..old self, reminder: none })
    some(:turn(_)) => @queue() == (old self).queue()[1..] and @reminder is none
    none => identical(self, old self)
  }

  if @reminder.take() is not none or @coming.is_empty() { return }
  call = @coming.remove(0).call
  if not @heard.has(call) { @heard.push(call) }
}

pub fn Earshot.line_up(edit self, turns: [Turn]) {
  claim @heard == old @heard and @reminder == old @reminder
  claim @queue() == (old self).queue() + turns

  @coming.extend(turns)
}

pub fn Earshot.remind(edit self, debt: Debt) { @reminder = debt }
