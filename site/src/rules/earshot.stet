// Keeps the calls that the player has seen apart from those that are still to come. A stop is
// marked on `heard` alone, and a call can only get there by being on show first.
import ./call { Call }
import ./dealer { Turn }

pub type Earshot { coming: List<Turn>, pub readonly heard: List<Call> }
  // However often a call is repeated, it's owed only once.
  claim @heard.all_distinct(call => call)

// The turn that's on show, and then those behind it.
pub spec fn Earshot.queue(self) -> [Turn] { @coming }

pub spec fn Earshot.has_in_queue(self, call: Call) -> Bool {
  @coming.any(turn => turn.call == call)
}

pub fn Earshot.new(turns: [Turn]) -> Earshot {
  claim result.heard.is_empty() and result.queue() == turns

  Earshot { coming: turns, heard: [] }
}

pub fn Earshot.on_show(self) -> Turn? {
  claim result == @queue().first()

  @coming.first()
}

// Call this once the turn that's on show has had its time on the screen.
pub fn Earshot.finish_turn(edit self) {
  claim every call in @heard { old @heard.has(call) or (old self).on_show()?.call == call }
  claim every call in old @heard { @heard.has(call) }
  claim if (old self).on_show() is some(turn) { @heard.has(turn.call) }

  // The next turn comes on show, and none is skipped.
  claim if (old self).on_show() is none {
    identical(self, old self)
  } else {
    @queue() == (old self).queue()[1..]
  }

  if @coming.is_empty() { return }
  call = @coming.remove(0).call
  if not @heard.has(call) { @heard.push(call) }
}

pub fn Earshot.line_up(edit self, turns: [Turn]) {
  claim @heard == old @heard
  claim @queue() == (old self).queue() + turns

  @coming.extend(turns)
}
