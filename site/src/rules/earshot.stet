// Keeps the calls that the player has seen apart from those that are still to come. A stop is
// marked on `heard` alone, and a call can only get there by being on show first.
import ./call { Call }
import ./dealer { Turn }

pub type Earshot { coming: List<Turn>, pub readonly heard: List<Call> }

pub fn Earshot.new(turns: [Turn]) -> Earshot {
  claim result.heard.is_empty()

  Earshot { coming: turns, heard: [] }
}

pub fn Earshot.on_show(self) -> Turn? { @coming.first() }

// Call this once the turn that's on show has had its time on the screen.
pub fn Earshot.finish_turn(edit self) {
  claim every call in @heard { old @heard.has(call) or (old self).on_show()?.call == call }
  claim every call in old @heard { @heard.has(call) }
  claim if (old self).on_show() is some(turn) { @heard.has(turn.call) }

  if @coming.is_empty() { return }
  call = @coming.remove(0).call
  if not @heard.has(call) { @heard.push(call) }
}

pub fn Earshot.line_up(edit self, turns: [Turn]) {
  claim @heard == old @heard

  @coming.extend(turns)
}
