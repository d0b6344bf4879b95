// The answer that the player is in the middle of giving.
import ./game
import ./rules/call { Row }
import ./rules/money { Amount, parse_amount }

// That fits the largest amount, 9999.99.
pub const longest_draft = 7

pub var row: Row? = none
pub var draft = ""

// Says why the last thing that the player tried didn't happen.
pub var hint = ""

pub fn clear() {
  @row = none
  set_draft("")
}

pub fn set_draft(text: Str) {
  @draft = text
  @hint = ""
}

pub fn add_to_draft(symbol: Str) {
  if @draft.size < longest_draft { set_draft(@draft + symbol) }
}

pub fn erase_last() { set_draft(@draft.first_bytes(max(@draft.size - 1, 0))) }

pub fn choose(chosen: Row) {
  @row = chosen
  @hint = ""
}

// Moves toward the back for 1, or the front for -1, and goes round at the ends.
pub fn move_row(by: Int) {
  next = if @row is some(current) { Int(current) + by } else { min(by, 0) }
  choose(Row.all[next.floor_mod(Row.all.size)])
}

fn read_draft() -> Amount? {
  amount = parse_amount(@draft)
  if amount is none { @hint = "Type an amount above zero, such as 26 or 26.50." }
  amount
}

// Gives the amount that's been typed as the answer to whichever question is being asked.
pub fn submit() {
  match game.trip?.stop.stage {
    some(:giving_change) => send_change()
    some(:paying_driver) => tell_driver()
    else => {}
  }
}

fn send_change() {
  receiver = @row else {
    @hint = "Pick the row that this goes to."
    return
  }

  game.send(receiver, read_draft() else return)
  clear()
}

// An amount that was typed and never sent would otherwise be marked as a forgotten row.
pub fn finish_change() {
  if not @draft.is_blank() {
    @hint = "That amount hasn’t gone back yet. Send it, or clear it."
    return
  }

  game.finish_change()
  clear()
}

pub fn return_to_change() {
  game.return_to_change()
  clear()
}

fn tell_driver() {
  game.tell_driver(read_draft() else return)
  clear()
}

pub fn lose_count() {
  game.tell_driver(none)
  clear()
}

// A trip that's ended early mustn't leave a half-typed answer for the next.
task clear_between_trips {
  run while game.trip is none

  clear()
}
