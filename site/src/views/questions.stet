// The two questions at a stop. Neither gives away who has paid, or how many debts are left.
import ../answer
import ../game
import ./clicks { is_first_click }
import ./keypad { Keypad, focus_amount }

pub view ChangeQuestion() {
  <div class="question">
    <h2>
      if answer.row is some(row) { "Change for the {row.label}" } else { "Who gets what?" }
    </h2>
    <Hint>"Pick a row and send its change. If you’ve forgotten one, leave it out."</Hint>
    <Keypad label="Change" verb="Send"/>
    <footer>
      <button class="ghost" on.click={game.repeat_calls()}>"Say again?"</button>
      <button class="onward" on.click={answer.finish_change()}>"That’s everyone"</button>
    </footer>
    <p class="shortcuts">
      <span><kbd>"↑"</kbd><kbd>"↓"</kbd>" row"</span>
      <span><kbd>"Enter"</kbd>" send"</span>
      <span><kbd>"D"</kbd>" done"</span>
    </p>
  </div>
}

pub view DriverQuestion() {
  <div class="question">
    <h2>"What should the driver hold?"</h2>
    <Hint>
      // The usual words would tell the player to take an old debt off the total.
      if game.trip?.runs_short == true {
        "Count only this stop’s fares. An old debt doesn’t change them."
      } else {
        "Count only this stop’s money, after all the change has gone back."
      }
    </Hint>
    <Keypad label="The driver’s total" verb="Tell him"/>
    <footer>
      <button class="ghost" on.click={answer.lose_count()}>"I’ve lost count"</button>
      <button class="ghost" on.click={if is_first_click(event) { answer.return_to_change() }}>
        "Back to the change"
      </button>
    </footer>
  </div>
}

view Hint(children: view()) {
  <p id="hint" role="status" class.problem={not answer.hint.is_empty()}>
    if answer.hint.is_empty() { children() } else { {answer.hint} }
  </p>
}

// The whole page hears these keys, so that they still work after a click on the road.
pub fn press_key(event: KeyEvent) {
  if event.ctrl or event.meta or event.alt { return }
  is_handled = match game.trip?.stop.stage {
    some(:giving_change) => handle_row_key(event) or handle_amount_key(event)
    some(:paying_driver) => handle_amount_key(event)
    else => false
  }

  if not is_handled { return }
  event.prevent_default()
  focus_amount()
}

// Returns whether the key is one that picks a row, or finishes with the rows.
fn handle_row_key(event: KeyEvent) -> Bool {
  match event.key {
    "ArrowUp" => answer.move_row(-1)
    "ArrowDown" => answer.move_row(1)
    "d" | "D" => answer.finish_change()
    else => return false
  }

  true
}

// Does what the amount's field would with a key that missed it, and returns whether there was
// anything to do.
fn handle_amount_key(event: KeyEvent) -> Bool {
  match event.key {
    // The field and the buttons each have an Enter of their own, which doesn't repeat either.
    "Enter" if event.target_is_self and not event.repeat => answer.submit()
    _ if event.in_text_field => return false
    "Backspace" => answer.erase_last()
    key if key is "." | "," or key.parse_digits(10) is not none => answer.add_to_draft(key)
    else => return false
  }

  true
}
