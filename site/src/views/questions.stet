// The two questions at a stop. Neither gives away who has paid, or how many debts are left.
import ../answer
import ../game
import ./keypad { Keypad, focus_amount }

pub view ChangeQuestion() {
  <div class="question">
    <h2>
      if answer.row is some(row) { "Change for the {row.label}" } else { "Who gets what?" }
    </h2>
    <Hint>"Pick a row and send its change. If you’ve forgotten one, leave it out."</Hint>
    <Keypad label="Change" verb="Send" on.enter={answer.send_change()}/>
    <footer>
      <button class="ghost" on.click={game.repeat_calls()}>"Say again?"</button>
      <button class="onward" on.click={answer.finish_change()}>"That’s everyone"</button>
    </footer>
    <p class="shortcuts">
      <span><kbd>"↑"</kbd><kbd>"↓"</kbd>" row"</span>
      <span><kbd>"Enter"</kbd>" send"</span>
      <span><kbd>"D"</kbd>" done"</span>
    </p>
  </div>
}

pub view DriverQuestion() {
  <div class="question">
    <h2>"What should the driver hold?"</h2>
    <Hint>
      // The usual words would tell the player to take an old debt off the total.
      if game.trip?.runs_short == true {
        "Count only this stop’s fares. An old debt doesn’t change them."
      } else {
        "Count only this stop’s money, after all the change has gone back."
      }
    </Hint>
    <Keypad label="The driver’s total" verb="Tell him" on.enter={answer.tell_driver()}/>
    <footer>
      <button class="ghost" on.click={answer.lose_count()}>"I’ve lost count"</button>
      // The second half of a double click on "That's everyone" lands here, and is ignored.
      <button class="ghost" on.click={if event.click_count < 2 { answer.return_to_change() }}>
        "Back to the change"
      </button>
    </footer>
  </div>
}

view Hint(children: view()) {
  <p id="hint" role="status" class.problem={not answer.hint.is_empty()}>
    if answer.hint.is_empty() { children() } else { {answer.hint} }
  </p>
}

// The whole page hears these keys, so that they still work after a click on the road.
pub fn press_key(event: KeyEvent) {
  stage = game.trip?.stop.stage else return
  if event.ctrl or event.meta or event.alt or stage is :listening | :marked(_) { return }
  match event.key {
    "ArrowUp" if stage is :giving_change => answer.move_row(-1)
    "ArrowDown" if stage is :giving_change => answer.move_row(1)
    "d" | "D" if stage is :giving_change => answer.finish_change()
    // The field and the buttons each have an Enter of their own, which doesn't repeat either.
    "Enter" if event.target_is_self and not event.repeat => if stage is :giving_change {
      answer.send_change()
    } else {
      answer.tell_driver()
    }
    _ if event.in_text_field => return
    "Backspace" => answer.erase_last()
    key if key is "." | "," or key.parse_digits(10) is not none => answer.add_to_draft(key)
    else => return
  }

  event.prevent_default()

  // Enter may have brought on a latecomer or the review.
  if game.trip?.stop.stage is some(:giving_change | :paying_driver) { focus_amount() }
}
