// A field for an amount, with big keys for a thumb. The field keeps the focus, so that a keyboard
// works too, and it asks phones not to cover the taxi with a keyboard of their own.
import icons { Icon }
import ../answer
import ../game

// The press that led here may have brought on a latecomer or the review, which have no such field.
pub fn focus_amount() {
  if game.is_asking { Window.focus("amount") }
}

pub view Keypad(label: Str, verb: Str) {
  <form on.submit={answer.submit()}>
    <div class="display">
      <span aria-hidden="true">"R"</span>
      <input
        id="amount"
        aria-label={label}
        aria-describedby="hint"
        inputmode="none"
        autocomplete="off"
        maxlength={answer.longest_draft}
        autofocus
        value={answer.draft}
        on.input={answer.set_draft(value)}
      />
    </div>
    <div class="keys" on.click={focus_amount()}>
      for symbol in ["1", "2", "3", "4", "5", "6", "7", "8", "9", ".", "0"] {
        <button type="button" tabindex="-1" on.click={answer.add_to_draft(symbol)}>{symbol}</button>
      }
      <button type="button" tabindex="-1" aria-label="Erase" on.click={answer.erase_last()}>
        <Icon name={icons.delete}/>
      </button>
    </div>
    <button class="primary send" on.mousedown.prevent={}>{verb}</button>
  </form>
}
