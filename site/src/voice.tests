import test_tabs { wait }
import ./player { leave_a_debt, listen, run_short, start, text_of }

const aloud = "Say the calls aloud"

type SilentVoice {}

SilentVoice is Voice {
  fn say(self, _words: Str) {}
  fn hush(self) {}
}

test "nothing is said unless the player asks for it" with test_tabs, Voice = SilentVoice {} {
  _ = listen(start())
  expect Voice.say.calls.is_empty()
}

test "each call is said once, and a pause cuts it off" with test_tabs, Voice = SilentVoice {} {
  tab = start(settings: [aloud])
  wait(4s)
  expect Voice.say.calls.map(call => "{call.args.words}!") == [text_of(tab, ".call .words")]
  hushes = Voice.hush.calls.size
  tab.click("Pause")
  expect Voice.hush.calls.size == hushes + 1
}

test "an old debt is said only when asked for, and then first"
    with test_tabs, Voice = SilentVoice {} {
  tab = start(steps: (6, 4), settings: [aloud, run_short])
  owed = leave_a_debt(tab)
  said_before = Voice.say.calls.size
  calls = listen(tab).map(call => call.words)
  tab.click("Say again?")
  wait(1m)
  expect Voice.say.calls[said_before..].map(call => "{call.args.words}")
    == calls + ["You owe me {player.written(owed.change())}"] + calls
}
