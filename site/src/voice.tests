import test_tabs { open_tab, wait }
import ./player { listen, text_of }

type SilentVoice {}

SilentVoice is Voice {
  fn say(self, _words: Str) {}
  fn hush(self) {}
}

test "nothing is said unless the player asks for it" with test_tabs, Voice = SilentVoice {} {
  _ = listen(player.start())
  expect Voice.say.calls.is_empty()
}

test "each call is said once, and a pause cuts it off" with test_tabs, Voice = SilentVoice {} {
  tab = open_tab("/")
  tab.click("Say the calls aloud")
  tab.click("Start a trip")
  wait(4s)
  expect Voice.say.calls.map(call => "{call.args.words}!") == [text_of(tab, ".call .words")]
  hushes = Voice.hush.calls.size
  tab.click("Pause")
  expect Voice.hush.calls.size == hushes + 1
}
