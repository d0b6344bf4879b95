// Says the calls aloud, since on a real taxi they're heard and not read.
import browser

pub port Voice {
  say(words: Str)
  hush()
}

pub data BrowserVoice {}

pub BrowserVoice is Voice {
  fn say(self, words: Str) {
    if not window.supports("speechSynthesis") { return }
    utterance = SpeechSynthesisUtterance(words)
    utterance.lang = "en-ZA"
    utterance.rate = 1.1
    window.speech_synthesis.speak(utterance)
  }

  fn hush(self) {
    if window.supports("speechSynthesis") { window.speech_synthesis.cancel() }
  }
}
