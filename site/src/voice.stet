// Says a word aloud. It's a port so that a test can listen.
import browser

pub port Voice {
  say(text: Str)
}

pub data BrowserVoice {}

pub BrowserVoice is Voice {
  fn say(self, text: Str) {
    if not window.supports("speechSynthesis") { return }
    window.speech_synthesis.cancel()

    // Some voices read a capital by itself as "capital I".
    window.speech_synthesis.speak(SpeechSynthesisUtterance(if text == "I" { "i" } else { text }))
  }
}
