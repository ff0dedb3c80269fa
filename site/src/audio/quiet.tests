import ./score { Score }
import ./speaker { Speaker }

// With this in place of the browser's audio, a page test doesn't need Chromium.
pub data QuietSpeaker {}

pub QuietSpeaker is Speaker {
  fn play(self, _score: Score) -> Speaker.play { :ok }
  fn hush(self) {}
}
