// This test keeps the browser's own audio and workers, so it runs in Chromium.
import test_tabs { becomes_true, css, open_tab }

test "a jingle is played, sung and saved" with test_tabs {
  set_time_limit(120s)
  tab = open_tab("/?tune=1&length=jingle")
  tab.click("Play the tune")
  expect becomes_true(1s, () => tab.count(css(".sounding")) == 1)
  tab.type("Your word", "gargled earwig ")
  expect becomes_true(5s, () => tab.texts(css(".bubble")) == ["GARGLED"])

  tab.click("Save the song")
  expect becomes_true(5s, () => tab.downloads().size == 1)
  song = tab.downloads()[0]
  expect song.name == "gargled-earwig.wav"

  // Eight bars at 118 beats a minute take just over 16 seconds.
  expect song.body.size / (2 * sample_rate) == 16
}
