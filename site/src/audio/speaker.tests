// This test keeps the browser's own audio and workers, so it runs in Chromium. It listens to the
// saved file, and test/listen.mjs listens to what's played.
import test_tabs { becomes_true, css, open_tab }
import ../helpers { words_in }
import ../melody { tones_for }
import ../words { sound_of }
import ./arrangement { arrange }
import ./ear { excerpt, loudness, note_heard }
import ./wav

const header_size = 44

fn samples_of(file: [u8]) -> List<F32> {
  List.filled_by((file.size - header_size) / 2, index => {
    bits = file.le16(header_size + 2 * index) else panic("it's within the file")
    F32(F64(i16.wrap(bits)) / 32_767.0)
  })
}

test "a jingle is played, sung and saved" with test_tabs {
  set_time_limit(120s)

  // The first is the band's own lyric, and the second isn't.
  (lyric, first_word, file_name) = each(
    ("gargled earwig ", "GARGLED", "gargled-earwig.wav"),
    ("gag red eating ", "GAG", "gag-red-eating.wav"),
  )
  tab = open_tab("/?tune=1&length=jingle")
  tab.click("Play the tune")
  expect becomes_true(1s, () => tab.count(css(".sounding")) == 1)
  tab.type("Your word", lyric)
  expect becomes_true(5s, () => tab.texts(css(".bubble")) == [first_word])

  tab.click("Save the song")
  expect becomes_true(5s, () => tab.downloads().size == 1)
  song = tab.downloads()[0]
  expect song.name == file_name

  // Eight bars at 118 beats a minute take just over 16 seconds.
  expect song.body.size / (2 * sample_rate) == 16

  // It's the whole band with the player's own words, to within the rounding to 16 bits.
  samples = samples_of(song.body)
  tones = tones_for(sound_of(lyric), 1)
  expected = arrange(:disco, tones, words_in(lyric)).render()
  expect song.body[..header_size] == wav.encode(expected)[..header_size]
  expect samples.size == expected.size
  expect every index, sample in samples { (sample - expected[index]).abs() < 0.0001 }

  // The guitar's solo begins after three bars, and has the tune that's on the staff.
  eighth = 30.0 / 118.0
  solo = tones.map(tone => excerpt(samples, F64(24 + tone.start) * eighth + 0.08, 0.15))
  expect solo.map(note => note_heard(note)) == tab.texts(css(".letter"))
  expect solo.all(note => loudness(note) > 0.1)
}
