import ./helpers { word, words_in, written }
import ./words { sound_of }

test "each gap gets its own fewest words, which stop short of the player's" {
  var sheet = Sheet(sound_of("dagegg"))
  expect sheet.place(word("get"), 2)
  plan = plan_for(words_in("dragon egg get do a day go"), sheet)
  expect written(plan.lyric) == "day get go go"
  expect plan.gaps.map(gap => "{gap.start}-{gap.end} {written(gap.best)}")
    == ["0-2 day", "4-6 go go"]
}
