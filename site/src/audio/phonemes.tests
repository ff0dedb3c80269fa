import ../songbook { Songbook }

test "the singer's pronunciation" {
  (spelling, expected) = each(
    ("cabbage", "k a b ih j"),
    ("dragon", "d r a g ah n"),
    ("face", "f eh y s"),
    ("faded", "f eh y d ih d"),
    ("babbled", "b a b uh l d"),
    ("knight", "n ah y t"),
    ("cheddar", "t sh eh d ah r"),
    ("be", "b ee"),
  )
  expect pronounce(spelling).map(sound => sound.name).join(" ") == expected
}

test "every listed word has a vowel to sing" {
  mumbled = Songbook.built_in().words
    .filter(word => pronounce(word.spelling).all(sound => sound.manner != :vowel))
  expect mumbled == []
}
