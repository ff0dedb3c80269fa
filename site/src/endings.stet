// English's regular endings, so that the vocabulary only has to list each word's plain form.

// A word of several syllables doubles its last letter only if that syllable is stressed, which its
// spelling doesn't show.
const stressed_at_end = """
  admit babysit begin commit control debug defer eavesdrop embed equip excel expel forbid forget
  format kidnap leapfrog occur omit outwit patrol permit prefer propel refer regret submit transfer
  unplug unwrap unzip upset zigzag
  """

// A noun's plural, or a verb's third person.
pub fn with_s(word: Str) -> Text {
  if ends_in_consonant_y(word) { return "{without_last(word)}ies" }
  hisses = ["s", "x", "z", "ch", "sh"].any(ending => word.ends_with(ending))
  if hisses { "{word}es" } else { "{word}s" }
}

pub fn with_ing(word: Str) -> Text {
  has_silent_e = word.ends_with("e") and not word.ends_with("ee")
  if has_silent_e { "{without_last(word)}ing" } else { "{doubled(word)}ing" }
}

// Adds an ending that starts with an e, which is "ed", "er" or "est".
pub fn with_ending(word: Str, ending: Str) -> Text {
  if word.ends_with("e") { return "{without_last(word)}{ending}" }
  if ends_in_consonant_y(word) { return "{without_last(word)}i{ending}" }
  "{doubled(word)}{ending}"
}

// Doubles the consonant after a short, stressed vowel, as "drag" does in "dragged".
fn doubled(word: Str) -> Text {
  // The u in "quit" doesn't count as a vowel.
  letters = word.replace("qu", "q")
  last = letters[letters.size - 1]
  ends_short = is_vowel(letters[letters.size - 2]) and not is_vowel(last) and not "wxy".has(last)
  is_one_syllable = letters.bytes.count(is_vowel) == 1 and not letters.bytes[1..].has('y')
  is_stressed = is_one_syllable or stressed_at_end.words().list().has(word)
  if ends_short and is_stressed { "{word}{Char(last)}" } else { word }
}

fn is_vowel(letter: u8) -> Bool { "aeiou".has(letter) }

fn ends_in_consonant_y(word: Str) -> Bool {
  word.ends_with("y") and not is_vowel(word[word.size - 2])
}

fn without_last(word: Str) -> Str { word[..word.size - 1] }
