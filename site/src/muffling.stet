// Writes a word as it's heard through the door, for a hint or a challenge.
import ./words { Word, gets_upstairs, note_of_char }

// DRAGON comes out as "D·AG··". Its first few thumps may be made out.
pub fn muffled(word: Word, made_out: Int = 0) -> Text {
  claim utf8_chars(result) == as_heard(utf8_chars(word.spelling), made_out)

  var shown = "", thumps = 0
  spec var done: List<Int> = []
  for letter in word.spelling.chars {
    invariant done + utf8_chars(_rest) == utf8_chars(word.spelling)
    invariant utf8_chars(shown) == as_heard(done, made_out)
    invariant thumps == done.count(it => not gets_upstairs(it))

    spec done = done + [Int(letter)]
    is_thump = note_of_char(letter) is none
    if is_thump { thumps += 1 }
    shown.push_char(if is_thump and thumps > made_out { '·' } else { letter.upper_ascii() })
  }

  shown
}

// A letter shows in capitals if it's a note or one of the first thumps, and otherwise as a dot.
spec fn as_heard(letters: [Int], made_out: Int) -> [Int] {
  last = letters.last() else return []
  is_clear = gets_upstairs(last) or letters.count(letter => not gets_upstairs(letter)) <= made_out
  capital = if 'a' <= last <= 'z' { last - 'a' + 'A' } else { last }
  as_heard(letters[..letters.size - 1], made_out) + [if is_clear { capital } else { Int('·') }]
}
