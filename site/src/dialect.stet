// The words that Americans and the British spell differently.

// Each form is written out, as in "flavors/flavours", since no rule says that DOCTOR has no pair.
const written_pairs: Str = embed "vocabulary/pairs.txt"

pub data Pair { american: Text, british: Text }

pub fn pairs() -> List<Pair> {
  written_pairs.words().list().map(written => {
    (american, british) = written.cut('/')
    Pair { american, british: british else panic("each pair has a slash") }
  })
}
