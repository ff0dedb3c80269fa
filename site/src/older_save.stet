// Reads a save from before the gig book, which has every tune's entry in one JSON object.
import json
import ./progress { Progress }
import ./puzzle { Length }

// If it can't be read whole, each entry is found by its name, and read by itself. That works even
// if a damaged one has spoiled the JSON around it.
pub fn read(text: Str) -> Map<Text, Progress>? {
  if json.try_decode<Map<Text, Progress>>(text) is some(whole) { return whole }

  var entries = Map<Text, Progress>()
  for length in Length.all {
    for piece in text.split_text("\"{length.name}-").list()[1..] {
      (number, some(rest)) = piece.cut('"') else continue
      if read_entry(rest) is some(progress) { entries["{length.name}-{number}"] = progress }
    }
  }

  entries
}

// Reads the object that follows a name, as far as the brace that closes it.
fn read_entry(rest: Str) -> Progress? {
  value = try rest.trim().strip_prefix(":")
  var depth = 0
  for at, letter in value.bytes {
    if letter == '{' { depth += 1 }
    if letter == '}' {
      depth -= 1
      if depth == 0 { return json.try_decode<Progress>(value[..at + 1]) }
    }
  }

  none
}
