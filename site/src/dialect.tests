import ./helpers { word, words_in, written }
import ./songbook { Songbook }

fn listed_spellings() -> Set<Text> { Set.of(Songbook.built_in().words.map(word => word.spelling)) }

// The start of a word in each spelling, and its endings.
const common_pairs = [
  ("behavior", "behaviour", ",s"),
  ("cancel", "cancell", "ed,ing"),
  ("catalog", "catalogue", ",s"),
  ("center", "centre", ",s"),
  ("color", "colour", ",s,ed,ing,ful"),
  ("defense", "defence", ",s"),
  ("donut", "doughnut", ",s"),
  ("favorite", "favourite", ",s"),
  ("fiber", "fibre", ",s"),
  ("flavor", "flavour", ",s"),
  ("gray", "grey", ",er,est"),
  ("harbor", "harbour", ",s"),
  ("lasagna", "lasagne", ",s"),
  ("license", "licence", ",s"),
  ("licorice", "liquorice", ""),
  ("mold", "mould", ",s,ed,ing,y,ier,iest"),
  ("mustache", "moustache", ",s"),
  ("neighbor", "neighbour", ",s"),
  ("omelet", "omelette", ",s"),
  ("organiz", "organis", "e,es,ed,ing,ation,ations"),
  ("plow", "plough", "ed,ing"),
  ("practic", "practis", "ed,ing"),
  ("program", "programme", ",s"),
  ("pajamas", "pyjamas", ""),
  ("realiz", "realis", "e,es,ed,ing"),
  ("theater", "theatre", ",s"),
  ("yodel", "yodell", "ed,ing"),
  ("yogurt", "yoghurt", ",s"),
]

test "each common word with two spellings is paired, with all of its endings" {
  known = pairs()
  for (american, british, endings) in common_pairs {
    for ending in endings.split(',') {
      expect known.has(Pair { american: "{american}{ending}", british: "{british}{ending}" })
    }
  }
}

test "both spellings of each pair are listed, and neither is in another pair" {
  listed = listed_spellings()
  var seen = Set<Text>()
  for pair in pairs() {
    for spelling in [pair.american, pair.british] {
      expect listed.has(spelling) and not seen.has(spelling)
      seen.add(spelling)
    }
  }
}

test "no listed form of a paired word is left without its own pair" {
  listed = listed_spellings()
  american = pairs().map(pair => pair.american)
  var unpaired = List<Text>()
  for spelling in american {
    for ending in ["s", "d", "ed", "ing", "er", "est", "y", "ful"] {
      form = "{spelling}{ending}"
      if listed.has(form) and not american.has(form) { unpaired.push(form) }
    }
  }

  expect unpaired == []
}

test "no British spelling is made up" {
  listed = listed_spellings()
  made_up = words_in("doctour errour capsise sise numbre cancell yodells centreed evapourate")
  expect made_up.filter(word => listed.has(word.spelling)) == []
}

test "a word is respelled only if that keeps its notes" {
  listed = Songbook.built_in().words
  mixed = words_in("color colour center centre gray grey lasagna defence donut doughnut doctor")
  expect written(mixed.map(word => Dialect.british().respelled(listed, word)))
    == "colour colour centre centre gray grey lasagna defence donut doughnut doctor"
  expect written(mixed.map(word => Dialect.american().respelled(listed, word)))
    == "color color center center gray grey lasagna defence donut doughnut doctor"
}

// DOUGHNUT can be left out of the Songbook for DONUT, which covers less. Hints use the first word
// that's listed with the right notes, so that one must never be left out in this way.
test "leaving out a spelling never empties a shelf, or hides the word that a hint gives" {
  listed = Songbook.built_in().words
  paired = pairs().flat_map(pair => words_in("{pair.american} {pair.british}"))
  var checked = List<Word>()
  for pair in pairs() {
    both = [word(pair.american), word(pair.british)].sorted_by(it => it.notes.size)
    (short, long) = (both[0].notes, both[1].notes)
    if short.size < long.size and long[..short.size] == short { checked.extend(both) }
  }

  expect checked.has(word("doughnut"))
  for spelled in checked {
    expect listed.first_where(it => it.notes == spelled.notes) is some(first)
      and not paired.has(first)
  }
}
