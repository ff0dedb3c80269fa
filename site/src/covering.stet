// Finds the fewest words that cover a tune, which is its par.
import ./words { Note, Word }

// What's heard upstairs when these words are sung, one after another.
pub spec fn heard(lyric: [Word]) -> [Note] { lyric.flat_map(word => word.notes) }

// The note on which one of a lyric's words begins.
pub spec fn first_note(lyric: [Word], index: Int) -> Int {
  require 0 <= index <= lyric.size

  heard(lyric[..index]).size
}

pub spec fn is_covering(lyric: [Word], listed: [Word], tune: [Note]) -> Bool {
  heard(lyric) == tune and every word in lyric { listed.has(word) }
}

// Whether the word sounds the tune's notes from `start` on.
pub fn fits(word: Word, tune: [Note], start: Int) -> Bool {
  0 <= start <= tune.size - word.notes.size and tune[start..start + word.notes.size] == word.notes
}

// The shortlist has only listed words, and has one with the same notes as any that fits the tune.
pub spec fn is_shortlist_of(shortlist: [Word], listed: [Word], tune: [Note]) -> Bool {
  (every word in shortlist { listed.has(word) }) and every word in listed {
    every start in 0..tune.size {
      if fits(word, tune, start) {
        any other in shortlist { other.notes == word.notes }
      }
    }
  }
}

// The best way to finish from some note: how many words it takes, and where the first is listed.
data Route { word_count: Int, first: Int }

// Where two words are as good, it takes the one that's listed first.
pub fn fewest_words(listed: [Word], tune: [Note]) -> List<Word>? {
  claim if result is some(best) { is_covering(best, listed, tune) }
  claim every other: List<Word> {
    if is_covering(other, listed, tune) { result is some(best) and best.size <= other.size }
  }

  routes = find_routes(listed, tune)
  prove every other: List<Word> {
    if is_covering(other, listed, tune) { takes_at_most(routes[0], other.size) }
  } by {
    no_covering_is_shorter(listed, tune, routes, other, 0)
  }

  var lyric = List<Word>(), start = 0
  var route = try routes[0]
  while start < tune.size {
    invariant routes[start] == route
    invariant routes[0] is some(whole) and whole.word_count == lyric.size + route.word_count

    lyric.push(listed[route.first])
    start += listed[route.first].notes.size
    route = try routes[start]
  }

  lyric
}

// Works back from the end of the tune, so that each note can build on those after it.
fn find_routes(listed: [Word], tune: [Note]) -> List<Route?> {
  claim are_best(listed, tune, result, 0)

  var routes: List<Route?> = List.filled(tune.size, none)
  routes.push(Route { word_count: 0, first: 0 })
  for start in reverse 0..tune.size {
    invariant are_best(listed, tune, routes, start)

    routes[start] = best_route(listed, tune, routes, start)
  }

  routes
}

fn best_route(listed: [Word], tune: [Note], routes: [Route?], start: Int) -> Route? {
  proved require routes.size == tune.size + 1
  claim is_best(listed, tune, routes, start, result)

  var best: Route? = none
  for index, word in listed {
    if not fits(word, tune, start) { continue }
    rest = routes[start + word.notes.size] else continue
    if best is some(found) and found.word_count <= rest.word_count + 1 { continue }
    best = Route { word_count: rest.word_count + 1, first: index }
  }

  best
}

spec fn takes_at_most(route: Route?, word_count: Int) -> Bool {
  route is some(found) and found.word_count <= word_count
}

// The route's first word fits and leads on to another route, and no other word does better.
spec fn is_best(listed: [Word], tune: [Note], routes: [Route?], start: Int, route: Route?) -> Bool {
  is_real = if route is some(found) {
    0 <= found.first < listed.size
      and fits(listed[found.first], tune, start)
      and routes[start + listed[found.first].notes.size] is some(rest)
      and found.word_count == rest.word_count + 1
  } else {
    true
  }

  is_real and every word in listed {
    if fits(word, tune, start) and routes[start + word.notes.size] is some(rest) {
      takes_at_most(route, rest.word_count + 1)
    }
  }
}

spec fn are_best(listed: [Word], tune: [Note], routes: [Route?], from: Int) -> Bool {
  routes.size == tune.size + 1
    and routes[tune.size] is some(last)
    and last.word_count == 0
    and every start in from..tune.size { is_best(listed, tune, routes, start, routes[start]) }
}

proof fn no_covering_is_shorter(
  listed: [Word],
  tune: [Note],
  routes: [Route?],
  other: [Word],
  start: Int,
) {
  require are_best(listed, tune, routes, 0), 0 <= start <= tune.size
  claim if is_covering(other, listed, tune[start..]) { takes_at_most(routes[start], other.size) }

  if other.size > 0 and is_covering(other, listed, tune[start..]) {
    prove heard(other) == other[0].notes + heard(other[1..])
    no_covering_is_shorter(listed, tune, routes, other[1..], start + other[0].notes.size)
  }
}

// Each word of a covering can be swapped for the shortlist's word with the same notes.
pub proof fn shortlist_covers(
  shortlist: [Word],
  listed: [Word],
  tune: [Note],
  lyric: [Word],
  start: Int,
) {
  require is_shortlist_of(shortlist, listed, tune), 0 <= start <= tune.size
  require is_covering(lyric, listed, tune[start..])

  spec swapped = sound_alikes(shortlist, lyric)
  claim is_covering(swapped, shortlist, tune[start..]) and swapped.size == lyric.size

  if lyric.size > 0 {
    prove heard(lyric) == lyric[0].notes + heard(lyric[1..])
    prove fits(lyric[0], tune, start)
    shortlist_covers(shortlist, listed, tune, lyric[1..], start + lyric[0].notes.size)
    prove swapped == [swapped[0]] + sound_alikes(shortlist, lyric[1..])
  }
}

pub spec fn sound_alikes(shortlist: [Word], lyric: [Word]) -> [Word] {
  lyric.map(word => shortlist.first_where(other => other.notes == word.notes) else word)
}
