// Plays small, crowded sheets against a model that tries every arrangement of the words.
import random
import ./entry { enter }
import ./helpers { words_in }
import ./words { Note }

data Placed { word: Word, start: Int }

fn Placed.end(self) -> Int { @start + @word.notes.size }

fn Placed.overlaps(self, other: Placed) -> Bool { @start < other.end() and other.start < @end() }

// `placed` is in the tune's order.
data Model { tune: List<Note>, placed: List<Placed> = [], cursor: Int = 0, is_chosen: Bool = false }

fn Model.places_for(self, word: Word) -> List<Placed> {
  List
    .filled_by(@tune.size, start => Placed { word, start })
    .filter(it => @tune[it.start..].starts_with(word.notes))
}

// Each has the new word first, and then the sheet's in their old order.
fn Model.arrangements(self, new: Word) -> List<List<Placed>> {
  var found: List<List<Placed>> = [[]]
  for word in [new] + @placed.map(it => it.word) {
    found = found.flat_map(begun => {
      @places_for(word)
        .filter(it => not begun.any(other => other.overlaps(it)))
        .map(it => begun + [it])
    })
  }

  found
}

fn Model.moved_by(self, arrangement: [Placed]) -> List<Word> {
  var moved = List<Word>()
  for index, before in @placed {
    if arrangement[index + 1] != before { moved.push(before.word) }
  }

  moved
}

// The lowest is the best. The items follow "Where a word goes", in README.md.
fn Model.rank(self, arrangement: [Placed]) -> (Bool, Int, List<Int>, List<Int>) {
  var lengths = List.filled(@tune.size, 0)
  for it in arrangement {
    if it.word.notes.size > 1 { lengths[it.start] = -it.word.notes.size }
  }

  (
    arrangement[0].start != @cursor,
    @moved_by(arrangement).size,
    lengths,
    arrangement.map(it => it.start),
  )
}

// Returns where the word went and which words moved, or none if it fits nowhere.
fn Model.enter(edit self, word: Word) -> (Int, List<Word>)? {
  places = @places_for(word)
  at_cursor = places.first_where(it => it.start == @cursor)
  var new = try (at_cursor else places.min_by(it => @placed.count(other => other.overlaps(it))))
  var moved = List<Word>()
  if not (@is_chosen and at_cursor is not none)
      and @arrangements(word).min_by(it => @rank(it)) is some(best) {
    (new, moved) = (best[0], @moved_by(best))
    @placed = best[1..]
  }

  @placed.retain(other => not other.overlaps(new))
  @placed.push(new)
  @placed.sort_by(it => it.start)
  open = List
    .filled_by(@tune.size, note => note)
    .filter(note => not @placed.any(it => it.start <= note < it.end()))
  @cursor = open.first_where(note => note >= new.end()) else open.first() else 0
  @is_chosen = false
  (new.start, moved)
}

test "each word goes where the model puts it, and moves the same words" (seed: u32) {
  listed = words_in("a an be he by bee baa ear tea about able bean baba")
  var rng = random.new(seed)
  tune = List.filled_by(4 + rng.below(7), _ => [Note.a, :b, :e][rng.below(3)])
  var sheet = Sheet(tune), model = Model { tune }
  for _ in 0..20 {
    note = rng.below(tune.size)
    match rng.below(8) {
      0 => {
        sheet.move_to(note)
        (model.cursor, model.is_chosen) = (note, true)
      }
      1 => if model.placed.find_where(it => it.start <= note < it.end()) is some(index) {
        sheet.remove(note)
        (model.cursor, model.is_chosen) = (model.placed.remove(index).start, true)
      }
      else => {
        word = listed[rng.below(listed.size)]
        expect Landing.of(sheet, word).map(it => (it.start, it.moved)) == model.enter(word)
        _ = enter(listed, edit sheet, word.spelling)
      }
    }

    expect sheet.words() == model.placed.map(it => it.word) and sheet.cursor == model.cursor
    for it in model.placed { expect sheet.starts[it.start] == it.word }
  }
}
