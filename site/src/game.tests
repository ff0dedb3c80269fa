// Plays the real page at random, and compares it with a plain model after each move. The model has
// only the songbook's spellings, and the letters that it reads off the staff.
import random
import test_tabs { BrowserTab, css, open_tab }
import ./audio/quiet { QuietSpeaker }
import ./audio/speaker { Speaker }
import ./page_helpers { hint, letters, result_in }

with test_tabs, Speaker = QuietSpeaker {}

fn sound(spelling: Str) -> Text {
  spelling.bytes.filter(letter => "ABCDEFG".has(letter)).map(letter => "{Char(letter)}").join("")
}

data Placed { start: Int, spelling: Text }

fn Placed.end(self) -> Int { @start + sound(@spelling).size }

fn Placed.overlaps(self, other: Placed) -> Bool { @start < other.end() and other.start < @end() }

// `choices` is every way to put a listed word under the tune, and `placed` is in the tune's order.
data Model { tune: Text, choices: List<Placed>, placed: List<Placed> = [] }

fn Model.new(tune: Str) -> Model {
  var choices = List<Placed>()
  for word in Songbook.built_in().words {
    spelling = word.spelling.upper_ascii()
    notes = sound(spelling)
    for start in 0..tune.size {
      if tune[start..].starts_with(notes) { choices.push(Placed { start, spelling }) }
    }
  }

  Model { tune, choices }
}

fn Model.word_over(self, note: Int) -> Placed? {
  @placed.first_where(word => word.start <= note < word.end())
}

fn Model.place(edit self, word: Placed) {
  @placed.retain(other => not other.overlaps(word))
  @placed.push(word)
  @placed.sort_by(it => it.start)
}

// Tries every way to sing one word, then two, and so on, without losing any of `kept`.
fn Model.fewest(self, kept: [Placed]) -> Int {
  usable = @choices.filter(word => kept.has(word) or not kept.any(it => it.overlaps(word)))
  var reached = Set.of([0]), rounds = 0
  while not reached.has(@tune.size) {
    reached = Set.of(usable.filter(word => reached.has(word.start)).map(word => word.end()))
    rounds += 1
  }

  rounds
}

fn Model.open_count(self) -> Int { @tune.size - @placed.sum(word => word.end() - word.start) }

fn Model.click(self, tab: BrowserTab, note: Int) {
  word = @word_over(note).map(it => ", in {it.spelling}") else ""
  tab.click("Note {note + 1}, {Char(@tune[note])}{word}")
}

fn Model.expect_shown(self, tab: BrowserTab) {
  (count, par, reach) = (@placed.size, @fewest([]), @fewest(@placed))
  expect tab.texts(css(".tally dd")) == ["{@open_count()}", "{count}", "{par}"]
  expect tab.texts(css(".inked")).join("").upper_ascii() == @placed.map(it => it.spelling).join("")
  for word in @placed {
    expect tab.is_visible("Note {word.start + 1}, {Char(@tune[word.start])}, in {word.spelling}")
  }

  expect tab.count(css(".house.open")) == if @open_count() == 0 { 1 } else { 0 }
  if @open_count() == 0 {
    against_par = if count == par { "right on par" } else { "{count - par} over par" }
    expect result_in(tab).starts_with("{count} words, {against_par}")
  } else if count > 0 {
    expect tab.texts(css(".remark"))[0]
      == if reach == par {
        "You can still make par."
      } else {
        "If you keep these where they are, the best you can do is {reach} words. That still opens the door."
      }
  }
}

// Listens until the whole word is out, and sings it where the hint has left the cursor.
fn Model.follow_hint(edit self, tab: BrowserTab) {
  tab.click(if tab.is_visible("Hint") { "Hint" } else { "Hear more" })
  while tab.is_enabled("Hear more") { tab.click("Hear more") }
  spelling = hint(tab)
  cursor = tab.name_of(css(".cell[aria-current]"))
  word = @choices.first_where(
    it => it.spelling == spelling and cursor.starts_with("Note {it.start + 1},")
  ) else panic("a hint is a listed word that fits at the cursor")
  tab.paste("Your word", "{spelling} ")
  @place(word)
}

test "the page agrees with a plain model, and its hints reach the count of words that it promised" {
  set_time_limit(240s)
  (seed, length) =
    each((3, "jingle"), (4, "jingle"), (5, "single"), (20270108, "single"), (6, "epic"))
  tab = open_tab("/?tune={seed}&length={length}")
  var model = Model(letters(tab)), rng = random.new(seed)
  for _ in 0..24 {
    note = rng.below(model.tune.size)
    if model.word_over(note) is some(word) and (model.open_count() == 0 or rng.below(2) == 0) {
      model.click(tab, note)
      tab.click(if model.open_count() == 0 { "Erase {word.spelling}" } else { "Erase" })
      model.placed.retain(other => other != word)
    } else {
      choices = model.choices.filter(it => it.start == note)
      word = choices[rng.below(choices.size)]
      model.click(tab, note)
      tab.paste("Your word", "{word.spelling} ")
      model.place(word)
    }

    model.expect_shown(tab)
  }

  tab.reload()
  model.expect_shown(tab)
  promised = model.fewest(model.placed)
  while model.open_count() > 0 {
    model.follow_hint(tab)
    model.expect_shown(tab)
  }

  expect model.placed.size == promised
}

test "par is in reach all the way, for a player who follows the hints from the start" {
  set_time_limit(240s)
  tab = open_tab(each("/?tune=7&length=jingle", "/?tune=8", "/?tune=99999999&length=epic"))
  var model = Model(letters(tab))
  while model.open_count() > 0 {
    model.follow_hint(tab)
    model.expect_shown(tab)
  }

  expect model.placed.size == model.fewest([])
}
