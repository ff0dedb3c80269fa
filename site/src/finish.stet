// A finished lyric, with the help that the player had had by then.
import json { Json }
import ./covering { is_covering }
import ./words { Note, Word, look_up }

pub type HintCount = Int where 0 <= it

pub data Finish { lyric: List<Word>, hint_count: HintCount, has_seen_answer: Bool }

// Par isn't saved, since it could be edited, and a longer songbook may lower it.
pub data SavedFinish { lyric: List<Text>, hint_count: HintCount, has_seen_answer: Bool }
SavedFinish is Json

// The rule for a later finish, for claims to use. The code goes by `SavedFinish.beats`.
pub spec fn Finish.beats(self, earlier: Finish) -> Bool {
  @lyric.size < earlier.lyric.size and not (@has_seen_answer and not earlier.has_seen_answer)
}

// This needs no list of words, so a page can rank a best that it can't show.
pub fn SavedFinish.beats(self, other: SavedFinish) -> Bool {
  @lyric.size < other.lyric.size and (other.has_seen_answer or not @has_seen_answer)
}

pub fn Finish.describe(self, par: Int) -> Text {
  over_par = @lyric.size - par
  against_par = if over_par == 0 { "right on par" } else { "{over_par} over par" }
  help = if @hint_count == 0 { "" } else { ", with {@hint_count.with_noun("hint", "hints")}" }
  answer = if @has_seen_answer { ", answer seen" } else { "" }
  "{@lyric.size.with_noun("word", "words")}, {against_par}{help}{answer}."
}

pub fn Finish.saved(self) -> SavedFinish {
  SavedFinish {
    lyric: @lyric.map(word => word.spelling),
    hint_count: @hint_count,
    has_seen_answer: @has_seen_answer,
  }
}

// It's the save of that finish, which is a covering.
pub spec fn SavedFinish.reads_as(self, finish: Finish, listed: [Word], tune: [Note]) -> Bool {
  is_covering(finish.lyric, listed, tune)
    and @lyric == finish.lyric.map(word => word.spelling)
    and @hint_count == finish.hint_count
    and @has_seen_answer == finish.has_seen_answer
}

// Anyone can edit what's saved, so this is none unless the lyric is a covering.
pub fn SavedFinish.checked(self, listed: [Word], tune: [Note]) -> Finish? {
  claim if result is some(finish) { @reads_as(finish, listed, tune) }

  // What was saved comes back as it was.
  claim every finish: Finish {
    if @reads_as(finish, listed, tune) { result == finish }
  }

  var lyric = List<Word>()
  for spelling in @lyric { lyric.push(try look_up(listed, spelling)) }

  prove every original: Finish {
    if @reads_as(original, listed, tune) {
      original.lyric.size == lyric.size and original.lyric == lyric
    }
  }

  if lyric.flat_map(word => word.notes) != tune { return none }
  Finish { lyric, hint_count: @hint_count, has_seen_answer: @has_seen_answer }
}
