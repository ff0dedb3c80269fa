// What's saved of the player's work on one tune.
import json { Json }
import ./covering { is_covering }
import ./entry { look_up }
import ./finish { Finish, SavedFinish }
import ./sheet { Sheet }
import ./words { Note, Word }

pub data SavedWord { start: Int, spelling: Text }
SavedWord is Json

// `listens` counts how often the player has listened at the door for each word, and `peeks` how
// often they've opened the songbook. The answer is the lyric that makes par. The tune whose words
// changed last has the highest `change_number`, which doesn't depend on the clock being right.
//
// Pages from different releases share a save, and may not know each other's words. So every finish
// that has been a page's best is kept, in order of merit: `best`, and then `runners_up`.
pub data Progress {
  words: List<SavedWord> = [],
  listens: Map<Text, u32> = Map(),
  peeks: u32 = 0,
  has_seen_answer: Bool = false,
  best: SavedFinish? = none,
  runners_up: List<SavedFinish> = [],
  was_finished_on_its_day: Bool = false,
  change_number: u32 = 0,
}

Progress is Json { is_saved = true }

// Anyone can edit what's saved, so a count may be anywhere in its range. It stops at the top.
pub fn Progress.count_peek(edit self) {
  claim never panics
  claim @peeks == min(old @peeks + 1, u32.max_value())
  claim identical(self, Progress { ..old self, peeks: @peeks })

  @peeks = @peeks.saturating_add(1)
}

pub fn Progress.count_listen(edit self, spelling: Str) {
  claim never panics
  claim @listens.get(spelling) is some(count)
    and count == min((old @listens.get(spelling) else 0) + 1, u32.max_value())
  claim every other, count in old @listens { other == spelling or @listens.get(other) == count }
  claim identical(self, Progress { ..old self, listens: @listens })

  @listens[spelling] = (@listens.get(spelling) else 0).saturating_add(1)
}

// It would take two billion counts to overflow this, and a browser's storage can't hold them.
pub fn Progress.hint_count(self) -> Int { @listens.values().sum(count => Int(count)) + @peeks }

// It has each word on the sheet, with its place, and nothing else.
pub spec fn is_save_of(words: [SavedWord], sheet: Sheet) -> Bool {
  (every saved in words {
    0 <= saved.start < sheet.starts.size
      and sheet.starts[saved.start] is some(word)
      and word.spelling == saved.spelling
  })
    and every start, slot in sheet.starts {
      slot is none or any saved in words { saved.start == start }
    }
}

pub fn saved_words(sheet: Sheet) -> List<SavedWord> {
  claim is_save_of(result, sheet)

  var saved = List<SavedWord>()
  for start, slot in sheet.starts {
    if slot is some(word) { saved.push(SavedWord { start, spelling: word.spelling }) }
  }

  saved
}

// Anyone can edit what's saved, so each word is judged again, and left out if it breaks a rule.
pub fn Progress.sheet(self, listed: [Word], tune: [Note]) -> Sheet {
  require not tune.is_empty()
  claim never panics
  claim result.tune == tune and result.has_only(listed)

  // What was saved comes back as it was.
  claim every original: Sheet {
    if original.tune == tune and original.has_only(listed) and is_save_of(@words, original) {
      result.starts == original.starts
    }
  }

  var sheet = Sheet(tune)
  for index, saved in @words {
    invariant every original: Sheet {
      if original.tune == tune and original.has_only(listed) and is_save_of(@words, original) {
        (every start, slot in sheet.starts { slot is none or slot == original.starts[start] })
          and every done in @words[..index] { sheet.starts[done.start] is not none }
      }
    }

    if look_up(listed, saved.spelling) is some(word) { _ = sheet.place(word, saved.start) }
  }

  sheet
}

// The lyric, with the hints and the mark as they now stand.
pub fn Progress.finish_with(self, lyric: [Word]) -> Finish {
  Finish { lyric, hint_count: @hint_count(), has_seen_answer: @has_seen_answer }
}

pub fn Progress.bests(self) -> List<SavedFinish> {
  if @best is some(best) { [best] + @runners_up } else { @runners_up }
}

// The first of the saved bests that's a covering by these words, and its rank.
fn Progress.first_usable(self, listed: [Word], tune: [Note]) -> (Int, Finish)? {
  for rank, saved in @bests() {
    if saved.checked(listed, tune) is some(best) { return (rank, best) }
  }

  none
}

// A finished sheet stands in for a best that's missing, as in an older save, or that's been
// spoiled.
pub fn Progress.checked_best(self, listed: [Word], tune: [Note]) -> Finish? {
  require not tune.is_empty()
  claim if result is some(best) { is_covering(best.lyric, listed, tune) }

  if @first_usable(listed, tune) is some((_, best)) { return best }
  @finish_with(try @sheet(listed, tune).lyric())
}

// Saves a finished sheet that stands in for the best, here or on a page that knows all its words.
pub fn Progress.keep_stand_in(edit self, listed: [Word], tune: [Note]) {
  require not tune.is_empty()

  if @first_usable(listed, tune) is not none { return }
  its_own_words = @words.filter_map(saved => Word.of(saved.spelling))
  lyric = @sheet(listed, tune).lyric() else @sheet(its_own_words, tune).lyric() else return
  stand_in = @finish_with(lyric).saved()
  if not @bests().any(it => it.lyric == stand_in.lyric) { @insert_best(@bests().size, stand_in) }
}

// If the finish is this page's new best, it goes above the old one, and then climbs past those with
// unknown words for as long as it beats them.
pub fn Progress.rank_finish(edit self, listed: [Word], tune: [Note], finish: Finish) {
  (bests, saved) = (@bests(), finish.saved())
  var rank = bests.size
  if @first_usable(listed, tune) is some((best_rank, _)) {
    if not saved.beats(bests[best_rank]) { return }
    rank = best_rank
  }

  while rank > 0 and saved.beats(bests[rank - 1]) { rank -= 1 }
  @insert_best(rank, saved)
}

fn Progress.insert_best(edit self, rank: Int, saved: SavedFinish) {
  var bests = @bests()
  bests.insert(rank, saved)
  @best = bests[0]
  @runners_up = bests[1..]
}
