// What's saved of the player's work on one tune.
import json { Json }
import ./bests {
  are_unusable, first_usable, is_best_of, is_fuller, is_no_worse_than, with_stand_in,
}
import ./covering { is_covering }
import ./finish { Finish, SavedFinish }
import ./sheet { Sheet }
import ./words { Note, Word, look_up }

pub data SavedWord { start: Int, spelling: Text }
SavedWord is Json

// `listens` counts how often the player has listened at the door for each word, and `peeks` how
// often they've opened the songbook. The answer is the lyric that makes par. The tune whose words
// changed last has the highest `change_number`, which doesn't depend on the clock being right.
//
// `best` and `runners_up` are one ranked list, which `bests()` gives. It's saved in two fields
// since earlier releases read and write only the top one.
pub type Progress {
  pub words: List<SavedWord> = [],
  pub listens: Map<Text, u32> = Map(),
  pub peeks: u32 = 0,
  pub has_seen_answer: Bool = false,
  best: SavedFinish? = none,
  runners_up: List<SavedFinish> = [],
  pub was_finished_on_its_day: Bool = false,
  pub change_number: u32 = 0,
}

pub Progress is Json { is_saved = true }

pub fn Progress.new() -> Progress { Progress {} }

// Anyone can edit what's saved, so a count may be anywhere in its range. It stops at the top.
pub fn Progress.count_peek(edit self) {
  claim never panics
  claim @peeks == min(old @peeks + 1, u32.max_value())
  claim identical(self, Progress { ..old self, peeks: @peeks })

  @peeks = @peeks.saturating_add(1)
}

pub fn Progress.count_listen(edit self, spelling: Str) {
  claim never panics
  claim @listens.get(spelling) is some(count)
    and count == min((old @listens.get(spelling) else 0) + 1, u32.max_value())
  claim every other, count in old @listens { other == spelling or @listens.get(other) == count }
  claim identical(self, Progress { ..old self, listens: @listens })

  @listens[spelling] = (@listens.get(spelling) else 0).saturating_add(1)
}

// It would take two billion counts to overflow this, and a browser's storage can't hold them.
pub fn Progress.hint_count(self) -> Int { @listens.values().sum(count => Int(count)) + @peeks }

// It has each word on the sheet, with its place, and nothing else.
pub spec fn is_save_of(words: [SavedWord], sheet: Sheet) -> Bool {
  (every saved in words {
    0 <= saved.start < sheet.starts.size
      and sheet.starts[saved.start] is some(word)
      and word.spelling == saved.spelling
  })
    and every start, slot in sheet.starts {
      slot is none or any saved in words { saved.start == start }
    }
}

pub fn saved_words(sheet: Sheet) -> List<SavedWord> {
  claim is_save_of(result, sheet)

  var saved = List<SavedWord>()
  for start, slot in sheet.starts {
    if slot is some(word) { saved.push(SavedWord { start, spelling: word.spelling }) }
  }

  saved
}

// Anyone can edit what's saved, so each word is judged again, and left out if it breaks a rule.
pub fn Progress.sheet(self, listed: [Word], tune: [Note]) -> Sheet {
  require not tune.is_empty()
  claim never panics
  claim result.tune == tune and result.has_only(listed)

  // What was saved comes back as it was.
  claim every original: Sheet {
    if original.tune == tune and original.has_only(listed) and is_save_of(@words, original) {
      result.starts == original.starts
    }
  }

  var sheet = Sheet(tune)
  for index, saved in @words {
    invariant every original: Sheet {
      if original.tune == tune and original.has_only(listed) and is_save_of(@words, original) {
        (every start, slot in sheet.starts { slot is none or slot == original.starts[start] })
          and every done in @words[..index] { sheet.starts[done.start] is not none }
      }
    }

    if look_up(listed, saved.spelling) is some(word) { _ = sheet.place(word, saved.start) }
  }

  sheet
}

// The lyric, with the hints and the mark as they now stand.
pub fn Progress.finish_with(self, lyric: [Word]) -> Finish {
  Finish { lyric, hint_count: @hint_count(), has_seen_answer: @has_seen_answer }
}

// Every finish that has been a best, in order of merit.
pub fn Progress.bests(self) -> List<SavedFinish> {
  if @best is some(best) { [best] + @runners_up } else { @runners_up }
}

// This copies nothing, so it's quick for a thousand tunes. No page saves runners-up without a top
// best, and those in an entry that's been edited that way don't count here.
pub fn Progress.has_top_best(self) -> Bool {
  claim result == (@bests().size > @runners_up.size)

  @best is not none
}

pub fn Progress.set_bests(edit self, bests: [SavedFinish]) {
  require not bests.is_empty()
  claim @bests() == bests and @has_top_best()
  claim identical(self, Progress { ..old self, best: @best, runners_up: @runners_up })

  @best = bests[0]
  @runners_up = bests[1..]
}

// Where no saved best can be shown, a finished sheet is the best's stand-in. That happens in an
// older save, and if each best has been spoiled or has a word that this page doesn't know.
pub fn Progress.checked_best(self, listed: [Word], tune: [Note]) -> Finish? {
  require not tune.is_empty()
  claim if result is some(best) { is_covering(best.lyric, listed, tune) }

  if first_usable(@bests(), listed, tune) is some(best) { return best.finish }
  @finish_with(try @sheet(listed, tune).lyric())
}

// The saved words are a sheet as a page saves it, and this page knows them all.
pub spec fn Progress.is_readable_by(self, listed: [Word], tune: [Note]) -> Bool {
  any sheet: Sheet {
    sheet.tune == tune and sheet.has_only(listed) and is_save_of(@words, sheet)
  }
}

// Saves a stand-in as a best, so that it outlasts a change to the sheet or the counts. It may be
// standing in on this page, or on a fuller one.
pub fn Progress.keep_stand_in(edit self, listed: [Word], tune: [Note]) {
  require not tune.is_empty()
  claim identical(self, Progress { ..old self, best: @best, runners_up: @runners_up })
  claim every saved in (old self).bests() { @bests().has(saved) }
  claim if (old self).checked_best(listed, tune) returns some(was) {
    is_best_of(was, @bests(), listed, tune)
  }

  claim if (old self).checked_best(listed, tune) returns none {
    are_unusable(@bests(), listed, tune)
  }

  claim every fuller: List<Word> {
    if is_fuller(fuller, listed)
        and @is_readable_by(fuller, tune)
        and (old self).checked_best(fuller, tune) returns some(was) {
      is_no_worse_than(was, @bests(), fuller, tune)
    }
  }

  var bests = @bests()
  if first_usable(bests, listed, tune) is not none { return }

  // A fuller page may see a finished sheet where this one sees a gap.
  if @unknown_lyric(listed, tune) is some(lyric) {
    bests = with_stand_in(bests, @finish_with(lyric))
  }

  // This page may see one itself.
  if @sheet(listed, tune).lyric() is some(lyric) {
    bests = with_stand_in(bests, @finish_with(lyric))
  }

  if not bests.is_empty() { @set_bests(bests) }
}

// The lyric of a sheet that was finished with a word that isn't listed here.
fn Progress.unknown_lyric(self, listed: [Word], tune: [Note]) -> List<Word>? {
  require not tune.is_empty()
  claim if result is some(lyric) { not is_covering(lyric, listed, tune) }
  claim every sheet: Sheet {
    if sheet.tune == tune and is_save_of(@words, sheet) {
      if sheet.is_finished() and not sheet.has_only(listed) {
        result == sheet.words()
      } else {
        result is none
      }
    }
  }

  its_own_words = @words.filter_map(saved => Word.of(saved.spelling))
  prove every saved in @words {
    every word: Word {
      if word.spelling == saved.spelling {
        Word.of(saved.spelling) == word and its_own_words.has(word)
      }
    }
  }

  lyric = try @sheet(its_own_words, tune).lyric()
  if lyric.all(word => listed.has(word)) { none } else { lyric }
}
