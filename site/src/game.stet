// The tune that's being played, and what the player has done with it.
import router
import ./audio/arrangement { Style, arrange }
import ./audio/door
import ./deeds { Deed }
import ./gigs { Standing }
import ./melody { tones_for }
import ./muffling { muffled }
import ./player
import ./preview { Preview, explain, forecast }
import ./progress { Progress, saved_words }
import ./puzzle { TuneId }
import ./round { Round }
import ./saves { saved_tunes }
import ./songbook { Songbook }
import ./spelling_choice
import ./tunes
import ./words { Word }

live saves = saved_tunes(on.outside_change: catch_up())

// This follows `tunes.current`, and changes along with the round, so the two always agree.
pub var id = tunes.current
live saved = @saves.get(@id)
pub live all_saved = @saves.all()
var round = Round(Frozen.of(Songbook.built_in()), @id, @saved)
pub live book = @round.book
pub live puzzle = @round.puzzle
pub live tones = tones_for(@puzzle.notes, @id.seed)
pub live style = Style.for_seed(@id.seed)
pub live sheet = @round.sheet
pub live lyric = @round.lyric()
pub live best = @round.best(@saved)
pub live answer = @round.answer(spelling_choice.dialect)

// What's in the field, and why it was last refused.
pub var typed = ""
pub var complaint: Text? = none

// A paste can put several words in the field, and they're taken one at a time.
live spellings = @typed.lower_ascii().words().list().map(spelling => "{spelling}")
pub live draft = if @lyric is none { Preview.of(@sheet, @spellings.first() else "") } else { none }
pub live outlook = @spellings.first().map(spelling => forecast(@book.words, @sheet, spelling))

task follow_tune {
  restart on tunes.current

  @id = tunes.current
  @round = Round(@book, @id, @saved)
  @typed = ""
  @complaint = none

  // A browser lets a tune play by itself only if a click has asked for it.
  if router.arrival == :pushed { play_tune() } else { player.stop() }
}

pub fn standing_of(tune: TuneId) -> Standing? { Standing.of(@book, tune, try @all_saved.get(tune)) }

pub fn play_tune() {
  score = if @lyric is some(words) {
    arrange(@style, @tones, words)
  } else {
    door.whole_tune(@tones, @sheet, @style.eighth_seconds())
  }

  player.perform(:tune, score)
}

// Takes in what another tab has done to the same tune.
fn catch_up() {
  if @saved.words == saved_words(@sheet) { return }
  @round.load(@saved)
  player.stop()
}

fn record(deed: Deed) { @saves.record(@id, @round, deed) }

// `inserted` is what has just been typed or pasted, wherever that was in the text.
pub fn set_typed(text: Str, inserted: Str = "") {
  has_grown = text.size > @typed.size and text.starts_with(@typed)

  // The space that stays after a refused word mustn't send it again while it's being corrected.
  has_new_space = inserted.ends_with(" ") or not @typed.ends_with(" ")
  @typed = text
  @complaint = none
  if has_grown and text.lower_ascii().bytes.last() is some(letter) and letter is 'a'..='z' {
    player.blip(door.one_letter(@tones, @draft, letter))
  }

  if text.ends_with(" ") and has_new_space { submit() }
}

// Leaves a refused word in the field to be corrected, along with any after it. Words after the one
// that finishes the lyric are dropped.
pub fn submit() {
  if @lyric is not none { return }
  waiting = @spellings
  ending = if @typed.ends_with(" ") { " " } else { "" }
  @typed = ""
  for index, spelling in waiting {
    verdict = @round.enter(spelling) else break
    match verdict {
      :fits(word, start) => player.perform(:phrase, door.one_word(@tones, word, start))
      :refused(refusal) => {
        @typed = waiting[index..].join(" ") + ending
        @complaint = explain(refusal, @sheet, spelling)
        break
      }
    }
  }

  if @lyric is none { return record(:wrote) }
  tunes.check_calendar()
  record(:finished(tunes.today))
  open_door()
}

pub fn bring_back_best() {
  @round.bring_back(@saved)
  set_typed("")
  record(:wrote)
  open_door()
}

// The finale takes the focus as it's drawn, which may scroll the door out of sight.
action open_door() {
  restart if running

  play_tune()
  await next_draw()
  Window.scroll_into_view("house")
}

// The songbook lists the words for the cursor's note, so picking one chooses that note.
pub fn choose(word: Word) {
  move_to(@sheet.cursor)
  @typed = word.spelling
  submit()
}

pub fn pick_note(note: Int) {
  move_to(note)
  player.blip(door.one_note(@tones, note))
}

pub fn move_to(note: Int) {
  @round.move_to(note)
  @complaint = none
}

// The note whose word Erase would take, which is the one at the cursor or else the nearest before
// it.
pub live erasable =
  List.filled_by(@sheet.cursor + 1, note => note).last_where(note => @sheet.is_covered(note))

pub fn erase() {
  note = @erasable else return
  @round.remove(note)
  @complaint = none
  record(:wrote)
  player.stop()
}

pub fn start_over() {
  @round.load(Progress())
  set_typed("")
  record(:wrote)
  player.stop()
}

live plan = @round.plan()

// The fewest words that the lyric can have, if those on the sheet stay.
pub live fewest_from_here = @plan.lyric.size

pub fn result(words: [Word]) -> Text { @saved.finish_with(words).describe(@puzzle.par()) }

// A hint is about the first word of the gap at the cursor, or else of the next one.
live hinted_gap = @plan.gaps.first_where(gap => @sheet.cursor < gap.end) else @plan.gaps.first()
live hinted_word = @hinted_gap.map(gap => gap.best[0])
pub live hint = overheard()
pub live has_more_to_hear = @hint?.contains("·") else true

// The first listen gives the word's shape, and each one after that gives a letter. Listens are
// counted under the plan's spelling, which the box doesn't change, so both spellings share them.
fn overheard() -> Text? {
  word = try @hinted_word
  listens = try @saved.listens.get(word.spelling)
  muffled(spelling_choice.dialect.respelled(@book.words, word), made_out: Int(listens) - 1)
}

pub fn listen_at_door() {
  gap = @hinted_gap else return
  move_to(gap.start)
  record(:listened(gap.best[0].spelling))
}

pub fn count_peek() { record(:peeked) }

pub fn mark_answer_seen() { record(:saw_answer) }
