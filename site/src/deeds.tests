// Plays two days' tunes at random in two tabs as the days pass, and compares the page with a plain
// model after each move.
import clock { FakeClock }
import random { Rng }
import test_tabs { BrowserTab, css, open_tab, wait }
import ./audio/quiet { QuietSpeaker }
import ./audio/speaker { Speaker }

// The clock starts at noon UTC on 2 January 2027.
with test_tabs, Speaker = QuietSpeaker {}, Clock = FakeClock { ms: 1_798_891_200_000 }

const addresses: [Str; 2] = ["/?tune=20270102", "/?tune=20270103"]
const par_lyrics: [Str; 2] = ["SERENADE DRAGGED SEAWEED", "APPLAUDED EMBRACE ZIGZAGGED"]
const word_for_note: [Str; 7] = ["A", "BY", "CRY", "DO", "HE", "OF", "GO"]

// The par lyric, with some of its words sung a note at a time.
fn some_lyric(day: Int, edit rng: Rng) -> List<Text> {
  var lyric = List<Text>()
  for word in par_lyrics[day].words() {
    if rng.below(2) == 0 {
      lyric.push(word)
    } else {
      for letter in word.bytes {
        if letter <= 'G' { lyric.push(word_for_note[letter - 'A']) }
      }
    }
  }

  lyric
}

data Take { lyric: List<Text> = [], hints: Int = 0, is_seen: Bool = false }
data Day { sheet: Take = Take {}, best: Take? = none, counts: Bool = false }

fn Day.finish(edit self, lyric: List<Text>) {
  @sheet.lyric = lyric
  if @best is some(best) {
    if lyric.size >= best.lyric.size or (@sheet.is_seen and not best.is_seen) { return }
  }

  @best = @sheet
}

fn Day.best_line(self) -> List<Text> {
  best = @best else return []
  if best.lyric == @sheet.lyric { return [] }
  var parts: List<Text> = ["Your best: {best.lyric.size} words"]
  parts.push(if best.lyric.size == 3 { "right on par" } else { "{best.lyric.size - 3} over par" })
  if best.hints > 0 { parts.push("with {best.hints.with_noun("hint", "hints")}") }
  if best.is_seen { parts.push("answer seen") }
  [parts.join(", ") + "."]
}

fn expect_book(tab: BrowserTab, days: [Day], today: Int) {
  tab.click("Gig book")
  longest = days.count(day => day.counts)
  current = if days[today].counts { longest } else if today == 1 { Int(days[0].counts) } else { 0 }
  expect tab.texts(css(".streaks dd")) == [current, longest].map(it => it.with_noun("day", "days"))
  for index, day in days {
    mark = match day.best {
      some(best) if index <= today => {
        if best.lyric.size == 3 and not best.is_seen { ", par" } else { ", finished" }
      }
      else => ""
    }

    expect tab.is_visible("{index + 2} January 2027{mark}")
  }

  tab.click("Close")
}

type Move =
  | finish
  | finish_again
  | peek
  | see_answer
  | bring_back
  | start_over
  | reload
  | other_tune

test "bests, marks and streaks agree with a plain model, in both tabs" {
  set_time_limit(240s)
  var rng = random.new(each(1, 2, 3)), days = [Day {}, Day {}], today = 0
  tabs = [open_tab(addresses[0]), open_tab(addresses[0])]
  var showing = [0, 0]
  for turn in 0..30 {
    if turn == 15 {
      wait(24h)
      today = 1
    }

    which = rng.below(2)
    (tab, index) = (tabs[which], showing[which])
    edit day = days[index]
    move = Move.all[rng.below(Move.all.size)]
    if move is :finish | :finish_again | :peek | :start_over and not day.sheet.lyric.is_empty() {
      tab.click("Start over")
      day.sheet.lyric = []
    }

    match move {
      :finish | :finish_again => {
        lyric = some_lyric(index, edit rng)
        tab.paste("Your word", lyric.join(" ") + " ")
        day.finish(lyric)
        if index == today { day.counts = true }
      }
      :peek => {
        tab.click(if tab.is_visible("Hint") { "Hint" } else { "Hear more" })
        day.sheet.hints += 1
      }
      :see_answer if day.sheet.lyric.size > 3 => {
        tab.click("Show a lyric that makes par")
        day.sheet.is_seen = true
      }
      :bring_back if day.best is some(best) and best.lyric != day.sheet.lyric => {
        tab.click("Bring it back")
        day.sheet.lyric = copy best.lyric
      }
      :reload => tab.reload()
      :other_tune => {
        showing[which] = 1 - index
        tab.visit(addresses[1 - index])
      }
      else => {}
    }

    for number, it in tabs {
      expect it.texts(css(".best p")) == days[showing[number]].best_line()
      expect it.texts(css(".karaoke span")) == days[showing[number]].sheet.lyric
    }

    if turn % 5 == 4 { expect_book(tabs[1 - which], days, today) }
  }
}
