import random
import test_tabs { BrowserTab, css, open_tab, wait }
import ./audio/quiet { QuietSpeaker }
import ./audio/speaker { Speaker }
import ./page_helpers { on_par, one_over, result_in, two_over }

with test_tabs, Speaker = QuietSpeaker {}

fn open_finished(words: Str) -> BrowserTab {
  tab = open_tab("/?tune=1")
  tab.type("Your word", words)
  tab
}

test "other words than the band's can make par" {
  tab = open_finished("lifeguard defied black bullfrog ")
  expect tab.texts(css(".karaoke")) == ["LIFEGUARD DEFIED BLACK BULLFROG"]
  expect tab.texts(css(".result")) == ["4 words, right on par. The songbook has no shorter way."]
  expect tab.count(css("details")) == 0
}

test "the rest of a paste doesn't spoil a finished lyric" {
  tab = open_tab("/?tune=1")
  tab.paste("Your word", "lifeguard defrosted bacon bullfrog few")
  tab.press("enter")
  expect tab.texts(css(".karaoke")) == ["LIFEGUARD DEFROSTED BACON BULLFROG"]
  expect tab.texts(css(".result strong")) == ["4 words, right on par."]
  expect tab.count(css(".house.open")) == 1
}

test "words after the end of a lyric don't come back with the field" {
  tab = open_tab("/?tune=1")
  tab.paste("Your word", on_par + each("few ", "zzzb glad "))
  tab.click("Erase LIFEGUARD")
  expect tab.value("Your word") == ""
  expect tab.texts(css(".remark")) == ["You can still make par."]
}

test "a longer lyric is accepted, and a par one is there to see" {
  tab = open_finished(two_over)
  expect tab.texts(css(".result")) == ["6 words, 2 over par. The band loves it anyway."]
  tab.click("Show a lyric that makes par")
  expect tab.is_visible("LIFEGUARD DEFROSTED BACON BULLFROG")
}

test "each listen at the door, and each look in the songbook, counts as a hint" {
  tab = open_tab("/?tune=1")
  for button in ["Hint", "Hear more", "Songbook", "Close"] { tab.click(button) }
  tab.type("Your word", on_par)
  expect tab.texts(css(".result strong")) == ["4 words, right on par, with 3 hints."]
}

test "reading the answer stays in that tune's result and its challenge" {
  tab = open_tab("/?tune=1")
  tab.click("Hint")
  tab.type("Your word", one_over)
  expect result_in(tab) == "5 words, 1 over par, with 1 hint."
  tab.click("Show a lyric that makes par")
  expect result_in(tab) == "5 words, 1 over par, with 1 hint, answer seen."
  tab.click("Start over")
  tab.reload()
  tab.type("Your word", on_par)
  expect result_in(tab) == "4 words, right on par, with 1 hint, answer seen."
  tab.click("Challenge a friend")
  expect (tab.copied() else "").lines()[0]
    == "Seven Letters Get Upstairs: 4 words, right on par, with 1 hint, answer seen."
  tab.visit("/?tune=1&length=jingle")
  tab.type("Your word", "gargled earwig ")
  expect result_in(tab) == "2 words, right on par."
}

type Move = show_or_hide | start_over | reload | other_tune | other_tab

test "a result says that the answer was seen just when that tune's has ever been on the screen" {
  set_time_limit(120s)
  tunes = [
    ("/?tune=1", two_over, "LIFEGUARD DEFROSTED BACON BULLFROG"),
    ("/?tune=1&length=jingle", "go a go he do he a go ", "GARGLED EARWIG"),
  ]
  var rng = random.new(each(1, 2, 3)), seen = [false, false], current = 0
  var tab = open_finished(two_over)
  for _ in 0..14 {
    match Move.all[rng.below(Move.all.size)] {
      :show_or_hide => tab.click("Show a lyric that makes par")
      :start_over => tab.click("Start over")
      :reload => tab.reload()
      :other_tune => {
        current = 1 - current
        tab.visit(tunes[current].0)
      }
      :other_tab => tab = open_tab(tunes[current].0)
    }

    (_, words, answer) = tunes[current]
    if tab.count(css(".finale")) == 0 { tab.paste("Your word", words) }
    if tab.is_visible(answer) { seen[current] = true }
    expect result_in(tab).ends_with(" over par, answer seen.") == seen[current]
  }
}

// This is disco, where a bar takes just over two seconds. The count is one, and each part is four.
test "the band sings the player's own words, and the singer rests during the solo" {
  tab = open_finished(two_over)
  song = Speaker.play.calls[Speaker.play.calls.size - 1].args.score
  expect song.vocals[0].timeline.map(it => it.phoneme.name).join(" ").ends_with("ih f g oh w")

  wait(2200ms)
  expect tab.texts(css(".bubble, .sung")) == ["LIFEGUARD", "LIFEGUARD"]
  wait(7600ms)
  expect tab.texts(css(".bubble, .sung")) == ["GO", "GO"]
  wait(2s)
  expect tab.count(css(".bubble")) == 0 and tab.count(css(".band.playing")) == 1
  wait(18s)
  expect tab.count(css(".band.playing")) == 0 and tab.is_visible("Play the song")
}

test "leaving the finale shuts the door and stops the band" {
  (button, words_left) = each(("Erase BACON", "3"), ("Start over", "0"), ("Next tune", "0"))
  tab = open_finished(on_par)
  wait(3s)
  tab.click("Note 12, A, in BACON")
  tab.click(button)
  wait(1s)
  expect tab.count(css(".house.open, .band.playing, .bubble")) == 0
  expect tab.is_focused("Your word")
  tab.reload()
  expect tab.texts(css(".tally dd"))[1] == words_left
}

test "the band stops if another tab starts over" {
  tab = open_finished(on_par)
  wait(3s)
  open_tab("/?tune=1").click("Start over")
  expect tab.count(css(".house.open, .bubble")) == 0 and tab.is_visible("Play the tune")
}

test "a finished song waits to be played again after a reload" {
  tab = open_finished(on_par)
  tab.reload()
  expect tab.count(css(".house.open")) == 1 and tab.count(css(".band.playing")) == 0
  tab.click("Play the song")
  wait(2200ms)
  expect tab.texts(css(".bubble")) == ["LIFEGUARD"]
}

test "a challenge has the score, the muffled lyric and a link to the same tune" {
  tab = open_finished(two_over)
  tab.click("Challenge a friend")
  copied = tab.copied() else ""
  lines = copied.lines()
  expect lines[0] == "Seven Letters Get Upstairs: 6 words, 2 over par."
  expect lines[1] == "··FEG·A·D DEF····ED BAC· B· ·F G·"
  expect lines[2].starts_with("http") and lines[2].ends_with("/?tune=1&length=single")
}

test "a half-typed word doesn't hide a lyric that another tab has finished" {
  waiting = open_tab("/?tune=1")
  waiting.type("Your word", "fear")
  expect waiting.count(css(".penciled, .wrong")) == 3
  _ = open_finished(on_par)
  expect waiting.count(css(".inked")) == 16
}
