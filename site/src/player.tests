import test_tabs { css, open_tab, wait }
import ./audio/quiet { QuietSpeaker }
import ./page_helpers { is_muted, letters }

with test_tabs, Speaker = QuietSpeaker {}

// Each score that has been played, as the notes and thumps in it.
fn played() -> List<Text> {
  Speaker.play.calls.map(call => {
    call.args.score.hits
      .map(hit => match hit.instrument {
        :leak => "{Char("CDEFGAB"[hit.step % 7])}"
        :thump => "·"
        else => ""
      })
      .join("")
  })
}

test "the tune plays, and its notes light up in time" {
  tab = open_tab("/?tune=1")
  tab.click("Play the tune")
  expect played() == ["FEGADDEFEDBACBFG"]
  wait(400ms)
  expect tab.name_of(css(".sounding")) == "Note 1, F"
  wait(2s)
  expect tab.name_of(css(".sounding")) == "Note 5, D"
  wait(10s)
  expect tab.count(css(".sounding")) == 0 and tab.is_visible("Play the tune")
}

test "Stop and Mute both cut the tune short" {
  tab = open_tab("/?tune=1")
  tab.click("Play the tune")
  wait(1s)
  hushes = Speaker.hush.calls.size
  tab.click(each("Stop", "Mute"))
  wait(1s)
  expect tab.count(css(".sounding")) == 0 and Speaker.hush.calls.size == hushes + 1
}

test "each key sounds as it's typed, and then the whole word does" {
  tab = open_tab("/?tune=1")
  tab.type("Your word", "free")
  tab.press("backspace")
  tab.press("t")
  tab.press("enter")
  expect played() == ["F", "·", "E", "E", "·", "F·E·"]
}

test "a new tune plays by itself" {
  tab = open_tab("/?tune=1")
  tab.click("New jingle, 8 notes")
  expect played() == [letters(tab)]
}

test "a muted page stays silent after a reload, but still shows the notes" {
  tab = open_tab("/?tune=1")
  tab.click("Mute")
  tab.reload()
  tab.type("Your word", "few ")
  tab.click("Play the tune")
  wait(400ms)
  expect played().is_empty() and tab.count(css(".sounding")) == 1
}

test "a note sounds when it's clicked" {
  open_tab("/?tune=1").click("Note 13, C")
  expect played() == ["C"]
}

test "a word sounds its own notes wherever it goes, and then thumps in the tune" {
  tab = open_tab("/?tune=1")
  tab.type("Your word", "bacon ")
  tab.click("Play the tune")
  expect played()[5..] == ["BAC··", "FEGADDEFEDBAC··BFG"]
}

test "Mute in another tab stops the tune" {
  (first, second) = (open_tab("/?tune=1"), open_tab("/?tune=1"))
  first.click("Play the tune")
  wait(1s)
  expect first.is_visible("Stop") and not is_muted(first)
  hushes = Speaker.hush.calls.size
  second.click("Mute")
  expect first.is_visible("Play the tune") and first.count(css(".sounding")) == 0
  expect is_muted(first) and Speaker.hush.calls.size == hushes + 2
}
