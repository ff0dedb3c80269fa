import test_tabs { BrowserTab, css, open_tab }
import ./audio/quiet { QuietSpeaker }
import ./audio/speaker { Speaker }
import ./page_helpers { hint, jingle, result_in }

with test_tabs, Speaker = QuietSpeaker {}

const box = "British spelling"

fn lyric(tab: BrowserTab) -> Text { tab.texts(css(".karaoke"))[0] }

fn answer(tab: BrowserTab) -> Text { tab.texts(css("details p"))[0] }

test "either spelling is accepted, and stays as it was typed" {
  tab = open_tab(jingle(279))
  expect not tab.is_checked(box)
  tab.type("Your word", "COLOURFUL FLEABAG ")
  expect result_in(tab) == "2 words, right on par."
  tab.click(box)
  tab.click("Start over")
  tab.type("Your word", "COLORFUL FLEABAG ")
  expect result_in(tab) == "2 words, right on par." and lyric(tab) == "COLORFUL FLEABAG"
  tab.reload()
  expect tab.is_checked(box) and lyric(tab) == "COLORFUL FLEABAG"
  tab.click("Bring it back")
  expect lyric(tab) == "COLOURFUL FLEABAG"
}

fn songbook_words(tab: BrowserTab, shelf: Str) -> List<Text> {
  index = tab.texts(css("dialog h3")).find(shelf) else panic("the songbook has that shelf")
  tab.texts(css("dialog section:nth-of-type({index + 1}) .small"))
}

test "the songbook lists one spelling, and a word that's picked keeps it" {
  tab = open_tab(jingle(443))
  tab.type("Your word", "BAG ")
  tab.click("Songbook")
  expect songbook_words(tab, "E G B") == ["neighbor", "neighbors"]
  for button in ["Close", box, "Songbook"] { tab.click(button) }
  expect songbook_words(tab, "E G B") == ["neighbour", "neighbours"]
  tab.click("neighbour")
  tab.type("Your word", "RED ")
  expect result_in(tab) == "3 words, 1 over par, with 2 hints."
  tab.click(box)
  expect not tab.is_checked(box) and lyric(tab) == "BAG NEIGHBOUR RED"
}

test "the songbook follows the box, which stays ticked for another tune" {
  tab = open_tab(jingle(279))
  tab.click("Songbook")
  expect tab.is_visible("colorful") and not tab.is_visible("colourful")
  for button in ["Close", box, "Songbook"] { tab.click(button) }
  expect tab.is_visible("colourful") and not tab.is_visible("colorful")
  tab.visit(jingle(443))
  expect tab.is_checked(box)
}

test "a hint and the par lyric follow the box, which is no hint itself" {
  tab = open_tab(jingle(183))
  for button in ["Hint", "Hear more"] { tab.click(button) }
  expect hint(tab) == "Y·DE·ED"
  tab.click(box)
  expect hint(tab) == "Y·DE··ED"
  tab.type("Your word", "YODELED LEAF GO ")
  expect result_in(tab) == "3 words, 1 over par, with 2 hints."
  tab.click("Show a lyric that makes par")
  expect tab.is_visible("YODELLED LEAPFROG")
  tab.click(box)
  expect tab.is_visible("YODELED LEAPFROG")
}

test "listens in the two spellings add up, and the longer one has more to hear" {
  tab = open_tab(jingle(183))
  tab.click(box)
  for button in ["Hint", "Hear more"] { tab.click(button) }
  tab.click(box)
  expect hint(tab) == "Y·DE·ED"
  for _ in 0..2 { tab.click("Hear more") }
  expect hint(tab) == "YODELED" and tab.is_disabled("Hear more")
  tab.click(box)
  expect hint(tab) == "YODEL·ED"
  tab.click("Hear more")
  expect hint(tab) == "YODELLED" and tab.is_disabled("Hear more")
  tab.click(box)
  expect hint(tab) == "YODELED"
  tab.type("Your word", "yodelled leapfrog ")
  expect result_in(tab) == "2 words, right on par, with 5 hints."
}

test "the band keeps LASAGNA where the tune needs its last A" {
  tab = open_tab(jingle(17))
  tab.click(box)
  tab.click("Hint")
  expect hint(tab) == "·A·AG·A"
  tab.type("Your word", "lasagna bag go ")
  tab.click("Show a lyric that makes par")
  expect answer(tab) == "LASAGNA BAGGY"
}

test "the box changes nothing that's saved for the tune, nor what's in the field" {
  tab = open_tab(jingle(279))
  tab.type("Your word", "colorful flea bag ")
  tab.click("Note 6, B, in BAG")
  tab.click("Erase BAG")
  tab.click("Hint")
  tab.type("Your word", "ba")
  (saved, shown) = (tab.stored(:local, "progress/jingle-279"), tab.texts(css(".paper")))
  expect saved is not none
  for _ in 0..2 {
    tab.click(box)
    expect tab.stored(:local, "progress/jingle-279") == saved and tab.texts(css(".paper")) == shown
    expect tab.value("Your word") == "ba"
  }
}

test "another tab follows the box, and both listen to the same word" {
  (first, second) = (open_tab(jingle(183)), open_tab(jingle(183)))
  first.click("Hint")
  second.click(box)
  expect first.is_checked(box) and hint(first) == "··DE··ED"
  second.click("Hear more")
  first.click(box)
  expect not second.is_checked(box) and hint(second) == "Y·DE·ED"
}

test "the box is clear if its save is damaged, and works when nothing can be saved" {
  tab = open_tab(jingle(183))
  tab.store(:local, "british_spelling", "tru")
  tab.reload()
  tab.click("Hint")
  expect not tab.is_checked(box) and hint(tab) == "··DE·ED"
  tab.set_storage_full(true)
  tab.click(box)
  expect tab.is_checked(box) and hint(tab) == "··DE··ED"
}

test "on a phone, the box is below the sheet, and large enough to tap" {
  set_time_limit(120s)
  tab = open_tab(jingle(279))
  tab.resize(390, 800)
  (paper, label) = (tab.bounding_box(css(".paper")), tab.bounding_box(css("label")))
  expect label.y >= paper.y + paper.height and label.height >= 44.0
  expect not tab.overflows_horizontally(css("html"))
  tab.tap(css("label"))
  expect tab.is_checked(box)
}
