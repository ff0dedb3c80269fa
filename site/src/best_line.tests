import json
import test_tabs { BrowserTab, css, open_tab }
import ./audio/quiet { QuietSpeaker }
import ./audio/speaker { Speaker }
import ./helpers { word, written }
import ./page_helpers { best_line, jingle, on_par, one_over, read_book, result_in }
import ./progress { Progress }
import ./puzzle { TuneId }
import ./round { Round }
import ./save_helpers { entry_with, finish_of, older_save_of, open_with_save }
import ./songbook { Songbook }

with test_tabs, Speaker = QuietSpeaker {}

test "a best outlasts Start over and a reload, and only fewer words replace it" {
  tab = open_tab("/?tune=1")
  tab.type("Your word", "go if by back defrosted lifeguard ")
  expect best_line(tab) == ""
  tab.click("Start over")
  expect best_line(tab) == "Your best: 6 words, 2 over par."
  tab.click("Hint")
  expect best_line(tab) == "Your best: 6 words, 2 over par."
  tab.type("Your word", one_over)
  tab.click("Start over")
  tab.reload()
  expect best_line(tab) == "Your best: 5 words, 1 over par, with 1 hint."
  tab.type("Your word", "wife glad defrosted bacon bullfrog ")
  expect best_line(tab) == "Your best: 5 words, 1 over par, with 1 hint."
  tab.click("Bring it back")
  expect tab.texts(css(".karaoke")) == ["FEW GLAD DEFROSTED BACON BULLFROG"]
  expect tab.count(css(".house.open")) == 1 and best_line(tab) == ""
  tab.reload()
  expect tab.texts(css(".karaoke")) == ["FEW GLAD DEFROSTED BACON BULLFROG"]
}

test "a finish with the answer seen doesn't replace one without" {
  tab = open_tab("/?tune=1")
  tab.type("Your word", one_over)
  for button in ["Show a lyric that makes par", "Start over"] { tab.click(button) }
  tab.type("Your word", on_par)
  expect result_in(tab) == "4 words, right on par, answer seen."
  expect best_line(tab) == "Your best: 5 words, 1 over par."
  tab.click("Bring it back")
  expect result_in(tab) == "5 words, 1 over par, answer seen."
  tab.click("Start over")
  expect best_line(tab) == "Your best: 5 words, 1 over par."
}

test "a word that's picked from the songbook can make a finish" {
  tab = open_tab("/?tune=1")
  tab.type("Your word", "lifeguard defrosted bacon ")
  for button in ["Songbook", "bullfrog", "Start over"] { tab.click(button) }
  expect best_line(tab) == "Your best: 4 words, right on par, with 1 hint."
}

test "Bring it back hands on the focus, and leaves nothing in the field" {
  tab = open_tab("/?tune=1")
  tab.type("Your word", on_par)
  tab.click("Start over")
  tab.type("Your word", each("few zzzb ", one_over))
  tab.press_in("Bring it back", "enter")
  expect tab.is_focused(css(".finale")) and tab.is_visible("Stop")
  tab.click("Erase LIFEGUARD")
  expect tab.value("Your word") == ""
  expect tab.texts(css(".remark")) == ["You can still make par."]
}

test "an older save's finished sheet is its best, with the hints and mark that it had" {
  entry = entry_with(
    words: [("few", 0), ("glad", 2), ("defrosted", 5), ("bacon", 10), ("bullfrog", 13)],
    more: `"listens":{"bacon":1},"peeks":1`,
  )
  tab = open_with_save("/?tune=1", "progress", older_save_of([("single-1", entry)]))
  for button in ["Show a lyric that makes par", "Start over", "Hint"] { tab.click(button) }
  expect best_line(tab) == "Your best: 5 words, 1 over par, with 2 hints."
}

test "a saved best is shown only if it's a covering, and a dropped one blocks no other" {
  (lyric, line) = each(
    ("lifeguard defied black bullfrog", "Your best: 4 words, right on par."),
    ("lifeguard defrosted", ""),
    ("fegaddefedbacbfg", ""),
    ("defrosted lifeguard bacon bullfrog", ""),
    ("lifeguard defrosted bacon bullfrog rhythm", ""),
    ("", ""),
  )
  entry = entry_with(best: finish_of(lyric, more: `"par":1`))
  tab = open_with_save("/?tune=1", "progress/single-1", entry)
  expect best_line(tab) == line
  tab.type("Your word", one_over)
  tab.click("Start over")
  expect best_line(tab) == if line == "" { "Your best: 5 words, 1 over par." } else { line }
}

test "a tab that hasn't heard of a better finish doesn't replace it" {
  other = open_tab("/?tune=1", browser: "other")
  other.type("Your word", on_par)
  tab = open_tab("/?tune=1")
  tab.type("Your word", "few glad defrosted bacon ")
  key = "progress/single-1"
  tab.store(:local, key, other.stored(:local, key), is_heard: false)
  tab.type("Your word", "bullfrog ")
  expect best_line(tab) == "Your best: 4 words, right on par."
}

const jingle_key = "progress/jingle-279"

// CORNFLOUR stands for a word that a later release adds.
fn open_after_later_release(save: Str) -> BrowserTab {
  open_with_save(jingle(279), jingle_key, save)
}

// What Bring it back gives on that release, and what it says of the best.
fn best_on_later_release(tab: BrowserTab) -> Text {
  today = Songbook.built_in()
  book = Songbook(today.words + [word("cornflour")], today.favorites().size)
  saved = json.decode<Progress>(tab.stored(:local, jingle_key) else "")
  var round = Round(Frozen.of(book), TuneId { length: :jingle, seed: 279 }, saved)
  best = round.best(saved) else return ""
  round.bring_back(saved)
  "{written(round.sheet.words())}: {best.describe(round.puzzle.par())}"
}

test "a best with an unknown word isn't shown, blocks no other, and isn't lost" {
  tab = open_after_later_release(entry_with(best: finish_of("cornflour fleabag")))
  expect best_line(tab) == ""
  tab.click("Hint")
  tab.type("Your word", "cliff sea bag ")
  tab.click("Start over")
  expect best_line(tab) == "Your best: 3 words, 1 over par, with 1 hint."
  expect best_on_later_release(tab) == "cornflour fleabag: 2 words, right on par."
}

test "a best with an unknown word can be beaten" {
  tab = open_after_later_release(entry_with(best: finish_of("cornflour of sea bag")))
  tab.type("Your word", "scruffy teabag ")
  tab.click("Start over")
  expect best_line(tab) == "Your best: 2 words, right on par."
  expect best_on_later_release(tab) == "scruffy teabag: 2 words, right on par."
}

test "a finished sheet with an unknown word isn't lost, when it's all that there is of a best" {
  tab = open_after_later_release(entry_with(words: [("cornflour", 0), ("fleabag", 2)]))
  tab.click("Hint")
  tab.type("Your word", "cliff ")
  expect best_on_later_release(tab) == "cornflour fleabag: 2 words, right on par."
}

test "a runner-up is the best where the top one can't be shown, and bringing it back keeps both" {
  bests = """
    "best":\{"lyric":["cornflour","fleabag"],"hint_count":0,"has_seen_answer":false},
    "runners_up":[\{"lyric":["cliff","sea","bag"],"hint_count":1,"has_seen_answer":false}]
    """.replace("\n", "")
  tab = open_after_later_release(entry_with(more: bests))
  expect best_line(tab) == "Your best: 3 words, 1 over par, with 1 hint."
  expect read_book(tab, ".tune") == ["Jingle no. 279 3 words, 1 over par, with 1 hint."]
  tab.click("Bring it back")
  expect tab.texts(css(".karaoke")) == ["CLIFF SEA BAG"]
  expect tab.stored(:local, jingle_key) is some(saved) and saved.contains("," + bests + ",")
}

test "Bring it back replaces an unfinished attempt, in the save too" {
  tab = open_tab("/?tune=1")
  tab.type("Your word", one_over)
  tab.click("Start over")
  tab.type("Your word", "lifeguard defrosted bacon ")
  tab.click("Bring it back")
  tab.reload()
  expect tab.texts(css(".karaoke")) == ["FEW GLAD DEFROSTED BACON BULLFROG"]
  expect result_in(tab) == "5 words, 1 over par."
}
