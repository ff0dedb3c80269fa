// An "older save" has every tune under the one key "progress", and the "older page" is a tab that
// still writes there.
import test_tabs { BrowserTab, css, open_blank_tab, open_tab, wait }
import ./audio/quiet { QuietSpeaker }
import ./audio/speaker { Speaker }
import ./page_helpers { best_line, inked, jingle, notes_left, on_par, result_in }
import ./save_helpers { entry_with, older_save_of, open_with_save }

with test_tabs, Speaker = QuietSpeaker {}

const few = entry_with(words: [("few", 0)])
const notice = "Your changes couldn't be saved on this device."

fn inked_at(tab: BrowserTab, address: Str) -> Text {
  tab.visit(address)
  tab.texts(css(".inked")).join("").upper_ascii()
}

test "an entry that can't be read costs only its own tune, and its text is kept" {
  damaged = each(`{"words":[`, `{"words":7}`)
  tab = open_tab("/?tune=1")
  tab.type("Your word", "few ")
  tab.store(:local, "progress/jingle-1", damaged)
  expect inked_at(tab, jingle(1)) == ""
  tab.type("Your word", "gargled ")
  expect inked_at(tab, "/?tune=1") == "FEW" and inked_at(tab, jingle(1)) == "GARGLED"
  expect tab.stored(:local, "progress.unread/jingle-1") == damaged
}

test "an older save's other tunes outlast a damaged entry, and its own is played on from there" {
  tab = open_blank_tab()
  tab.store(:local, "progress", older_save_of([("jingle-1", `{"words":[`), ("single-1", few)]))
  expect inked_at(tab, jingle(1)) == ""
  tab.type("Your word", "gargled ")
  expect inked_at(tab, "/?tune=1") == "FEW"
  tab.type("Your word", "glad ")
  expect inked_at(tab, "/?tune=1") == "FEWGLAD" and inked_at(tab, jingle(1)) == "GARGLED"
}

test "a tab that has the older page can't overwrite what has been played since" {
  tab = open_tab("/?tune=1")
  tab.type("Your word", "lifeguard ")
  tab.store(:local, "progress", older_save_of([("single-1", few)]))
  expect inked_at(tab, "/?tune=1") == "LIFEGUARD"
}

test "a tab that missed another's save adds to it" {
  tab = open_tab("/?tune=1")
  tab.store(:local, "progress/single-1", `{"peeks":2}`, is_heard: false)
  tab.type("Your word", on_par)
  expect tab.texts(css(".result strong")) == ["4 words, right on par, with 2 hints."]
}

test "an entry that another tab removes is gone from the sheet" {
  tab = open_tab("/?tune=1")
  tab.type("Your word", "few ")
  tab.store(:local, "progress/single-1", none)
  expect tab.count(css(".inked")) == 0
}

test "full storage gets one notice, and what was missed is saved once there's room" {
  tab = open_tab("/?tune=1")
  tab.set_storage_full(true)
  tab.type("Your word", "few glad ")
  expect tab.count(css(".toast"), showing: notice) == 1
  tab.click("Today")
  tab.set_storage_full(false)
  tab.type("Your word", "bed ")
  expect inked_at(tab, "/?tune=1") == "FEWGLAD" and inked_at(tab, "/") == "BED"
}

test "a word stays on the sheet when saving it finds that the older page has played" {
  tab = open_tab("/?tune=1")
  tab.store(:local, "progress", `{"single-1":{"peeks":1},"single-2":{}}`, is_heard: false)
  tab.type("Your word", "lifeguard ")
  expect tab.texts(css(".inked")).size == 5
  tab.type("Your word", "defrosted bacon bullfrog ")
  expect tab.texts(css(".result strong")) == ["4 words, right on par, with 1 hint."]
}

test "the sheet follows the older page, on a tune that only it has played" {
  tab = open_tab("/?tune=1")
  tab.store(:local, "progress", older_save_of([("single-1", few)]))
  expect tab.texts(css(".inked")) == ["F", "Ew"]
}

test "words outlast a reload, and a visit to another tune" {
  tab = open_tab("/?tune=1")
  tab.type("Your word", "few glad ")
  tab.click("Erase")
  tab.reload()
  expect tab.texts(css(".inked")) == ["F", "Ew"]
  tab.click("New jingle, 8 notes")
  tab.back()
  expect tab.texts(css(".inked")) == ["F", "Ew"]
}

test "two tabs on one tune keep each other's words" {
  first = open_tab("/?tune=1")
  second = open_tab("/?tune=1")
  second.type("Your word", "glad")
  first.type("Your word", "few ")
  second.press_in("Your word", "enter")
  expect first.texts(css(".inked")) == ["F", "Ew", "Gl", "A", "D"]
  expect second.texts(css(".inked")) == first.texts(css(".inked"))
}

test "a saved word that's unlisted or out of place is dropped" {
  entry = entry_with(words: [("fez", 0), ("gxad", 2), ("bacon", 99)])
  tab = open_with_save("/?tune=1", "progress", older_save_of([("single-1", entry)]))
  expect tab.texts(css(".inked")) == ["F", "Ez"]
}

test "a save that says nothing of the answer loads with it unseen" {
  entry =
    entry_with(words: [("lifeguard", 0), ("defrosted", 5)], more: `"listens":{"bacon":1},"peeks":1`)
  tab = open_with_save("/?tune=1", "progress", older_save_of([("single-1", entry)]))
  tab.type("Your word", "bacon bullfrog ")
  expect tab.texts(css(".result strong")) == ["4 words, right on par, with 2 hints."]
}

test "a jingle and a single with the same number are saved apart" {
  tab = open_tab("/?tune=1")
  tab.type("Your word", "few ")
  tab.visit("/?tune=1&length=jingle")
  tab.type("Your word", "go ")
  tab.visit("/?tune=1")
  expect tab.texts(css(".inked")) == ["F", "Ew"]
}

test "a save whose counts are at their limit can still be played and finished" {
  entry = `{"listens":{"lifeguard":0},"peeks":4294967295}`
  tab = open_with_save("/?tune=1", "progress", older_save_of([("single-1", entry)]))
  tab.click("Songbook")
  tab.click("Close")
  tab.type("Your word", on_par)
  expect tab.texts(css(".result strong")) == ["4 words, right on par, with 4,294,967,295 hints."]
}

test "every control works after a damaged save" {
  set_time_limit(120s)
  progress = each(
    `{"listens":{"lifeguard":4294967295,"bullfrog":4294967295,"":1},"peeks":4294967295}`,
    `{"listens":{"lifeguard":-1}}`,
    `{"peeks":4294967296}`,
    `{"words":[{"start":9223372036854775807,"spelling":"go"}]}`,
    `{"words":[{"start":-9223372036854775808,"spelling":"go"}]}`,
    `{"words":[{"start":9007199254740991,"spelling":"go"}]}`,
    `{"words":[{"start":-9007199254740991,"spelling":"go"}]}`,
    `{"words":[{"start":0,"spelling":""},{"start":0,"spelling":"fé"}]}`,
    `{"words":null}`,
    `{"words":[`,
  )
  tab = open_with_save("/?tune=1", "progress", older_save_of([("single-1", progress)]))
  expect tab.texts(css(".tally dd")) == ["16", "0", "4"]
  tab.click("Songbook")
  tab.click("lifeguard")
  tab.click("Hint")
  tab.type("Your word", "defrosted bacon bullfrog ")
  tab.reload()
  expect tab.texts(css(".karaoke")) == ["LIFEGUARD DEFROSTED BACON BULLFROG"]
  expect tab.has_text(css(".result"), "4 words, right on par, with")
}

fn saved_spellings(tab: BrowserTab, key: Str) -> List<Text> {
  json.decode<Progress>(tab.stored(:local, key) else "").words.map(word => word.spelling)
}

test "an unknown word stays in the save through a hint, and goes when the words change" {
  key = "progress/jingle-279"
  tab = open_with_save(jingle(279), key, entry_with(words: [("cornflour", 0), ("bag", 5)]))
  expect inked(tab) == "B A G" and notes_left(tab) == "5"
  tab.click("Hint")
  expect saved_spellings(tab, key) == ["cornflour", "bag"]
  tab.type("Your word", "cliff ")
  expect notes_left(tab) == "2" and saved_spellings(tab, key) == ["cliff", "bag"]
}

test "the notice of full storage isn't repeated for a finish, which a reload loses" {
  tab = open_tab("/?tune=1")
  tab.set_storage_full(true)
  tab.type("Your word", "lifeguard ")
  expect tab.count(css(".toast"), showing: notice) == 1
  tab.click(css(".toast button"))
  wait(1s)
  tab.type("Your word", "defrosted bacon bullfrog ")
  expect result_in(tab) == "4 words, right on par." and tab.count(css(".toast")) == 0
  tab.reload()
  expect notes_left(tab) == "16" and best_line(tab) == ""
}
