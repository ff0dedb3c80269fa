// A test's clock starts on 1 March 2027, at nine in the morning UTC.
import random
import test_tabs { BrowserTab, css, open_blank_tab, open_tab, wait }
import ./audio/quiet { QuietSpeaker }
import ./audio/speaker { Speaker }
import ./page_helpers { letters, on_par }
import ./save_helpers { entry_with, older_save_of, open_with_save }

with test_tabs, Speaker = QuietSpeaker {}

test "an address that names no real tune opens today's" {
  tab = open_tab(each("/", "/?tune=20270301", "/?tune=x", "/?tune=-1", "/?tune=1&length=opera"))
  expect tab.texts(css("h2")) == ["Today’s tune"]
  expect letters(tab) == "BEDBGBEADEDBABED"
}

test "today is the player's own day, and moves on overnight" {
  tab = open_blank_tab()
  tab.set_time_zone("Pacific/Honolulu")
  tab.visit("/")
  expect letters(tab) == letters(open_tab("/?tune=20270228"))
  wait(2h)
  tab.click("Today")
  expect letters(tab) == "BEDBGBEADEDBABED"
}

test "Back finds the day's tune and its words, even after midnight" {
  tab = open_tab("/")
  tab.type("Your word", "bed ")
  wait(24h)
  tab.click(each("New jingle, 8 notes", "Today"))
  tab.back()
  expect letters(tab) == "BEDBGBEADEDBABED"
  expect tab.texts(css(".inked")) == ["B", "E", "D"]
}

test "a tune stops being today's at midnight, and stays on the page" {
  tab = open_tab("/")
  wait(14h + 59m)
  expect tab.texts(css("h2")) == ["Today’s tune"]
  wait(2m)
  expect tab.texts(css("h2")) == ["1 March 2027"]
  expect letters(tab) == "BEDBGBEADEDBABED"
}

test "the title changes at midnight itself, whenever the page was opened" {
  tab = open_blank_tab()
  wait(14h + 59m + 50s)
  tab.visit("/")
  expect tab.texts(css("h2")) == ["Today’s tune"]
  wait(11s)
  expect tab.texts(css("h2")) == ["1 March 2027"]
}

type Move = new_tune | today | back | forward | wait_half_a_day

// A tune that the player has opened, with its title and the notes that it had then.
data Visit { name: Text, letters: Text }

test "as days go by, Back and Forward find the same tunes, and only the day's own is today's" {
  set_time_limit(120s)
  tab = open_tab("/")
  var rng = random.new(each(1, 2, 3)), hour = 9, todays_name = "1 March 2027"
  var history: List<Visit> = [Visit { name: todays_name, letters: letters(tab) }], place = 0
  for _ in 0..30 {
    var opened: Text? = none
    match Move.all[rng.below(Move.all.size)] {
      :new_tune => {
        tab.click("New jingle, 8 notes")
        opened = tab.texts(css("h2"))[0]
      }
      :today => {
        tab.click("Today")
        if history[place].name != todays_name { opened = todays_name }
      }
      :back if place > 0 => {
        tab.back()
        place -= 1
      }
      :forward if place < history.size - 1 => {
        tab.forward()
        place += 1
      }
      else => {
        wait(12h)
        hour += 12
        todays_name = "{1 + hour / 24} March 2027"
      }
    }

    if opened is some(name) {
      place += 1
      history.truncate(place)
      history.push(Visit { name, letters: letters(tab) })
    }

    visit = history[place]
    expect letters(tab) == visit.letters
    expect tab.texts(css("h2"))[0]
      == if visit.name == todays_name { "Today’s tune" } else { visit.name }
    expect tab.attribute("Today", "aria-pressed") == "{visit.name == todays_name}"
  }
}

test "a new tune starts clean, and its address gives a friend the same notes" {
  (button, count) =
    each(("New jingle, 8 notes", 8), ("New single, 16 notes", 16), ("New epic, 32 notes", 32))
  tab = open_tab("/?tune=1")
  tab.type("Your word", "few gl")
  tab.click(button)
  expect letters(tab).size == count
  expect tab.count(css(".lyric")) == 0 and tab.value("Your word") == ""
  expect letters(open_tab(tab.address(), browser: "friend")) == letters(tab)
}

test "words outlast a reload, and a visit to another tune" {
  tab = open_tab("/?tune=1")
  tab.type("Your word", "few glad ")
  tab.click("Erase")
  tab.reload()
  expect tab.texts(css(".inked")) == ["F", "Ew"]
  tab.click("New jingle, 8 notes")
  tab.back()
  expect tab.texts(css(".inked")) == ["F", "Ew"]
}

test "two tabs on one tune keep each other's words" {
  first = open_tab("/?tune=1")
  second = open_tab("/?tune=1")
  second.type("Your word", "glad")
  first.type("Your word", "few ")
  second.press_in("Your word", "enter")
  expect first.texts(css(".inked")) == ["F", "Ew", "Gl", "A", "D"]
  expect second.texts(css(".inked")) == first.texts(css(".inked"))
}

test "a saved word that's unlisted or out of place is dropped" {
  entry = entry_with(words: [("fez", 0), ("gxad", 2), ("bacon", 99)])
  tab = open_with_save("/?tune=1", "progress", older_save_of([("single-1", entry)]))
  expect tab.texts(css(".inked")) == ["F", "Ez"]
}

test "a save from before answers were recorded still loads, unmarked" {
  entry =
    entry_with(words: [("lifeguard", 0), ("defrosted", 5)], more: `"listens":{"bacon":1},"peeks":1`)
  tab = open_with_save("/?tune=1", "progress", older_save_of([("single-1", entry)]))
  tab.type("Your word", "bacon bullfrog ")
  expect tab.texts(css(".result strong")) == ["4 words, right on par, with 2 hints."]
}

test "a jingle and a single with the same number are saved apart" {
  tab = open_tab("/?tune=1")
  tab.type("Your word", "few ")
  tab.visit("/?tune=1&length=jingle")
  tab.type("Your word", "go ")
  tab.visit("/?tune=1")
  expect tab.texts(css(".inked")) == ["F", "Ew"]
}

test "a save whose counts are at their limit can still be played and finished" {
  entry = `{"listens":{"lifeguard":0},"peeks":4294967295}`
  tab = open_with_save("/?tune=1", "progress", older_save_of([("single-1", entry)]))
  tab.click("Songbook")
  tab.click("Close")
  tab.type("Your word", on_par)
  expect tab.texts(css(".result strong")) == ["4 words, right on par, with 4,294,967,295 hints."]
}

test "every control works after a damaged save" {
  set_time_limit(120s)
  progress = each(
    `{"listens":{"lifeguard":4294967295,"bullfrog":4294967295,"":1},"peeks":4294967295}`,
    `{"listens":{"lifeguard":-1}}`,
    `{"peeks":4294967296}`,
    `{"words":[{"start":9223372036854775807,"spelling":"go"}]}`,
    `{"words":[{"start":-9223372036854775808,"spelling":"go"}]}`,
    `{"words":[{"start":9007199254740991,"spelling":"go"}]}`,
    `{"words":[{"start":-9007199254740991,"spelling":"go"}]}`,
    `{"words":[{"start":0,"spelling":""},{"start":0,"spelling":"fé"}]}`,
    `{"words":null}`,
    `{"words":[`,
  )
  tab = open_with_save("/?tune=1", "progress", older_save_of([("single-1", progress)]))
  expect tab.texts(css(".tally dd")) == ["16", "0", "4"]
  tab.click("Songbook")
  tab.click("lifeguard")
  tab.click("Hint")
  tab.type("Your word", "defrosted bacon bullfrog ")
  tab.reload()
  expect tab.texts(css(".karaoke")) == ["LIFEGUARD DEFROSTED BACON BULLFROG"]
  expect tab.has_text(css(".result"), "4 words, right on par, with")
}
