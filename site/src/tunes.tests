// A test's clock starts on 1 March 2027, at nine in the morning UTC.
import random
import test_tabs { css, open_blank_tab, open_tab, wait }
import ./audio/quiet { QuietSpeaker }
import ./audio/speaker { Speaker }
import ./page_helpers { letters }

with test_tabs, Speaker = QuietSpeaker {}

test "an address that names no real tune opens today's" {
  tab = open_tab(each("/", "/?tune=20270301", "/?tune=x", "/?tune=-1", "/?tune=1&length=opera"))
  expect tab.texts(css("h2")) == ["Today’s tune"]
  expect letters(tab) == "BEDBGBEADEDBABED"
}

test "today is the player's own day, and moves on overnight" {
  tab = open_blank_tab()
  tab.set_time_zone("Pacific/Honolulu")
  tab.visit("/")
  expect letters(tab) == letters(open_tab("/?tune=20270228"))
  wait(2h)
  tab.click("Today")
  expect letters(tab) == "BEDBGBEADEDBABED"
}

test "Back finds the day's tune and its words, even after midnight" {
  tab = open_tab("/")
  tab.type("Your word", "bed ")
  wait(24h)
  tab.click(each("New jingle, 8 notes", "Today"))
  tab.back()
  expect letters(tab) == "BEDBGBEADEDBABED"
  expect tab.texts(css(".inked")) == ["B", "E", "D"]
}

test "a tune stops being today's at midnight, and stays on the page" {
  tab = open_tab("/")
  wait(14h + 59m)
  expect tab.texts(css("h2")) == ["Today’s tune"]
  wait(2m)
  expect tab.texts(css("h2")) == ["1 March 2027"]
  expect letters(tab) == "BEDBGBEADEDBABED"
}

test "the title changes at midnight itself, whenever the page was opened" {
  tab = open_blank_tab()
  wait(14h + 59m + 50s)
  tab.visit("/")
  expect tab.texts(css("h2")) == ["Today’s tune"]
  wait(11s)
  expect tab.texts(css("h2")) == ["1 March 2027"]
}

type Move = new_tune | today | back | forward | wait_half_a_day

// A tune that the player has opened, with its title and the notes that it had then.
data Visit { name: Text, letters: Text }

test "as days go by, Back and Forward find the same tunes, and only the day's own is today's" {
  set_time_limit(120s)
  tab = open_tab("/")
  var rng = random.new(each(1, 2, 3)), hour = 9, todays_name = "1 March 2027"
  var history: List<Visit> = [Visit { name: todays_name, letters: letters(tab) }], place = 0
  for _ in 0..30 {
    var opened: Text? = none
    match Move.all[rng.below(Move.all.size)] {
      :new_tune => {
        tab.click("New jingle, 8 notes")
        opened = tab.texts(css("h2"))[0]
      }
      :today => {
        tab.click("Today")
        if history[place].name != todays_name { opened = todays_name }
      }
      :back if place > 0 => {
        tab.back()
        place -= 1
      }
      :forward if place < history.size - 1 => {
        tab.forward()
        place += 1
      }
      else => {
        wait(12h)
        hour += 12
        todays_name = "{1 + hour / 24} March 2027"
      }
    }

    if opened is some(name) {
      place += 1
      history.truncate(place)
      history.push(Visit { name, letters: letters(tab) })
    }

    visit = history[place]
    expect letters(tab) == visit.letters
    expect tab.texts(css("h2"))[0]
      == if visit.name == todays_name { "Today’s tune" } else { visit.name }
    expect tab.attribute("Today", "aria-pressed") == "{visit.name == todays_name}"
  }
}

test "a new tune starts clean, and its address gives a friend the same notes" {
  (button, count) =
    each(("New jingle, 8 notes", 8), ("New single, 16 notes", 16), ("New epic, 32 notes", 32))
  tab = open_tab("/?tune=1")
  tab.type("Your word", "few gl")
  tab.click(button)
  expect letters(tab).size == count
  expect tab.count(css(".lyric")) == 0 and tab.value("Your word") == ""
  expect letters(open_tab(tab.address(), browser: "friend")) == letters(tab)
}
