import test_tabs { css, open_tab, wait }
import ./audio/quiet { QuietSpeaker }
import ./page_helpers { letters }

with test_tabs, Speaker = QuietSpeaker {}

test "the staff shows the tune's letters, each at its own height" {
  tab = open_tab("/?tune=1")
  expect letters(tab) == "FEGADDEFEDBACBFG"

  // F is in the bottom space, E is on the bottom line, and G is on the next.
  for (index, height) in [(2, "53"), (3, "58"), (4, "48")] {
    expect tab.attribute(css(".phrase:first-child .cell:nth-child({index}) .head"), "cy") == height
  }
}

test "clicking a note moves the cursor to it" {
  tab = open_tab("/?tune=1")
  tab.click("Note 4, A")
  expect tab.texts(css(".cell[aria-current] .letter")) == ["A"]
}

test "letters from A to G float upstairs, and the rest stick to the door" {
  tab = open_tab("/?tune=1")
  tab.type("Your word", "dragon")
  expect tab.texts(css(".escaping")) == ["D", "A", "G"]
  expect tab.texts(css(".stuck")).map(it => it.lower_ascii()).sorted() == ["n", "o", "r"]
  wait(3s)
  expect tab.count(css(".escaping, .stuck")) == 0
}

test "the door stays shut until the last note has a word" {
  tab = open_tab("/?tune=1")
  tab.type("Your word", "lifeguard defrosted bacon by if go")
  expect tab.count(css(".house.open")) == 0
  tab.press("enter")
  expect tab.count(css(".house.open")) == 1
}

test "on a small laptop, the house and a hint are in sight together" {
  tab = open_tab("/?tune=1")
  tab.resize(1366, 680)
  tab.click("Hint")
  hint = tab.bounding_box(css(".hint"))
  expect tab.bounding_box(css("h1")).y >= 0.0 and hint.y + hint.height <= 680.0
}

test "an epic fits a phone, and finishing it brings the door into sight" {
  set_time_limit(120s)
  tab = open_tab("/?tune=2&length=epic")
  tab.resize(360, 640)
  expect not tab.overflows_horizontally(css("html"))
  tab.paste("Your word", "bacteria garbage hobgoblin embarrassed dawdled gladiator duckling")
  tab.press("enter")
  expect tab.bounding_box(css(".house.open")).y > -1.0
  expect not tab.overflows_horizontally(css("html"))
}

test "clicking and typing at random breaks nothing" {
  set_time_limit(120s)
  open_tab("/?tune=1&length=jingle").run_random_steps(40)
}

test "the staff draws the tune's rhythm" {
  tab = open_tab("/?tune=1")
  expect tab.texts(css(".cell:has(.flag) .letter")) == ["F", "D", "E", "E", "B", "F"]
  expect tab.texts(css(".cell:has(circle) .letter")) == ["G", "B"]
  expect tab.texts(css(".cell:has(.hollow) .letter")) == ["F", "G"]
}

test "notes in the upper octave are drawn at the top of the staff" {
  tab = open_tab("/?tune=20270301")

  // B is on the middle line, E is in the top space, and D is on the line below that.
  for (index, height) in [(2, "38"), (3, "23"), (4, "28")] {
    expect tab.attribute(css(".phrase:first-child .cell:nth-child({index}) .head"), "cy") == height
  }
}
