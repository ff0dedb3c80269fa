import test_tabs { BrowserTab, css, open_blank_tab, open_tab, wait }
import ./audio/quiet { QuietSpeaker }
import ./page_helpers { is_muted, letters, notes_left }
import ./save_helpers { entry_with }

with test_tabs, Speaker = QuietSpeaker {}

test "the staff shows the tune's letters, each at its own height" {
  tab = open_tab("/?tune=1")
  expect letters(tab) == "FEGADDEFEDBACBFG"

  // F is in the bottom space, E is on the bottom line, and G is on the next.
  for (index, height) in [(2, "53"), (3, "58"), (4, "48")] {
    expect tab.attribute(css(".phrase:first-child .cell:nth-child({index}) .head"), "cy") == height
  }
}

test "clicking a note moves the cursor to it" {
  tab = open_tab("/?tune=1")
  tab.click("Note 4, A")
  expect tab.texts(css(".cell[aria-current] .letter")) == ["A"]
}

test "letters from A to G float upstairs, and the rest stick to the door" {
  tab = open_tab("/?tune=1")
  tab.type("Your word", "dragon")
  expect tab.texts(css(".escaping")) == ["D", "A", "G"]
  expect tab.texts(css(".stuck")).map(it => it.lower_ascii()).sorted() == ["n", "o", "r"]
  wait(3s)
  expect tab.count(css(".escaping, .stuck")) == 0
}

test "the door stays shut until the last note has a word" {
  tab = open_tab("/?tune=1")
  tab.type("Your word", "lifeguard defrosted bacon by if go")
  expect tab.count(css(".house.open")) == 0
  tab.press("enter")
  expect tab.count(css(".house.open")) == 1
}

test "on a small laptop, the house and a hint are in sight together" {
  tab = open_tab("/?tune=1")
  tab.resize(1366, 680)
  tab.click("Hint")
  hint = tab.bounding_box(css(".hint"))
  expect tab.bounding_box(css("h1")).y >= 0.0 and hint.y + hint.height <= 680.0
}

test "an epic fits a phone, and finishing it brings the door into sight" {
  set_time_limit(120s)
  tab = open_tab("/?tune=2&length=epic")
  tab.resize(360, 640)
  expect not tab.overflows_horizontally(css("html"))
  tab.paste("Your word", "bacteria garbage hobgoblin embarrassed dawdled gladiator duckling")
  tab.press("enter")
  expect tab.bounding_box(css(".house.open")).y > -1.0
  expect not tab.overflows_horizontally(css("html"))
}

test "clicking and typing at random breaks nothing" {
  set_time_limit(120s)
  open_tab("/?tune=1&length=jingle").run_random_steps(40)
}

test "the staff draws the tune's rhythm" {
  tab = open_tab("/?tune=1")
  expect tab.texts(css(".cell:has(.flag) .letter")) == ["F", "D", "E", "E", "B", "F"]
  expect tab.texts(css(".cell:has(circle) .letter")) == ["G", "B"]
  expect tab.texts(css(".cell:has(.hollow) .letter")) == ["F", "G"]
}

test "notes in the upper octave are drawn at the top of the staff" {
  tab = open_tab("/?tune=20270301")

  // B is on the middle line, E is in the top space, and D is on the line below that.
  for (index, height) in [(2, "38"), (3, "23"), (4, "28")] {
    expect tab.attribute(css(".phrase:first-child .cell:nth-child({index}) .head"), "cy") == height
  }
}

type Screen = typing | songbook | finale

fn open_screen(screen: Screen, browser: Str) -> BrowserTab {
  tab = open_tab("/?tune=1", browser: browser)
  tab.paste("Your word", "few glad ")
  match screen {
    :typing => tab.paste("Your word", "do")
    :songbook => tab.click("Songbook")
    :finale => tab.paste("Your word", "defrosted bacon bullfrog ")
  }

  tab
}

test "whichever control the keyboard presses, something still has the focus" {
  set_time_limit(240s)

  // The first note stands for the rest, and so does the first word on each shelf.
  (screen, controls) = each(
    (Screen.typing, "button:not(.cell ~ .cell, .phrase ~ .phrase *)"),
    (Screen.songbook, "dialog button:not(.small ~ .small)"),
    (Screen.finale, ".finale button, summary"),
  )
  labels = open_screen(screen, "first").texts(css(controls))
  expect labels.size >= 6
  var losing = List<Text>()
  for index, label in labels {
    tab = open_screen(screen, "number {index}")
    tab.press_in(css(controls, text: label), "enter")
    if tab.count(css(":focus")) == 0 { losing.push(label) }
    tab.close()
  }

  expect losing == []
}

// Presses each key wherever the focus is, as a player who doesn't look would.
fn sing_blind(tab: BrowserTab, word: Str) {
  for letter in word.chars { tab.press("{letter}") }
  tab.press("space")
}

test "after a click on Mute, typing goes to the field, and after a key the focus stays" {
  tab = open_tab("/?tune=1")
  tab.click("Mute")
  sing_blind(tab, "lifeguard")
  expect notes_left(tab) == "11" and is_muted(tab)
  tab.press_in("Gig book", "tab")
  for _ in 0..5 { tab.press("tab") }
  for mutes in [false, true] {
    tab.press("space")
    expect is_muted(tab) == mutes and tab.is_focused("Mute")
  }
}

test "after Close or Escape in the gig book, typing goes to the field" {
  set_time_limit(120s)
  tab = open_tab("/?tune=1")
  for button in ["Gig book", "Close"] { tab.click(button) }
  sing_blind(tab, "lifeguard")
  expect notes_left(tab) == "11" and tab.count(css("dialog")) == 0
  tab.click("Gig book")
  tab.press("escape")
  sing_blind(tab, "defrosted")
  expect notes_left(tab) == "6"
}

// The first note, day and word of the songbook stand for the rest.
const repeats =
  ".cell ~ .cell, .phrase ~ .phrase *, .day ~ .day, .songbook section ~ section *, .small ~ .small"

// Another tune is in the gig book, and there's a notice that this one couldn't be saved.
fn open_unfinished(opener: Str?, browser: Str) -> BrowserTab {
  tab = open_blank_tab(browser: browser)
  tab.store(:local, "progress/single-1", entry_with(words: [("few", 0)]))
  tab.visit("/")
  tab.set_storage_full(true)
  tab.paste("Your word", "by do")
  tab.press("enter")
  if opener is some(button) { tab.click(button) }
  tab
}

test "whichever control is clicked on an unfinished sheet, typing then goes to the field" {
  set_time_limit(240s)
  (opener, area, count) =
    each((none, "body", 13), (some("Songbook"), "dialog", 3), (some("Gig book"), "dialog", 5))
  controls = "{area} :is(button, label):not(:disabled, {repeats})"
  labels = open_unfinished(opener, "first").texts(css(controls))
  expect labels.size >= count
  var losing = List<Text>()
  for index, label in labels {
    tab = open_unfinished(opener, "number {index}")
    tab.click(css(controls, text: label))
    if tab.count(css("dialog")) == 1 { tab.press("escape") }
    if not tab.is_focused("Your word") { losing.push("{label} ({index})") }
    tab.close()
  }

  expect losing == []
}

test "after a click outside either book, typing goes to the field" {
  set_time_limit(120s)
  tab = open_tab("/?tune=1")
  tab.click(each("Songbook", "Gig book"))
  tab.point_at(css("dialog"), -20.0, 20.0)
  tab.pointer_down()
  tab.pointer_up()
  expect tab.count(css("dialog")) == 0 and tab.is_focused("Your word")
}
