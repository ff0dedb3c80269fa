import test_tabs { BrowserTab, css, open_blank_tab, open_tab }
import ./audio/quiet { QuietSpeaker }
import ./audio/speaker { Speaker }
import ./page_helpers { is_muted, jingle, notes_left }
import ./save_helpers { entry_with }

with test_tabs, Speaker = QuietSpeaker {}

type Screen = typing | songbook | finale

fn open_screen(screen: Screen, browser: Str) -> BrowserTab {
  tab = open_tab("/?tune=1", browser: browser)
  tab.paste("Your word", "few glad ")
  match screen {
    :typing => tab.paste("Your word", "do")
    :songbook => tab.click("Songbook")
    :finale => tab.paste("Your word", "defrosted bacon bullfrog ")
  }

  tab
}

test "whichever control the keyboard presses, something still has the focus" {
  set_time_limit(240s)

  // The first note stands for the rest, and so does the first word on each shelf.
  (screen, controls) = each(
    (Screen.typing, "button:not(.cell ~ .cell, .phrase ~ .phrase *)"),
    (Screen.songbook, "dialog button:not(.small ~ .small)"),
    (Screen.finale, ".finale button, summary"),
  )
  labels = open_screen(screen, "first").texts(css(controls))
  expect labels.size >= 6
  var losing = List<Text>()
  for index, label in labels {
    tab = open_screen(screen, "number {index}")
    tab.press_in(css(controls, text: label), "enter")
    if tab.count(css(":focus")) == 0 { losing.push(label) }
    tab.close()
  }

  expect losing == []
}

// Presses each key wherever the focus is, as a player who doesn't look would.
fn sing_blind(tab: BrowserTab, word: Str) {
  for letter in word.chars { tab.press("{letter}") }
  tab.press("space")
}

test "after a click on Mute, typing goes to the field, and after a key the focus stays" {
  tab = open_tab("/?tune=1")
  tab.click("Mute")
  sing_blind(tab, "lifeguard")
  expect notes_left(tab) == "11" and is_muted(tab)
  tab.press_in("Gig book", "tab")
  for _ in 0..5 { tab.press("tab") }
  for mutes in [false, true] {
    tab.press("space")
    expect is_muted(tab) == mutes and tab.is_focused("Mute")
  }
}

test "after Close or Escape in the gig book, typing goes to the field" {
  set_time_limit(120s)
  tab = open_tab("/?tune=1")
  for button in ["Gig book", "Close"] { tab.click(button) }
  sing_blind(tab, "lifeguard")
  expect notes_left(tab) == "11" and tab.count(css("dialog")) == 0
  tab.click("Gig book")
  tab.press("escape")
  sing_blind(tab, "defrosted")
  expect notes_left(tab) == "6"
}

// The first note, day and word of the songbook stand for the rest.
const repeats =
  ".cell ~ .cell, .phrase ~ .phrase *, .day ~ .day, .songbook section ~ section *, .small ~ .small"

// Another tune is in the gig book, and there's a notice that this one couldn't be saved.
fn open_unfinished(opener: Str?, browser: Str) -> BrowserTab {
  tab = open_blank_tab(browser: browser)
  tab.store(:local, "progress/single-1", entry_with(words: [("few", 0)]))
  tab.visit("/")
  tab.set_storage_full(true)
  tab.paste("Your word", "by do")
  tab.press("enter")
  if opener is some(button) { tab.click(button) }
  tab
}

test "whichever control is clicked on an unfinished sheet, typing then goes to the field" {
  set_time_limit(240s)
  (opener, area, count) =
    each((none, "body", 13), (some("Songbook"), "dialog", 3), (some("Gig book"), "dialog", 5))
  controls = "{area} :is(button, label):not(:disabled, {repeats})"
  labels = open_unfinished(opener, "first").texts(css(controls))
  expect labels.size >= count
  var losing = List<Text>()
  for index, label in labels {
    tab = open_unfinished(opener, "number {index}")
    tab.click(css(controls, text: label))
    if tab.count(css("dialog")) == 1 { tab.press("escape") }
    if not tab.is_focused("Your word") { losing.push("{label} ({index})") }
    tab.close()
  }

  expect losing == []
}

test "after a click outside either book, typing goes to the field" {
  set_time_limit(120s)
  tab = open_tab("/?tune=1")
  tab.click(each("Songbook", "Gig book"))
  tab.point_at(css("dialog"), -20.0, 20.0)
  tab.pointer_down()
  tab.pointer_up()
  expect tab.count(css("dialog")) == 0 and tab.is_focused("Your word")
}

const box = "British spelling"

test "the British spelling box works by keyboard, and keeps the focus" {
  tab = open_tab(jingle(279))
  tab.click(box)
  tab.press_in("Songbook", "tab")
  for is_ticked in [false, true] {
    tab.press("space")
    expect tab.is_checked(box) == is_ticked and tab.is_focused(box)
  }
}

test "after a click on the box or its label, typing goes to the field" {
  tab = open_tab(jingle(279))
  target = css(each("input[type=checkbox]", "label"))
  for is_ticked in [true, false] {
    tab.click(target)
    expect tab.is_checked(box) == is_ticked and tab.is_focused("Your word")
  }
}

test "after a key on Today the focus stays, and after one on Play it goes to the field" {
  tab = open_tab("/")
  tab.press_in("Today", "enter")
  expect tab.is_focused("Today")
  tab.visit("/?tune=1")
  tab.press_in("Play the tune", "enter")
  expect tab.is_focused("Your word")
}

test "on a touch screen, the field waits to be tapped" {
  tab = open_blank_tab()
  tab.add_touch_screen()
  tab.visit("/?tune=1")
  expect not tab.is_focused("Your word")
  for button in ["Mute", "Gig book", "Close", "Hint", box] {
    tab.tap(button)
    expect not tab.is_focused("Your word")
  }

  tab.tap("Your word")
  expect tab.is_focused("Your word")
}
