import clock { FakeClock }
import test_tabs { BrowserTab, css, open_blank_tab, open_tab, wait }
import time
import ./audio/quiet { QuietSpeaker }
import ./audio/speaker { Speaker }

// The clock starts at noon UTC on 31 December 2026.
with test_tabs, Speaker = QuietSpeaker {}, Clock = FakeClock { ms: 1_798_718_400_000 }

fn wait_until(moment: Str) {
  wait((time.parse(moment) else panic("that's a time")) - Clock.now())
}

// The page's clock counts a wait twice if it comes before any tab is open.
fn open_at(moment: Str) -> BrowserTab {
  tab = open_blank_tab()
  wait_until(moment)
  tab.visit("/")
  tab
}

fn sing(tab: BrowserTab, words: Str) { tab.paste("Your word", "{words} ") }

fn read_book(tab: BrowserTab, selector: Str) -> List<Text> {
  tab.click("Gig book")
  texts = tab.texts(css(selector))
  tab.click("Close")
  texts
}

// The streak, and then the longest.
fn streaks(tab: BrowserTab) -> Text { read_book(tab, ".streaks dd").join(", ") }

test "a streak runs over the new year, lasts a day more, and isn't mended by catching up" {
  set_time_limit(120s)
  tab = open_tab("/")
  expect streaks(tab) == "0 days, 0 days"
  sing(tab, "cabbage kebab handbag")
  wait_until("2027-01-01T12:00:00Z")
  tab.click("Today")
  sing(tab, "bandage overfed engaged")
  expect streaks(tab) == "2 days, 2 days"
  wait_until("2027-01-02T12:00:00Z")
  expect streaks(tab) == "2 days, 2 days"
  wait_until("2027-01-03T12:00:00Z")
  expect streaks(tab) == "0 days, 2 days"
  tab.visit("/?tune=20270102")
  expect tab.texts(css("h2")) == ["2 January 2027"]
  sing(tab, "serenade dragged seaweed")
  expect streaks(tab) == "0 days, 2 days"
  tab.click("Today")
  sing(tab, "a aided embrace zigzagged")
  expect streaks(tab) == "1 day, 2 days"
}

test "a finish counts only on its own day, and Bring it back isn't one" {
  set_time_limit(120s)
  tab = open_at("2027-01-07T23:59:50Z")
  sing(tab, "freckled carefree")
  wait(20s)
  sing(tab, "applauded")
  expect streaks(tab) == "0 days, 0 days"
  tab.visit("/?tune=20270109")
  expect tab.texts(css("h2")) == ["9 January 2027"]
  sing(tab, "defeated haggis abducted")
  wait_until("2027-01-09T12:00:00Z")
  expect streaks(tab) == "0 days, 0 days"
  tab.reload()
  for button in ["Start over", "Bring it back"] { tab.click(button) }
  expect streaks(tab) == "0 days, 0 days"
  tab.click("Start over")
  sing(tab, "defeated haggis abducted")
  expect streaks(tab) == "1 day, 1 day"
}

test "a day goes by the player's own calendar" {
  (zone, expected) = each(("Pacific/Honolulu", "1 day, 1 day"), ("UTC", "0 days, 0 days"))
  tab = open_blank_tab()
  tab.set_time_zone(zone)
  wait_until("2027-01-01T03:00:00Z")
  tab.visit("/?tune=20261231")
  sing(tab, "cabbage kebab handbag")
  expect streaks(tab) == expected
}

test "looking at the gig book is no hint, and Escape hands the focus back" {
  tab = open_tab("/")
  tab.press_in("Gig book", "enter")
  tab.press("escape")
  expect tab.count(css("dialog")) == 0 and tab.is_focused("Gig book")
  sing(tab, "cabbage kebab handbag")
  expect tab.texts(css(".result strong")) == ["3 words, right on par."]
}
