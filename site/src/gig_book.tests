import clock { FakeClock }
import test_tabs { BrowserTab, css, open_blank_tab, open_tab, wait }
import time
import ./audio/quiet { QuietSpeaker }
import ./audio/speaker { Speaker }
import ./page_helpers { best_line, jingle, read_book, sing }
import ./save_helpers { entry_with, finish_of, older_save_of, open_with_save }

// The clock starts at noon UTC on 31 December 2026.
with test_tabs, Speaker = QuietSpeaker {}, Clock = FakeClock { ms: 1_798_718_400_000 }

fn wait_until(moment: Str) {
  wait((time.parse(moment) else panic("that's a time")) - Clock.now())
}

// The page's clock counts a wait twice if it comes before any tab is open.
fn open_at_time(moment: Str) -> BrowserTab {
  tab = open_blank_tab()
  wait_until(moment)
  tab.visit("/")
  tab
}

// The streak, and then the longest.
fn streaks(tab: BrowserTab) -> Text { read_book(tab, ".streaks dd").join(", ") }

// What a screen reader calls each day of the open month that has a mark.
fn marked(tab: BrowserTab) -> List<Text> {
  tab.texts(css(".day[data-mark]")).map(day => tab.name_of(css(".day", text: day)))
}

fn marks(tab: BrowserTab) -> List<Text> {
  tab.click("Gig book")
  names = marked(tab)
  tab.click("Close")
  names
}

test "a streak runs over the new year, lasts a day more, and isn't mended by catching up" {
  set_time_limit(120s)
  tab = open_tab("/")
  expect streaks(tab) == "0 days, 0 days"
  sing(tab, "cabbage kebab handbag")
  wait_until("2027-01-01T12:00:00Z")
  tab.click("Today")
  sing(tab, "bandage overfed engaged")
  expect streaks(tab) == "2 days, 2 days"
  wait_until("2027-01-02T12:00:00Z")
  expect streaks(tab) == "2 days, 2 days"
  wait_until("2027-01-03T12:00:00Z")
  expect streaks(tab) == "0 days, 2 days"
  for button in ["Gig book", "2 January 2027"] { tab.click(button) }
  expect tab.texts(css("h2")) == ["2 January 2027"]
  sing(tab, "serenade dragged seaweed")
  expect marks(tab) == ["1 January 2027, par", "2 January 2027, par"]
  expect streaks(tab) == "0 days, 2 days"
  tab.click("Today")
  sing(tab, "a aided embrace zigzagged")
  expect streaks(tab) == "1 day, 2 days"
  tab.click("Gig book")
  expect marked(tab) == ["1 January 2027, par", "2 January 2027, par", "3 January 2027, finished"]
  expect tab.is_disabled("4 January 2027") and tab.is_disabled("Next month")
  tab.click("Previous month")
  expect marked(tab) == ["31 December 2026, par"]
}

test "a finish counts only on its own day, and Bring it back isn't one" {
  set_time_limit(120s)
  tab = open_at_time("2027-01-07T23:59:50Z")
  sing(tab, "freckled carefree")
  expect marks(tab) == ["7 January 2027, begun"]
  wait(20s)
  sing(tab, "applauded")
  expect marks(tab) == ["7 January 2027, par"]
  expect streaks(tab) == "0 days, 0 days"
  tab.visit("/?tune=20270109")
  expect tab.texts(css("h2")) == ["9 January 2027"]
  sing(tab, "defeated haggis abducted")
  expect marks(tab) == ["7 January 2027, par"]
  wait_until("2027-01-09T12:00:00Z")
  expect marks(tab) == ["7 January 2027, par", "9 January 2027, par"]
  expect streaks(tab) == "0 days, 0 days"
  tab.reload()
  for button in ["Start over", "Bring it back"] { tab.click(button) }
  expect streaks(tab) == "0 days, 0 days"
  tab.click("Start over")
  sing(tab, "defeated haggis abducted")
  expect streaks(tab) == "1 day, 1 day"
}

test "a day goes by the player's own calendar" {
  (zone, expected) = each(("Pacific/Honolulu", "1 day, 1 day"), ("UTC", "0 days, 0 days"))
  tab = open_blank_tab()
  tab.set_time_zone(zone)
  wait_until("2027-01-01T03:00:00Z")
  tab.visit("/?tune=20261231")
  sing(tab, "cabbage kebab handbag")
  expect streaks(tab) == expected
}

test "looking at the gig book is no hint, and Escape hands the focus to the field, or else back" {
  tab = open_tab("/")
  tab.press_in("Gig book", "enter")
  tab.press("escape")
  expect tab.count(css("dialog")) == 0 and tab.is_focused("Your word")
  sing(tab, "cabbage kebab handbag")
  expect tab.texts(css(".result strong")) == ["3 words, right on par."]
  tab.press_in("Gig book", "enter")
  tab.press("escape")
  expect tab.count(css("dialog")) == 0 and tab.is_focused("Gig book")
}

const the_8th = "2027-01-08T12:00:00Z"

test "an older save's finished day is marked before it's opened, and is no streak" {
  (seen, mark) = each((false, "par"), (true, "finished"))
  entry = entry_with(
    words: [("freckled", 0), ("carefree", 5), ("applauded", 11)],
    more: "\"peeks\":2,\"has_seen_answer\":{seen}",
  )
  tab = open_at_time(the_8th)
  tab.store(:local, "progress", older_save_of([("single-20270107", entry)]))
  tab.reload()
  expect marks(tab) == ["7 January 2027, {mark}"] and streaks(tab) == "0 days, 0 days"
  for button in ["Gig book", "7 January 2027, {mark}", "Start over"] { tab.click(button) }
  expect tab.texts(css(".best p"))[0]
    == "Your best: 3 words, right on par, with 2 hints{if seen { ", answer seen" } else { "" }}."
}

test "a day with only a hint, or with words that were erased, has no mark" {
  tab = open_tab("/")
  tab.click("Hint")
  expect marks(tab) == []
  sing(tab, "cabbage")
  expect marks(tab) == ["31 December 2026, begun"]
  tab.click("Erase")
  expect marks(tab) == []
}

test "each month has its own days, under their weekdays" {
  tab = open_tab("/")
  tab.click("Gig book")
  expect tab.attribute("31 December 2026", "aria-current") == "date"
  for (title, blanks, days) in [("November 2026", 6, 30), ("October 2026", 3, 31)] {
    tab.click("Previous month")
    expect tab.texts(css("dialog h3"))[0] == title
    expect tab.count(css(".days > span")) == blanks and tab.count(css(".day:enabled")) == days
  }
}

test "the keyboard pages the calendar, crosses it, and opens a day with the focus on its sheet" {
  tab = open_tab("/")
  sing(tab, "cabbage kebab handbag")
  tab.press_in("Gig book", "enter")
  tab.press_in("Previous month", "enter")
  tab.press_in("Next month", "enter")
  expect tab.is_focused("Previous month")
  for key in ["tab", "up", "down", "down", "right", "right", "left"] { tab.press(key) }
  expect tab.is_focused("16 December 2026")
  tab.press("enter")
  expect tab.texts(css("h2")) == ["16 December 2026"] and tab.is_focused("Your word")
  for _ in 0..2 {
    for button in ["Gig book", "31 December 2026, par"] { tab.press_in(button, "enter") }
    expect tab.texts(css("h2")) == ["Today’s tune"] and tab.is_focused(css(".finale"))
  }
}

fn listed(tab: BrowserTab) -> List<Text> { read_book(tab, ".tune") }

test "the list has the other tunes that were played, and the last to change comes first" {
  tab = open_at_time(the_8th)
  tab.visit(jingle(1))
  sing(tab, "gargled")
  tab.visit("/?tune=2")
  tab.visit("/?tune=20270108&length=jingle")
  sing(tab, "barefaced")
  expect listed(tab) == ["Jingle no. 20270108 1 word, right on par.", "Jingle no. 1 3 notes left"]
  expect marks(tab) == [] and streaks(tab) == "0 days, 0 days"
  for button in ["Gig book", "Jingle no. 1 3 notes left"] { tab.click(button) }
  expect tab.texts(css(".inked")).join("").upper_ascii() == "GARGLED"
  sing(tab, "earwig")
  expect tab.texts(css(".result strong")) == ["2 words, right on par."]
  expect listed(tab)
    == ["Jingle no. 1 2 words, right on par.", "Jingle no. 20270108 1 word, right on par."]
  tab.visit("/?tune=20270230")
  expect tab.texts(css("h2")) == ["Single no. 20270230"]
}

test "older saves come last, and neither a hint nor a refused word moves a tune up" {
  save = older_save_of([
    ("single-1", entry_with(words: [("few", 0)])),
    ("jingle-20270108", entry_with(words: [("barefaced", 0)], more: `"peeks":1`)),
    ("jingle-1", entry_with(words: [("gargled", 0)])),
    ("single-2", entry_with(words: [("zzzb", 0)])),
    ("single-3", `{"peeks":1}`),
    ("opera-1", entry_with(words: [("few", 0)])),
  ])
  tab = open_with_save("/?tune=2&length=epic", "progress", save)
  sing(tab, "bacteria")
  tab.visit("/?tune=1")
  tab.click("Hint")
  sing(tab, "zzzb")
  expect listed(tab) == [
    "Epic no. 2 27 notes left",
    "Jingle no. 1 3 notes left",
    "Jingle no. 20270108 1 word, right on par, with 1 hint.",
    "Single no. 1 14 notes left",
  ]
}

test "the list has a tune's best, and not its last result" {
  tab = open_tab("/?tune=1")
  sing(tab, "few glad defrosted bacon bullfrog")
  for button in ["Show a lyric that makes par", "Start over"] { tab.click(button) }
  expect listed(tab) == ["Single no. 1 5 words, 1 over par."]
  sing(tab, "lifeguard defrosted bacon bullfrog")
  tab.click("Bring it back")
  expect listed(tab) == ["Single no. 1 5 words, 1 over par."]
}

test "an empty book, and an empty list, each have a friendly line" {
  tab = open_tab("/")
  tab.click("Hint")
  expect read_book(tab, ".nothing")[0].starts_with("No gigs yet!")
  sing(tab, "cabbage")
  expect read_book(tab, ".nothing")[0].starts_with("Try a new jingle") and listed(tab) == []
  tab.visit(jingle(1))
  sing(tab, "gargled")
  expect read_book(tab, ".nothing") == []
}

test "two tabs keep one book, which outlasts a spoiled entry and drops an edited best" {
  set_time_limit(120s)
  first = open_at_time(the_8th)
  second = open_tab("/")
  sing(first, "fleabag ballerina deflated")
  second.click("Start over")
  sing(second, "if teabag ballerina deflated")
  second.visit(jingle(1))
  sing(second, "gargled earwig")
  for tab in [first, second] {
    expect marks(tab) == ["8 January 2027, par"] and streaks(tab) == "1 day, 1 day"
    expect listed(tab) == ["Jingle no. 1 2 words, right on par."]
  }

  second.store(:local, "progress/jingle-1", `{"words":[`)
  second.reload()
  expect second.count(css(".inked, .best")) == 0 and listed(second) == []
  expect marks(second) == ["8 January 2027, par"] and streaks(second) == "1 day, 1 day"

  key = "progress/single-20270108"
  expect first.texts(css(".best p")) == ["Your best: 3 words, right on par."]
  first.store(:local, key, first.stored(:local, key)?.replace(`,"deflated"]`, "]"))
  first.reload()
  expect first.count(css(".best")) == 0
  expect marks(first) == ["8 January 2027, finished"] and streaks(first) == "1 day, 1 day"
  first.click("Start over")
  expect first.texts(css(".best p")) == ["Your best: 4 words, 1 over par."]
}

test "the gig book fits a phone, and the keyboard reaches the end of a long list" {
  set_time_limit(120s)

  // One of these words fits the first note of any tune.
  entry = entry_with(words: "a by cry do he of go".words().list().map(it => (it, 0)))
  entries = List.filled_by(40, it => ("epic-{99_999_960 + it}", copy entry))
  tab = open_with_save("/", "progress", older_save_of(entries))
  tab.resize(390, 700)
  tab.click("Gig book")
  book = tab.bounding_box(css("dialog"))
  expect book.x >= 0.0 and book.x + book.width <= 390.0 and book.y + book.height <= 700.0
  expect not tab.overflows_horizontally(css("html, dialog, .day, .tune"))
  tab.focus("31 December 2026")
  for _ in 0..40 { tab.press("tab") }
  expect tab.is_focused("Epic no. 99999999 31 notes left")
  tab.press("enter")
  expect tab.texts(css("h2")) == ["Epic no. 99999999"]
}

test "an entry that's been edited down to its runners-up has a best, but no row in the list" {
  entry = entry_with(more: "\"runners_up\":[{finish_of("cliff sea bag")}]")
  tab = open_with_save(jingle(279), "progress/jingle-279", entry)
  expect best_line(tab) == "Your best: 3 words, 1 over par." and listed(tab) == []
  tab.click("Bring it back")
  expect listed(tab) == ["Jingle no. 279 3 words, 1 over par."]
}
