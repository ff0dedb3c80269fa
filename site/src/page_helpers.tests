// What the page's tests share: lyrics to sing, and ways to play the page and to read it back.
import test_tabs { BrowserTab, css }

// These finish Single no. 1, whose notes are F E G A D D E F E D B A C B F G.
pub const on_par = "lifeguard defrosted bacon bullfrog "
pub const one_over = "few glad defrosted bacon bullfrog "
pub const two_over = "lifeguard defrosted back by if go "

pub fn jingle(number: Int) -> Text { "/?tune={number}&length=jingle" }

pub fn sing(tab: BrowserTab, words: Str) { tab.paste("Your word", "{words} ") }

// The tune's notes, as the staff names them.
pub fn letters(tab: BrowserTab) -> Text { tab.texts(css(".letter")).join("") }

// The words on the sheet, in a piece for each note, such as "F Ew".
pub fn inked(tab: BrowserTab) -> Text { tab.texts(css(".inked")).join(" ") }

pub fn notes_left(tab: BrowserTab) -> Text { tab.texts(css(".tally dd"))[0] }

pub fn hint(tab: BrowserTab) -> Text { tab.texts(css(".tile")).join("") }

pub fn result_in(tab: BrowserTab) -> Text { tab.texts(css(".result strong"))[0] }

// This is empty if no best is shown.
pub fn best_line(tab: BrowserTab) -> Text { tab.texts(css(".best p")).join("") }

pub fn is_muted(tab: BrowserTab) -> Bool { tab.attribute("Mute", "aria-pressed") == "true" }

// Opens the gig book just long enough to read part of it.
pub fn read_book(tab: BrowserTab, selector: Str) -> List<Text> {
  tab.click("Gig book")
  texts = tab.texts(css(selector))
  tab.click("Close")
  texts
}
