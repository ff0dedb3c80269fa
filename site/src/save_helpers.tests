// Writes saves for the tests. It doesn't use the page's own encoder, so if the format changes, the
// tests still hold what's in players' browsers.
import test_tabs { BrowserTab, open_blank_tab }

fn object(members: [Text]) -> Text { "\{" + members.filter(it => it != "").join(",") + "}" }

// One tune's entry. Each word comes with the note where it starts, counting from 0. `more` is any
// other members, as JSON.
pub fn entry_with(words: [(Str, Int)] = [], best: Text? = none, more: Str = "") -> Text {
  placed = words.map(((spelling, start)) => "\{\"start\":{start},\"spelling\":\"{spelling}\"}")
  object([
    if words.is_empty() { "" } else { `"words":[` + placed.join(",") + "]" },
    best.map(finish => `"best":` + finish) else "",
    more,
  ])
}

// A finish with no hints, and the answer unseen.
pub fn finish_of(lyric: Str, more: Str = "") -> Text {
  spellings = lyric.words().list().map(spelling => "\"{spelling}\"").join(",")
  object([`"lyric":[` + spellings + "]", `"hint_count":0,"has_seen_answer":false`, more])
}

// An older save has every tune's entry, by its name, under the one key "progress".
pub fn older_save_of(entries: [(Text, Text)]) -> Text {
  object(entries.map(((name, entry)) => "\"{name}\":{entry}"))
}

pub fn open_with_save(address: Str, key: Str, save: Str) -> BrowserTab {
  tab = open_blank_tab()
  tab.store(:local, key, save)
  tab.visit(address)
  tab
}
