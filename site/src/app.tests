import test_tabs { css, open_tab }
import ./audio/quiet { QuietSpeaker }

with test_tabs, Speaker = QuietSpeaker {}

test "the staff shows the tune's letters, each at its own height" {
  tab = open_tab("/?tune=1")
  expect tab.texts(css(".letter")).join("") == "FEGADDEFEDBACBFG"

  // F is in the bottom space, E is on the bottom line, and G is on the next.
  for (index, height) in [(2, "53"), (3, "58"), (4, "48")] {
    expect tab.attribute(css(".phrase:first-child .cell:nth-child({index}) .head"), "cy") == height
  }
}

test "clicking a note moves the cursor to it" {
  tab = open_tab("/?tune=1")
  tab.click("Note 4, A")
  expect tab.texts(css(".cell[aria-current] .letter")) == ["A"]
}
