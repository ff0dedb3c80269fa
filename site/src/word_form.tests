// Tune 1 is F E G A D D E F E D B A C B F G, from LIFEGUARD DEFROSTED BACON BULLFROG.
import random
import test_tabs { BrowserTab, css, open_tab }
import ./audio/quiet { QuietSpeaker }
import ./audio/speaker { Speaker }
import ./page_helpers { hint, inked }

with test_tabs, Speaker = QuietSpeaker {}

test "a word is penciled in as it's typed, and inked by Enter" {
  tab = open_tab("/?tune=1")
  expect tab.texts(css(".tally dd")) == ["16", "0", "4"]
  tab.type("Your word", "Fresh")
  expect tab.texts(css(".penciled")) == ["Fr", "Esh"]
  expect tab.texts(css(".remark")) == ["FRESH covers notes 1 to 2."]
  tab.press("enter")
  expect inked(tab) == "Fr Esh" and tab.value("Your word") == ""
  expect tab.texts(css(".tally dd")) == ["14", "1", "4"]
  expect tab.name_of(css(".cell[aria-current]")) == "Note 3, G"
}

test "a refused word stays in the field, with the reason" {
  (typed, reason) = each(
    ("feg", "FEG isn’t in the band’s songbook."),
    ("rhythm", "RHYTHM is all thumps. A word needs a letter from A to G."),
    ("fé!", "The band can only sing the letters A to Z."),
    ("fan", "That fits nowhere. FAN plays F A, but here the tune goes F E."),
  )
  tab = open_tab("/?tune=1")
  tab.type("Your word", typed)
  tab.click("Sing it")
  expect tab.texts(css(".remark")) == [reason]
  expect inked(tab) == "" and tab.value("Your word") == typed
}

test "a wrong note is struck out" {
  tab = open_tab("/?tune=1")
  tab.type("Your word", "fear")
  expect tab.texts(css(".penciled")) == ["F", "E"] and tab.texts(css(".wrong")) == ["Ar"]
}

test "a space ends a word, which finds its own place if it doesn't fit at the cursor" {
  tab = open_tab("/?tune=1")
  tab.type("Your word", "bacon few ")
  expect inked(tab) == "F Ew B A Con"
  expect tab.is_visible("Note 11, B, in BACON")
}

test "pasted words go in until one is refused" {
  tab = open_tab("/?tune=1")
  tab.paste("Your word", "few zzzb glad")
  tab.press("enter")
  expect inked(tab) == "F Ew" and tab.value("Your word") == "zzzb glad"
}

test "a slip doesn't swallow the next word" {
  tab = open_tab("/?tune=1")
  tab.type("Your word", "lifegaurd defrosted ")
  expect tab.value("Your word") == "lifegaurd defrosted " and inked(tab) == ""
  expect tab.texts(css(".remark")) == ["LIFEGAURD isn’t in the band’s songbook."]

  // On the way, the first word is LIFE, which is listed and in tune.
  for _ in 0.." defrosted ".size { tab.press("left") }
  for _ in 0.."gaurd".size { tab.press("backspace") }
  for key in ["g", "u", "a", "r", "d"] { tab.press(key) }
  expect tab.value("Your word") == "lifeguard defrosted " and inked(tab) == ""
  tab.press("enter")
  expect inked(tab) == "liF E Gu Ar D D E Frost E D" and tab.value("Your word") == ""
}

test "a word that's pasted over a slip, with its space, goes straight in" {
  tab = open_tab("/?tune=1")
  tab.type("Your word", "zzzb ")
  tab.press("ctrl+a")
  tab.paste("Your word", "few ")
  expect inked(tab) == "F Ew" and tab.value("Your word") == ""
}

test "each word that's typed or pasted is either on the sheet or still in the field, whole" {
  set_time_limit(120s)
  tab = open_tab("/?tune=1")
  var rng = random.new(each(0..8)), sent = List<Text>()
  slips: List<Text> = ["lifegaurd", "rhythm", "fan", "b4d"]
  lyric: List<Text> = ["few", "glad", "defrosted", "bacon"]
  for right in lyric {
    spelling = if rng.below(3) == 0 { slips[rng.below(slips.size)] } else { right }
    keys = spelling + " ".repeat(1 + rng.below(2))
    if rng.below(2) == 0 {
      tab.paste("Your word", keys)
    } else {
      for key in keys.chars {
        tab.press(if key == ' ' { "space" } else { "{key}" })
      }
    }

    sent.push(spelling)
    sung = sent.find_where(it => slips.has(it)) else sent.size
    expect tab.texts(css(".tally dd"))[1] == "{sung}"
    expect tab.value("Your word") == sent[sung..].map(it => "{it} ").join("")
  }
}

test "Backspace erases the last word, but only one while it's held" {
  tab = open_tab("/?tune=1")
  tab.type("Your word", "few glad ")
  tab.key_down("backspace")
  tab.key_repeat("backspace")
  tab.key_up("backspace")
  expect inked(tab) == "F Ew"
}

test "Erase takes the word at the cursor, which the arrows move" {
  tab = open_tab("/?tune=1")
  expect tab.is_disabled("Erase")
  tab.type("Your word", "few glad ")
  for _ in 0..9 { tab.press("left") }
  tab.click("Erase")
  expect inked(tab) == "Gl A D"
}

test "a hint gives a word's shape and then its letters, until the word is sung" {
  tab = open_tab("/?tune=1")
  tab.click("Note 3, G")
  tab.click("Hint")
  expect hint(tab) == "··FEG·A·D"
  expect tab.name_of(css(".cell[aria-current]")) == "Note 1, F"
  tab.click("Hear more")
  tab.reload()
  expect hint(tab) == "L·FEG·A·D"
  for _ in 0..3 { tab.click("Hear more") }
  expect hint(tab) == "LIFEGUARD" and tab.is_disabled("Hear more")
  tab.type("Your word", "lifeguard ")
  expect hint(tab) == ""
  tab.click("Hint")
  expect hint(tab) == "DEF····ED"
}

test "the page says whether par is still in reach" {
  tab = open_tab("/?tune=1")
  tab.type("Your word", "lifeguard defrosted ")
  expect tab.texts(css(".remark")) == ["You can still make par."]
  tab.type("Your word", "bacon by if ")
  expect tab.has_text(css(".remark"), "the best you can do is 6 words.")
}

test "the best you can do is with the words where they are" {
  tab = open_tab("/?tune=1")
  tab.click("Note 8, F")
  tab.type("Your word", "few glad ")
  expect tab.texts(css(".remark"))[0]
    == "If you keep these where they are, the best you can do is 7 words. That still opens the door."
}

test "the songbook offers the words that fit at the cursor" {
  tab = open_tab("/?tune=1")
  tab.type("Your word", "half")
  tab.click("Note 14, B")
  tab.click("Songbook")
  expect tab.texts(css("dialog h3")) == ["B F G", "B F", "B"]
  expect tab.count(css("dialog section:last-of-type .small")) == 30
  tab.click(css("dialog section:last-of-type .link"))
  expect tab.is_visible("thumb")
  tab.click("bullfrog")
  expect inked(tab) == "Bull Fro G" and tab.value("Your word") == ""
  expect tab.count(css("dialog")) == 0 and tab.is_focused("Your word")
}

test "asking the songbook for more puts the focus on the first new word" {
  tab = open_tab("/?tune=1")
  tab.click("Songbook")
  tab.press_in("and 114 more", "enter")
  expect tab.is_focused("fishier")
  tab.press("tab")
  expect tab.is_focused("fishiest")
}

test "a hint is about the gap at the cursor" {
  tab = open_tab("/?tune=1")
  tab.type("Your word", "bacon ")
  tab.click("Hint")
  expect hint(tab) == "B···F··G"
}

test "words and hints still work when nothing can be saved" {
  tab = open_tab("/?tune=1")
  tab.set_storage_full(true)
  tab.type("Your word", "lifeguard ")
  for button in ["Hint", "Hear more"] { tab.click(button) }
  expect hint(tab) == "DEFR···ED"
}

// A lyric from its last word to its first, with the note on which each begins.
const backward = [
  ("go", 16), ("if", 15), ("by", 14), ("back", 11), ("defrosted", 6), ("lifeguard", 1),
]

test "words that come out of order make room for each other, and finish the lyric" {
  tab = open_tab("/?tune=1")
  for (spelling, _) in backward { tab.type("Your word", "{spelling} ") }
  expect tab.texts(css(".karaoke")) == ["LIFEGUARD DEFROSTED BACK BY IF GO"]
  expect tab.texts(css(".result strong")) == ["6 words, 2 over par."]
}

test "a word that went where the player clicked moves on when its notes are needed" {
  tab = open_tab("/?tune=1")
  tab.click("Note 8, F")
  tab.type("Your word", "few glad ")
  expect tab.is_visible("Note 8, F, in FEW") and tab.is_visible("Note 9, E, in FEW")
  tab.type("Your word", "defrosted ")
  expect tab.is_visible("Note 1, F, in FEW") and tab.is_visible("Note 2, E, in FEW")
  tab.type("Your word", "bacon bullfrog ")
  expect tab.texts(css(".result strong")) == ["5 words, 1 over par."]
}

test "the line names the word that will move, which is saved in its new place" {
  tab = open_tab("/?tune=1")
  tab.type("Your word", "go ")
  expect tab.is_visible("Note 3, G, in GO")
  tab.type("Your word", "lifeguard")
  expect tab.texts(css(".remark")) == ["LIFEGUARD covers notes 1 to 5, moving GO."]
  tab.press("enter")
  for _ in 0..2 {
    expect inked(tab) == "liF E Gu Ar D Go"
    expect tab.is_visible("Note 1, F, in LIFEGUARD") and tab.is_visible("Note 16, G, in GO")
    expect tab.name_of(css(".cell[aria-current]")) == "Note 6, D"
    tab.reload()
  }
}

test "a word replaces what it overlaps on a note that the player chose" {
  tab = open_tab("/?tune=1")
  tab.type("Your word", "go ")
  tab.click("Note 1, F")
  tab.type("Your word", "lifeguard")
  expect tab.texts(css(".remark")) == ["LIFEGUARD covers notes 1 to 5, in place of GO."]
  tab.press("enter")
  expect inked(tab) == "liF E Gu Ar D"
}

test "nothing moves if one of the words has nowhere else to go" {
  tab = open_tab("/?tune=1")
  tab.type("Your word", "few glad lifeguard")
  expect tab.texts(css(".remark")) == ["LIFEGUARD covers notes 1 to 5, in place of FEW and GLAD."]
  tab.press("enter")
  expect inked(tab) == "liF E Gu Ar D"
}

// FEW is on notes 8 and 9, and the cursor has come to note 6 by itself.
fn with_few_in_the_way() -> BrowserTab {
  tab = open_tab("/?tune=1")
  tab.click("Note 8, F")
  tab.type("Your word", "few glad ")
  tab
}

type Choice = click | arrows | erasing | hint

test "however a note is chosen, it stays chosen through a refused word" {
  tab = with_few_in_the_way()
  match each(Choice.click, :arrows, :erasing, :hint) {
    :click => tab.click("Note 6, D")
    :arrows => for key in ["left", "right"] { tab.press(key) }
    :erasing => {
      tab.type("Your word", "do ")
      tab.press("backspace")
    }
    :hint => tab.click("Hint")
  }

  tab.type("Your word", "zzzb ")
  tab.type("Your word", "defrosted")
  expect tab.texts(css(".remark")) == ["DEFROSTED covers notes 6 to 10, in place of FEW."]
}

test "picking a word from the songbook chooses its note, and just looking doesn't" {
  (button, words) =
    each(("defrosted", "Gl A D D E Frost E D"), ("Close", "F Ew Gl A D D E Frost E D"))
  tab = with_few_in_the_way()
  tab.click("Songbook")
  tab.click(button)
  if button == "Close" { tab.type("Your word", "defrosted ") }
  expect inked(tab) == words
}

test "the words that will move are named in their order on the sheet" {
  tab = open_tab("/?tune=1")
  tab.type("Your word", "go if lifeguard")
  expect tab.texts(css(".remark")) == ["LIFEGUARD covers notes 1 to 5, moving IF and GO."]
}

test "the same words finish the lyric if each one's first note is clicked first" {
  tab = open_tab("/?tune=1")
  letters = tab.texts(css(".letter"))
  for (spelling, note) in backward {
    tab.click("Note {note}, {letters[note - 1]}")
    tab.type("Your word", "{spelling} ")
  }

  expect tab.texts(css(".karaoke")) == ["LIFEGUARD DEFROSTED BACK BY IF GO"]
}

test "a hint goes back to the first gap, if the cursor is past the last" {
  tab = open_tab("/?tune=1")
  tab.type("Your word", "bullfrog ")
  tab.click("Note 16, G, in BULLFROG")
  tab.click("Hint")
  expect hint(tab) == "··FEG·A·D"
}
