test "a single whose number is a real date, in eight digits, is titled by that date" {
  (seed, length, expected) = each(
    ("20270107", "single", "7 January 2027"),
    ("20280229", "single", "29 February 2028"),
    ("10000101", "single", "1 January 1000"),
    ("99991231", "single", "31 December 9999"),
    ("20270229", "single", "Single no. 20270229"),
    ("20270230", "single", "Single no. 20270230"),
    ("20271301", "single", "Single no. 20271301"),
    ("20270100", "single", "Single no. 20270100"),
    ("09991231", "single", "Single no. 9991231"),
    ("20270108", "jingle", "Jingle no. 20270108"),
    ("20270108", "epic", "Epic no. 20270108"),
  )
  expect parse(seed, length).map(id => title(id)) == expected
}
