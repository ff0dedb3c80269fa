const first = `"single-1":{"words":[{"start":0,"spelling":"few"}],"listens":{"glad":2}}`
const last = `"epic-3" : {"peeks":7}`

test "a damaged entry costs only its own tune, wherever it is" {
  damaged = `"single-2":` + each(
    `{"peeks":-1}`,
    `{"words":[{"start":"x"}]}`,
    `{"words":[`,
    `{"words":[{"start":0,"spelling":"fe`,
    `}}]`,
    `null`,
    `"é"`,
    "",
  )
  var parts: List<Text> = [first, last]
  parts.insert(each(0, 1, 2), damaged)
  entries = read("\{" + parts.join(",") + "}") else Map()
  expect entries.keys().sorted() == ["epic-3", "single-1"]
  expect entries["single-1"].words[0].spelling == "few" and entries["single-1"].hint_count() == 2
  expect entries["epic-3"].peeks == 7
}

test "text with no entries in it has no tunes" {
  expect read(each("", "[]", "\{}", `{"single-`, `{"single-1"`))?.size == 0
}
