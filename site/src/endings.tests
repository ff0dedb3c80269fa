test "plurals" {
  expect ["egg", "fox", "beach", "baby", "day"].map(with_s)
    == ["eggs", "foxes", "beaches", "babies", "days"]
}

test "the past tense" {
  verbs = ["bake", "cry", "play", "drag", "load", "box", "offer", "zigzag", "squat", "yap"]
  expect verbs.map(verb => with_ending(verb, "ed")).join(" ")
    == "baked cried played dragged loaded boxed offered zigzagged squatted yapped"
}

test "participles" {
  verbs = ["bake", "see", "cry", "dig", "begin", "quit", "open"]
  expect verbs.map(with_ing).join(" ") == "baking seeing crying digging beginning quitting opening"
}
