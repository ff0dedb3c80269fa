import ./helpers { word }

test "thumps are made out one at a time" {
  expect List.filled_by(4, count => muffled(word("dragon"), made_out: count))
    == ["D·AG··", "DRAG··", "DRAGO·", "DRAGON"]
}

test "a letter with an accent is one thump" {
  expect muffled(word("café")) == "CAF·" and muffled(word("café"), made_out: 1) == "CAFé"
}
