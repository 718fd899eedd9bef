import ./samples { cafe, turn }

test "a difference shows the changed lines, but not the variable ones" {
  found = Divergence { point: 1, heard: turn("tea", "tea\nMilk or honey?\n\u{1b}[1m> ") }
  expect difference(cafe(), found, [Pattern.parse("or \{word}")])
    == "    Milk or \{word}\n  - > \n  + <1b>[1m> \n"
}

test "a different ending is shown" {
  found = Divergence { point: 2, heard: turn("milk", "milk\nHere you are.\n", :exited(1)) }
  expect difference(cafe(), found, [])
    == "  - [the player finished]\n  + [the player exited with code 1]\n"
}

test "only a whole echo is left out of what was spoken" {
  expect spoken_text(turn("tea", each("tea\nMilk?", "tea\r\r\nMilk?"))) == "Milk?".bytes
  expect spoken_text(turn("tea", "teapot\n")) == "teapot\n".bytes
}
