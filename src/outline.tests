import ./samples { cafe, turn }
import ./tree { Mark, Point }

test "forks indent, and chains don't" {
  var tree = cafe()
  tree.add(Point { parent: 4, turn: turn("", "\nOops\n", :exited(3)) })
  expect draw(tree, 3) == """
    0 (start) → Tea or coffee? >
    ├ 1 "tea" → Milk or lemon? >
    │ ├ 2 "milk" → Here you are. [finished]
    │ └ 3 "lemon" → Anything else? >  ← you are here
    └ 4 "coffee" → Sugar? >
      5 "" → Oops [exited with code 3]

    """
}

fn drawn_numbers(drawing: Str) -> List<Text> {
  drawing.lines().map(line => "{line[..line.find_in(ascii_set("(\"")) else 0].trim_end()}")
}

test "a hidden point is drawn as if it weren't there, unless it's on the way to the current one" {
  var tree = cafe()
  tree.add_mark(Mark { tip: 2, replacement: 4 })
  expect drawn_numbers(draw(tree)) == ["0", "├ 1", "│ 3", "└ 4"]

  tree.add_mark(Mark { tip: 3, replacement: 4 })
  expect drawn_numbers(draw(tree)) == ["0", "4"]
  expect drawn_numbers(draw(tree, 1)) == ["0", "├ 1", "└ 4"]
  expect drawn_numbers(draw(tree, 2)) == ["0", "├ 1", "│ 2", "└ 4"]
  expect draw(tree, 4, shows_all: true) == draw(cafe(), 4)
}

test "a summary is short, and has no control characters" {
  expect summarize(turn("a", "a\n\u{1b}[1;32mGood\u{1b}[0m\u{7}")) == "\"a\" → Good\u{fffd}"
  expect summarize(turn(none, "x".repeat(99))) == "(start) → {"x".repeat(43)}…"
}

test "any turn is summarized in one line" (any_turn: Turn) {
  expect not summarize(any_turn).has('\n')
}
