import ./samples { cafe, turn }
import ./tree { Point }

test "forks indent, and chains don't" {
  var tree = cafe()
  tree.add(Point { parent: 4, turn: turn("", "\nOops\n", :exited(3)) })
  expect draw(tree, 3) == """
    0 (start) → Tea or coffee? >
    ├ 1 "tea" → Milk or lemon? >
    │ ├ 2 "milk" → Here you are. [finished]
    │ └ 3 "lemon" → Anything else? >  ← you are here
    └ 4 "coffee" → Sugar? >
      5 "" → Oops [exited with code 3]

    """
}

test "a summary is short, and has no control characters" {
  expect summarize(turn("a", "a\n\u{1b}[1;32mGood\u{1b}[0m\u{7}")) == "\"a\" → Good\u{fffd}"
  expect summarize(turn(none, "x".repeat(99))) == "(start) → {"x".repeat(43)}…"
}

test "any turn is summarized in one line" (any_turn: Turn) {
  expect not summarize(any_turn).has('\n')
}
