import ./samples { cafe, turn }

test "paths, answers and tips" {
  tree = cafe()
  expect tree.path_to(0) == [0] and tree.path_to(3) == [0, 1, 3]
  expect tree.answers_to(4) == ["coffee"]
  expect tree.tips() == [2, 3, 4]
  expect Tree.new().tips().is_empty()
}

test "a turn that's already recorded leads to the same point" {
  var tree = cafe()
  expect tree.record(0, turn("coffee", "coffee\nSugar?\n> "), []) == 4
  expect tree.record(0, turn("coffee", "coffee\nCream?\n> "), [Pattern.parse("\{word}?")]) == 4
  expect tree.points == cafe().points
}

test "a different reply, place or opening makes a new point, and the old one stays" {
  var tree = cafe()
  expect tree.record(0, turn("coffee", "coffee\nCream?\n> "), []) == 5
  expect tree.record(3, turn("coffee", "coffee\nSugar?\n> "), []) == 6
  expect tree.record(none, turn(none, "Good morning!\n> "), []) == 7
  expect tree.points[..5] == cafe().points
}

test "a step back goes to the parent, and not to the point that was recorded before" {
  steps: List<Size> = [0, 1, 2, 3]
  expect steps.map(count => cafe().step_back(3, count)) == [3, 1, 0, none]
  expect cafe().step_back(4, 1) == 0
}

test "a branch stands unless its latest mark replaces it, and so does a new one below it" {
  var tree = cafe()
  for tip in [2, 3] { tree.add_mark(Mark { tip, replacement: 4 }) }
  expect tree.standing_tips() == [4]

  tree.add_mark(Mark { tip: 2, replacement: none })
  tree.add(Point { parent: 3, turn: turn("cake", "cake\n") })
  expect tree.standing_tips() == [2, 4, 5]
}
