import ./fake_players { FakePlayers, record }
import ./players { Players }
import ./samples { turn }
import ./story { Ending }
import ./tree { Consent, Point }

with Players = FakePlayers {}

fn accept(edit tree: Tree, choice: Choice = :all) -> List<(Size, Verdict)> {
  acceptance = accept_changes(tree, choice, [])
  tree = acceptance.tree
  acceptance.verdicts.map((tip, verdict) => (tip, verdict))
}

test "a point names its change wherever it occurs, and a branch with another is kept" {
  for answers in ["a", "d"] { Players.script[answers] = "Milck?" }
  var tree = record(["a b", "a c", "d b"])
  for answers in ["a", "d"] { Players.script[answers] = "Milk?" }
  Players.script["a c"] = "Oops"
  expect accept(edit tree, :points([4]))
    == [(2, :replaced(7)), (3, :kept(:changed_too(3))), (5, :replaced(9))]
  expect tree.points.size == 10 and tree.standing_tips() == [3, 7, 9]

  // A change that was accepted for other branches has to be named again.
  expect accept(edit tree, :points([3])) == [(3, :kept(:changed_too(1)))]
  expect accept(edit tree, :points([3, 1])) == [(3, :replaced(10))]
  expect accept(edit tree).is_empty() and Players.running.is_empty()
}

test "a point that hasn't changed is refused" {
  var tree = record(["a b"])
  Players.script["a"] = "new"
  point = each(0, 2, 99)
  expect accept(edit tree, :points([1, point])) fails Trouble {
    message: "point {point} hasn't changed",
  }
}

test "a branch that ends sooner, or newly ends badly, needs a consent" {
  var tree = record(["a b"])
  (answers, ending): (Str, Ending) =
    each(("a", :exited(0)), ("a b", :exited(3)), ("a b", :too_long))
  Players.endings[answers] = ending
  expect accept(edit tree) == [(2, :kept(:needs_consent))] and tree.points.size == 3

  tree = record([answers], tree)
  tree.add_consent(Consent { tip: 2, retake: 3 })
  expect accept(edit tree) == [(2, :replaced(3))]
}

test "a branch may go on ending as badly as it did, or as was consented to" {
  Players.endings["a"] = :exited(3)
  var tree = record(["a", "b"])
  Players.endings["b"] = :killed(9)
  tree = record(["b"], tree)
  tree.add_consent(Consent { tip: 2, retake: 3 })
  Players.script[""] = "new"
  tree.add_mark(Mark { tip: 3, replacement: 1 })  // So only the consent can let it be recorded.
  expect accept(edit tree) == [(1, :replaced(5)), (2, :replaced(6))]
}

test "an unnamed change comes before the need for a consent" {
  var tree = record(["a b"])
  Players.script[""] = "new"
  Players.endings["a"] = :exited(0)
  expect accept(edit tree, :points([0])) == [(2, :kept(:changed_too(1)))]
}

test "nothing is recorded of a story that a second copy doesn't tell" {
  var tree = record(["a b", "a c", "d"])
  Players.script[""] = "new"
  Players.script["a"] = "copy #"
  choice: Choice = each(:all, :points([0, 1]))
  expect accept(edit tree, choice)
    == [(2, :kept(:does_not_hold)), (3, :kept(:does_not_hold)), (4, :replaced(6))]
  expect tree.points.size == 7
}

test "nor of a change that's unnamed because another copy decided its point" {
  var tree = record(["a", "b"])
  Players.script[""] = "new"

  // The check plays copy 3, and copy 4 is given the first branch's answers.
  Players.odd_openings[4] = "odd"
  expect accept(edit tree, :points([0])) == [(1, :kept(:does_not_hold)), (2, :kept(:does_not_hold))]
  expect tree.points.size == 3
}

test "a retake may end in the middle of a later one" {
  var tree = record(["a"])
  Players.script[""] = "new"
  tree = record(["a b"], tree)
  Players.script["a b"] = "newer"
  Players.script[""] = each("new", "newer")
  verdicts = accept(edit tree)
  last = tree.points.size - 1
  expect verdicts == [(1, :replaced(last)), (4, :replaced(last))]
}

// Branch 2 ("a" "b") and branch 3 ("a" "c") are replaced by branch 4, which finishes after "a".
fn cut_short() -> Tree {
  var tree = record(["a b", "a c"])
  tree.add(Point { parent: 0, turn: turn("a", "after a>", :exited(0)) })
  for tip in [2, 3] { tree.add_mark(Mark { tip, replacement: 4 }) }
  tree
}

test "a branch that's brought back is checked, and its own changes aren't accepted unseen" {
  var tree = cut_short()
  Players.script["a b"] = "new"
  expect accept(edit tree) == [(2, :kept(:changed_too(2))), (4, :replaced(3))]
  expect accept(edit tree) == [(2, :replaced(5))]
}

test "no branch is brought back for a retake that doesn't hold" {
  var tree = cut_short()
  for answers in ["a b", "a c"] { Players.script[answers] = "new" }
  expect accept(edit tree) == [(4, :kept(:does_not_hold))] and tree.standing_tips() == [4]
}
