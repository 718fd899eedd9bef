import ./check { check_branches }
import ./fake_players { FakePlayers, record }
import ./players { Players }
import ./replay { Divergence }
import ./samples { cafe, turn }
import ./tree { Consent, Mark, Point }

with Players = FakePlayers {}

// Maps each branch that was retaken to the one that took its place.
fn retakes_in(tree: Tree, findings: [Finding]) -> Map<Size, Size> {
  var retakes = Map<Size, Size>()
  for assessment in assess(tree, findings) {
    if assessment.status is :retaken(_, newer) { retakes[assessment.tip] = newer }
  }

  retakes
}

test "a branch is retaken once its answers have been played again" {
  var tree = record(["a b", "a c"])
  Players.script["a"] = "new"
  tree = record(["a b d", "a"], tree)
  expect retakes_in(tree, check_branches(tree, [])) == Map.of_pairs([(2, 6)])
}

test "a replaced branch isn't played, and retakes nothing" {
  var tree = record(["a"])
  Players.script["a"] = "new"
  tree = record(["a", "b"], tree)
  expect diverging_tips(tree, check_branches(tree, [])).is_empty()

  tree.add_mark(Mark { tip: 2, replacement: 3 })
  started_before = Players.started_count
  findings = check_branches(tree, [])
  expect findings.map(finding => finding.tip) == [1, 3] and diverging_tips(tree, findings) == [1]
  expect Players.started_count == started_before + 2
}

test "a lesson that now finishes sooner doesn't retake a branch, and nor does one that crashes" {
  broken = Branch { tip: 2, answers: ["a", "b"], ending: :asks }
  expect Branch { ..broken, ending: :exited(0) }.retakes(broken)
  expect not Branch { tip: 3, answers: ["a"], ending: :exited(0) }.retakes(broken)
  expect not Branch { tip: 3, answers: ["a"], ending: :asks }.retakes(broken)
  expect not Branch { tip: 3, answers: [], ending: :exited(0) }.retakes(broken)
  expect not Branch { ..broken, ending: each(:exited(1), :killed(11), :timed_out) }.retakes(broken)
}

// What's retaken if only this branch holds.
fn retakes_by(tree: Tree, holding: Size) -> Map<Size, Size> {
  found = Divergence { point: 0, heard: turn(none, "Hello?") }
  findings =
    tree.tips().map(tip => Finding { tip, divergence: if tip == holding { none } else { found } })
  retakes_in(tree, findings)
}

test "a consent is for one branch, and for exactly the answers and the ending of its retake" {
  var tree = cafe()
  tree.add(Point { parent: 0, turn: turn("tea", "Closed", :exited(3)) })
  expect retakes_by(tree, 5).is_empty()

  tree.add_consent(Consent { tip: 2, retake: 5 })
  expect retakes_by(tree, 5) == Map.of_pairs([(2, 5)])

  (parent, answer) = each((0, "tea"), (0, "water"), (1, "tea"))
  ending: Ending = each(:exited(3), :exited(0), :killed(3), :asks)
  tree.add(Point { parent, turn: turn(answer, "Back soon", ending) })
  is_alike = parent == 0 and answer == "tea" and ending == :exited(3)
  expect retakes_by(tree, 6).has(2) == is_alike and not retakes_by(tree, 6).has(3)
}

test "each consent for a branch counts, even to a retake that took no answer" {
  var tree = cafe()
  tree.add(Point { parent: none, turn: turn(none, "Closed", :exited(0)) })
  tree.add(Point { parent: none, turn: turn(none, "", :timed_out) })
  for retake in [5, 6] { tree.add_consent(Consent { tip: 3, retake }) }
  expect retakes_by(tree, 5).get(3) == 5 and retakes_by(tree, 6).get(3) == 6
}

test "a consent doesn't pass to a branch that's played on from its point" {
  var tree = cafe()
  tree.add(Point { parent: 0, turn: turn("tea", "Closed", :exited(3)) })
  tree.add_consent(Consent { tip: 3, retake: 5 })
  tree.add(Point { parent: 3, turn: turn("cake", "Here you are.\n", :exited(0)) })
  expect retakes_by(tree, 5).is_empty()
}
