import ./fake_players { FakePlayers }
import ./players { Players }
import ./session { Session }

with Players = FakePlayers {}

// Plays each branch in a sitting of its own.
fn record(branches: [Str], take tree: Tree = Tree.new()) -> Tree {
  for branch in branches {
    var session = Session.open(tree, _ => {})
    for answer in branch.words() {
      session.answer(answer, _ => {})
    }

    session.live.stop()
    tree = session.tree
  }

  tree
}

fn diverging_points(tree: Tree) -> List<Size?> {
  check_branches(tree, []).map(finding => finding.divergence?.point)
}

test "each branch holds, or diverges at its first changed reply" {
  tree = record(["a b", "a c", "d bye"])
  expect diverging_points(tree) == [none, none, none]

  Players.script["a c"] = "new"
  expect diverging_points(tree) == [none, 3, none]

  Players.script["a"] = "new"
  started_before = Players.started_count
  expect diverging_points(tree) == [1, 1, none]
  expect Players.started_count == started_before + 2 and Players.running.is_empty()
}

test "a branch is retaken once its answers have been played again" {
  var tree = record(["a b", "a c"])
  Players.script["a"] = "new"
  tree = record(["a b d", "a"], tree)
  expect find_retakes(tree, check_branches(tree, [])) == Map.of_pairs([(2, 6)])
}

test "a lesson that now finishes sooner doesn't retake a branch, and nor does one that crashes" {
  broken = Branch { tip: 2, answers: ["a", "b"], ending: :asks }
  expect Branch { ..broken, ending: :exited(0) }.retakes(broken)
  expect not Branch { tip: 3, answers: ["a"], ending: :exited(0) }.retakes(broken)
  expect not Branch { tip: 3, answers: ["a"], ending: :asks }.retakes(broken)
  expect not Branch { tip: 3, answers: [], ending: :exited(0) }.retakes(broken)
  expect not Branch { ..broken, ending: each(:exited(1), :killed(11), :timed_out) }.retakes(broken)
}
