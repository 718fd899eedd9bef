import ./fake_players { FakePlayers, record }
import ./players { Players }
import ./trouble { Trouble }

with Players = FakePlayers {}

fn changed_points(tree: Tree) -> List<Size> {
  by_point(rehearse_diverging(tree, [])).map(change => change.point)
}

test "a change at the opening hides none further down" {
  tree = record(["a b", "d bye", "a c"])
  expect changed_points(tree).is_empty()

  for answers in ["", "a c", "d"] { Players.script[answers] = "new" }
  expect changed_points(tree) == [0, 3, 5] and Players.running.is_empty()
}

test "a branch that holds or was retaken isn't rehearsed" {
  var tree = record(["a b", "a c", "d"])
  Players.script["a"] = "new"
  tree = record(["a b"], tree)
  expect rehearse_diverging(tree, []).map(rehearsal => rehearsal.tip) == [3]
}

test "the points after the player has ended aren't reached, and each counts once" {
  tree = record(["a b c", "a b d", "e"])
  Players.endings["a"] = each(:exited(0), :killed(9), :timed_out)
  rehearsals = rehearse_diverging(tree, [])
  expect by_point(rehearsals).map(change => change.point) == [1]
  expect unreached_count(tree, rehearsals) == 3
}

test "if copies disagree, the lowest branch on which a point changed decides" {
  Players.script["a"] = "copy 5"
  tree = record(["a b", "a c", "a d"])

  // The check plays copy 4, and the rehearsals 5, 6 and 7.
  Players.script["a"] = "copy #"
  expect by_point(rehearse_diverging(tree, [])).map(change => change.difference.shown)
    == ["  - copy 5\n  + copy 6\n"]
}

test "a copy that fails is stopped" {
  tree = record(["a b"])
  failing_call = each(0..4)
  Players.failures = List.filled_by(4, call => call == failing_call)
  expect rehearse(tree, [2], []) fails Trouble { message: "broken" }
  expect Players.running.is_empty()
}
