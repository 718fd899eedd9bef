import ./fake_players { FakePlayers, record }
import ./players { Players }

with Players = FakePlayers {}

fn diverging_points(tree: Tree) -> List<Size?> {
  check_branches(tree, []).map(finding => finding.divergence?.point)
}

test "each branch holds, or diverges at its first changed reply" {
  tree = record(["a b", "a c", "d bye"])
  expect diverging_points(tree) == [none, none, none]

  Players.script["a c"] = "new"
  expect diverging_points(tree) == [none, 3, none]

  Players.script["a"] = "new"
  started_before = Players.started_count
  expect diverging_points(tree) == [1, 1, none]
  expect Players.started_count == started_before + 2 and Players.running.is_empty()
}
