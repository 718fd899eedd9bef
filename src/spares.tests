import ./fake_players { FakePlayers, play }
import ./players { Players }
import ./samples { cafe, turn }
import ./session { Session }
import ./tree { Point }

with Players = FakePlayers { spare_count: 2 }

fn play_slowly(answers: Str) -> Session { play(answers, is_slow: true) }

test "the last point comes first, and then the nearest forks" {
  var tree = cafe()
  for parent in [3, 5, 6] { tree.add(Point { parent, turn: turn("more", "> ") }) }
  expect likely_points(tree, 7, 9) == [6, 1, 0, 5, 3]
  expect likely_points(tree, 7, 2) == [6, 1]
  expect likely_points(tree, 0, 2).is_empty()
}

test "spares follow the designer without being restarted, and make going back free" {
  var session = play_slowly("a b c d e")
  expect session.spares.parked_points() == [3, 4] and Players.started_count == 3
  expect session.go(4) is none and Players.started_count == 3
}

test "a spare that's above the point is played on from there" {
  var session = play_slowly("a b c")
  expect session.go(3) is none and Players.started_count == 3
  expect session.spares.parked_points() == [1]
}

test "a spare from before an edit isn't used" {
  var session = play_slowly("a b")
  Players.edit_script("a", "new")
  expect session.go(1) is some(found) and found.point == 1

  // The point that diverges is tried once more, and then left alone.
  while session.tend_spares() {}
  expect session.spares.parked_points() == [0] and Players.running.size == 2
}

test "a spare that has spoken unasked isn't used" {
  var session = play_slowly("a")
  for _, edit fake in Players.running { fake.unprompted = "Still there?" }
  expect session.go(0) is none and Players.started_count == 3 and Players.running.size == 1
}

test "a spare that has ended while it was parked isn't used, whenever that's noticed" {
  var session = play_slowly("a")
  for id, edit fake in Players.running { fake.has_quit = id != session.live.id }
  if each(true, false) { _ = session.tend_spares() }
  expect session.go(0) is none and session.live.phase is :waiting
  expect Players.started_count == 3 and Players.running.size == 1
}

test "a fresh copy gets a turn if the spare diverges" {
  var session = play_slowly("a b")
  for _, edit fake in Players.running { fake.script["a b"] = "You took your time!" }
  expect session.go(2) is none and Players.started_count == 4
}
