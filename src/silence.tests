// Each look comes 100 ms after the last. It has whether the player is running, and its time so far.
fn counted_after(looks: [(Bool, Duration)]) -> Duration {
  start = Clock.monotonic()
  var silence = Silence.new(start)
  for at, (is_running, used) in looks { silence.count(start + 100ms * (at + 1), is_running, used) }
  silence.counted
}

test "all the time that a player sleeps counts" {
  expect counted_after([(false, 5s), (false, 5s), (false, 5s)]) == 300ms
}

test "while it's running, only the processor time that it gets counts" {
  expect counted_after([(true, 5s), (true, 5s), (true, 5s)]) == 0s
  expect counted_after([(true, 5s), (true, 5010ms), (true, 5110ms)]) == 110ms
  expect counted_after([(false, 5s), (true, 5010ms), (false, 5010ms)]) == 210ms
}

test "a process that has left with its time takes none back" {
  expect counted_after([(false, 5s), (true, 1s), (true, 1020ms)]) == 120ms
}
