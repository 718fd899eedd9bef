const defaults = Settings {
  player: ["sh"],
  patterns: [],
  spare_count: 3,
  prompt: none,
  quiet: 300ms,
  timeout: 30s,
  max_reply_bytes: 1 << 20,
  is_confined: true,
}

fn is_prompted(unasked: Str, answer: Answer, printed: Str) -> Bool {
  var hearing = Hearing.new(answer, unasked.size, Clock.monotonic())
  hearing.search(unasked + printed)
  hearing.is_at_prompt("> ")
}

test "neither the echo of an answer nor a prompt that came unasked is the prompt" {
  expect is_prompted("Still there?\n> ", "a > b", "a > b\n> ")
  expect not is_prompted("", "a > b", "a > ")
  expect not is_prompted("Still there?\n> ", "a", "")
}

test "being busy breaks a silence, but only output prolongs the wait after a prompt" {
  start = Clock.monotonic()
  var hearing = Hearing.new("a", 0, start)
  hearing.note_output(start + 1s)
  hearing.note_busy(start + 1200ms)
  expect not hearing.has_had_its_time(start + 1299ms, defaults)
  expect hearing.has_had_its_time(start + 1300ms, defaults)

  waited = each(1499ms, 1500ms)
  hearing.count_silence(start + waited, is_running: false, used: 0s)
  expect hearing.is_silent(start + waited, defaults) == (waited == 1500ms)
}

test "a silent player that gets no processor is waited for until its time is up" {
  start = Clock.monotonic()
  var hearing = Hearing.new("a", 0, start)
  hearing.count_silence(start + 29s, is_running: true, used: 0s)
  expect not hearing.is_silent(start + 29s, defaults) and hearing.is_silent(start + 30s, defaults)
}
