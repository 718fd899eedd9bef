// test/players.py tries this module on real processes.

fn judge_roles(roles: [Role]) -> Activity {
  judge(roles.map(role => Thread { process: 1, id: 1, role, sleeps: 0 }))
}

test "a player is surely waiting only if nothing else can wake it" {
  expect judge_roles([:resting, :reading]) == :waiting
  expect judge_roles([:reading, each(:pausing, :running)]) == :maybe_waiting
  expect judge_roles([:listening]) == :maybe_waiting
  expect judge_roles([:resting, each(:pausing, :running)]) == :busy
  expect judge_roles([]) == :busy
}

test "a thread's role depends on what it waits for" {
  expect role_of_input([:peer, :terminal], false) == :reading
  expect role_of_input([:terminal], true) == :listening
  expect role_of_input([:terminal, :other], false) == :listening
  expect role_of_input([:peer], false) == :resting
  expect role_of_input([:other], false) == :pausing
  expect role_of_input([], true) == :pausing
}

test "a field of the status is found by its whole name" {
  status =
    "Name:\tsh\nState:\tS (sleeping)\nnonvoluntary_ctxt_switches:\t9\nvoluntary_ctxt_switches:\t4\n"
  expect status_field(status, "State") == "S"
  expect status_field(status, "voluntary_ctxt_switches") == "4"
  expect status_field(status, "PPid") is none
}

test "a process's terminal is found after its name, whatever that is" {
  expect parse_terminal("7 (a) S 1 (b) S 1 7 7 34819 7 4194304") == (136, 3)
  expect parse_terminal("7 (sh) S 1 7 7 1083436 7 4194304") == (136, 300)
  expect parse_terminal("") is none
}

test "a process's time includes its children's" {
  expect parse_processor_time("7 (a b) R 1 7 7 0 -1 4194304 97 9 9 9 1 20 300 4000 20 0") == 43210ms
  expect parse_processor_time("7 (sh) S 1 7 7") is none
}
