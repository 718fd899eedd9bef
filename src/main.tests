// These tests run the real main on a simulated machine. The scripts in test/ run real players.
import server/scenarios { CommandResult, run_command, write_file }

// This is the saved form, which later versions have to go on reading.
const attempts = """
  \{"point":0,"ending":"asks","reply":"TmFtZT8g"}
  \{"point":1,"parent":0,"answer":"Ann","ending":\{"exited":0},"reply":"QW5uCkJ5ZQo="}

  """

fn with_tool(scene: fn()) {
  files = [
    ("old/.takeback/attempts.jsonl", attempts),
    ("new/takeback.json", `{"player": ["sh", "p.sh"]}`),
  ]

  scenarios.run(main, autostart: false, files: files.map(x => (x.0, x.1.bytes)), scene)
}

test "tree prints the saved attempts" with scenarios {
  with_tool(() => {
    expect run_command("tree old")
      == CommandResult { stdout: "0 (start) → Name?\n1 \"Ann\" → Bye [finished]\n" }
    expect run_command("tree new") == CommandResult {}
    expect run_command("tree lost")
      == CommandResult { exit_code: 2, stderr: "takeback: \"lost\": no such file or folder\n" }
  })
}

const replacement = """
  \{"point":2,"ending":"asks","reply":"V2hvPyA="}
  \{"marked_branch":1,"replaced_by":2}

  """

test "tree leaves out a replaced branch, unless it's asked for all" with scenarios {
  with_tool(() => {
    write_file("old/.takeback/attempts.jsonl", attempts + replacement)
    expect run_command("tree old") == CommandResult { stdout: "2 (start) → Who?\n" }
    expect run_command("tree old --all").stdout
      == "├ 0 (start) → Name?\n│ 1 \"Ann\" → Bye [finished]\n└ 2 (start) → Who?\n"
  })
}

test "a lesson with no recorded point can't be checked" with scenarios {
  with_tool(() => {
    journal: Str? = each(none, "", `{"point":0,"end`)
    if journal is some(text) { write_file("new/.takeback/attempts.jsonl", text) }
    expect run_command(each("check new", "diff new", "accept new all"))
      == CommandResult { exit_code: 2, stderr: "takeback: there are no attempts to check\n" }
  })
}
