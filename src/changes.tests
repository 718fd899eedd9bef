import ./fake_players { FakePlayers, record }
import ./players { Players }
import ./samples { turn }
import ./tree { Point }
import ./trouble { Trouble }
import ./variable

with Players = FakePlayers {}

fn changed_points(tree: Tree) -> List<Size> {
  by_point(rehearse_diverging(tree, [])).map(change => change.point)
}

test "a change at the opening hides none further down" {
  tree = record(["a b", "d bye", "a c"])
  expect changed_points(tree).is_empty()

  for answers in ["", "a c", "d"] { Players.script[answers] = "new" }
  expect changed_points(tree) == [0, 3, 5] and Players.running.is_empty()
}

test "a branch that holds or was retaken isn't rehearsed" {
  var tree = record(["a b", "a c", "d"])
  Players.script["a"] = "new"
  tree = record(["a b"], tree)
  expect rehearse_diverging(tree, []).map(rehearsal => rehearsal.tip) == [3]
}

test "the points after the player has ended aren't reached, and each counts once" {
  tree = record(["a b c", "a b d", "e"])
  Players.endings["a"] = each(:exited(0), :killed(9), :timed_out)
  rehearsals = rehearse_diverging(tree, [])
  expect by_point(rehearsals).map(change => change.point) == [1]
  expect unreached_count(tree, rehearsals) == 3
}

test "if copies disagree, the lowest branch on which a point changed decides" {
  Players.script["a"] = "copy 5"
  tree = record(["a b", "a c", "a d"])

  // The check plays copy 4, and the rehearsals 5, 6 and 7.
  Players.script["a"] = "copy #"
  expect by_point(rehearse_diverging(tree, [])).map(change => change.difference)
    == ["  - copy 5\n  + copy 6\n"]
}

test "a copy that fails is stopped" {
  tree = record(["a b"])
  failing_call = each(0..4)
  Players.failures = List.filled_by(4, call => call == failing_call)
  expect rehearse(tree, [2], []) fails Trouble { message: "broken" }
  expect Players.running.is_empty()
}

fn change_between(recorded: Str, heard: Turn, patterns: [Pattern]) -> Change? {
  var tree = Tree.new()
  tree.add(Point { parent: none, turn: turn(none, recorded) })
  changes_in(tree, 0, [heard], patterns).first()
}

// Each of these is part of how variable text or an unprintable byte is shown, or is shown that way.
const confusing_words: List<Text> = [
  "",
  "a",
  "7",
  "\{",
  "}",
  "\{digits}",
  "\{word}",
  "\{text",
  "\{0}",
  "\u{1b}",
  "<1b>",
]

fn confusing_lines() -> List<Text> {
  confusing_words.flat_map(first => confusing_words.map(second => "{first}{second}\n"))
}

fn each_set_of_patterns() -> List<Pattern> {
  sources: List<Text> =
    each([], ["\{digits}"], ["a\{digits}", "a\{word}"], ["\{\{\{digits}", "}\{text}", "\{digits}"])

  sources.map(source => Pattern.parse(source))
}

test "every line that fails the comparison is shown, and no other" {
  patterns = each_set_of_patterns()
  lines = confusing_lines()
  for recorded in lines {
    for heard in lines {
      // The typo makes it a change whatever the second line is.
      change = change_between("Helo\n{recorded}", turn(none, "Hello\n{heard}"), patterns)
      shown = (change else panic("there's a typo")).difference.lines()
      failing = if variable.is_same_text(recorded, heard, patterns) { 1 } else { 2 }
      for mark in ["  - ", "  + "] {
        expect shown.count(line => line.starts_with(mark)) == failing
      }
    }
  }
}

test "two points only have the same change if their lines pass the comparison" {
  patterns = each_set_of_patterns()
  lines = confusing_lines()
  gained = lines.map(line => change_between("", turn(none, line), patterns)?.marked_lines)
  lost = lines.map(line => change_between(line, turn(none, ""), patterns)?.marked_lines)
  for first, first_line in lines {
    for second, second_line in lines {
      is_same = variable.is_same_text(first_line, second_line, patterns)
      expect (gained[first] == gained[second]) == is_same
      expect (lost[first] == lost[second]) == is_same
    }
  }
}

test "a line that reads like an ending isn't the same change as that ending" {
  ended = change_between("", turn(none, "", :exited(0)), [])
  spelled =
    change_between("[the player asked for an answer]", turn(none, "[the player finished]"), [])
  expect ended?.difference == spelled?.difference and ended?.marked_lines != spelled?.marked_lines
}
