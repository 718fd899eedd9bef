// Finds every point that an edit has changed, and not just the first on each branch.
import ./check
import ./difference { difference, marked_lines }
import ./replay { Divergence }
import ./run { Run }
import ./story { Answer, Turn, is_same_turn }
import ./tree { Tree }
import ./variable { Pattern }

// Two points have the same change if the `marked_lines` of their differences are the same.
pub data Change { point: Size, difference: Text, marked_lines: Text }

// What a fresh copy said when it was given the answers of the branch that ends at `tip`. It has
// fewer turns than the branch if the player ended sooner.
pub data Rehearsal { tip: Size, turns: List<Turn>, changes: List<Change> }

fn give_answers(edit run: Run, answers: [Answer]) {
  run.finish_reply(_ => {})
  for answer in answers {
    if run.phase is not :waiting { return }

    run.send(answer)
    run.finish_reply(_ => {})
  }
}

fn hear_afresh(answers: [Answer]) -> List<Turn> {
  var run = Run.start()
  give_answers(edit run, answers) catch e {
    run.stop()
    fail e
  }

  run.stop()
  run.turns
}

fn changes_in(tree: Tree, tip: Size, turns: [Turn], patterns: [Pattern]) -> List<Change> {
  path = tree.path_to(tip)
  var changes = List<Change>()
  for at, heard in turns {
    point = path[at]
    if is_same_turn(tree.points[point].turn, heard, patterns) { continue }

    shown = difference(tree, Divergence { point, heard }, patterns)
    changes.push(Change { point, marked_lines: marked_lines(shown), difference: shown })
  }

  changes
}

pub fn rehearse(tree: Tree, tips: [Size], patterns: [Pattern]) -> List<Rehearsal> {
  var rehearsals = List<Rehearsal>()
  for tip in tips {
    turns = hear_afresh(tree.answers_to(tip))
    rehearsals.push(Rehearsal { tip, changes: changes_in(tree, tip, turns, patterns), turns })
  }

  rehearsals
}

// Rehearses the branches that `check` counts as diverging, in order of number.
pub fn rehearse_diverging(tree: Tree, patterns: [Pattern]) -> List<Rehearsal> {
  rehearse(tree, check.diverging_tips(tree, check.check_branches(tree, patterns)), patterns)
}

// Returns one change for each point that has any, in order of number. If copies disagree, the first
// rehearsal in which the point changed decides.
pub fn by_point(rehearsals: [Rehearsal]) -> List<Change> {
  var seen = Set<Size>(), changes = List<Change>()
  for rehearsal in rehearsals {
    for change in rehearsal.changes {
      if not seen.has(change.point) { changes.push(change) }
      seen.add(change.point)
    }
  }

  changes.sorted_by(change => change.point)
}

// Counts the points of these branches that no copy reached.
pub fn unreached_count(tree: Tree, rehearsals: [Rehearsal]) -> Size {
  var points = Set<Size>(), reached = Set<Size>()
  for rehearsal in rehearsals {
    path = tree.path_to(rehearsal.tip)
    points.extend(path)
    reached.extend(path[..rehearsal.turns.size])
  }

  points.difference(reached).size
}
