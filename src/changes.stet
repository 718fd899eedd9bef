// Finds every point that an edit has changed, and not just the first on each branch.
import ./check
import ./difference { Difference, difference }
import ./replay { Divergence }
import ./run { Run, stop_on_failure }
import ./status
import ./story { Answer, Turn, is_same_turn }
import ./tree { Tree }
import ./variable { Pattern }

pub data Change { point: Size, difference: Difference }

// What a fresh copy said when it was given the answers of the branch that ends at `tip`. It has
// fewer turns than the branch if the player ended sooner.
pub data Rehearsal { tip: Size, turns: List<Turn>, changes: List<Change> }

// Whether these turns are an opening and then the replies to these answers, for as long as the
// player asked for them.
spec fn follows_answers(turns: [Turn], answers: [Answer]) -> Bool {
  1 <= turns.size <= answers.size + 1
    and every at in 1..turns.size { turns[at].answer == answers[at - 1] }
    and (turns.size == answers.size + 1 or turns[turns.size - 1].reply.ending is not :asks)
}

fn give_answers(edit run: Run, answers: [Answer]) {
  proved require run.is_fresh()
  claim if succeeds { follows_answers(run.turns, answers) }

  run.finish_reply(_ => {})
  for at, answer in answers {
    invariant follows_answers(run.turns, answers[..at]) and run.turns.size == at + 1
    invariant run.phase == if run.turns[at].reply.ending is :asks { :waiting } else { :over }

    if run.phase is not :waiting { return }

    run.send(answer)
    run.finish_reply(_ => {})
  }
}

fn hear_afresh(answers: [Answer]) -> List<Turn> {
  claim if succeeds { follows_answers(result, answers) }

  var run = Run.start()
  stop_on_failure(edit run, (edit lent) => give_answers(edit lent, answers))
  run.stop()
  run.turns
}

// Whether `changes` has every point at which these turns fail the comparison, and no other.
spec fn lists_changes(
  changes: [Change],
  tree: Tree,
  tip: Size,
  turns: [Turn],
  patterns: [Pattern],
) -> Bool {
  path = tree.lineage(tip)
  turns.size <= path.size
    and every at, heard in turns {
      path[at] < tree.points.size
        and (is_same_turn(tree.points[path[at]].turn, heard, patterns)
          or changes.any(change => change.point == path[at]))
    }
    and every change in changes {
      any at, heard in turns {
        change.point == path[at] and not is_same_turn(tree.points[path[at]].turn, heard, patterns)
      }
    }
}

fn changes_in(tree: Tree, tip: Size, turns: [Turn], patterns: [Pattern]) -> List<Change> {
  claim lists_changes(result, tree, tip, turns, patterns)

  path = tree.path_to(tip)
  var changes = List<Change>()
  for at, heard in turns {
    point = path[at]
    if is_same_turn(tree.points[point].turn, heard, patterns) { continue }

    found = Divergence { point, heard }
    changes.push(Change { point, difference: difference(tree, found, patterns) })
  }

  changes
}

pub fn rehearse(tree: Tree, tips: [Size], patterns: [Pattern]) -> List<Rehearsal> {
  claim if succeeds {
    result.map(rehearsal => rehearsal.tip) == tips and every rehearsal in result {
      follows_answers(rehearsal.turns, tree.answers_along(rehearsal.tip))
        and lists_changes(rehearsal.changes, tree, rehearsal.tip, rehearsal.turns, patterns)
    }
  }

  var rehearsals = List<Rehearsal>()
  for tip in tips {
    turns = hear_afresh(tree.answers_to(tip))
    rehearsals.push(Rehearsal { tip, changes: changes_in(tree, tip, turns, patterns), turns })
  }

  rehearsals
}

// Rehearses the branches that `check` counts as diverging, in order of number.
pub fn rehearse_diverging(tree: Tree, patterns: [Pattern]) -> List<Rehearsal> {
  rehearse(tree, status.diverging_tips(tree, check.check_branches(tree, patterns)), patterns)
}

// Returns one change for each point that has any, in order of number. If copies disagree, the first
// rehearsal in which the point changed decides.
pub fn by_point(rehearsals: [Rehearsal]) -> List<Change> {
  claim every change in result { rehearsals.any(rehearsal => rehearsal.changes.has(change)) }
  claim every rehearsal in rehearsals {
    every change in rehearsal.changes { result.any(listed => listed.point == change.point) }
  }

  var seen = Set<Size>(), changes = List<Change>()
  for rehearsal in rehearsals {
    for change in rehearsal.changes {
      if not seen.has(change.point) { changes.push(change) }
      seen.add(change.point)
    }
  }

  changes.sorted_by(change => change.point)
}

// Counts the points of these branches that no copy reached.
pub fn unreached_count(tree: Tree, rehearsals: [Rehearsal]) -> Size {
  var points = Set<Size>(), reached = Set<Size>()
  for rehearsal in rehearsals {
    path = tree.path_to(rehearsal.tip)
    points.extend(path)
    reached.extend(path[..rehearsal.turns.size])
  }

  points.difference(reached).size
}
