// Records the changes that the designer names on every branch, and replaces the old branches.
import ./changes { Rehearsal }
import ./check { Finding }
import ./story { Turn }
import ./tree { Mark, Tree }
import ./trouble { Trouble }
import ./variable { Pattern }

// Which changes to accept. A point names its change wherever the same one occurs.
pub type Choice = all | points(List<Size>)

pub type Reason = changed_too(point: Size) | needs_consent | does_not_hold

pub type Verdict = replaced(newer: Size) | kept(Reason)

// `verdicts` has each branch that doesn't hold, in order of number.
pub data Acceptance { tree: Tree, verdicts: Map<Size, Verdict> }

// A tree, with a finding for each branch that isn't replaced.
type Checked { tree: Tree, findings: List<Finding> }

// Returns the marked lines of each change that's named.
fn named_changes(rehearsals: [Rehearsal], choice: Choice) -> Set<Text> {
  :points(points) = choice
    else return Set.of(rehearsals.flat_map(each => each.changes.map(change => change.marked_lines)))

  changed = changes.by_point(rehearsals)
  var named = Set<Text>()
  for point in points {
    found = changed.first_where(change => change.point == point)
      else fail Trouble { message: "point {point} hasn't changed" }
    named.add(found.marked_lines)
  }

  named
}

// The first reason not to record this rehearsal that can be told without playing it again.
fn objection(
  tree: Tree,
  rehearsal: Rehearsal,
  named: Set<Text>,
  unnamed_points: Set<Size>,
) -> Reason? {
  path = tree.path_to(rehearsal.tip)
  if path.first_where(step => unnamed_points.has(step)) is some(point) {
    return :changed_too(point)
  }

  if rehearsal.turns.size < path.size { return :needs_consent }

  ending = rehearsal.turns[path.size - 1].reply.ending
  if not check.would_retake(tree, rehearsal.tip, ending) { return :needs_consent }

  // The points were named, but this copy told another story there than the one that decided.
  if rehearsal.changes.any(change => not named.has(change.marked_lines)) { return :does_not_hold }

  none
}

// Records these turns as a retake would, and returns the point where they end.
fn record_story(edit tree: Tree, turns: [Turn], patterns: [Pattern]) -> Size {
  var end = tree.record(none, turns[0], patterns)
  for turn in turns[1..] { end = tree.record(end, turn, patterns) }
  tree.bring_back(end)
  end
}

// Records the very turns whose changes were looked at, unless no branch through them holds.
fn Checked.record_if_it_holds(edit self, rehearsal: Rehearsal, patterns: [Pattern]) {
  var tree = copy @tree
  end = record_story(edit tree, rehearsal.turns, patterns)
  findings = check.check_new_branches(tree, @findings, patterns)
  if findings.any(each => each.divergence is none and tree.path_to(each.tip).has(end)) {
    self = Checked { tree, findings }
  }
}

// Returns the reason for which each diverging branch is kept, if it isn't retaken in the end.
fn Checked.record_changes(edit self, choice: Choice, patterns: [Pattern]) -> Map<Size, Reason> {
  var rehearsals = changes.rehearse(@tree, check.diverging_tips(@tree, @findings), patterns)
  named = named_changes(rehearsals, choice)
  var reasons = Map<Size, Reason>()
  while not rehearsals.is_empty() {
    unnamed = changes.by_point(rehearsals).filter(change => not named.has(change.marked_lines))
    unnamed_points = Set.of(unnamed.map(change => change.point))
    for rehearsal in rehearsals {
      reason = objection(@tree, rehearsal, named, unnamed_points)
      if reason is none { @record_if_it_holds(rehearsal, patterns) }
      reasons[rehearsal.tip] = reason else :does_not_hold
    }

    // A branch that has been brought back may diverge too.
    untried = check.diverging_tips(@tree, @findings).filter(tip => not reasons.has(tip))
    rehearsals = changes.rehearse(@tree, untried, patterns)
  }

  reasons
}

fn replace_retaken(take tree: Tree, findings: [Finding], reasons: Map<Size, Reason>) -> Acceptance {
  retakes = check.find_retakes(tree, findings)
  var verdicts = Map<Size, Verdict>()
  for finding in findings {
    if retakes.get(finding.tip) is some(newer) {
      tree.add_mark(Mark { tip: finding.tip, replacement: newer })
      verdicts[finding.tip] = :replaced(newer)
    } else if finding.divergence is not none {
      verdicts[finding.tip] = :kept(reasons[finding.tip])
    }
  }

  Acceptance { tree, verdicts }
}

// It returns a new tree, so a failure on the way leaves nothing to be saved.
pub fn accept_changes(tree: Tree, choice: Choice, patterns: [Pattern]) -> Acceptance {
  var checked = Checked { tree, findings: check.check_branches(tree, patterns) }
  reasons = checked.record_changes(choice, patterns)
  replace_retaken(checked.tree, checked.findings, reasons)
}
