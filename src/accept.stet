// Records the changes that the designer names on every branch, and replaces the old branches.
import ./changes { Rehearsal }
import ./check { Finding }
import ./difference { ChangeKey }
import ./replay { has_heard_again, still_retells }
import ./status
import ./story { Turn }
import ./tree { Mark, Tree }
import ./trouble { Trouble }
import ./variable { Pattern }

// Which changes to accept. A point names its change wherever the same one occurs.
pub type Choice = all | points(List<Size>)

pub type Reason = changed_too(point: Size) | needs_consent | does_not_hold

pub type Verdict = replaced(newer: Size) | kept(Reason)

// `verdicts` has each branch that doesn't hold, in order of number.
pub data Acceptance { tree: Tree, verdicts: Map<Size, Verdict> }

// A tree, with a finding for each branch that isn't replaced.
type Checked { tree: Tree, findings: List<Finding> }

// Whether each branch that's said to hold was among these findings, or has been told again by a
// copy that the function that asks has started.
spec fn Checked.has_held_since(self, known: [Finding], patterns: [Pattern]) -> Bool {
  every finding in @findings {
    if finding.holds() {
      known.has(finding) or has_heard_again(@tree, finding.tip, patterns)
    }
  }
}

// Whether the tree has only gained points, and had branches brought back.
spec fn has_only_grown(tree: Tree, earlier: Tree) -> Bool {
  tree.points.starts_with(earlier.points)
    and tree.consents == earlier.consents
    and tree.marks.starts_with(earlier.marks)
    and every at in earlier.marks.size..tree.marks.size { tree.marks[at].replacement is none }
}

// Whether a copy had a change with this key, at a point that the designer chose.
spec fn is_named(key: ChangeKey, choice: Choice, rehearsals: [Rehearsal]) -> Bool {
  any rehearsal in rehearsals {
    any change in rehearsal.changes {
      change.difference.key == key and match choice {
        :all => true
        :points(points) => points.has(change.point)
      }
    }
  }
}

// Returns the key of each change that's named.
fn named_changes(rehearsals: [Rehearsal], choice: Choice) -> Set<ChangeKey> {
  claim if succeeds {
    every key in result { is_named(key, choice, rehearsals) }
  }

  :points(points) = choice else return Set.of(
    rehearsals.flat_map(each => each.changes.map(change => change.difference.key))
  )

  changed = changes.by_point(rehearsals)
  var named = Set<ChangeKey>()
  for point in points {
    found = changed.first_where(change => change.point == point)
      else fail Trouble { message: "point {point} hasn't changed" }
    named.add(found.difference.key)
  }

  named
}

// The first reason not to record this rehearsal that can be told without playing it again.
fn objection(
  tree: Tree,
  rehearsal: Rehearsal,
  named: Set<ChangeKey>,
  unnamed_points: Set<Size>,
) -> Reason? {
  claim if result is none {
    every change in rehearsal.changes { named.has(change.difference.key) }
  }

  path = tree.path_to(rehearsal.tip)
  if path.first_where(step => unnamed_points.has(step)) is some(point) {
    return :changed_too(point)
  }

  if rehearsal.turns.size < path.size { return :needs_consent }

  ending = rehearsal.turns[path.size - 1].reply.ending
  if not status.would_retake(tree, rehearsal.tip, ending) { return :needs_consent }

  // The points were named, but this copy told another story there than the one that decided.
  if rehearsal.changes.any(change => not named.has(change.difference.key)) { return :does_not_hold }

  none
}

// Records these turns as a retake would, and returns the point where they end.
fn record_story(edit tree: Tree, turns: [Turn], patterns: [Pattern]) -> Size {
  claim before Tree.record(_, _, turn, _) { turns.has(turn) }
  claim has_only_grown(tree, old tree)

  var end = tree.record(none, turns[0], patterns)
  for turn in turns[1..] { end = tree.record(end, turn, patterns) }
  tree.bring_back(end)
  end
}

// Records the very turns whose changes were looked at, unless no branch through them holds. Returns
// whether it did.
fn Checked.record_if_it_holds(edit self, rehearsal: Rehearsal, patterns: [Pattern]) -> Bool {
  claim before Tree.record(_, _, turn, _) { rehearsal.turns.has(turn) }
  claim if succeeds {
    has_only_grown(@tree, old @tree) and @has_held_since(old @findings, patterns)
  }

  var tree = copy @tree
  end = record_story(edit tree, rehearsal.turns, patterns)
  findings = check.check_new_branches(tree, @findings, patterns)
  holds = findings.any(each => each.holds() and tree.path_to(each.tip).has(end))
  if holds { self = Checked { tree, findings } }
  holds
}

// Returns the reason for each diverging branch that it doesn't record.
fn Checked.record_changes(edit self, choice: Choice, patterns: [Pattern]) -> Map<Size, Reason> {
  // A turn is only recorded if the copy that gave it had no change but those that were named.
  claim before Tree.record(_, _, turn, _) {
    last named_changes(_, choice) returned named
      and last changes.rehearse returned heard
      and any rehearsal in heard {
        rehearsal.turns.has(turn)
          and every change in rehearsal.changes { named.has(change.difference.key) }
      }
  }

  claim if succeeds {
    has_only_grown(@tree, old @tree) and @has_held_since(old @findings, patterns)
  }

  var rehearsals = changes.rehearse(@tree, status.diverging_tips(@tree, @findings), patterns)
  named = named_changes(rehearsals, choice)
  var tried = Set<Size>(), reasons = Map<Size, Reason>()
  while not rehearsals.is_empty() {
    invariant has_only_grown(@tree, old @tree)
    invariant @has_held_since(old @findings, patterns)
    invariant last changes.rehearse returned rehearsals

    unnamed = changes.by_point(rehearsals).filter(change => not named.has(change.difference.key))
    unnamed_points = Set.of(unnamed.map(change => change.point))
    for rehearsal in rehearsals {
      invariant has_only_grown(@tree, old @tree)
      invariant @has_held_since(old @findings, patterns)

      spec earlier = @tree
      tried.add(rehearsal.tip)
      if objection(@tree, rehearsal, named, unnamed_points) is some(reason) {
        reasons[rehearsal.tip] = reason
      } else if not @record_if_it_holds(rehearsal, patterns) {
        reasons[rehearsal.tip] = :does_not_hold
      }

      proof still_retells(@tree, earlier, patterns)
    }

    // A branch that has been brought back may diverge too.
    untried = status.diverging_tips(@tree, @findings).filter(tip => not tried.has(tip))
    rehearsals = changes.rehearse(@tree, untried, patterns)
  }

  reasons
}

// Whether each mark that the tree has gained replaces a branch by one that has retaken it.
spec fn has_only_marked_retaken(tree: Tree, judged: Tree, findings: [Finding]) -> Bool {
  every at in judged.marks.size..tree.marks.size {
    mark = tree.marks[at]
    mark.replacement is some(newer) and status.is_retaken_as(judged, findings, mark.tip, newer)
  }
}

fn replace_retaken(take tree: Tree, findings: [Finding], reasons: Map<Size, Reason>) -> Acceptance {
  spec judged = old tree
  claim result.tree.points == judged.points
    and result.tree.consents == judged.consents
    and result.tree.marks.starts_with(judged.marks)
  claim has_only_marked_retaken(result.tree, judged, findings)

  var verdicts = Map<Size, Verdict>()
  for assessment in status.assess(tree, findings) {
    tip = assessment.tip
    match assessment.status {
      :holds => {}
      :retaken(_, newer) => {
        tree.add_mark(Mark { tip, replacement: newer })
        verdicts[tip] = :replaced(newer)
      }
      :diverging(_) => {
        // What's recorded for a branch retakes it, and playing on from that doesn't undo it.
        reason = reasons.get(tip) else panic("a branch that was recorded stays retaken")
        verdicts[tip] = :kept(reason)
      }
    }
  }

  Acceptance { tree, verdicts }
}

// It returns a new tree, so a failure on the way leaves nothing to be saved.
pub fn accept_changes(tree: Tree, choice: Choice, patterns: [Pattern]) -> Acceptance {
  // A branch is only replaced by one that has just held and takes its place.
  claim if succeeds {
    every at in tree.marks.size..result.tree.marks.size {
      mark = result.tree.marks[at]
      if mark.replacement is some(newer) {
        has_heard_again(result.tree, newer, patterns)
          and status.takes_place_of(result.tree, newer, mark.tip)
      }
    }
  }

  // It loses nothing, and gives no consent.
  claim if succeeds {
    result.tree.points.starts_with(tree.points)
      and result.tree.marks.starts_with(tree.marks)
      and result.tree.consents == tree.consents
  }

  var checked = Checked { tree, findings: check.check_branches(tree, patterns) }
  reasons = checked.record_changes(choice, patterns)
  proof still_retells(checked.tree, tree, patterns)

  spec judged = checked.tree
  accepted = replace_retaken(checked.tree, checked.findings, reasons)
  proof still_retells(accepted.tree, judged, patterns)
  accepted
}
