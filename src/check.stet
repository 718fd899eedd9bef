// Finds which branches still hold, by replaying each one that isn't replaced in a fresh copy.
import ./players { has_met_trouble }
import ./replay { Divergence, has_heard_again, has_seen_divergence, replay }
import ./run { Run, stop_on_failure }
import ./tree { Tree }
import ./variable { Pattern }

// A branch is named by its last point.
pub data Finding { tip: Size, divergence: Divergence? }

pub fn Finding.holds(self) -> Bool { @divergence is none }

// Whether a copy that the function that asks has started bears this finding out.
spec fn is_founded(finding: Finding, tree: Tree, patterns: [Pattern]) -> Bool {
  if finding.holds() {
    has_heard_again(tree, finding.tip, patterns)
  } else {
    finding.divergence is some(found)
      and tree.lineage(finding.tip).has(found.point)
      and has_seen_divergence(tree, found, patterns)
  }
}

fn replay_afresh(tree: Tree, tip: Size, patterns: [Pattern]) -> Divergence? {
  claim if fails {
    has_met_trouble()
  } else {
    is_founded(Finding { tip, divergence: result }, tree, patterns)
  }

  var run = Run.start()
  divergence = stop_on_failure(edit run, (edit lent) => replay(edit lent, tree, tip, patterns))
  run.stop()
  divergence
}

pub fn check_branches(tree: Tree, patterns: [Pattern]) -> List<Finding> {
  claim if succeeds { result.map(finding => finding.tip) == tree.standing_tips() }
  claim if fails {
    has_met_trouble()
  } else {
    every finding in result { is_founded(finding, tree, patterns) }
  }

  // The branches below a point that has diverged needn't be played to find that again.
  var diverged = Map<Size, Divergence>(), findings = List<Finding>()
  for tip in tree.standing_tips() {
    invariant every point, found in diverged {
      found.point == point and has_seen_divergence(tree, found, patterns)
    }

    divergence: Divergence? = match tree.path_to(tip).first_where(step => diverged.has(step)) {
      some(step) => diverged[step]
      none => replay_afresh(tree, tip, patterns)
    }

    if divergence is some(found) { diverged[found.point] = found }
    findings.push(Finding { tip, divergence })
  }

  findings
}

// Checks the branches that these findings don't cover, in a tree that has grown since they were
// made.
pub fn check_new_branches(tree: Tree, known: [Finding], patterns: [Pattern]) -> List<Finding> {
  claim if succeeds {
    result.map(finding => finding.tip) == tree.standing_tips()
      and every finding in result { known.has(finding) or is_founded(finding, tree, patterns) }
  }

  var findings = List<Finding>()
  for tip in tree.standing_tips() {
    match known.first_where(finding => finding.tip == tip) {
      some(finding) => findings.push(finding)
      none => findings.push(Finding { tip, divergence: replay_afresh(tree, tip, patterns) })
    }
  }

  findings
}
