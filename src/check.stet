// Finds which branches still hold, by replaying each of them in a fresh copy.
import ./players { has_met_trouble }
import ./replay { Divergence, has_heard_again, has_seen_divergence, replay }
import ./run { Run }
import ./story { Answer, Ending }
import ./tree { Tree }
import ./variable { Pattern }

// A branch is named by its last point. It holds if it has no divergence.
pub data Finding { tip: Size, divergence: Divergence? }

// Whether a copy that the function that asks has started bears this finding out.
spec fn is_founded(finding: Finding, tree: Tree, patterns: [Pattern]) -> Bool {
  match finding.divergence {
    none => has_heard_again(tree, finding.tip, patterns)
    some(found) =>
      tree.lineage(finding.tip).has(found.point) and has_seen_divergence(tree, found, patterns)
  }
}

fn replay_afresh(tree: Tree, tip: Size, patterns: [Pattern]) -> Divergence? {
  claim if fails {
    has_met_trouble()
  } else {
    is_founded(Finding { tip, divergence: result }, tree, patterns)
  }

  var run = Run.start()
  divergence = replay(edit run, tree, tip, patterns) catch e {
    run.stop()
    fail e
  }

  run.stop()
  divergence
}

pub fn check_branches(tree: Tree, patterns: [Pattern]) -> List<Finding> {
  claim if succeeds { result.map(finding => finding.tip) == tree.tips() }
  claim if fails {
    has_met_trouble()
  } else {
    every finding in result { is_founded(finding, tree, patterns) }
  }

  // The branches below a point that has diverged needn't be played to find that again.
  var diverged = Map<Size, Divergence>(), findings = List<Finding>()
  for tip in tree.tips() {
    invariant every finding in findings { is_founded(finding, tree, patterns) }
    invariant every point, found in diverged {
      found.point == point and has_seen_divergence(tree, found, patterns)
    }

    divergence: Divergence? = match tree.path_to(tip).first_where(step => diverged.has(step)) {
      some(step) => diverged[step]
      none => replay_afresh(tree, tip, patterns)
    }

    if divergence is some(found) { diverged[found.point] = found }
    findings.push(Finding { tip, divergence })
  }

  findings
}

type Branch { tip: Size, answers: List<Answer>, ending: Ending }

fn Branch.of(tree: Tree, tip: Size) -> Branch {
  Branch { tip, answers: tree.answers_to(tip), ending: tree.points[tip].turn.reply.ending }
}

// Whether this branch was given the other's answers, or all that the lesson now takes of them. A
// crash doesn't count, or meeting one would hide the branches that it broke.
fn Branch.retakes(self, other: Branch) -> Bool {
  match @ending {
    :asks => @answers.starts_with(other.answers)
    :exited(0) => @answers.starts_with(other.answers)
      or (not @answers.is_empty() and other.answers.starts_with(@answers))
    :exited(_) | :killed(_) | :timed_out | :too_long =>
      @ending == other.ending and @answers == other.answers
  }
}

// Maps each branch that diverges to a branch that holds and has taken its place, if there is one.
pub fn find_retakes(tree: Tree, findings: [Finding]) -> Map<Size, Size> {
  holding =
    findings.filter(finding => finding.divergence is none).map(held => Branch.of(tree, held.tip))
  var retakes = Map<Size, Size>()
  for finding in findings {
    if finding.divergence is none { continue }

    broken = Branch.of(tree, finding.tip)
    if holding.first_where(branch => branch.retakes(broken)) is some(retake) {
      retakes[finding.tip] = retake.tip
    }
  }

  retakes
}
