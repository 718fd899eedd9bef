// Whether each branch that has been checked holds, was retaken or is diverging.
import ./check { Finding }
import ./story { Answer, Ending }
import ./tree { Tree }

type Branch { tip: Size, answers: List<Answer>, ending: Ending }

fn Branch.of(tree: Tree, tip: Size) -> Branch {
  Branch { tip, answers: tree.answers_to(tip), ending: tree.points[tip].turn.reply.ending }
}

spec fn ending_at(tree: Tree, point: Size) -> Ending? { tree.points.get(point)?.turn.reply.ending }

spec fn has_consented(tree: Tree, tip: Size, answers: [Answer], ending: Ending?) -> Bool {
  any consent in tree.consents {
    consent.tip == tip
      and tree.answers_along(consent.retake) == answers
      and ending_at(tree, consent.retake) == ending
  }
}

// The rules in NOTES.md, for whether the branch `newer` takes the place of `older` if it holds.
pub spec fn takes_place_of(tree: Tree, newer: Size, older: Size) -> Bool {
  (given, wanted) = (tree.answers_along(newer), tree.answers_along(older))
  ending = ending_at(tree, newer)
  is_ending_allowed = ending is some(:asks | :exited(0))
    or given.size > wanted.size
    or ending == ending_at(tree, older)
  (wanted.is_prefix_of(given) and is_ending_allowed) or has_consented(tree, older, given, ending)
}

pub spec fn is_retaken_as(tree: Tree, findings: [Finding], older: Size, newer: Size) -> Bool {
  findings.has(Finding { tip: newer, divergence: none }) and takes_place_of(tree, newer, older)
}

// Whether every branch holds or was retaken.
pub spec fn is_all_well(tree: Tree, findings: [Finding]) -> Bool {
  every finding in findings {
    finding.divergence is none or any other in findings {
      other.divergence is none and takes_place_of(tree, other.tip, finding.tip)
    }
  }
}

// Whether the lesson took all of this branch's answers, on the way to one that holds.
pub spec fn can_give_answers(tree: Tree, findings: [Finding], tip: Size) -> Bool {
  any held in findings {
    held.divergence is none and tree.answers_along(tip).is_prefix_of(tree.answers_along(held.tip))
  }
}

// Whether this branch was given all of the other's answers. A new crash at the last of them doesn't
// count, or meeting one would hide the branch that it broke.
fn Branch.retakes(self, other: Branch) -> Bool {
  match @ending {
    :asks | :exited(0) => @answers.starts_with(other.answers)
    :exited(_) | :killed(_) | :timed_out | :too_long => @answers.starts_with(other.answers)
      and (@answers.size > other.answers.size or @ending == other.ending)
  }
}

// Playing on from a retake never undoes it, however that ends.
claim every older: Branch, retake: Branch, longer: Branch {
  has_played_on = retake.ending is :asks
    and longer.answers.starts_with(retake.answers)
    and longer.answers.size > retake.answers.size
  if retake.retakes(older) and has_played_on { longer.retakes(older) }
}

// Whether the designer has consented to a branch like this one in place of the other.
fn Branch.was_meant_for(self, other: Branch, tree: Tree) -> Bool {
  claim result == has_consented(tree, other.tip, @answers, @ending)

  for consent in tree.consents {
    if consent.tip != other.tip { continue }

    meant = Branch.of(tree, consent.retake)
    if meant.answers == @answers and meant.ending == @ending { return true }
  }

  false
}

// Whether a branch with the same answers as this one, and this ending, retakes it if it holds.
pub fn would_retake(tree: Tree, tip: Size, ending: Ending) -> Bool {
  claim result
    == (ending is :asks | :exited(0)
      or ending_at(tree, tip) == ending
      or has_consented(tree, tip, tree.answers_along(tip), ending))

  broken = Branch.of(tree, tip)
  retake = Branch { ..broken, ending }
  retake.retakes(broken) or retake.was_meant_for(broken, tree)
}

// Maps each branch that diverges to a branch that holds and has taken its place, if there is one.
pub fn find_retakes(tree: Tree, findings: [Finding]) -> Map<Size, Size> {
  claim every older, newer in result { is_retaken_as(tree, findings, older, newer) }
  claim every finding in findings {
    if finding.divergence is not none and not result.has(finding.tip) {
      every other in findings {
        not (other.divergence is none and takes_place_of(tree, other.tip, finding.tip))
      }
    }
  }

  holding =
    findings.filter(finding => finding.divergence is none).map(held => Branch.of(tree, held.tip))
  var retakes = Map<Size, Size>()
  for finding in findings {
    if finding.divergence is none { continue }

    broken = Branch.of(tree, finding.tip)
    found =
      holding.first_where(branch => branch.retakes(broken) or branch.was_meant_for(broken, tree))
    if found is some(retake) { retakes[finding.tip] = retake.tip }
  }

  retakes
}

// Returns the branches that diverge and haven't been retaken.
pub fn diverging_tips(tree: Tree, findings: [Finding]) -> List<Size> {
  claim result.is_empty() == is_all_well(tree, findings)

  retakes = find_retakes(tree, findings)
  findings
    .filter(finding => finding.divergence is not none and not retakes.has(finding.tip))
    .map(finding => finding.tip)
}
