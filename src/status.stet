// Whether each branch that has been checked holds, was retaken or is diverging.
import ./check { Finding }
import ./replay { Divergence }
import ./story { Answer, Ending }
import ./tree { Tree }

// A branch that doesn't hold is retaken if one that holds has taken its place.
pub type Status = holds | retaken(read Divergence, newer: Size) | diverging(read Divergence)

pub data Assessment { tip: Size, status: Status }

type Branch { tip: Size, answers: List<Answer>, ending: Ending }

fn Branch.of(tree: Tree, tip: Size) -> Branch {
  Branch { tip, answers: tree.answers_to(tip), ending: tree.points[tip].turn.reply.ending }
}

spec fn ending_at(tree: Tree, point: Size) -> Ending? { tree.points.get(point)?.turn.reply.ending }

spec fn has_consented(tree: Tree, tip: Size, answers: [Answer], ending: Ending?) -> Bool {
  any consent in tree.consents {
    consent.tip == tip
      and tree.answers_along(consent.retake) == answers
      and ending_at(tree, consent.retake) == ending
  }
}

// The rules in NOTES.md, for whether the branch `newer` takes the place of `older` if it holds.
pub spec fn takes_place_of(tree: Tree, newer: Size, older: Size) -> Bool {
  (given, wanted) = (tree.answers_along(newer), tree.answers_along(older))
  ending = ending_at(tree, newer)
  is_ending_allowed = ending is some(:asks | :exited(0))
    or given.size > wanted.size
    or ending == ending_at(tree, older)
  (wanted.is_prefix_of(given) and is_ending_allowed) or has_consented(tree, older, given, ending)
}

pub spec fn is_retaken_as(tree: Tree, findings: [Finding], older: Size, newer: Size) -> Bool {
  findings.has(Finding { tip: newer, divergence: none }) and takes_place_of(tree, newer, older)
}

// Whether every branch holds or was retaken.
pub spec fn is_all_well(tree: Tree, findings: [Finding]) -> Bool {
  every finding in findings {
    finding.holds() or any other in findings {
      other.holds() and takes_place_of(tree, other.tip, finding.tip)
    }
  }
}

// Whether the lesson took all of this branch's answers, on the way to one that holds.
pub spec fn can_give_answers(tree: Tree, findings: [Finding], tip: Size) -> Bool {
  any held in findings {
    held.holds() and tree.answers_along(tip).is_prefix_of(tree.answers_along(held.tip))
  }
}

// Whether this branch was given all of the other's answers. A new crash at the last of them doesn't
// count, or meeting one would hide the branch that it broke.
fn Branch.retakes(self, other: Branch) -> Bool {
  match @ending {
    :asks | :exited(0) => @answers.starts_with(other.answers)
    :exited(_) | :killed(_) | :timed_out | :too_long => @answers.starts_with(other.answers)
      and (@answers.size > other.answers.size or @ending == other.ending)
  }
}

// Playing on from a retake never undoes it, however that ends.
claim every older: Branch, retake: Branch, longer: Branch {
  has_played_on = retake.ending is :asks
    and longer.answers.starts_with(retake.answers)
    and longer.answers.size > retake.answers.size
  if retake.retakes(older) and has_played_on { longer.retakes(older) }
}

// Whether the designer has consented to a branch like this one in place of the other.
fn Branch.was_meant_for(self, other: Branch, tree: Tree) -> Bool {
  claim result == has_consented(tree, other.tip, @answers, @ending)

  for consent in tree.consents {
    if consent.tip != other.tip { continue }

    meant = Branch.of(tree, consent.retake)
    if meant.answers == @answers and meant.ending == @ending { return true }
  }

  false
}

fn Branch.can_replace(self, other: Branch, tree: Tree) -> Bool {
  @retakes(other) or @was_meant_for(other, tree)
}

// Whether a branch with the same answers as this one, and this ending, retakes it if it holds.
pub fn would_retake(tree: Tree, tip: Size, ending: Ending) -> Bool {
  claim result
    == (ending is :asks | :exited(0)
      or ending_at(tree, tip) == ending
      or has_consented(tree, tip, tree.answers_along(tip), ending))

  broken = Branch.of(tree, tip)
  Branch { ..broken, ending }.can_replace(broken, tree)
}

spec fn is_fair(assessment: Assessment, finding: Finding, tree: Tree, findings: [Finding]) -> Bool {
  assessment.tip == finding.tip and match assessment.status {
    :holds => finding.holds()
    :retaken(found, newer) =>
      finding.divergence == found and is_retaken_as(tree, findings, finding.tip, newer)
    :diverging(found) => finding.divergence == found and every other in findings {
      not (other.holds() and takes_place_of(tree, other.tip, finding.tip))
    }
  }
}

// If several branches could take one's place, the first of them does.
pub fn assess(tree: Tree, findings: [Finding]) -> List<Assessment> {
  from findings
  claim result.size == findings.size
    and every at, finding in findings { is_fair(result[at], finding, tree, findings) }
  claim has_passed(result) == is_all_well(tree, findings)

  // An edit that breaks every branch never passes.
  claim if has_passed(result) and not findings.is_empty() {
    findings.any(finding => finding.holds())
  }

  // Nor does one that leaves a branch with answers that can't all be given, unless the designer
  // has consented for that branch.
  claim if has_passed(result) {
    every finding in findings {
      can_give_answers(tree, findings, finding.tip)
        or tree.consents.any(consent => consent.tip == finding.tip)
    }
  }

  holding = findings.filter(finding => finding.holds()).map(held => Branch.of(tree, held.tip))
  var assessments = List<Assessment>()
  for finding in findings {
    assessments.push(Assessment { tip: finding.tip, status: status_of(finding, holding, tree) })
  }

  assessments
}

fn status_of(finding: Finding, holding: [Branch], tree: Tree) -> Status {
  from finding

  found = finding.divergence else return :holds
  broken = Branch.of(tree, finding.tip)
  match holding.first_where(branch => branch.can_replace(broken, tree)) {
    some(retake) => :retaken(found, retake.tip)
    none => :diverging(found)
  }
}

// Whether `check` passes.
pub fn has_passed(assessments: [Assessment]) -> Bool {
  assessments.all(each => each.status is not :diverging(_))
}

pub fn diverging_tips(tree: Tree, findings: [Finding]) -> List<Size> {
  claim result.is_empty() == is_all_well(tree, findings)

  assess(tree, findings).filter(each => each.status is :diverging(_)).map(each => each.tip)
}
