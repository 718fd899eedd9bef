// Words what has been found about the branches, for the designer.
import json
import ./accept { Reason, Verdict }
import ./changes { Rehearsal }
import ./difference { ChangeKey, difference }
import ./outline
import ./status { Assessment }
import ./story { Turn }
import ./tree { Tree }
import ./variable { Pattern }

const answers_columns = 40

// Names a point, with the answer that led to it.
pub fn name_point(tree: Tree, point: Size) -> Text {
  match tree.points[point].turn.answer {
    some(answer) => "point {point}, after {json.quote(answer)}"
    none => "point {point}, the opening"
  }
}

// Returns a reply without the terminal's echo of its answer.
pub fn spoken_text(turn: Turn) -> [u8] {
  answer = turn.answer else return turn.reply.text
  rest = turn.reply.text.strip_prefix(answer) else return turn.reply.text
  rest[rest.skip(0, "\r")..].strip_prefix("\n") else turn.reply.text
}

fn name_branch(tree: Tree, tip: Size) -> Text {
  answers = tree.answers_to(tip).map(answer => json.quote(answer)).join(" ")
  if answers.is_empty() { return "branch {tip} (no answers)" }
  "branch {tip} ({outline.one_line(answers, answers_columns)})"
}

pub fn of_check(tree: Tree, assessments: [Assessment], patterns: [Pattern]) -> Text {
  var text = "", shown = Set<Size>()
  for assessment in assessments {
    text.add("{name_branch(tree, assessment.tip)} ")
    match assessment.status {
      :holds => text.add("holds\n")
      :retaken(found, newer) =>
        text.add("diverges at point {found.point}, and was retaken as branch {newer}\n")
      :diverging(found) if shown.has(found.point) =>
        text.add("diverges at point {found.point}, as above\n")
      :diverging(found) => {
        text.add("diverges at {name_point(tree, found.point)}\n")
        text.add(difference(tree, found, patterns).shown)
        shown.add(found.point)
      }
    }
  }

  holding = assessments.count(each => each.status is :holds)
  diverging = assessments.count(each => each.status is :diverging(_))
  retaken = assessments.count(each => each.status is :retaken(_, _))
  "{text}{holding} holding, {diverging} diverging, {retaken} retaken\n"
}

pub fn of_diff(tree: Tree, rehearsals: [Rehearsal]) -> Text {
  changed = changes.by_point(rehearsals)
  var text = "", first_with = Map<ChangeKey, Size>()
  for change in changed {
    text.add(name_point(tree, change.point))
    if first_with.get(change.difference.key) is some(first) {
      text.add(": as point {first}\n")
    } else {
      text.add("\n{change.difference.shown}")
      first_with[change.difference.key] = change.point
    }
  }

  "{text}{changed.size} changed, {changes.unreached_count(tree, rehearsals)} not reached\n"
}

fn describe_reason(tip: Size, reason: Reason) -> Text {
  match reason {
    :changed_too(point) => "point {point} changed too"
    :needs_consent => "it needs :retake {tip} anyway"
    :does_not_hold => "its retake doesn't hold"
  }
}

pub fn of_accept(tree: Tree, verdicts: Map<Size, Verdict>) -> Text {
  var text = ""
  for tip, verdict in verdicts {
    text.add("{name_branch(tree, tip)} ")
    match verdict {
      :replaced(newer) => text.add("is replaced by branch {newer}\n")
      :kept(reason) => text.add("is kept: {describe_reason(tip, reason)}\n")
    }
  }

  kept = verdicts.count((_, verdict) => verdict is :kept(_))
  "{text}{verdicts.size - kept} replaced, {kept} kept\n"
}
