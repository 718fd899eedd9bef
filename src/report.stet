// Words a divergence for the designer.
import diff
import json
import ./outline
import ./replay { Divergence }
import ./story { Turn }
import ./tree { Tree }
import ./variable { Pattern }

const context_lines = 1

// Names a point, with the answer that led to it.
pub fn name_point(tree: Tree, point: Size) -> Text {
  match tree.points[point].turn.answer {
    some(answer) => "point {point}, after {json.quote(answer)}"
    none => "point {point}, the opening"
  }
}

// Returns a reply without the terminal's echo of its answer.
pub fn spoken_text(turn: Turn) -> [u8] {
  answer = turn.answer else return turn.reply.text
  rest = turn.reply.text.strip_prefix(answer) else return turn.reply.text
  rest[rest.skip(0, "\r")..].strip_prefix("\n") else turn.reply.text
}

// Spells out control characters, since a change of color is a divergence too.
fn visible(line: [u8]) -> Text {
  var shown = ""
  for char in (line.strip_suffix("\n") else line).utf8_lossy().chars {
    if char.is_unsafe_to_print() {
      shown.add("<{Int(char).hex(2)}>")
    } else {
      shown.push_char(char)
    }
  }

  shown
}

// Returns the lines that were recorded (-) and heard (+). Variable text is shown as its pattern.
pub fn difference(tree: Tree, found: Divergence, patterns: [Pattern]) -> Text {
  (recorded, heard) = (tree.points[found.point].turn.reply, found.heard.reply)
  before = variable.with_holes(recorded.text, patterns)
  after = variable.with_holes(heard.text, patterns)
  var lines = ""
  for row in diff.lines(before, after, context_lines) {
    if row.kind is not :collapsed { lines.add("  {row.kind.mark()} {visible(row.text)}\n") }
  }

  if recorded.ending != heard.ending {
    lines.add("  - [the player {outline.describe_ending(recorded.ending)}]\n")
    lines.add("  + [the player {outline.describe_ending(heard.ending)}]\n")
  }

  lines
}
