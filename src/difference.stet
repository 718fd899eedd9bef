// Shows how a reply differs from the one that was recorded.
import diff
import ./outline
import ./replay { Divergence }
import ./tree { Tree }
import ./variable { Pattern }

const context_lines = 1

// Spells out the bytes that can't be shown, since a change of color is a divergence too.
fn visible(line: [u8]) -> Text {
  var shown = "", rest = line.strip_suffix("\n") else line
  while not rest.is_empty() {
    if rest.decode_char(0) is some((char, size)) and not char.is_unsafe_to_print() {
      shown.push_char(char)
      rest = rest[size..]
    } else {
      shown.add("<{rest[0].hex(2)}>")
      rest = rest[1..]
    }
  }

  shown
}

fn describe_last_line(text: [u8]) -> Str {
  if text.ends_with("\n") { "a line break at the end" } else { "no line break at the end" }
}

// Returns the lines that were recorded (-) and heard (+). Variable text is shown as its pattern.
pub fn difference(tree: Tree, found: Divergence, patterns: [Pattern]) -> Text {
  (recorded, heard) = (tree.points[found.point].turn.reply, found.heard.reply)
  before = variable.with_holes(recorded.text, patterns)
  after = variable.with_holes(heard.text, patterns)
  var lines = ""
  for row in diff.lines(before, after, context_lines) {
    if row.kind is not :collapsed { lines.add("  {row.kind.mark()} {visible(row.text)}\n") }
  }

  // The lines above don't show their breaks.
  if before.ends_with("\n") != after.ends_with("\n") {
    lines.add("  - [{describe_last_line(before)}]\n  + [{describe_last_line(after)}]\n")
  }

  if recorded.ending != heard.ending {
    lines.add("  - [the player {outline.describe_ending(recorded.ending)}]\n")
    lines.add("  + [the player {outline.describe_ending(heard.ending)}]\n")
  }

  lines
}

// Returns a difference's - and + lines, without the unchanged ones around them.
pub fn marked_lines(shown: Str) -> Text {
  shown.lines().filter(line => not line.starts_with("   ")).map(line => "{line}\n").join("")
}
