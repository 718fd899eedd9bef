// Shows how a reply differs from the one that was recorded.
import diff
import ./outline
import ./replay { Divergence }
import ./tree { Tree }
import ./variable { Pattern }

const context_lines = 1

// Two differences are the same change just if their keys are equal. A key stands for the - and +
// lines as they're compared, so it leaves out their context and tells apart those that are only
// shown alike. It isn't for reading.
pub type ChangeKey = List<u8>

pub data Difference { shown: Text, key: ChangeKey }

// Spells out the bytes that can't be shown, since a change of color is a divergence too.
fn visible(line: [u8]) -> Text {
  var shown = "", rest = line
  while not rest.is_empty() {
    if rest.decode_char(0) is some((char, size)) and not char.is_unsafe_to_print() {
      shown.push_char(char)
      rest = rest[size..]
    } else {
      shown.add("<{rest[0].hex(2)}>")
      rest = rest[1..]
    }
  }

  shown
}

fn describe_last_line(text: [u8]) -> Str {
  if text.ends_with("\n") { "a line break at the end" } else { "no line break at the end" }
}

// Adds a row of a diff between two comparable texts. `line` is how it's to be shown.
fn Difference.add_row(edit self, row: diff.Row, line: [u8]) {
  @shown.add("  {row.kind.mark()} {visible(line)}\n")
  if row.kind is not :same {
    @key.extend(concat([row.kind.mark(), row.text.strip_suffix("\n") else row.text, "\n"]))
  }
}

// Adds what was recorded and heard of something that isn't a line. It's shown like two rows, but in
// the key it starts with `[` where a row starts with - or +, so that no printed line can pass for
// it.
fn Difference.add_note(edit self, recorded: Str, heard: Str) {
  @shown.add("  - [{recorded}]\n  + [{heard}]\n")
  @key.extend("[{recorded}][{heard}]\n")
}

// Finds the lines that were recorded (-) and heard (+). Variable text is shown as its pattern.
pub fn difference(tree: Tree, found: Divergence, patterns: [Pattern]) -> Difference {
  (recorded, heard) = (tree.points[found.point].turn.reply, found.heard.reply)
  (old_lines, new_lines) = (recorded.text.split('\n').list(), heard.text.split('\n').list())
  before = variable.comparable(recorded.text, patterns)
  after = variable.comparable(heard.text, patterns)
  var lines = Difference { shown: "", key: [] }
  for row in diff.lines(before, after, context_lines) {
    if row.kind is :collapsed { continue }

    line = if row.kind is :added {
      new_lines[row.new_line - 1]
    } else {
      old_lines[row.old_line - 1]
    }

    lines.add_row(row, variable.with_holes(line, patterns))
  }

  // The lines above don't show their breaks.
  if before.ends_with("\n") != after.ends_with("\n") {
    lines.add_note(describe_last_line(before), describe_last_line(after))
  }

  if recorded.ending != heard.ending {
    lines.add_note(
      "the player {outline.describe_ending(recorded.ending)}",
      "the player {outline.describe_ending(heard.ending)}",
    )
  }

  lines
}
