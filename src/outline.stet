// Draws the tree, with one line for each point.
import printf
import unicode
import ./story { Ending, Turn }
import ./styles
import ./tree { Tree }

const answer_columns = 24
const gist_columns = 44

// A point that's still to be drawn. `lead` starts its own line, and `indent` those below it.
type Pending { number: Size, lead: Text, indent: Text }

pub fn describe_ending(ending: Ending) -> Text {
  match ending {
    :asks => "asked for an answer"
    :exited(0) => "finished"
    :exited(code) => "exited with code {code}"
    :killed(signal) => "was killed by signal {signal}"
    :timed_out => "was stopped for taking too long"
    :too_long => "was stopped for printing too much"
  }
}

fn without_styles(text: Str) -> Text {
  styles.strip(text).plain.into_text() else panic("a sequence begins and ends with ASCII")
}

pub fn one_line(text: Str, columns: Int) -> Text {
  unicode.truncate(printf.replace_control_chars(text.words().list().join(" ")), columns)
}

// The answer and the start of its reply.
pub fn summarize(turn: Turn) -> Text {
  reply = without_styles(turn.reply.text.utf8_lossy())
  var summary = match turn.answer {
    some(answer) => {
      gist = one_line(reply.trim_prefix(answer), gist_columns)
      "\"{one_line(answer, answer_columns)}\" → {gist}"
    }
    none => "(start) → {one_line(reply, gist_columns)}"
  }

  if turn.reply.ending is not :asks { summary.add(" [{describe_ending(turn.reply.ending)}]") }

  summary
}

// Only a fork indents, so a long conversation stays in one column.
fn push_children(edit stack: List<Pending>, children: [Size], indent: Str) {
  for at, number in reverse children {
    (lead, below) = if children.size == 1 {
      ("", "")
    } else if at == children.size - 1 {
      ("└ ", "  ")
    } else {
      ("├ ", "│ ")
    }

    stack.push(Pending { number, lead: "{indent}{lead}", indent: "{indent}{below}" })
  }
}

// Leaves out the hidden points, apart from those on the way to `current`, unless it `shows_all`.
pub fn draw(tree: Tree, current: Size? = none, shows_all: Bool = false) -> Text {
  var ends = if shows_all { tree.tips() } else { tree.standing_tips() }
  if current is some(point) { ends.push(point) }

  shown = tree.points_leading_to(ends)
  children = tree.children()
  var roots = List<Size>(), stack = List<Pending>(), drawing = ""
  for number, point in tree.points {
    if point.parent is none and shown.has(number) { roots.push(number) }
  }

  push_children(edit stack, roots, "")
  while stack.pop() is some(next) {
    marker = if current == next.number { "  ← you are here" } else { "" }
    drawing.add("{next.lead}{next.number} {summarize(tree.points[next.number].turn)}{marker}\n")
    push_children(edit stack, children[next.number].filter(child => shown.has(child)), next.indent)
  }

  drawing
}
