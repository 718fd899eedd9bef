import ./samples { cafe, turn }
import ./story { Reply, Turn }
import ./tree { Point }

test "a difference shows the changed lines, but not the variable ones" {
  found = Divergence { point: 1, heard: turn("tea", "tea\nMilk or honey?\n\u{1b}[1m> ") }
  expect difference(cafe(), found, [Pattern.parse("or \{word}")]).shown
    == "    Milk or \{word}\n  - > \n  + <1b>[1m> \n"
}

fn difference_between(recorded: List<u8>, heard: List<u8>, patterns: [Pattern] = []) -> Text {
  var tree = Tree.new()
  tree.add(Point { parent: none, turn: opening(recorded) })
  difference(tree, Divergence { point: 0, heard: opening(heard) }, patterns).shown
}

fn opening(text: List<u8>) -> Turn { Turn { answer: none, reply: Reply { text, ending: :asks } } }

test "a change to a byte that isn't UTF-8, or to the last line break, can be seen" {
  expect difference_between(['t', 'h', 0xe9], ['t', 'h', 0xe8]) == "  - th<e9>\n  + th<e8>\n"
  expect difference_between(['a', '\n'], ['a'])
    == "  - a\n  + a\n  - [a line break at the end]\n  + [no line break at the end]\n"
}

fn lines_with(shown: Str, mark: Str) -> List<Text> {
  shown.lines().filter_map(line => "{try line.strip_prefix("  {mark} ")}")
}

test "any byte that's changed, added or lost makes the old and the new lines differ" (
  text: List<u8>,
  byte: u8,
) {
  for at in 0..=text.size {
    var longer = copy text, changed = copy text
    longer.insert(at, byte)
    if at < text.size { changed[at] = byte }
    for other in [longer, changed].filter(edited => edited != text) {
      for shown in [difference_between(text, other), difference_between(other, text)] {
        expect lines_with(shown, "-") != lines_with(shown, "+")
      }
    }
  }
}

test "a different ending is shown" {
  found = Divergence { point: 2, heard: turn("milk", "milk\nHere you are.\n", :exited(1)) }
  expect difference(cafe(), found, []).shown
    == "  - [the player finished]\n  + [the player exited with code 1]\n"
}

test "the marked lines are all of the - and + lines, and no others" {
  found = Divergence { point: 1, heard: turn("tea", "tea\n- Honey?\n> ", :exited(0)) }
  expect difference(cafe(), found, []).marked_lines
    == "-Milk or lemon?\n+- Honey?\n[the player asked for an answer][the player finished]\n".bytes
}

test "a hole's name that the player printed has its first brace doubled, and no other brace has" {
  patterns = [Pattern.parse("\{\{n} \{digits}"), Pattern.parse("}#\{digits}")]
  (printed, expected): (Str, Str) = each(
    ("\{digits} \{word}\{text}", "\{\{digits} \{\{word}\{\{text}"),
    ("\{\{word}}", "\{\{\{word}}"),
    ("\{} \{name} \{digits \{\{ word}", "\{} \{name} \{digits \{\{ word}"),
    ("\{n} 12 \{word}", "\{\{n} \{digits} \{\{word}"),
    ("\{text}#1", "\{\{text}#\{digits}"),
  )

  expect difference_between([], copy printed.bytes, patterns) == "  + {expected}\n"
}

test "each line is shown from its own place in its own reply" {
  recorded = "a\nb\n\{word}\nc\nd\ne\nf\nat 1\ng"
  heard = "new\nnewer\na\nb\n\{word}\nd\ne\nf\nat 22\nh"
  patterns = [Pattern.parse("at \{digits}")]
  expect difference_between(copy recorded.bytes, copy heard.bytes, patterns) == """
      + new
      + newer
        a
        \{\{word}
      - c
        d
        at \{digits}
      - g
      + h

    """
}
