import ./samples { cafe, turn }
import ./story { Ending }
import ./tree { Point }

test "a difference shows the changed lines, but not the variable ones" {
  found = Divergence { point: 1, heard: turn("tea", "tea\nMilk or honey?\n\u{1b}[1m> ") }
  expect difference(cafe(), found, [Pattern.parse("or \{word}")]).shown
    == "    Milk or \{word}\n  - > \n  + <1b>[1m> \n"
}

// Compares two openings. The recorded one asked for an answer.
fn difference_between(
  recorded: [u8],
  heard: [u8],
  patterns: [Pattern] = [],
  ending: Ending = :asks,
) -> Difference {
  var tree = Tree.new()
  tree.add(Point { parent: none, turn: turn(none, recorded) })
  difference(tree, Divergence { point: 0, heard: turn(none, heard, ending) }, patterns)
}

test "a change to a byte that isn't UTF-8, or to the last line break, can be seen" {
  expect difference_between(['t', 'h', 0xe9], ['t', 'h', 0xe8]).shown == "  - th<e9>\n  + th<e8>\n"
  expect difference_between(['a', '\n'], ['a']).shown
    == "  - a\n  + a\n  - [a line break at the end]\n  + [no line break at the end]\n"
}

fn lines_with(shown: Str, mark: Str) -> List<Text> {
  shown.lines().filter_map(line => "{try line.strip_prefix("  {mark} ")}")
}

test "any byte that's changed, added or lost makes the old and the new lines differ" (
  text: List<u8>,
  byte: u8,
) {
  for at in 0..=text.size {
    var longer = copy text, changed = copy text
    longer.insert(at, byte)
    if at < text.size { changed[at] = byte }
    for other in [longer, changed].filter(edited => edited != text) {
      for found in [difference_between(text, other), difference_between(other, text)] {
        expect lines_with(found.shown, "-") != lines_with(found.shown, "+")
      }
    }
  }
}

test "a different ending is shown" {
  found = Divergence { point: 2, heard: turn("milk", "milk\nHere you are.\n", :exited(1)) }
  expect difference(cafe(), found, []).shown
    == "  - [the player finished]\n  + [the player exited with code 1]\n"
}

test "the key has all of the - and + lines, and no others" {
  found = Divergence { point: 1, heard: turn("tea", "tea\n- Honey?\n> ", :exited(0)) }
  expect difference(cafe(), found, []).key
    == "-Milk or lemon?\n+- Honey?\n[the player asked for an answer][the player finished]\n".bytes
}

test "a hole's name that the player printed has its first brace doubled, and no other brace has" {
  patterns = [Pattern.parse("\{\{n} \{digits}"), Pattern.parse("}#\{digits}")]
  (printed, expected): (Str, Str) = each(
    ("\{digits} \{word}\{text}", "\{\{digits} \{\{word}\{\{text}"),
    ("\{\{word}}", "\{\{\{word}}"),
    ("\{} \{name} \{digits \{\{ word}", "\{} \{name} \{digits \{\{ word}"),
    ("\{n} 12 \{word}", "\{\{n} \{digits} \{\{word}"),
    ("\{text}#1", "\{\{text}#\{digits}"),
  )

  expect difference_between("", printed, patterns).shown == "  + {expected}\n"
}

test "each line is shown from its own place in its own reply" {
  recorded = "a\nb\n\{word}\nc\nd\ne\nf\nat 1\ng"
  heard = "new\nnewer\na\nb\n\{word}\nd\ne\nf\nat 22\nh"
  patterns = [Pattern.parse("at \{digits}")]
  expect difference_between(recorded, heard, patterns).shown == """
      + new
      + newer
        a
        \{\{word}
      - c
        d
        at \{digits}
      - g
      + h

    """
}

// Each of these is part of how variable text or an unprintable byte is shown, or is shown that way.
const confusing_words: List<Text> = [
  "",
  "a",
  "7",
  "\{",
  "}",
  "\{digits}",
  "\{word}",
  "\{text",
  "\{0}",
  "\u{1b}",
  "<1b>",
]

fn confusing_lines() -> List<Text> {
  confusing_words.flat_map(first => confusing_words.map(second => "{first}{second}\n"))
}

fn each_set_of_patterns() -> List<Pattern> {
  sources: List<Text> =
    each([], ["\{digits}"], ["a\{digits}", "a\{word}"], ["\{\{\{digits}", "}\{text}", "\{digits}"])

  sources.map(source => Pattern.parse(source))
}

test "every line that fails the comparison is shown, and no other" {
  patterns = each_set_of_patterns()
  lines = confusing_lines()
  for recorded in lines {
    for heard in lines {
      // The typo makes it a change whatever the second line is.
      shown = difference_between("Helo\n{recorded}", "Hello\n{heard}", patterns).shown.lines()
      failing = if variable.is_same_text(recorded, heard, patterns) { 1 } else { 2 }
      for mark in ["  - ", "  + "] {
        expect shown.count(line => line.starts_with(mark)) == failing
      }
    }
  }
}

test "two points only have the same change if their lines pass the comparison" {
  patterns = each_set_of_patterns()
  lines = confusing_lines()
  gained = lines.map(line => difference_between("", line, patterns).key)
  lost = lines.map(line => difference_between(line, "", patterns).key)
  for first, first_line in lines {
    for second, second_line in lines {
      is_same = variable.is_same_text(first_line, second_line, patterns)
      expect (gained[first] == gained[second]) == is_same
      expect (lost[first] == lost[second]) == is_same
    }
  }
}

test "a line that reads like an ending isn't the same change as that ending" {
  ended = difference_between("", "", ending: :exited(0))
  spelled = difference_between("[the player asked for an answer]", "[the player finished]")
  expect ended.shown == spelled.shown and ended.key != spelled.key
}
