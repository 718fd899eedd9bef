// Variable text: the parts of a reply that a designer has declared may differ from run to run.

// What a hole in a pattern stands for. It's one byte or more, and never a line break.
type Hole = digits | word | text

type Part = literal(List<u8>) | hole(Hole)

// Fixed text with holes in it, such as "Started at {digits}:{digits}".
pub type Pattern { source: Text, parts: List<Part> }

pub table PatternError | message: Str {
  unknown_hole         | "has a hole that isn't \{digits}, \{word} or \{text} (write \{\{ for a brace)"
  no_hole              | "has no \{digits}, \{word} or \{text} in it"
  line_break           | "has a line break in it"
}

// A masked text is a list of these. All that a pattern matched is one piece, with its index.
type Piece = fixed(u8) | variable(Size)

fn Hole.accepts(self, byte: u8) -> Bool {
  match self {
    :digits => byte.is_digit()
    :word => not byte.is_space()
    :text => byte != '\n' and byte != '\r'
  }
}

pub fn Pattern.parse(source: Str) -> Pattern {
  if source.has('\n') or source.has('\r') { fail PatternError.line_break }

  var parts = List<Part>(), rest = source
  while not rest.is_empty() {
    (literal, after_brace) = rest.cut('{')
    if not literal.is_empty() { parts.push(:literal(copy literal.bytes)) }
    opened = after_brace else break
    if opened.strip_prefix("\{") is some(after_escape) {
      parts.push(:literal(['{']))
      rest = after_escape
    } else {
      (name, some(after_hole)) = opened.cut('}') else fail PatternError.unknown_hole
      parts.push(:hole(Hole.from_name(name) else fail PatternError.unknown_hole))
      rest = after_hole
    }
  }

  if not parts.any(part => part is :hole(_)) { fail PatternError.no_hole }

  Pattern { source, parts }
}

// Returns, for each position in the text, where a match that starts there ends.
//
// A hole takes as little as it can, so that it hides no more than it has to, but one at the end of
// the pattern takes all that it can. Working back from the last part keeps the time linear.
fn Pattern.match_ends(self, text: [u8]) -> List<Int?> {
  var ends: List<Int?> = List.filled_by(text.size + 1, at => some(at))
  for index, part in reverse @parts {
    is_last = index == @parts.size - 1
    rest_ends = replace(edit ends, List.filled(text.size + 1, none))
    for at in reverse 0..text.size {
      ends[at] = match part {
        :literal(bytes) if text[at..].starts_with(bytes) => rest_ends[at + bytes.size]
        :hole(hole) if hole.accepts(text[at]) => {
          (shorter, longer) = (rest_ends[at + 1], ends[at + 1])
          if is_last { longer else shorter } else { shorter else longer }
        }
        else => none
      }
    }
  }

  ends
}

// Goes from left to right. Where several patterns match, the first that's declared wins.
fn mask(text: [u8], patterns: [Pattern]) -> List<Piece> {
  ends = patterns.map(pattern => pattern.match_ends(text))
  var pieces = List<Piece>(), at = 0
  while at < text.size {
    if ends.find_where(each => each[at] is not none) is some(index) {
      pieces.push(:variable(index))
      at = ends[index][at] else panic("this pattern was found to match here")
    } else {
      pieces.push(:fixed(text[at]))
      at += 1
    }
  }

  pieces
}

// Whether two texts are the same, apart from what's in the patterns' holes.
pub fn is_same_text(first: [u8], second: [u8], patterns: [Pattern]) -> Bool {
  claim if first == second { result }
  claim if patterns.is_empty() { result == (first == second) }

  if first == second { return true }
  not patterns.is_empty() and mask(first, patterns) == mask(second, patterns)
}

// Returns the text with each match replaced by its pattern, so that a diff leaves those alone.
pub fn with_holes(text: [u8], patterns: [Pattern]) -> List<u8> {
  var shown = List<u8>()
  for piece in mask(text, patterns) {
    match piece {
      :fixed(byte) => shown.push(byte)
      :variable(index) => shown.extend(patterns[index].source)
    }
  }

  shown
}
