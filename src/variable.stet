// Variable text: the parts of a reply that a designer has declared may differ from run to run.
part proofs/variable

// What a hole in a pattern stands for. It's one byte or more, and never a line break.
type Hole = digits | word | text

type Part = literal(List<u8>) | hole(Hole)

// Fixed text with holes in it, such as "Started at {digits}:{digits}".
pub type Pattern { source: Text, parts: List<Part> }

pub table PatternError | message: Str {
  unknown_hole         | "has a hole that isn't \{digits}, \{word} or \{text} (write \{\{ for a brace)"
  no_hole              | "has no \{digits}, \{word} or \{text} in it"
  line_break           | "has a line break in it"
}

// A masked text is a list of these. All that a pattern matched is one piece, with its index.
type Piece = fixed(u8) | variable(Size)

// Whether README.md lets a hole have this byte in it.
spec fn may_fill(byte: u8, hole: Hole) -> Bool {
  byte != '\n' and byte != '\r' and match hole {
    :digits => '0' <= byte <= '9'
    :word => byte != ' ' and byte != '\t'
    :text => true
  }
}

// Whether this text, all of it, is what you get by filling each of the holes with a byte or more.
spec fn fits(text: [u8], parts: [Part]) -> Bool {
  decreases text.size + parts.size

  part = parts.first() else return text.is_empty()
  match part {
    :literal(bytes) => text.starts_with(bytes) and fits(text[bytes.size..], parts[1..])
    :hole(hole) => not text.is_empty()
      and may_fill(text[0], hole)
      and (fits(text[1..], parts[1..]) or fits(text[1..], parts))
  }
}

spec fn is_piece(text: [u8], piece: Piece, patterns: [Pattern]) -> Bool {
  match piece {
    :fixed(byte) => text == [byte]
    :variable(index) => index < patterns.size and fits(text, patterns[index].parts)
  }
}

// Whether the text is these pieces, one after another.
spec fn is_made_of(text: [u8], pieces: [Piece], patterns: [Pattern]) -> Bool {
  decreases pieces.size

  last = pieces.last() else return text.is_empty()
  any start in 0..=text.size {
    is_made_of(text[..start], pieces[..pieces.size - 1], patterns)
      and is_piece(text[start..], last, patterns)
  }
}

// Whether one text becomes the other if you only refill the holes of declared patterns.
pub spec fn differ_only_in_holes(first: [u8], second: [u8], patterns: [Pattern]) -> Bool {
  first == second or any pieces: List<Piece> {
    is_made_of(first, pieces, patterns) and is_made_of(second, pieces, patterns)
  }
}

fn Hole.accepts(self, byte: u8) -> Bool {
  match self {
    :digits => byte.is_digit()
    :word => not byte.is_space()
    :text => byte != '\n' and byte != '\r'
  }
}

// How a designer writes these parts.
spec fn spelling(parts: [Part]) -> [u8] {
  parts.flat_map(part => match part {
    :literal(bytes) => if bytes == ['{'] { "\{\{".bytes } else { bytes }
    :hole(hole) => "\{".bytes + hole.name.bytes + "}".bytes
  })
}

pub fn Pattern.parse(source: Str) -> Pattern {
  // It has no hole and no text but those that the designer wrote.
  claim if succeeds { spelling(result.parts) == source.bytes }

  if source.has('\n') or source.has('\r') { fail PatternError.line_break }

  var parts = List<Part>(), rest = source
  while not rest.is_empty() {
    invariant spelling(parts) + rest.bytes == source.bytes

    (literal, after_brace) = rest.cut('{')
    if not literal.is_empty() { parts.push(:literal(copy literal.bytes)) }
    opened = after_brace else break
    if opened.strip_prefix("\{") is some(after_escape) {
      parts.push(:literal(['{']))
      rest = after_escape
    } else {
      (name, some(after_hole)) = opened.cut('}') else fail PatternError.unknown_hole
      parts.push(:hole(Hole.from_name(name) else fail PatternError.unknown_hole))
      rest = after_hole
    }
  }

  if not parts.any(part => part is :hole(_)) { fail PatternError.no_hole }

  Pattern { source, parts }
}

spec fn are_matches(ends: [Int?], text: [u8], parts: [Part]) -> Bool {
  every start, found in ends {
    if found is some(end) { start <= end <= text.size and fits(text[start..end], parts) }
  }
}

// Returns, for each position in the text, where a match that starts there ends.
//
// A hole takes as little as it can, so that it hides no more than it has to, but one at the end of
// the pattern takes all that it can. Working back from the last part keeps the time linear.
fn Pattern.match_ends(self, text: [u8]) -> List<Int?> {
  claim result.size == text.size + 1 and are_matches(result, text, @parts)

  var ends: List<Int?> = List.filled_by(text.size + 1, at => some(at))
  for index, part in reverse @parts {
    invariant ends.size == text.size + 1 and are_matches(ends, text, @parts[index..])

    is_last = index == @parts.size - 1
    rest_ends = replace(edit ends, List.filled(text.size + 1, none))
    for at in reverse 0..text.size {
      invariant ends.size == text.size + 1 and are_matches(ends, text, @parts[index..])

      ends[at] = match part {
        :literal(bytes) if text[at..].starts_with(bytes) => rest_ends[at + bytes.size]
        :hole(hole) if hole.accepts(text[at]) => {
          (shorter, longer) = (rest_ends[at + 1], ends[at + 1])
          if is_last { longer else shorter } else { shorter else longer }
        }
        else => none
      }
    }
  }

  ends
}

// Goes from left to right. Where several patterns match, the first that's declared wins.
fn mask(text: [u8], patterns: [Pattern]) -> List<Piece> {
  claim is_made_of(text, result, patterns)
  claim has_variable_text(text, patterns) or result.all(piece => piece is :fixed(_))

  ends = patterns.map(pattern => pattern.match_ends(text))
  var pieces = List<Piece>(), at = 0
  while at < text.size {
    invariant 0 <= at <= text.size and is_made_of(text[..at], pieces, patterns)
    invariant has_variable_text(text, patterns) or pieces.all(piece => piece is :fixed(_))

    if ends.find_where(each => each[at] is not none) is some(index) {
      pieces.push(:variable(index))
      at = ends[index][at] else panic("this pattern was found to match here")
    } else {
      pieces.push(:fixed(text[at]))
      at += 1
    }
  }

  pieces
}

spec fn has_variable_text(text: [u8], patterns: [Pattern]) -> Bool {
  any pattern in patterns {
    any end in 0..=text.size {
      any start in 0..=end { fits(text[start..end], pattern.parts) }
    }
  }
}

// Whether two texts are the same, apart from what's in the patterns' holes.
pub fn is_same_text(first: [u8], second: [u8], patterns: [Pattern]) -> Bool {
  claim if result { differ_only_in_holes(first, second, patterns) }
  claim if first == second { result }
  claim if patterns.is_empty() { result == (first == second) }

  // No pattern can hide a line that was added or lost, or a change to a text that it isn't in.
  claim if result { first.count_of('\n') == second.count_of('\n') }
  claim if result and not has_variable_text(first, patterns) { first == second }

  if first == second { return true }
  if patterns.is_empty() { return false }

  pieces = mask(first, patterns)
  if pieces != mask(second, patterns) { return false }

  // The texts have the same pieces, and those decide how many lines each has.
  proof pieces_decide_breaks(first, pieces, patterns)
  proof pieces_decide_breaks(second, pieces, patterns)
  proof fixed_pieces_decide_text(first, second, pieces, patterns)
  true
}

// Returns a form of the text, line for line, in which lines are equal just if they pass the
// comparison. It isn't for reading.
pub fn comparable(text: [u8], patterns: [Pattern]) -> List<u8> {
  var form = List<u8>()
  for piece in mask(text, patterns) {
    match piece {
      :fixed('{') => form.extend("\{\{")
      :fixed(byte) => form.push(byte)
      :variable(index) => form.extend("\{{index}}")
    }
  }

  form
}

fn starts_with_hole(text: [u8]) -> Bool { Hole.all.any(hole => text.starts_with("\{{hole.name}}")) }

// Returns the text for a designer to read, with each match replaced by its pattern. A hole's name
// that's in the text itself has its first brace doubled.
pub fn with_holes(text: [u8], patterns: [Pattern]) -> List<u8> {
  var spelled = List<u8>(), printed_braces = Set<Size>()
  for piece in mask(text, patterns) {
    if piece is :fixed('{') { printed_braces.add(spelled.size) }
    match piece {
      :fixed(byte) => spelled.push(byte)
      :variable(index) => spelled.extend(patterns[index].source)
    }
  }

  var shown = List<u8>()
  for at, byte in spelled {
    if printed_braces.has(at) and starts_with_hole(spelled[at..]) { shown.push('{') }
    shown.push(byte)
  }

  shown
}
