// Why a pattern can hide neither a line break nor a change to a text that it isn't in.
part of variable

spec fn breaks_in_parts(parts: [Part]) -> Int {
  parts.sum(part => if part is :literal(bytes) { bytes.count_of('\n') } else { 0 })
}

spec fn breaks_in_piece(piece: Piece, patterns: [Pattern]) -> Int {
  match piece {
    :fixed(byte) => if byte == '\n' { 1 } else { 0 }
    :variable(index) => if index < patterns.size {
      breaks_in_parts(patterns[index].parts)
    } else {
      0
    }
  }
}

proof fn holes_have_no_breaks(text: [u8], parts: [Part]) {
  decreases text.size + parts.size
  claim if fits(text, parts) { text.count_of('\n') == breaks_in_parts(parts) }

  if not fits(text, parts) or parts.is_empty() { return }
  match parts[0] {
    :literal(bytes) => holes_have_no_breaks(text[bytes.size..], parts[1..])
    :hole(_) => {
      holes_have_no_breaks(text[1..], parts[1..])
      holes_have_no_breaks(text[1..], parts)
    }
  }
}

proof fn pieces_decide_breaks(text: [u8], pieces: [Piece], patterns: [Pattern]) {
  require is_made_of(text, pieces, patterns)
  decreases pieces.size
  claim text.count_of('\n') == pieces.sum(piece => breaks_in_piece(piece, patterns))

  last = pieces.last() else return
  earlier = pieces[..pieces.size - 1]
  prove every start in 0..=text.size {
    if is_made_of(text[..start], earlier, patterns) and is_piece(text[start..], last, patterns) {
      text.count_of('\n') == pieces.sum(piece => breaks_in_piece(piece, patterns))
    }
  } by {
    pieces_decide_breaks(text[..start], earlier, patterns)
    if last is :variable(index) { holes_have_no_breaks(text[start..], patterns[index].parts) }
  }
}

proof fn fixed_pieces_decide_text(first: [u8], second: [u8], pieces: [Piece], patterns: [Pattern]) {
  require is_made_of(first, pieces, patterns), is_made_of(second, pieces, patterns)
  decreases pieces.size
  claim if pieces.all(piece => piece is :fixed(_)) { first == second }

  if pieces.is_empty() or not pieces.all(piece => piece is :fixed(_)) { return }
  earlier = pieces[..pieces.size - 1]
  fixed_pieces_decide_text(first[..first.size - 1], second[..second.size - 1], earlier, patterns)
}
