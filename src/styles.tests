fn plain(text: Str) -> Text { strip(text).plain.utf8_lossy() }

test "a sequence ends at its first byte from @ to ~" {
  expect plain("\u{1b}[1;31mName>\u{1b}[0m \u{1b}[7G") == "Name> "
  expect plain("a\u{1b}[@b\u{1b}[3~c\u{1b}[[d") == "abcd"
  expect plain("a\u{1b}[?> \n\u{7f}é\u{1b}hb") == "ab"
}

test "any other escape is kept" {
  expect plain("\u{1b}7a\u{1b}") == "\u{1b}7a\u{1b}"
  expect plain("\u{1b}\u{1b}[m[m") == "\u{1b}[m"
}

test "a sequence that hasn't ended is dropped, and noticed" {
  stripped = strip(each("a\u{1b}[", "a\u{1b}[m\u{1b}[> "))
  expect stripped.plain == ['a'] and stripped.is_mid_sequence()
}

// Cuts the sequences out of a whole text. Also returns whether the last one has no end.
fn slow_strip(text: [u8]) -> (List<u8>, Bool) {
  (before, some(sequence)) = text.cut_bytes("\u{1b}[") else return (copy text, false)
  final_byte = sequence.find_where(byte => '@' <= byte <= '~') else return (copy before, true)
  (after, is_mid_sequence) = slow_strip(sequence[final_byte + 1..])
  (concat([before, after]), is_mid_sequence)
}

const telling_bytes: [u8; 8] = [27, '[', '?', '@', '~', 127, '\n', 0xc3]

test "any text loses just its sequences, however it's divided" (picks: List<List<u8>>) {
  var stripped = Stripped.new(), whole = List<u8>()
  for piece_picks in picks {
    piece = piece_picks.map(pick => telling_bytes[pick % 8])
    stripped.add(piece)
    whole.extend(piece)
    expect (stripped.plain, stripped.is_mid_sequence()) == slow_strip(whole)
  }
}
