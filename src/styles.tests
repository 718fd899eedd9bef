fn plain(text: Str) -> Text { strip(text).plain.utf8_lossy() }

test "a sequence ends at its first byte from @ to ~" {
  expect plain("\u{1b}[1;31mName>\u{1b}[0m \u{1b}[7G") == "Name> "
  expect plain("a\u{1b}[@b\u{1b}[3~c\u{1b}[[d") == "abcd"
  expect plain("a\u{1b}[?> \n\u{7f}é\u{1b}hb") == "ab"
}

test "any other escape is kept" {
  expect plain("\u{1b}7a\u{1b}") == "\u{1b}7a\u{1b}"
  expect plain("\u{1b}\u{1b}[m[m") == "\u{1b}[m"
}

test "a sequence that hasn't ended is dropped, and noticed" {
  expect strip(each("a\u{1b}[", "a\u{1b}[m\u{1b}[> "))
    == Stripped { plain: ['a'], is_mid_sequence: true }
}

// Reads a byte at a time, as a terminal would.
fn slow_strip(text: [u8]) -> Stripped {
  var shown = List<u8>(), is_mid_sequence = false
  for at, byte in text {
    if is_mid_sequence {
      is_mid_sequence = byte < '@' or byte > '~'
    } else if byte == '[' and text.get(at - 1) == 27 {
      _ = shown.pop()
      is_mid_sequence = true
    } else {
      shown.push(byte)
    }
  }

  Stripped { plain: shown, is_mid_sequence }
}

const telling_bytes: [u8; 8] = [27, '[', '?', '@', '~', 127, '\n', 0xc3]

test "any text is stripped as a terminal would read it" (picks: List<u8>) {
  text = picks.map(pick => telling_bytes[pick % 8])
  expect strip(text) == slow_strip(text)
}
