// The sequences in a reply that set colors or move the cursor. Each is ESC, `[`, and everything up
// to the next byte from `@` to `~`, with that byte.

// `is_mid_sequence` says that the text ended before the last byte of a sequence.
pub data Stripped { plain: List<u8>, is_mid_sequence: Bool }

pub fn strip(text: [u8]) -> Stripped {
  var plain = List<u8>(), rest = text
  while rest.cut_bytes("\u{1b}[") is (before, some(sequence)) {
    plain.extend(before)
    final_byte = sequence.find_where(byte => byte is '@'..='~')
      else return Stripped { plain, is_mid_sequence: true }

    rest = sequence[final_byte + 1..]
  }

  plain.extend(rest)
  Stripped { plain, is_mid_sequence: false }
}
