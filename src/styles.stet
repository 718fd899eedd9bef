// The sequences in a reply that set colors or move the cursor. Each is ESC, `[`, and everything up
// to the next byte from `@` to `~`, with that byte.

const escape: u8 = 27

type Place = outside | after_escape | in_sequence

// A text without its sequences. It can be added in pieces, which may divide one.
pub type Stripped { pub readonly plain: List<u8> = [], place: Place = :outside }

pub fn Stripped.new() -> Stripped { Stripped {} }

pub fn Stripped.add(edit self, text: [u8]) {
  for byte in text {
    match @place {
      :in_sequence => if byte is '@'..='~' { @place = :outside }
      :after_escape if byte == '[' => {
        _ = @plain.pop()
        @place = :in_sequence
      }
      :outside | :after_escape => {
        @plain.push(byte)
        @place = if byte == escape { :after_escape } else { :outside }
      }
    }
  }
}

// Whether the text so far stops before the last byte of a sequence.
pub fn Stripped.is_mid_sequence(self) -> Bool { @place is :in_sequence }

pub fn strip(text: [u8]) -> Stripped {
  var stripped = Stripped.new()
  stripped.add(text)
  stripped
}
