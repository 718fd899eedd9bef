// A story is what one run of the player said and was told, as a list of turns.
import ./variable { Pattern, differ_only_in_holes }

// A Linux terminal drops the rest of a longer line.
pub const max_answer_bytes = 4095

// A terminal would act on a control character, and not pass it on.
pub type Answer = Text where it.size <= max_answer_bytes and it.bytes.all(b => is_typable(b))

fn is_typable(byte: u8) -> Bool { byte == '\t' or (byte >= ' ' and byte != 127) }

// How a reply ended. The player is still running only after `asks`.
pub type Ending = asks | exited(Int) | killed(Int) | timed_out | too_long

// `text` is all that the terminal showed, including its echo of the answer.
pub data Reply { text: List<u8>, ending: Ending }

// A story's first turn is the player's opening, which has no answer.
pub data Turn { answer: Answer?, reply: Reply }

pub fn is_same_turn(recorded: Turn, heard: Turn, patterns: [Pattern]) -> Bool {
  claim if result {
    recorded.answer == heard.answer and recorded.reply.ending == heard.reply.ending
  }

  claim if result {
    differ_only_in_holes(recorded.reply.text, heard.reply.text, patterns)
  }

  claim if recorded == heard { result }
  claim if patterns.is_empty() { result == (recorded == heard) }

  recorded.answer == heard.answer
    and recorded.reply.ending == heard.reply.ending
    and variable.is_same_text(recorded.reply.text, heard.reply.text, patterns)
}
