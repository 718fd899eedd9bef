// The fixed text that a designer has declared their player prints when it wants an answer.
import ./styles { Stripped }

pub type Prompt = Text
  where not it.is_empty(), "can't be empty",
    not it.chars.any(char => is_control(char)), "can't have a control character in it"

fn is_control(char: Char) -> Bool { char is '\u{0}'..='\u{1f}' | '\u{7f}'..='\u{9f}' }

// Whether the text ends with the prompt, apart from sequences that set colors or move the cursor.
pub fn ends_with_prompt(text: Stripped, prompt: Prompt) -> Bool {
  not text.is_mid_sequence() and text.plain.ends_with(prompt)
}
