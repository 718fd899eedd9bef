// Prints the player's text and this program's own, so that each of ours starts on a new line.
import io
import printf
import unix

pub type Screen {
  // Whether the designer's terminal shows what they type, as it doesn't if that's piped in.
  shows_typing: Bool,
  // The player's unfinished last line, which is usually its prompt.
  prompt: List<u8> = [],
  is_mid_line: Bool = false,
  is_prompt_shown: Bool = true,
  // The part of the player's echo that's still to come, if the terminal has shown it already.
  echo: List<u8> = [],
  echo_so_far: List<u8> = [],
  output: List<u8> = [],
}

pub fn Screen.new() -> Screen {
  Screen { shows_typing: Terminal.is_terminal(:input) and Terminal.is_terminal(:output) }
}

fn Screen.add(edit self, text: [u8]) {
  last = text.last() else return
  @output.extend(text)
  @is_mid_line = last != '\n'
}

fn Screen.start_line(edit self) {
  if @is_mid_line { @add("\n") }
}

// Returns the text without the echo. What began like the echo but wasn't is put back.
fn Screen.drop_echo(edit self, text: [u8]) -> List<u8> {
  for at, byte in text {
    if @echo.is_empty() { return copy text[at..] }

    if byte == @echo[0] {
      _ = @echo.remove(0)
    } else if byte != '\r' {
      @echo.clear()
      return concat([@echo_so_far, text[at..]])
    }

    @echo_so_far.push(byte)
  }

  []
}

pub fn Screen.show_player(edit self, text: [u8]) {
  shown = @drop_echo(text)
  if shown.is_empty() { return }

  if not @is_prompt_shown { @forget_prompt() }
  (_, last_line) = shown.cut_last('\n')
  if last_line is some(line) { @prompt = copy line } else { @prompt.extend(shown) }
  @add(shown)
  @is_prompt_shown = true
}

pub fn Screen.forget_prompt(edit self) { @prompt.clear() }

// Call this before an answer is sent.
pub fn Screen.expect_echo(edit self, answer: Str) {
  @forget_prompt()
  if not @shows_typing { return }

  @echo = concat([answer, "\n"])
  @echo_so_far.clear()
  @is_mid_line = false
}

// Call this for a line that the player doesn't get, and so doesn't echo.
pub fn Screen.note_typed(edit self, line: [u8]) {
  if not @shows_typing { @add("{printf.replace_control_chars(line.utf8_lossy())}\n") }
  @is_mid_line = false
  @is_prompt_shown = false
}

// Shows whole lines of this program's own.
pub fn Screen.show(edit self, lines: Str) {
  @start_line()
  @add(lines)
  @is_prompt_shown = false
}

pub fn Screen.say(edit self, message: Str) {
  @show("[takeback] {printf.replace_control_chars(message)}\n")
}

// Shows the player's prompt again, if something has been printed below it.
pub fn Screen.prompt_for_answer(edit self) {
  @echo.clear()
  if not @is_prompt_shown { @add(copy @prompt) }
  @is_prompt_shown = true
}

pub fn Screen.prompt_for_command(edit self) {
  @echo.clear()
  @start_line()
  @add("takeback> ")
}

// If this fails, the output is kept, so the next call fails too.
pub fn Screen.flush(edit self) {
  if not @output.is_empty() { io.write_stdout(@output) }
  @output.clear()
}

pub fn Screen.close(edit self) {
  @start_line()
  @flush()
}
