// What's known so far of the reply that a player is giving. Each reply gets a new Hearing. It reads
// neither the terminal nor the clock, and asking it a question changes nothing.
import ./prompt { Prompt, ends_with_prompt }
import ./settings { Settings }
import ./silence { Silence }
import ./story { Answer }
import ./styles { Stripped }

pub type Hearing {
  answer: Answer,
  pub readonly asked_at: MonotonicTime,
  pub readonly printed_at: MonotonicTime,
  pub readonly silence: Silence,  // since it was last seen to print or to be busy
  // The prompt is looked for in `searched`, which stands for the player's text from when the answer
  // was sent up to `searched_to`. It's kept so that a long reply is only gone through once.
  pub readonly searched: Stripped = Stripped.new(),
  pub readonly searched_to: Size,
}

// `unasked_size` is how much of the player's text came before this answer.
pub fn Hearing.new(answer: Answer, unasked_size: Size, now: MonotonicTime) -> Hearing {
  Hearing {
    answer,
    asked_at: now,
    printed_at: now,
    silence: Silence.new(now),
    searched_to: unasked_size,
  }
}

pub fn Hearing.note_output(edit self, now: MonotonicTime) {
  @printed_at = now
  @silence = Silence.new(now)
}

pub fn Hearing.note_busy(edit self, now: MonotonicTime) { @silence = Silence.new(now) }

pub fn Hearing.count_silence(edit self, now: MonotonicTime, is_running: Bool, used: Duration) {
  @silence.count(now, is_running, used)
}

// `text` is all that the player has printed since its last reply ended.
pub fn Hearing.search(edit self, text: [u8]) {
  @searched.add(text[@searched_to..])
  @searched_to = text.size
}

// Whether what has been searched ends with the prompt. An answer may have the prompt in it, and its
// echo may come in pieces, so no part of the echo counts.
pub fn Hearing.is_at_prompt(self, prompt: Prompt) -> Bool {
  ends_with_prompt(@searched, prompt) and not @answer.bytes.starts_with(@searched.plain)
}

pub fn Hearing.is_out_of_time(self, now: MonotonicTime, settings: Settings) -> Bool {
  now - @asked_at >= settings.timeout
}

// Whether a part of the player that's still at work after its prompt has been waited for enough.
pub fn Hearing.has_had_its_time(self, now: MonotonicTime, settings: Settings) -> Bool {
  now - @printed_at >= settings.quiet or @is_out_of_time(now, settings)
}

// Waiting for a processor makes a silence longer, but never makes a silent player too slow.
pub fn Hearing.is_silent(self, now: MonotonicTime, settings: Settings) -> Bool {
  now - @silence.since >= settings.quiet
    and (@silence.counted >= settings.quiet or @is_out_of_time(now, settings))
}
