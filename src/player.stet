// One copy of a lesson's player, running on a pseudo-terminal.
import net
import ./activity { Thread }
import ./players { News }
import ./process { PlayerProcess }
import ./prompt { ends_with_prompt }
import ./settings { Settings }
import ./silence { Silence }
import ./story { Answer, Ending, Reply }
import ./styles { Stripped }
import ./syscalls { Processor }

// This stands for the copy's folder in a reply, since no two copies have the same one.
const folder_placeholder = "<copy>"

// What shows that a player which is listening has finished its reply.
type Cue = sure_wait | silence | prompt

pub type Player {
  process: PlayerProcess,
  settings: Settings,
  text: List<u8> = [],  // all that it has printed since its last reply ended
  is_replying: Bool = true,
  answer: Answer = "",  // the last that it was sent
  asked_at: MonotonicTime,
  printed_at: MonotonicTime,
  silence: Silence,                 // since it was last seen to print or to be busy
  last_readers: List<Thread> = [],  // the threads that were waiting when its last reply ended
  // The prompt is looked for in `searched`, which stands for the part of `text` from when the
  // answer was sent up to `searched_to`. It's kept so that a long reply is only gone through once.
  searched: Stripped = Stripped.new(),
  searched_to: Size = 0,
}

// `folder` is absolute, and has the folders lesson, home and tmp in it.
pub fn Player.start(folder: Path, settings: Settings, processor: Processor?) -> Player {
  process = PlayerProcess.start(folder, settings, processor)
  now = Clock.monotonic()
  Player { process, settings, asked_at: now, printed_at: now, silence: Silence.new(now) }
}

pub fn Player.send(edit self, answer: Answer) {
  @is_replying = true
  @answer = answer
  @searched = Stripped.new()
  @searched_to = @text.size
  @asked_at = Clock.monotonic()
  @silence = Silence.new(@asked_at)
  @process.type_line(answer, @settings.timeout)
}

// Whether this text has all that was read from the terminal, during the function that asks.
spec fn has_all_that_was_read(text: [u8]) -> Bool {
  every Net.read_some(_, read_so_far) returned _ { text.starts_with(read_so_far) }
}

// Reads all that it has printed, or enough to know that it's too much.
fn Player.drain(edit self) {
  claim @text.starts_with(old @text) and has_all_that_was_read(@text)
  claim if @text.size == old @text.size {
    @silence == old @silence and @printed_at == old @printed_at
  }

  while @text.size <= @settings.max_reply_bytes {
    invariant @text.starts_with(old @text) and has_all_that_was_read(@text)
    invariant if @text.size == old @text.size {
      @silence == old @silence and @printed_at == old @printed_at
    }

    if not @process.read_some(edit @text) { return }
    @printed_at = Clock.monotonic()
    @silence = Silence.new(@printed_at)
  }
}

// Whether it had printed nothing more by the end of a look at its threads. If it had, that look
// says nothing about what it did afterward.
fn Player.has_printed_no_more(edit self) -> Bool {
  known_size = @text.size
  @drain()
  @text.size == known_size and known_size <= @settings.max_reply_bytes
}

fn Player.is_out_of_time(self, now: MonotonicTime) -> Bool { now - @asked_at >= @settings.timeout }

spec fn has_seen_a_reader() -> Bool {
  any activity.observe returned seen {
    seen is some(threads) and threads.any(thread => thread.role is :reading | :listening)
  }
}

// Whether the function that asks has twice seen the same threads, all in the same sleep.
spec fn has_seen_it_at_rest() -> Bool {
  activity.observe.calls.size >= 2 and any activity.observe returned first {
    first is some(threads)
      and threads.all(thread => thread.role is not :running)
      and every activity.observe returned seen { seen == first }
  }
}

// Whether all that it has printed has been searched, and ends with a declared prompt.
spec fn Player.is_at_prompt(self) -> Bool {
  @settings.prompt is some(prompt)
    and @searched_to == @text.size
    and ends_with_prompt(@searched, prompt)
}

// Call this once it has been seen to listen, with these threads.
fn Player.has_stopped_at_prompt(edit self, threads: [Thread], now: MonotonicTime) -> Bool {
  prompt = @settings.prompt else return false
  @searched.add(@text[@searched_to..])
  @searched_to = @text.size
  if not ends_with_prompt(@searched, prompt) { return false }

  // An answer may have the prompt in it, and its echo may come in pieces.
  if @answer.bytes.starts_with(@searched.plain) { return false }

  // One thread may be listening while another has more to print.
  has_had_its_time = now - @printed_at >= @settings.quiet or @is_out_of_time(now)
  (has_had_its_time or @process.is_at_rest(threads)) and @has_printed_no_more()
}

// Call this once it has been seen to listen, with these threads.
fn Player.has_fallen_silent(edit self, threads: [Thread], now: MonotonicTime) -> Bool {
  if activity.processor_time(threads) is some(used) {
    @silence.count(now, activity.is_running(threads), used)
  }

  // Waiting for a processor makes a silence longer, but never makes a silent player too slow.
  now - @silence.since >= @settings.quiet
    and (@silence.counted >= @settings.quiet or @is_out_of_time(now))
    and @has_printed_no_more()
}

// `now` is from before this call, since this program may be held up at any point in it.
fn Player.find_cue(edit self, now: MonotonicTime) -> Cue? {
  claim if result is not none { has_seen_a_reader() }

  // It's only spared the silence if it's surely waiting, or has stopped at a declared prompt.
  claim match result {
    some(:sure_wait) => activity.judge returned :waiting
    some(:silence) => now - @silence.since >= @settings.quiet
    some(:prompt) => @is_at_prompt()
    none => true
  }

  // Nor is it spared while any part of it is at work, unless that has had its time after the
  // prompt.
  claim if result is some(:sure_wait) { has_seen_it_at_rest() }
  claim if result is some(:prompt) {
    has_seen_it_at_rest() or now - @printed_at >= @settings.quiet or @is_out_of_time(now)
  }

  threads = @process.observe() else []
  readers = threads.filter(thread => thread.role is :reading | :listening)
  cue: Cue? = match activity.judge(threads) {
    :busy => {
      @silence = Silence.new(Clock.monotonic())
      none
    }

    // Readers that haven't woken since the last reply never got the answer, as when their terminal
    // doesn't take Enter for the end of a line.
    :waiting | :maybe_waiting if readers == @last_readers => none
    :waiting => if @process.is_at_rest(threads) { :sure_wait } else { none }
    :maybe_waiting => if @has_stopped_at_prompt(threads, now) {
      :prompt
    } else if @has_fallen_silent(threads, now) {
      :silence
    } else {
      none
    }
  }

  if cue is not none { @last_readers = readers }

  cue
}

fn Player.find_ending(edit self) -> Ending? {
  claim if succeeds and result is some(ending) {
    match ending {
      :asks => has_seen_a_reader()
      :exited(_) | :killed(_) => Exec.has_ended returned true
      :timed_out => any Clock.monotonic returned now { now - @asked_at >= @settings.timeout }
      :too_long => @text.size > @settings.max_reply_bytes
    }
  }

  claim if succeeds and result is some(:asks) { Player.find_cue returned some(_) }
  claim before Player.find_cue(_, time) { Clock.monotonic returned time }
  claim @text.starts_with(old @text) and has_all_that_was_read(@text)

  // A prompt lifts no limit, and nothing is added to a reply that it has ended.
  claim if succeeds and @text.size > @settings.max_reply_bytes { result is some(:too_long) }
  claim if Player.find_cue returned some(:prompt) { @is_at_prompt() }

  @drain()
  now = Clock.monotonic()
  ending: Ending? = if @process.collect_exit() is some(exit) {
    exit
  } else if not @is_replying {
    none
  } else if @find_cue(now) is some(cue) {
    if cue is :prompt { return :asks }  // Whatever it prints from now on is part of its next reply.
    :asks
  } else if @is_out_of_time(now) {
    :timed_out
  } else {
    none
  }

  @drain()  // It may have printed more before it got there.
  if @text.size > @settings.max_reply_bytes { :too_long } else { ending }
}

pub fn Player.poll(edit self) -> News {
  claim if succeeds {
    last Player.find_ending returned found and found == result.reply?.ending
  }

  // A reply has all the text that was read for it, so a prompt hides none of that.
  claim if succeeds {
    heard = old @text + result.text
    match result.reply {
      some(reply) => reply.text == heard.replace(@process.folder.display(), folder_placeholder)
      none => @text == heard
    }
  }

  claim if succeeds and result.reply?.ending != :too_long {
    has_all_that_was_read(old @text + result.text)
  }

  known_size = @text.size
  found = @find_ending()
  @text.truncate(@settings.max_reply_bytes)
  text = copy @text[known_size..]
  ending = found else return News { text, reply: none }

  if ending is :timed_out | :too_long { @stop() }
  @is_replying = false
  whole = replace(edit @text, []).replace(@process.folder.display(), folder_placeholder)
  News { text, reply: Reply { text: whole, ending } }
}

pub fn Player.stop(self) { @process.kill() }
