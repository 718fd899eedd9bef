// One copy of a lesson's player, and where each of its replies ends. `find_ending` decides that,
// and `find_cue` has the ways in which a player that's still running can show that it's asking.
import net
import ./activity { Thread }
import ./hearing { Hearing }
import ./players { News }
import ./process { PlayerProcess }
import ./prompt { ends_with_prompt }
import ./settings { Settings }
import ./story { Answer, Ending, Reply }
import ./syscalls { Processor }

// This stands for the copy's folder in a reply, since no two copies have the same one.
const folder_placeholder = "<copy>"

// What shows that a player which is listening has finished its reply.
type Sign = sure_wait | silence | prompt

// `readers` are the threads that were listening when the sign was seen.
type Cue { sign: Sign, readers: List<Thread> }

pub type Player {
  process: PlayerProcess,
  settings: Settings,
  text: List<u8> = [],              // all that it has printed since its last reply ended
  hearing: Hearing?,                // none between replies
  last_readers: List<Thread> = [],  // the threads that were waiting when its last reply ended
}

// `folder` is absolute, and has the folders lesson, home and tmp in it.
pub fn Player.start(folder: Path, settings: Settings, processor: Processor?) -> Player {
  process = PlayerProcess.start(folder, settings, processor)
  Player { process, settings, hearing: Hearing.new("", 0, Clock.monotonic()) }
}

pub fn Player.send(edit self, answer: Answer) {
  @hearing = Hearing.new(answer, @text.size, Clock.monotonic())
  @process.type_line(answer, @settings.timeout)
}

// Whether this text has all that was read from the terminal, during the function that asks.
spec fn has_all_that_was_read(text: [u8]) -> Bool {
  every Net.read_some(_, read_so_far) returned _ { text.starts_with(read_so_far) }
}

// Reads all that it has printed, or enough to know that it's too much.
fn Player.drain(edit self) {
  claim @text.starts_with(old @text) and has_all_that_was_read(@text)
  claim if @text.size == old @text.size { identical(@hearing, old @hearing) }

  while @text.size <= @settings.max_reply_bytes {
    invariant @text.starts_with(old @text) and has_all_that_was_read(@text)
    invariant if @text.size == old @text.size { identical(@hearing, old @hearing) }

    if not @process.read_some(edit @text) { return }
    if edit @hearing is some(hearing) { hearing.note_output(Clock.monotonic()) }
  }
}

spec fn has_seen_a_reader() -> Bool {
  any activity.observe returned seen {
    seen is some(threads) and threads.any(thread => thread.role is :reading | :listening)
  }
}

// Whether the function that asks has twice seen the same threads, all in the same sleep.
spec fn has_seen_it_at_rest() -> Bool {
  activity.observe.calls.size >= 2 and any activity.observe returned first {
    first is some(threads)
      and threads.all(thread => thread.role is not :running)
      and every activity.observe returned seen { seen == first }
  }
}

// A player is only spared the silence if it's surely waiting, or if all that it has printed has
// been searched and ends with a declared prompt. Nor is it spared while any part of it is at work,
// unless that has had its time after the prompt.
spec fn Player.bears_out(self, sign: Sign, now: MonotonicTime) -> Bool {
  @hearing is some(hearing) and match sign {
    :sure_wait => activity.judge returned :waiting and has_seen_it_at_rest()
    :silence => now - hearing.silence.since >= @settings.quiet
    :prompt => @settings.prompt is some(prompt)
      and hearing.searched_to == @text.size
      and ends_with_prompt(hearing.searched, prompt)
      and (has_seen_it_at_rest()
        or now - hearing.printed_at >= @settings.quiet
        or now - hearing.asked_at >= @settings.timeout)
  }
}

// Looks at its threads, and brings the hearing up to date. `now` is from before this call, since
// this program may be held up at any point in it.
fn Player.find_cue(edit self, now: MonotonicTime) -> Cue? {
  claim if result is some(cue) { has_seen_a_reader() and @bears_out(cue.sign, now) }

  edit hearing = @hearing else return none
  threads = @process.observe() else []
  judged = activity.judge(threads)
  if judged is :busy {
    hearing.note_busy(Clock.monotonic())
    return none
  }

  // Readers that haven't woken since the last reply never got the answer, as when their terminal
  // doesn't take Enter for the end of a line.
  readers = threads.filter(thread => thread.role is :reading | :listening)
  if readers == @last_readers { return none }

  if judged is :waiting {
    return if @process.is_at_rest(threads) { Cue { sign: :sure_wait, readers } } else { none }
  }

  if @settings.prompt is some(prompt) {
    hearing.search(@text)
    if hearing.is_at_prompt(prompt) {
      // One thread may be listening while another has more to print.
      is_done = hearing.has_had_its_time(now, @settings) or @process.is_at_rest(threads)
      return if is_done { Cue { sign: :prompt, readers } } else { none }
    }
  }

  if activity.processor_time(threads) is some(used) {
    hearing.count_silence(now, activity.is_running(threads), used)
  }

  if hearing.is_silent(now, @settings) { Cue { sign: :silence, readers } } else { none }
}

// Reads what it has printed, and returns how its reply has ended, if it has.
fn Player.find_ending(edit self) -> Ending? {
  claim if succeeds and result is some(ending) {
    match ending {
      :asks => has_seen_a_reader()
      :exited(_) | :killed(_) => Exec.has_ended returned true
      :timed_out => @hearing is some(hearing)
        and any Clock.monotonic returned now { now - hearing.asked_at >= @settings.timeout }
      :too_long => @text.size > @settings.max_reply_bytes
    }
  }

  // It only asks on a cue. Unless that's a sure wait, nothing has been heard since it was found.
  claim if succeeds and result is some(:asks) {
    any Player.find_cue(cued, _) returned found {
      found is some(cue)
        and (cue.sign is :sure_wait or (@text == cued.text and identical(@hearing, cued.hearing)))
    }
  }

  claim before Player.find_cue(_, time) { Clock.monotonic returned time }
  claim @text.starts_with(old @text) and has_all_that_was_read(@text)

  // A prompt lifts no limit.
  claim if succeeds and @text.size > @settings.max_reply_bytes { result is some(:too_long) }

  @drain()
  (now, known_size) = (Clock.monotonic(), @text.size)
  exit = @process.collect_exit()
  found = if exit is none { @find_cue(now) } else { none }
  @drain()  // It may have printed more while it was being looked at.

  if @text.size > @settings.max_reply_bytes { return :too_long }
  if exit is not none { return exit }

  // Such output came before a sure wait, but it undoes a prompt or a silence.
  if found is some(cue) and (cue.sign is :sure_wait or @text.size == known_size) {
    @last_readers = cue.readers
    return :asks
  }

  if @hearing is some(hearing) and hearing.is_out_of_time(now, @settings) { return :timed_out }

  none
}

pub fn Player.poll(edit self) -> News {
  claim if succeeds {
    last Player.find_ending returned found and found == result.reply?.ending
  }

  // A reply has all the text that was read for it, so a prompt hides none of that.
  claim if succeeds {
    heard = old @text + result.text
    match result.reply {
      some(reply) => reply.text == heard.replace(@process.folder.display(), folder_placeholder)
      none => @text == heard
    }
  }

  claim if succeeds and result.reply?.ending != :too_long {
    has_all_that_was_read(old @text + result.text)
  }

  known_size = @text.size
  found = @find_ending()
  @text.truncate(@settings.max_reply_bytes)
  text = copy @text[known_size..]
  ending = found else return News { text, reply: none }

  if ending is :timed_out | :too_long { @stop() }
  @hearing = none
  whole = replace(edit @text, []).replace(@process.folder.display(), folder_placeholder)
  News { text, reply: Reply { text: whole, ending } }
}

pub fn Player.stop(self) { @process.kill() }
