// A running copy of the lesson, and all that it has been told and has said.
import tasks
import ./players { CopyId, Players, has_met_trouble, has_replied }
import ./story { Answer, Turn }
import ./trouble { Interrupted }

// A copy is replying to none while it gives its opening.
pub type Phase = replying(Answer?) | waiting | over

pub type Run {
  pub readonly id: CopyId,
  pub readonly turns: List<Turn> = [],
  pub readonly phase: Phase = :replying(none),
  // Whether it has printed or ended since its last turn, without being asked.
  pub readonly has_moved_on: Bool = false,
  // The same, but an answer doesn't clear it.
  pub readonly has_ever_moved_on: ProofOnly<Bool> = proof_only(false),
}
  claim every method { @id == old @id and @turns.starts_with(old @turns) }

pub spec fn Run.is_fresh(self) -> Bool { @turns.is_empty() and @phase == :replying(none) }

// Whether it has finished the reply that it was giving in `earlier`, and done nothing else.
spec fn Run.is_one_turn_past(self, earlier: Run) -> Bool {
  earlier.phase is :replying(answer)
    and @turns.last() is some(turn)
    and @turns == earlier.turns + [turn]
    and turn.answer == answer
    and @phase == if turn.reply.ending is :asks { :waiting } else { :over }
}

pub fn Run.start() -> Run {
  claim if fails {
    has_met_trouble()
  } else {
    result.is_fresh()
      and not result.has_ever_moved_on
      and Players.start returned :started(result.id)
  }

  match Players.start() {
    :started(id) => Run { id }
    :failed(trouble) => fail trouble
    :canceled | :timed_out | :malformed => fail Interrupted {}
  }
}

pub fn Run.send(edit self, answer: Answer) {
  require @phase is :waiting
  claim Players.send.calls.size == 1 and Players.send(id: @id, answer: answer) called
  claim if fails { has_met_trouble() } else { @phase == :replying(answer) }
  claim @turns == old @turns and @has_ever_moved_on == old @has_ever_moved_on

  if Players.send(@id, answer) is not :sent { fail Interrupted {} }
  @phase = :replying(answer)
  @has_moved_on = false
}

spec fn has_spoken() -> Bool {
  any Players.poll returned outcome {
    outcome is :heard(news) and (news.text.size > 0 or news.reply is not none)
  }
}

// Returns what it has printed since the last poll, without waiting.
pub fn Run.poll(edit self) -> List<u8> {
  claim if fails { has_met_trouble() }

  // A turn is never made up.
  claim @turns == old @turns
    or (@is_one_turn_past(old self) and has_replied(@id, @turns[@turns.size - 1].reply))

  // Whatever it does unasked is noticed.
  claim Players.poll.calls.size == if old @phase is :over { 0 } else { 1 }
  claim before Players.poll(id) { id == old @id }
  claim @has_ever_moved_on == (old @has_ever_moved_on or (old @phase is :waiting and has_spoken()))
  claim @has_moved_on == (old @has_moved_on or (old @phase is :waiting and has_spoken()))

  if @phase is :over { return [] }

  news = match Players.poll(@id) {
    :heard(heard) => heard
    :failed(trouble) => {
      @phase = :over
      fail trouble
    }
    :canceled | :timed_out | :malformed => fail Interrupted {}
  }

  if @phase is :waiting and (news.reply is not none or not news.text.is_empty()) {
    @has_moved_on = true
    @has_ever_moved_on = proof_only(true)
  }

  if news.reply is some(reply) {
    if @phase is :replying(answer) { @turns.push(Turn { answer, reply }) }
    @phase = if reply.ending is :asks { :waiting } else { :over }
  }

  news.text
}

// Waits for the reply that it's giving, if any, and passes each piece to `show` as it comes.
pub fn Run.finish_reply(edit self, show: fn([u8])) {
  claim if fails { has_met_trouble() }
  claim if succeeds and old @phase is :replying(_) {
    @is_one_turn_past(old self) and has_replied(@id, @turns[@turns.size - 1].reply)
  }

  claim @has_ever_moved_on == old @has_ever_moved_on

  var pause = 100us
  while @phase is :replying(_) {
    invariant (@turns == old @turns and @phase == old @phase)
      or (@is_one_turn_past(old self) and has_replied(@id, @turns[@turns.size - 1].reply))

    if tasks.sleep(pause) is not :woke { fail Interrupted {} }

    text = @poll()
    show(text)
    pause = if text.is_empty() { min(pause * 2, 10ms) } else { 100us }
  }
}

pub fn Run.stop(self) { _ = Players.stop(@id) }

// Lends the copy to `work`, and stops it if that fails.
pub fn stop_on_failure<T: Owned, E>(edit run: Run, work: fn(edit Run) -> T fails E) -> T {
  work(edit run) catch e {
    run.stop()
    fail e
  }
}
