// A running copy of the lesson, and all that it has been told and has said.
import tasks
import ./players { CopyId, Players }
import ./story { Answer, Turn }
import ./trouble { Interrupted }

// A copy is replying to none while it gives its opening.
pub type Phase = replying(Answer?) | waiting | over

pub type Run {
  id: CopyId,
  pub readonly turns: List<Turn> = [],
  pub readonly phase: Phase = :replying(none),
  // Whether it has printed or ended since its last turn, without being asked.
  pub readonly has_moved_on: Bool = false,
}

pub fn Run.start() -> Run {
  match Players.start() {
    :started(id) => Run { id }
    :failed(trouble) => fail trouble
    :canceled | :timed_out | :malformed => fail Interrupted {}
  }
}

pub fn Run.send(edit self, answer: Answer) {
  require @phase is :waiting

  if Players.send(@id, answer) is not :sent { fail Interrupted {} }
  @phase = :replying(answer)
  @has_moved_on = false
}

// Returns what it has printed since the last poll, without waiting.
pub fn Run.poll(edit self) -> List<u8> {
  if @phase is :over { return [] }

  news = match Players.poll(@id) {
    :heard(heard) => heard
    :failed(trouble) => {
      @phase = :over
      fail trouble
    }
    :canceled | :timed_out | :malformed => fail Interrupted {}
  }

  if @phase is :waiting and (news.reply is not none or not news.text.is_empty()) {
    @has_moved_on = true
  }

  if news.reply is some(reply) {
    if @phase is :replying(answer) { @turns.push(Turn { answer, reply }) }
    @phase = if reply.ending is :asks { :waiting } else { :over }
  }

  news.text
}

// Waits for the reply that it's giving, if any, and passes each piece to `show` as it comes.
pub fn Run.finish_reply(edit self, show: fn([u8])) {
  var pause = 100us
  while @phase is :replying(_) {
    if tasks.sleep(pause) is not :woke { fail Interrupted {} }

    text = @poll()
    show(text)
    pause = if text.is_empty() { min(pause * 2, 10ms) } else { 100us }
  }
}

pub fn Run.stop(self) { _ = Players.stop(@id) }
