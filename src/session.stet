// A designer's sitting: the tree, the point that they're at, and the copy that takes their answers.
import ./run { Run }
import ./story { Answer }
import ./tree { Tree }
import ./variable { Pattern }

pub type Session {
  pub readonly tree: Tree,
  pub readonly point: Size,
  pub readonly live: Run,
  pub readonly patterns: List<Pattern>,
}

// Starts the lesson from its opening. `show` gets what the player prints, as it comes.
pub fn Session.open(take tree: Tree, patterns: [Pattern], show: fn([u8])) -> Session {
  var live = Run.start()
  live.finish_reply(show)
  point = tree.record(none, live.turns[0], patterns)
  Session { tree, point, live, patterns }
}

pub fn Session.answer(edit self, answer: Answer, show: fn([u8])) {
  require @live.phase is :waiting

  @live.send(answer)
  @live.finish_reply(show)
  turn = @live.turns.last() else panic("it has just replied")
  @point = @tree.record(@point, turn, @patterns)
}

// Returns what the live copy has printed while it was waiting for an answer.
pub fn Session.poll_live(edit self) -> List<u8> { @live.poll() }
