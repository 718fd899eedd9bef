// A designer's sitting: the tree, the point that they're at, and the copy that takes their answers.
import ./replay { Divergence, replay, retells }
import ./run { Run }
import ./story { Answer, Turn }
import ./tree { Tree }
import ./variable { Pattern }

pub type Session {
  pub readonly tree: Tree,
  pub readonly point: Size,
  pub readonly live: Run,
  pub readonly patterns: List<Pattern>,
}
  // Nothing that a designer does removes or changes a point.
  claim every method { @tree.points.starts_with(old @tree.points) }

// Starts the lesson from its opening. `show` gets what the player prints, as it comes.
pub fn Session.open(take tree: Tree, patterns: [Pattern], show: fn([u8])) -> Session {
  var live = Run.start()
  live.finish_reply(show)
  point = tree.record(none, live.turns[0], patterns)
  Session { tree, point, live, patterns }
}

// Returns the current point's turn as the live copy gave it, with its own variable text.
pub fn Session.last_turn(self) -> Turn {
  @live.turns.last() else panic("a copy only goes live once it has given its opening")
}

pub fn Session.answer(edit self, answer: Answer, show: fn([u8])) {
  require @live.phase is :waiting

  @live.send(answer)
  @live.finish_reply(show)
  @point = @tree.record(@point, @last_turn(), @patterns)
}

// Hands control to another copy at this point, unless it tells a different story on the way there.
pub fn Session.go(edit self, point: Size) -> Divergence? {
  require point < @tree.points.size
  claim if succeeds and result is none {
    @point == point and retells(@tree, point, @live.turns, @patterns)
  } else {
    @point == old @point and @live == old @live
  }

  claim @tree.points == old @tree.points

  var run = Run.start()
  divergence = replay(edit run, @tree, point, @patterns) catch e {
    run.stop()
    fail e
  }

  if divergence is none {
    swap(edit @live, edit run)
    @point = point
  }

  run.stop()
  divergence
}

// Returns what the live copy has printed while it was waiting for an answer.
pub fn Session.poll_live(edit self) -> List<u8> { @live.poll() }
