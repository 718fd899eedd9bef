// A designer's sitting: the tree, the point that they're at, and the copy that takes their answers.
import ./accept { Choice, Verdict }
import ./changes { Rehearsal }
import ./check { Finding }
import ./players { Edition, Players, has_met_trouble, has_replied }
import ./replay { Divergence, has_seen_divergence, replay, retells }
import ./run { Run, stop_on_failure }
import ./spares { Spares }
import ./story { Answer, Turn, is_same_turn }
import ./tree { Consent, Tree }
import ./trouble { Interrupted, Trouble }

pub type Session {
  pub readonly tree: Tree,
  pub readonly point: Size,
  pub readonly live: Run,
  pub readonly edition: Edition,
  pub readonly spares: Spares = Spares.new(),
}
  // Nothing that a designer does removes or changes a point.
  claim every method { @tree.points.starts_with(old @tree.points) }

  // Taking up an edit leaves no spare.
  claim every method { @edition.number == old @edition.number or @spares.is_empty() }

fn current_edition() -> Edition {
  match Players.reload() {
    :current(edition) => edition
    :failed(trouble) => fail trouble
    :canceled | :timed_out | :malformed => fail Interrupted {}
  }
}

// Returns a fresh copy that has given its opening.
fn hear_opening(show: fn([u8])) -> Run {
  var run = Run.start()
  stop_on_failure(edit run, (edit lent) => lent.finish_reply(show))
  run
}

// Starts the lesson from its opening. `show` gets what the player prints, as it comes.
pub fn Session.open(take tree: Tree, show: fn([u8])) -> Session {
  claim if succeeds { result.tree.points.starts_with(old tree.points) }

  edition = current_edition()
  live = hear_opening(show)
  point = tree.record(none, live.turns[0], edition.patterns)
  Session { tree, point, live, edition }
}

// Takes up any edit that has been made to the lesson.
fn Session.refresh(edit self) {
  edition = current_edition()
  if edition.number != @edition.number { @spares.clear() }
  @edition = edition
}

// Returns the current point's turn as the live copy gave it, with its own variable text.
pub fn Session.last_turn(self) -> Turn {
  @live.turns.last() else panic("a copy only goes live once it has given its opening")
}

pub fn Session.answer(edit self, answer: Answer, show: fn([u8])) {
  require @live.phase is :waiting

  // What the copy said to this answer is recorded below the point where it was given.
  claim if succeeds {
    turn = @live.turns[@live.turns.size - 1]
    turn.answer == answer
      and has_replied(@live.id, turn.reply)
      and @tree.points[@point].parent == old @point
      and is_same_turn(@tree.points[@point].turn, turn, @edition.patterns)
  }

  @live.send(answer)
  @live.finish_reply(show)
  @point = @tree.record(@point, @last_turn(), @edition.patterns)
}

// Hands control to another copy at this point, unless it tells a different story on the way there.
pub fn Session.go(edit self, point: Size) -> Divergence? {
  require point < @tree.points.size
  claim if succeeds and result is none {
    @point == point and retells(@tree, point, @live.turns, @edition.patterns)
  } else {
    @point == old @point and @live == old @live
  }

  // It's only refused for a cause, and never because of a spare.
  claim if fails { has_met_trouble() }
  claim if fails Trouble(_) { Players.reload returned :failed(_) or Run.start called }
  claim if succeeds and result is some(found) {
    @tree.path_to(point).has(found.point) and has_seen_divergence(@tree, found, @edition.patterns)
  }

  // The copy is new, or else it's a spare that was silent when it was polled just now, and the
  // lesson hasn't been edited since the spares were last cleared.
  claim if succeeds {
    last Players.reload returned :current(edition) and edition == @edition
  }

  claim if succeeds and result is none {
    id = @live.id
    Players.start returned :started(id)
      or ((old @spares).has(id)
        and @edition.number == old @edition.number
        and Players.poll(id) called)
  }

  claim if succeeds and result is none { not @live.has_ever_moved_on }

  claim @tree.points == old @tree.points

  @refresh()
  if @spares.take_for(@tree.path_to(point)) is some(spare) {
    // A spare may have gone wrong by waiting, so only a fresh copy shows that the lesson diverges.
    has_arrived = (@hand_over(spare, point) is none) catch Trouble(_) { false }
    if has_arrived { return none }
  }

  @hand_over(Run.start(), point)
}

fn Session.hand_over(edit self, take run: Run, point: Size) -> Divergence? {
  claim if succeeds and result is none {
    @live.id == old run.id and @live.has_ever_moved_on == old run.has_ever_moved_on
  }

  divergence =
    stop_on_failure(edit run, (edit lent) => replay(edit lent, @tree, point, @edition.patterns))
  if divergence is none {
    swap(edit @live, edit run)
    @point = point
  }

  run.stop()
  divergence
}

// Gives this point's answers to a fresh copy, as if they were typed, for as long as it takes them.
// Unlike a replay, this shows every reply, and records those that are new as a new branch.
pub fn Session.retake(edit self, point: Size, show: fn([u8])) {
  require point < @tree.points.size

  @refresh()
  fresh = hear_opening(show)
  replace(edit @live, fresh).stop()
  @point = @tree.record(none, @last_turn(), @edition.patterns)
  for answer in @tree.answers_to(point) {
    if @live.phase is :waiting { @answer(answer, show) }
  }

  @tree.bring_back(@point)
}

// Retakes the branch that ends at `tip`, and records that the designer meant it to go that way.
pub fn Session.retake_anyway(edit self, tip: Size, show: fn([u8])) {
  require tip < @tree.points.size
  claim @tree.consents
    == old @tree.consents + if succeeds { [Consent { tip, retake: @point }] } else { [] }
  claim if succeeds { Session.retake(point: tip) returned _ }

  @retake(tip, show)
  @tree.add_consent(Consent { tip, retake: @point })
}

pub fn Session.check_branches(edit self) -> List<Finding> {
  claim if succeeds {
    check.check_branches(tree: @tree, patterns: @edition.patterns) returned result
  }

  @refresh()
  check.check_branches(@tree, @edition.patterns)
}

pub fn Session.rehearse_diverging(edit self) -> List<Rehearsal> {
  claim @point == old @point and @live == old @live and identical(@tree, old @tree)

  @refresh()
  changes.rehearse_diverging(@tree, @edition.patterns)
}

pub fn Session.accept_changes(edit self, choice: Choice) -> Map<Size, Verdict> {
  claim @point == old @point and @live == old @live
  claim if fails { identical(@tree, old @tree) }

  @refresh()
  accepted = accept.accept_changes(@tree, choice, @edition.patterns)
  @tree = accepted.tree
  accepted.verdicts
}

// Returns what the live copy has printed while it was waiting for an answer.
pub fn Session.poll_live(edit self) -> List<u8> { @live.poll() }

// Call this while the designer is thinking. It returns whether it should be called again soon.
pub fn Session.tend_spares(edit self) -> Bool { @spares.tend(@tree, @point, @edition) }
