// The play command's loop, which reads the designer's lines and acts on them.
import tasks
import ./accept { Choice }
import ./difference { difference }
import ./journal { Journal }
import ./outline
import ./report
import ./request { Request }
import ./screen { Screen }
import ./session { Session }
import ./status
import ./story { Answer }
import ./tree { Tree }
import ./trouble { Interrupted, Trouble, has_been_signaled }

// How often the copies are polled while the designer is thinking, and while a spare is on its way.
const idle_poll_interval = 100ms
const busy_poll_interval = 2ms

type Keyboard { unread: List<u8> = [], is_closed: Bool = false }

fn Keyboard.wait(edit self, limit: Duration) {
  // However a wait is cut short, that's taken neither for a signal nor for the end of the input.
  claim if fails Interrupted(_) { has_been_signaled() }
  claim if fails Trouble(_) {
    Stdin.read returned :failed(_) or Stdin.read returned :malformed
  }

  claim @is_closed == (old @is_closed or Stdin.read returned :closed)

  match tasks.limit_waits(limit, () => Stdin.read(4096)) {
    :ok(bytes) => @unread.extend(bytes)
    :closed => @is_closed = true
    :timed_out => {}
    // The limit cancels a read too, if this program is held up for that long.
    :canceled => if tasks.is_canceled() { fail Interrupted {} }
    :malformed => fail Trouble { message: "can't read standard input" }
    :failed(reason) => fail Trouble { message: "can't read standard input: {reason}" }
  }
}

fn Keyboard.next_line(edit self) -> List<u8>? {
  (line, rest) = @unread.cut('\n')
  if rest is none and (line.is_empty() or not @is_closed) { return none }

  whole = copy (line.strip_suffix("\r") else line)
  @unread = copy (rest else [])
  whole
}

// Shows a piece of a reply at once. Output that fails is noticed by the loop's own flush.
fn stream(edit screen: Screen, text: [u8]) {
  screen.show_player(text)
  screen.flush() catch _ {}
}

fn say_if_ended(edit screen: Screen, session: Session) {
  ending = session.tree.points[session.point].turn.reply.ending
  if ending is not :asks {
    screen.say("point {session.point}: the player {outline.describe_ending(ending)}")
  }
}

fn answer(edit session: Session, edit screen: Screen, text: Answer) {
  was_late = session.live.has_moved_on
  screen.expect_echo(text)
  session.answer(text, piece => stream(edit screen, piece))
  if was_late {
    screen.say("the player printed more after it seemed to be waiting, so this turn may not replay")
    screen.say("if it was only pausing, raise quiet_ms in takeback.json")
  }

  say_if_ended(edit screen, session)
}

fn existing_point(session: Session, point: Size) -> Size {
  if point >= session.tree.points.size { fail Trouble { message: "there's no point {point}" } }
  point
}

fn existing_tip(session: Session, point: Size) -> Size {
  if not session.tree.tips().has(existing_point(session, point)) {
    fail Trouble { message: "point {point} isn't the end of a branch" }
  }

  point
}

fn earlier_point(session: Session, steps: Size) -> Size {
  if session.tree.step_back(session.point, steps) is some(point) { return point }

  answers = session.tree.answers_to(session.point).size.with_noun("answer", "answers")
  fail Trouble { message: "this branch has {answers} to take back" }
}

fn go(edit session: Session, edit screen: Screen, point: Size) {
  if session.go(point) is some(found) {
    screen.say("the lesson diverges at {report.name_point(session.tree, found.point)}")
    screen.show(difference(session.tree, found, session.edition.patterns).shown)
    screen.say("you're still at point {session.point}; :retake {point} records what it says now")
    return
  }

  screen.say("you're at {report.name_point(session.tree, point)}")
  screen.forget_prompt()
  screen.show_player(report.spoken_text(session.last_turn()))
  say_if_ended(edit screen, session)
}

fn retake(edit session: Session, edit screen: Screen, point: Size, is_meant: Bool) {
  screen.say("starting again, with the answers that led to point {point}")
  if is_meant {
    session.retake_anyway(point, piece => stream(edit screen, piece))
  } else {
    session.retake(point, piece => stream(edit screen, piece))
  }

  screen.say("you're at {report.name_point(session.tree, session.point)}")
  say_if_ended(edit screen, session)
}

fn show_check(edit session: Session, edit screen: Screen) {
  findings = session.check_branches()
  assessments = status.assess(session.tree, findings)
  screen.show(report.of_check(session.tree, assessments, session.edition.patterns))
}

fn show_diff(edit session: Session, edit screen: Screen) {
  rehearsals = session.rehearse_diverging()
  screen.show(report.of_diff(session.tree, rehearsals))
}

fn accept_changes(edit session: Session, edit screen: Screen, choice: Choice) {
  verdicts = session.accept_changes(choice)
  screen.show(report.of_accept(session.tree, verdicts))
}

// The point that a request asks to be taken to, if there is one.
spec fn destination(session: Session, wanted: Request) -> Int? {
  match wanted {
    :back(steps) => session.tree.point_above(session.point, steps)
    :go(point) if point < session.tree.points.size => point
    else => none
  }
}

fn act(edit session: Session, edit screen: Screen, wanted: Request) {
  // :back and :go try for the point that was asked for, whenever it exists, and for no other.
  claim before Session.go(_, point) { destination(old session, wanted) == point }
  claim Session.go called == (destination(old session, wanted) is not none)

  // A consent is only recorded for the end of a branch, and when the designer gives it.
  claim before Tree.add_consent(_, consent) {
    wanted == :retake_anyway(consent.tip) and (old session).tree.tips().has(consent.tip)
  }

  match wanted {
    :answer(_) if session.live.phase is :over => screen.say("the player has ended")
    :answer(text) => answer(edit session, edit screen, text)
    :back(steps) => go(edit session, edit screen, earlier_point(session, steps))
    :go(point) => go(edit session, edit screen, existing_point(session, point))
    :retake(point) => {
      chosen = existing_point(session, point else session.point)
      retake(edit session, edit screen, chosen, is_meant: false)
    }
    :retake_anyway(point) =>
      retake(edit session, edit screen, existing_tip(session, point), is_meant: true)
    :check => show_check(edit session, edit screen)
    :diff => show_diff(edit session, edit screen)
    :accept(choice) => accept_changes(edit session, edit screen, choice)
    :spares => screen.say("spare copies are parked at points {session.spares.parked_points()}")
    :tree => screen.show(outline.draw(session.tree, session.point))
    :tree_all => screen.show(outline.draw(session.tree, session.point, shows_all: true))
    :help => screen.show(request.help)
    :quit => {}
  }
}

// Returns false if the line ends the session.
fn handle_line(edit session: Session, edit screen: Screen, line: [u8]) -> Bool {
  claim before act(_, _, wanted) { request.parse(line) returned wanted }
  claim session.tree.points.starts_with(old session.tree.points)

  wanted = request.parse(line) catch refusal {
    screen.note_typed(line)
    screen.say(refusal.message)
    return true
  }

  if wanted is not :answer(_) or session.live.phase is :over { screen.note_typed(line) }
  act(edit session, edit screen, wanted) catch Trouble(trouble) { screen.say(trouble.message) }
  wanted is not :quit
}

fn prompt(session: Session, edit screen: Screen) {
  if session.live.phase is :over { screen.prompt_for_command() } else { screen.prompt_for_answer() }
}

fn watch_live(edit session: Session, edit screen: Screen) {
  if session.live.phase is :over { return }

  screen.show_player(session.poll_live())
  if session.live.phase is :over {
    screen.say("the player ended while it was waiting for an answer")
    prompt(session, edit screen)
  }
}

// Returns none at the end of the input.
fn wait_for_line(edit session: Session, edit screen: Screen, edit keyboard: Keyboard) -> List<u8>? {
  loop {
    watch_live(edit session, edit screen)
    screen.flush()
    if keyboard.next_line() is some(line) { return line }
    if keyboard.is_closed { return none }
    keyboard.wait(if session.tend_spares() { busy_poll_interval } else { idle_poll_interval })
  }
}

pub fn play(edit journal: Journal, take tree: Tree) {
  // No line is read until the tree has been saved, with every point that it started with.
  claim before wait_for_line(session, _, _) {
    session.tree.points.starts_with(old tree.points)
      and last Journal.catch_up(_, saved) returned _
      and saved.points == session.tree.points
      and saved.consents == session.tree.consents
      and saved.marks == session.tree.marks
  }

  // Unless it fails, it goes on until the designer quits or their input ends.
  claim if succeeds { request.parse returned :quit or Stdin.read returned :closed }

  var screen = Screen.new(), keyboard = Keyboard {}
  screen.say(":help lists the commands")
  var session = Session.open(tree, piece => stream(edit screen, piece))
  say_if_ended(edit screen, session)
  loop {
    journal.catch_up(session.tree)
    prompt(session, edit screen)
    line = wait_for_line(edit session, edit screen, edit keyboard) else break
    if not handle_line(edit session, edit screen, line) { break }
  }

  screen.close()
}
