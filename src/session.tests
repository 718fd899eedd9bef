import ./fake_players { FakePlayers, play, record, say, try_saying }
import ./players { Players }
import ./samples { turn }
import ./tree { Mark }
import ./trouble { Trouble }
import ./variable { Pattern }

with Players = FakePlayers {}

fn Session.recorded_turns(self) -> List<Turn> {
  @tree.path_to(@point).map(step => @tree.points[step].turn)
}

test "each answer and its reply is shown and recorded" {
  var shown = List<u8>()
  var session = Session.open(Tree.new(), text => shown.extend(text))
  session.answer("bye", text => shown.extend(text))
  expect shown == "after >after bye>".bytes
  expect session.recorded_turns() == [turn(none, "after >"), turn("bye", "after bye>", :exited(0))]
  expect session.live.phase is :over
}

test "a later sitting follows the old branch until its answers differ" {
  session = play("a c", play("a b").tree)
  expect session.tree.path_to(session.point) == [0, 1, 3] and session.tree.tips() == [2, 3]
}

test "going back starts another copy, and a new answer there makes a new branch" {
  var session = play("a b bye")
  expect session.go(1) is none
  expect Players.running.values().map(fake => fake.answers) == [["a"]]

  say(edit session, "c")
  expect session.last_turn() == turn("c", "after a c>") and session.tree.tips() == [3, 4]
  expect session.go(3) is none and session.live.phase is :over
}

test "a changed reply anywhere on the way keeps the designer where they were" {
  var session = play("a b c")
  (answers, point) = each(("", 0), ("a", 1), ("a b", 2))
  Players.script[answers] = "What?"
  expect session.go(2) is some(found) and found.point == point
  expect session.point == 3 and Players.running.size == 1

  say(edit session, "d")
  expect session.last_turn() == turn("d", "after a b c d>")
}

test "a reply that varies has to be declared, which can be done during the session" {
  Players.script["a"] = "You're visitor #."
  var session = play("a b")
  expect session.go(2) is not none

  Players.patterns = [Pattern.parse("visitor \{digits}")]
  expect session.go(2) is none
}

test "a copy that fails on the way is stopped" {
  var session = play("a b")
  Players.poll.answer_next(:failed(Trouble { message: "no" }))
  expect session.go(1) fails Trouble { message: "no" }
  expect session.point == 2 and Players.running.size == 1
}

test "a retake records the edited lesson beside the old branch" {
  var session = play("a b c")
  recorded = copy session.tree.points
  Players.script["a b"] = "new"
  session.retake(3, _ => {})
  expect session.tree.path_to(session.point) == [0, 1, 4, 5]
  expect session.tree.points[..4] == recorded and Players.running.size == 1
  expect session.check_branches().map(finding => finding.divergence?.point) == [2, none]
}

test "a retake anyway is a retake, with a consent only if it gets to its end" {
  var session = play("a b c")
  Players.script["a b"] = "new"
  failing_call = each(0..6)  // It makes five calls that can fail.
  Players.failures = List.filled_by(6, call => call == failing_call)
  session.retake_anyway(3, _ => {}) catch Trouble(_) {
    expect failing_call < 5 and session.tree.consents.is_empty()
    return
  }

  expect failing_call == 5 and session.tree.path_to(session.point) == [0, 1, 4, 5]
  expect session.tree.consents == [Consent { tip: 3, retake: 5 }]
}

// Branch 2 ("a" "b") and branch 3 ("a" "c") are replaced by branch 4 ("d").
fn with_hidden_points() -> Session {
  var tree = record(["a b", "a c", "d"])
  for tip in [2, 3] { tree.add_mark(Mark { tip, replacement: 4 }) }
  play("", tree)
}

test "a hidden point can be gone to or typed again, and a new one below it is an ordinary branch" {
  var session = with_hidden_points()
  say(edit session, "a b")
  expect session.point == 2 and session.go(3) is none and session.tree.standing_tips() == [4]

  say(edit session, "e")
  expect session.tree.standing_tips() == [4, 5]
}

test "a retake brings back the branches through its end, but only if that's hidden" {
  var session = with_hidden_points()
  for point in [0, 2, 1] {
    session.retake(point, _ => {})
  }

  expect session.tree.standing_tips() == [2, 4]

  session = with_hidden_points()
  session.retake(1, _ => {})
  expect session.tree.standing_tips() == [2, 3, 4]
}

table Word | text: Str {
  a        | "a"
  b        | "b"
  bye      | "bye"
}

type Few = Int where 0 <= it <= 7

type Step =
  | answer(Word)
  | go(Few)
  | retake(Few)
  | check
  | think(Few)
  | edit_reply(point: Few, Word)
  | nag

// Works out from the lesson's script alone where a fresh copy would first say something else.
fn model_divergence(tree: Tree, point: Size) -> Size? {
  recorded = tree.points[point]
  if recorded.parent is some(parent) and model_divergence(tree, parent) is some(earlier) {
    return earlier
  }

  answers = tree.answers_to(point).join(" ")
  now = Players.script.get(answers) else "after {answers}>"
  if recorded.turn.reply.text == now.bytes { none } else { point }
}

fn Session.pick(self, choice: Few) -> Size { choice % @tree.points.size }

fn Session.take_step(edit self, step: Step) {
  match step {
    :answer(word) => _ = try_saying(edit self, word.text)
    :go(choice) => {
      (from, to) = (@point, @pick(choice))
      expected = model_divergence(@tree, to)
      expect @go(to)?.point == expected
      expect @point == if expected is none { to } else { from }
    }
    :retake(choice) => {
      @retake(@pick(choice), _ => {})
      expect model_divergence(@tree, @point) is none
    }
    :check => for finding in @check_branches() {
      expect finding.divergence?.point == model_divergence(@tree, finding.tip)
    }
    :think(rounds) => for _ in 0..rounds { _ = @tend_spares() }
    :edit_reply(_, _) | :nag => {}  // These change the fake, which only a test's own lines can do.
  }
}

test "any sitting agrees with a model, whatever its spares are doing" (
  steps: List<Step>,
  spare_count: Few,
) {
  Players.spare_count = spare_count
  var session = play("a b a")
  for step in steps {
    before = copy session.tree.points
    if step is :edit_reply(choice, word) {
      Players.edit_script(session.tree.answers_to(session.pick(choice)).join(" "), word.text)
    } else if step is :nag {
      for _, edit fake in Players.running { fake.unprompted = "Still there?" }
    }

    session.take_step(step)
    expect session.tree.points.starts_with(before)
    expect session.live.turns == session.recorded_turns()
    expect Players.running.size <= 1 + spare_count
  }
}

// The lesson isn't edited here, so a step either fails or finds no divergence.
fn Session.take_risky_step(edit self, step: Step) {
  match step {
    :answer(word) => _ = try_saying(edit self, word.text)
    :go(choice) => {
      (from, live_id, to) = (@point, @live.id, @pick(choice))
      divergence = @go(to) catch Trouble(_) {
        expect @point == from and @live.id == live_id
        return
      }

      expect divergence is none and @point == to and @live.turns == @recorded_turns()
    }
    :retake(choice) => @retake(@pick(choice), _ => {})
    :check => {
      findings = @check_branches()
      expect findings.all(finding => finding.holds())
    }
    :think(rounds) => for _ in 0..rounds { _ = @tend_spares() }
    :edit_reply(_, _) | :nag => {}
  }
}

const risky_call_count = 40

type CallNumber = Int where 0 <= it < risky_call_count

test "copies that fail at any time cause no divergence, and are all stopped" (
  steps: List<Step>,
  spare_count: Few,
  failing_calls: List<CallNumber>,
) {
  Players.spare_count = spare_count
  var session = play("a b a")
  Players.failures = List.filled_by(risky_call_count, call => failing_calls.has(call))
  for step in steps {
    session.take_risky_step(step) catch Trouble(trouble) { expect trouble.message == "broken" }
    expect Players.running.has(session.live.id) and Players.running.size <= 1 + spare_count
  }

  // The edit retires the spares.
  Players.failures.clear()
  Players.edit_count += 1
  expect session.go(3) is none and Players.running.keys() == [session.live.id]
}
