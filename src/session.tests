import ./fake_players { FakePlayers }
import ./players { Players }
import ./samples { turn }

with Players = FakePlayers {}

fn Session.say(edit self, answers: Str) {
  for answer in answers.words() {
    @answer(answer, _ => {})
  }
}

fn play(answers: Str, take tree: Tree = Tree.new()) -> Session {
  var session = Session.open(tree, [], _ => {})
  session.say(answers)
  session
}

test "each answer and its reply is shown and recorded" {
  var shown = List<u8>()
  var session = Session.open(Tree.new(), [], text => shown.extend(text))
  session.answer("bye", text => shown.extend(text))
  expect shown == "after >after bye>".bytes
  expect session.tree.story_of(session.point)
    == [turn(none, "after >"), turn("bye", "after bye>", :exited(0))]
  expect session.live.phase is :over
}

test "a later sitting follows the old branch until its answers differ" {
  session = play("a c", play("a b").tree)
  expect session.tree.path_to(session.point) == [0, 1, 3] and session.tree.tips() == [2, 3]
}
