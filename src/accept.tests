import ./fake_players { FakePlayers, record, try_saying }
import ./players { Players }
import ./samples { turn }
import ./session { Session }
import ./story { Answer, Ending }
import ./tree { Consent, Point }

with Players = FakePlayers {}

fn accept(edit tree: Tree, choice: Choice = :all) -> List<(Size, Verdict)> {
  acceptance = accept_changes(tree, choice, [])
  tree = acceptance.tree
  acceptance.verdicts.map((tip, verdict) => (tip, verdict))
}

test "a point names its change wherever it occurs, and a branch with another is kept" {
  for answers in ["a", "d"] { Players.script[answers] = "Milck?" }
  var tree = record(["a b", "a c", "d b"])
  for answers in ["a", "d"] { Players.script[answers] = "Milk?" }
  Players.script["a c"] = "Oops"
  expect accept(edit tree, :points([4]))
    == [(2, :replaced(7)), (3, :kept(:changed_too(3))), (5, :replaced(9))]
  expect tree.points.size == 10 and tree.standing_tips() == [3, 7, 9]

  // A change that was accepted for other branches has to be named again.
  expect accept(edit tree, :points([3])) == [(3, :kept(:changed_too(1)))]
  expect accept(edit tree, :points([3, 1])) == [(3, :replaced(10))]
  expect accept(edit tree).is_empty() and Players.running.is_empty()
}

test "a point that hasn't changed is refused" {
  var tree = record(["a b"])
  Players.script["a"] = "new"
  point = each(0, 2, 99)
  expect accept(edit tree, :points([1, point])) fails Trouble {
    message: "point {point} hasn't changed",
  }
}

test "a branch that ends sooner, or newly ends badly, needs a consent" {
  var tree = record(["a b"])
  (answers, ending): (Str, Ending) =
    each(("a", :exited(0)), ("a b", :exited(3)), ("a b", :too_long))
  Players.endings[answers] = ending
  expect accept(edit tree) == [(2, :kept(:needs_consent))] and tree.points.size == 3

  tree = record([answers], tree)
  tree.add_consent(Consent { tip: 2, retake: 3 })
  expect accept(edit tree) == [(2, :replaced(3))]
}

test "a branch may go on ending as badly as it did, or as was consented to" {
  Players.endings["a"] = :exited(3)
  var tree = record(["a", "b"])
  Players.endings["b"] = :killed(9)
  tree = record(["b"], tree)
  tree.add_consent(Consent { tip: 2, retake: 3 })
  Players.script[""] = "new"
  tree.add_mark(Mark { tip: 3, replacement: 1 })  // So only the consent can let it be recorded.
  expect accept(edit tree) == [(1, :replaced(5)), (2, :replaced(6))]
}

test "an unnamed change comes before the need for a consent" {
  var tree = record(["a b"])
  Players.script[""] = "new"
  Players.endings["a"] = :exited(0)
  expect accept(edit tree, :points([0])) == [(2, :kept(:changed_too(1)))]
}

test "nothing is recorded of a story that a second copy doesn't tell" {
  var tree = record(["a b", "a c", "d"])
  Players.script[""] = "new"
  Players.script["a"] = "copy #"
  choice: Choice = each(:all, :points([0, 1]))
  expect accept(edit tree, choice)
    == [(2, :kept(:does_not_hold)), (3, :kept(:does_not_hold)), (4, :replaced(6))]
  expect tree.points.size == 7
}

test "nor of a change that's unnamed because another copy decided its point" {
  var tree = record(["a", "b"])
  Players.script[""] = "new"

  // The check plays copy 3, and copy 4 is given the first branch's answers.
  Players.odd_openings[4] = "odd"
  expect accept(edit tree, :points([0])) == [(1, :kept(:does_not_hold)), (2, :kept(:does_not_hold))]
  expect tree.points.size == 3
}

test "a retake may end in the middle of a later one" {
  var tree = record(["a"])
  Players.script[""] = "new"
  tree = record(["a b"], tree)
  Players.script["a b"] = "newer"
  Players.script[""] = each("new", "newer")
  verdicts = accept(edit tree)
  last = tree.points.size - 1
  expect verdicts == [(1, :replaced(last)), (4, :replaced(last))]
}

// Branch 2 ("a" "b") and branch 3 ("a" "c") are replaced by branch 4, which finishes after "a".
fn cut_short() -> Tree {
  var tree = record(["a b", "a c"])
  tree.add(Point { parent: 0, turn: turn("a", "after a>", :exited(0)) })
  for tip in [2, 3] { tree.add_mark(Mark { tip, replacement: 4 }) }
  tree
}

test "a branch that's brought back is checked, and its own changes aren't accepted unseen" {
  var tree = cut_short()
  Players.script["a b"] = "new"
  expect accept(edit tree) == [(2, :kept(:changed_too(2))), (4, :replaced(3))]
  expect accept(edit tree) == [(2, :replaced(5))]
}

test "no branch is brought back for a retake that doesn't hold" {
  var tree = cut_short()
  for answers in ["a b", "a c"] { Players.script[answers] = "new" }
  expect accept(edit tree) == [(4, :kept(:does_not_hold))] and tree.standing_tips() == [4]
}

// The model below works from the rules in README.md and NOTES.md and from the fake lesson's script.
// It plays no copy, and is kept apart from the code that it checks.

fn story_now(answers: [Answer]) -> List<Turn> {
  var turns = List<Turn>()
  for count in 0..=answers.size {
    given = answers[..count].join(" ")
    ending = Players.endings.get(given) else :asks
    turns.push(
      turn(answers[..count].last(), Players.script.get(given) else "after {given}>", ending)
    )
    if ending is not :asks { break }
  }

  turns
}

fn recorded_story(tree: Tree, tip: Size) -> List<Turn> {
  tree.path_to(tip).map(step => tree.points[step].turn)
}

fn holds(tree: Tree, tip: Size) -> Bool {
  story_now(tree.answers_to(tip)) == recorded_story(tree, tip)
}

fn standing(tree: Tree) -> List<Size> {
  tree.tips().filter(tip => tree.marks.last_where(mark => mark.tip == tip)?.replacement is none)
}

fn would_stand_in(tree: Tree, story: [Turn], older: Size) -> Bool {
  (given, wanted) = (story.filter_map(each => each.answer), tree.answers_to(older))
  ending = story[story.size - 1].reply.ending
  ends_well = ending is :asks | :exited(0) or ending == tree.points[older].turn.reply.ending
  is_meant = tree.consents.any(
    consent => consent.tip == older
      and tree.answers_to(consent.retake) == given
      and tree.points[consent.retake].turn.reply.ending == ending
  )
  (given.starts_with(wanted) and (given.size > wanted.size or ends_well)) or is_meant
}

fn retaker(tree: Tree, older: Size) -> Size? {
  standing(tree).first_where(tip => {
    holds(tree, tip) and would_stand_in(tree, recorded_story(tree, tip), older)
  })
}

fn diverging(tree: Tree) -> List<Size> {
  standing(tree).filter(tip => not holds(tree, tip) and retaker(tree, tip) is none)
}

// Each of the fake's replies is one line.
data Edit { text: (List<u8>, List<u8>)?, ending: (Ending, Ending)? }

fn edit_at(tree: Tree, point: Size) -> Edit? {
  was = tree.points[point].turn.reply
  answers = tree.answers_to(point)
  now = (try story_now(answers).get(answers.size)).reply
  if was == now { return none }

  Edit {
    text: if was.text == now.text { none } else { (was.text, now.text) },
    ending: if was.ending == now.ending { none } else { (was.ending, now.ending) },
  }
}

fn changed_points(tree: Tree) -> List<Size> {
  on_the_way = Set.of(diverging(tree).flat_map(tip => tree.path_to(tip))).keys().sorted()
  on_the_way.filter(point => edit_at(tree, point) is not none)
}

fn model_record(edit tree: Tree, tip: Size, named: [Edit]) -> Reason {
  for point in tree.path_to(tip) {
    if edit_at(tree, point) is some(found) and not named.has(found) { return :changed_too(point) }
  }

  story = story_now(tree.answers_to(tip))
  if story.size < tree.path_to(tip).size or not would_stand_in(tree, story, tip) {
    return :needs_consent
  }

  var trial = copy tree, end: Size? = none
  for each in story { end = trial.record(end, each, []) }
  through = trial.tips().filter(other => trial.path_to(other).any(step => step == end))
  if not through.any(other => standing(trial).has(other)) {
    for other in through { trial.add_mark(Mark { tip: other, replacement: none }) }
  }

  if through.any(other => standing(trial).has(other) and holds(trial, other)) { tree = trial }
  :does_not_hold
}

fn model_accept(edit tree: Tree, points: [Size]) -> List<(Size, Verdict)> {
  named = points.filter_map(point => edit_at(tree, point))
  var reasons = Map<Size, Reason>(), untried = diverging(tree)
  while not untried.is_empty() {
    for tip in untried { reasons[tip] = model_record(edit tree, tip, named) }
    untried = diverging(tree).filter(tip => not reasons.has(tip))
  }

  var verdicts = List<(Size, Verdict)>()
  for tip in standing(tree).filter(other => not holds(tree, other)) {
    replacement = retaker(tree, tip)
    verdicts.push(
      (tip, if replacement is some(newer) { :replaced(newer) } else { :kept(reasons[tip]) })
    )
    if replacement is not none { tree.add_mark(Mark { tip, replacement }) }
  }

  verdicts
}

// Whether the designer meant it for this branch, for one that replaced it, or for one that was
// played on from either.
fn is_excused(tree: Tree, tip: Size) -> Bool {
  var heirs = Set.of([tip])
  for _ in tree.points {
    for number, point in tree.points {
      if point.parent is some(parent) and heirs.has(parent) { heirs.add(number) }
    }

    for mark in tree.marks {
      if heirs.has(mark.tip) and mark.replacement is some(newer) { heirs.add(newer) }
    }
  }

  tree.consents.any(consent => heirs.has(consent.tip))
}

type Few = Int where 0 <= it <= 11
type Route = Int where 0 <= it <= 5

const routes: List<Text> = ["", "a", "b", "a a", "a b", "a b a"]

type Step =
  | play(Route)
  | reword(Route, is_same_everywhere: Bool)
  | end_at(Route, is_crash: Bool)
  | undo_edits
  | retake(Few)
  | retake_anyway(Few)
  | accept_all
  | accept_some(Few, Few)

fn accept_and_compare(edit session: Session, choice: Choice, points: [Size]) {
  var model = copy session.tree
  expected = model_accept(edit model, points)
  (point, live) = (session.point, session.live.id)
  expect session.accept_changes(choice).map((tip, verdict) => (tip, verdict)) == expected
  expect session.tree.points == model.points and session.tree.marks == model.marks
  expect session.point == point and Players.running.keys() == [live]
}

fn take_step(edit session: Session, step: Step) {
  (tips, changed) = (session.tree.tips(), changed_points(session.tree))
  match step {
    :play(route) => _ = try_saying(edit session, routes[route])
    :retake(choice) => session.retake(choice % session.tree.points.size, _ => {})
    :retake_anyway(choice) => session.retake_anyway(tips[choice % tips.size], _ => {})
    :accept_all => accept_and_compare(edit session, :all, changed)
    :accept_some(first, second) => if not changed.is_empty() {
      points = [changed[first % changed.size], changed[second % changed.size]]
      accept_and_compare(edit session, :points(copy points[..]), points)
    }
    :reword(_, _) | :end_at(_, _) | :undo_edits => {}  // Only a test's own lines can change a fake.
  }
}

test "any history agrees with the model, and never passes a check with answers that are lost" (
  steps: List<Step>,
) {
  var tree = record(["a a", "a b", "b"])
  for step in steps {
    match step {
      :reword(route, is_same_everywhere) => Players.script[routes[route]] = if is_same_everywhere {
        "new"
      } else {
        "new {route}"
      }
      :end_at(route, is_crash) =>
        Players.endings[routes[route]] = :exited(if is_crash { 3 } else { 0 })
      :undo_edits => {
        Players.script.clear()
        Players.endings.clear()
      }
      else => {
        var session = Session.open(tree, _ => {})
        take_step(edit session, step)
        session.live.stop()
        tree = session.tree
      }
    }

    found = changes.by_point(changes.rehearse_diverging(tree, []))
    expect found.map(change => change.point) == changed_points(tree)
    if status.diverging_tips(tree, check.check_branches(tree, [])).is_empty() {
      for tip in tree.tips() {
        answers = tree.answers_to(tip)
        expect story_now(answers).size > answers.size or is_excused(tree, tip)
      }
    }
  }
}
