// Quietly takes a copy along a recorded path, and checks that it tells the same story.
import ./run { Run }
import ./story { Turn, is_same_turn }
import ./tree { Tree }
import ./trouble { Trouble }
import ./variable { Pattern }

// The first point on a path whose reply was different, and what was heard in its place.
pub data Divergence { point: Size, heard: Turn }

// Whether these are all the turns from the opening to this point, as they were recorded.
pub spec fn retells(tree: Tree, point: Size, heard: [Turn], patterns: [Pattern]) -> Bool {
  point < tree.points.size
    and heard.size == tree.path_to(point).size
    and every at, step in tree.path_to(point) {
      is_same_turn(tree.points[step].turn, heard[at], patterns)
    }
}

// The copy may be anywhere on the way already. What it has heard so far is checked too.
pub fn replay(edit run: Run, tree: Tree, point: Size, patterns: [Pattern]) -> Divergence? {
  require point < tree.points.size
  claim if succeeds and result is none { retells(tree, point, run.turns, patterns) }

  // A divergence is never made up.
  claim if succeeds and result is some(found) {
    tree.path_to(point).has(found.point)
      and run.turns.has(found.heard)
      and not is_same_turn(tree.points[found.point].turn, found.heard, patterns)
  }

  path = tree.path_to(point)
  for at, step in path {
    recorded = tree.points[step].turn
    if at == run.turns.size {
      if run.phase is :waiting and recorded.answer is some(answer) { run.send(answer) }
      run.finish_reply(_ => {})
    }

    heard = run.turns.get(at) else fail Trouble { message: "the player ended before point {step}" }
    if not is_same_turn(recorded, heard, patterns) { return Divergence { point: step, heard } }
  }

  if run.turns.size > path.size {
    panic("a copy is never replayed to a point that it has passed")
  }

  none
}
