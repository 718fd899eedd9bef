// Quietly takes a copy along a recorded path, and checks that it tells the same story.
import ./players { Players, has_met_trouble, has_replied }
import ./run { Run }
import ./story { Turn, is_same_turn }
import ./tree { Tree }
import ./trouble { Interrupted, Trouble }
import ./variable { Pattern }

// The first point on a path whose reply was different, and what was heard in its place.
pub data Divergence { point: Size, heard: Turn }

// Whether these are all the turns from the opening to this point, as they were recorded.
pub spec fn retells(tree: Tree, point: Size, heard: [Turn], patterns: [Pattern]) -> Bool {
  opaque

  point < tree.points.size
    and heard.size == tree.lineage(point).size
    and every at, step in tree.lineage(point) {
      step < tree.points.size and is_same_turn(tree.points[step].turn, heard[at], patterns)
    }
}

// A story that has been told again stays told, however the tree grows.
pub proof fn still_retells(tree: Tree, earlier: Tree, patterns: [Pattern]) {
  require tree.points.starts_with(earlier.points)
  claim every point: Size, heard: List<Turn> {
    if retells(earlier, point, heard, patterns) { retells(tree, point, heard, patterns) }
  }
}

// Whether these turns passed the comparison at every point above this one, and failed it here.
pub spec fn first_differs(
  tree: Tree,
  found: Divergence,
  heard: [Turn],
  patterns: [Pattern],
) -> Bool {
  opaque

  path = tree.lineage(found.point)
  heard.get(path.size - 1) == found.heard and every at, step in path {
    step < tree.points.size
      and is_same_turn(tree.points[step].turn, heard[at], patterns) == (at < path.size - 1)
  }
}

// Whether the function that asks has started a copy, which told the whole story of this point.
pub spec fn has_heard_again(tree: Tree, point: Size, patterns: [Pattern]) -> Bool {
  any replay(run) returned _ {
    Players.start returned :started(run.id) and retells(tree, point, run.turns, patterns)
  }
}

// Whether the function that asks has started a copy, which told the story as far as this point, was
// given its answer and gave a different reply.
pub spec fn has_seen_divergence(tree: Tree, found: Divergence, patterns: [Pattern]) -> Bool {
  any replay(run) returned _ {
    Players.start returned :started(run.id)
      and first_differs(tree, found, run.turns, patterns)
      and found.heard.answer == tree.points.get(found.point)?.turn.answer
      and has_replied(run.id, found.heard.reply)
  }
}

// The copy may be anywhere on the way already. What it has heard so far is checked too.
pub fn replay(edit run: Run, tree: Tree, point: Size, patterns: [Pattern]) -> Divergence? {
  require point < tree.points.size
  claim if succeeds and result is none { retells(tree, point, run.turns, patterns) }

  // A divergence is never made up.
  claim if succeeds and result is some(found) {
    tree.path_to(point).has(found.point)
      and run.turns.has(found.heard)
      and not is_same_turn(tree.points[found.point].turn, found.heard, patterns)
  }

  claim if succeeds and result is some(found) { first_differs(tree, found, run.turns, patterns) }

  // A fresh copy is given the recorded answers, and only what it says or does can refuse it.
  claim if (old run).is_fresh() {
    if fails {
      has_met_trouble()
    } else if result is some(found) {
      found.heard.answer == tree.points[found.point].turn.answer
        and has_replied(run.id, found.heard.reply)
    }
  }

  claim if fails Interrupted(_) { has_met_trouble() }
  claim run.id == old run.id and run.has_ever_moved_on == old run.has_ever_moved_on

  path = tree.path_to(point)
  for at, step in path {
    invariant run.id == old run.id and run.turns.size >= at
    invariant run.has_ever_moved_on == old run.has_ever_moved_on

    // The proof is found without this, but far more slowly.
    invariant every earlier in 0..at {
      is_same_turn(tree.points[path[earlier]].turn, run.turns[earlier], patterns)
    }

    invariant if (old run).is_fresh() {
      run.turns.size == at
        and if at == 0 { run.is_fresh() } else { at == path.size or run.phase is :waiting }
    }

    recorded = tree.points[step].turn
    if at == run.turns.size {
      if run.phase is :waiting and recorded.answer is some(answer) { run.send(answer) }
      run.finish_reply(_ => {})
    }

    heard = run.turns.get(at) else fail Trouble { message: "the player ended before point {step}" }
    if not is_same_turn(recorded, heard, patterns) {
      proof tree.shares_lineage(point, at)
      return Divergence { point: step, heard }
    }
  }

  if run.turns.size > path.size {
    panic("a copy is never replayed to a point that it has passed")
  }

  none
}
