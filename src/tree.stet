// Every attempt at a lesson, as a tree of turns that only grows. It has a root for each different
// opening that the lesson has had.
import ./story { Answer, Turn, is_same_turn }
import ./variable { Pattern }

// A point's number is its position in the tree's list, which is the order of recording.
pub data Point { parent: Size?, turn: Turn }

// The designer meant the branch that ends at `tip` to go as it did in a retake, which ended at the
// point `retake`.
pub data Consent { tip: Size, retake: Size }

// The branch that ends at `tip` is replaced by another. With no replacement, it no longer is.
pub data Mark { tip: Size, replacement: Size? }

pub type Tree {
  pub readonly points: List<Point> = [],
  pub readonly consents: List<Consent> = [],
  pub readonly marks: List<Mark> = [],
  // The points whose latest mark has a replacement.
  pub readonly replaced: Set<Size> = Set(),
}
  claim every at, point in @points { can_follow(@points[..at], point) }

  // No point is ever removed, changed or renumbered, and nor is a consent or a mark.
  claim every method {
    @points.starts_with(old @points)
      and @consents.starts_with(old @consents)
      and @marks.starts_with(old @marks)
  }

// A point comes after its parent, which asked for its answer. A root has neither.
pub fn can_follow(earlier: [Point], point: Point) -> Bool {
  match point.parent {
    some(parent) => parent < earlier.size
      and earlier[parent].turn.reply.ending is :asks
      and point.turn.answer is not none
    none => point.turn.answer is none
  }
}

pub fn Tree.new() -> Tree { Tree {} }

pub fn Tree.add(edit self, take point: Point) {
  require can_follow(@points, point)
  claim @points == old @points + [old point]

  @points.push(point)
}

pub fn Tree.add_consent(edit self, consent: Consent) {
  require consent.tip < @points.size and consent.retake < @points.size
  claim @consents == old @consents + [consent] and @points == old @points

  @consents.push(consent)
}

// A replacement has to stand itself, or two branches could hide each other.
pub fn Tree.can_mark(self, mark: Mark) -> Bool {
  mark.tip < @points.size and match mark.replacement {
    some(newer) => newer < @points.size and newer != mark.tip and not @replaced.has(newer)
    none => true
  }
}

pub fn Tree.add_mark(edit self, mark: Mark) {
  require @can_mark(mark)
  claim @marks == old @marks + [mark] and @points == old @points and @consents == old @consents

  @marks.push(mark)
  if mark.replacement is none {
    _ = @replaced.swap_remove(mark.tip)
  } else {
    @replaced.add(mark.tip)
  }
}

// Returns the point that this turn leads to from `parent`. If the turn is new there, as when an
// answer gets a different reply than it used to, that's a new point beside the old ones.
pub fn Tree.record(edit self, parent: Size?, turn: Turn, patterns: [Pattern]) -> Size {
  require can_follow(@points, Point { parent, turn })
  claim result < @points.size and @points[result].parent == parent
  claim is_same_turn(@points[result].turn, turn, patterns)

  for number, point in @points {
    if point.parent == parent and is_same_turn(point.turn, turn, patterns) { return number }
  }

  @add(Point { parent, turn })
  @points.size - 1
}

// The points from a root down to this one.
pub spec fn Tree.lineage(self, number: Size) -> [Size] {
  decreases number
  claim result.last() == number

  if @points.get(number)?.parent is some(parent) and parent < number {
    @lineage(parent) + [number]
  } else {
    [number]
  }
}

// All the branches through a point have the same way to it.
pub proof fn Tree.shares_lineage(self, number: Size, at: Size) {
  require at < @lineage(number).size
  claim @lineage(@lineage(number)[at]) == @lineage(number)[..at + 1]
}

pub fn Tree.path_to(self, number: Size) -> List<Size> {
  require number < @points.size
  claim result == @lineage(number)
  claim result.last() == number
  claim every step in result { step < @points.size }
  claim @points[result[0]].parent is none
  claim every at in 1..result.size { @points[result[at]].parent == result[at - 1] }

  var path: List<Size> = [number], top = number
  while @points[top].parent is some(parent) {
    invariant path.last() == top
    invariant @lineage(top) + path[..path.size - 1].reversed() == @lineage(number)
    invariant every at in 1..path.size { @points[path[at - 1]].parent == path[at] }

    path.push(parent)
    top = parent
  }

  path.reversed()
}

// The point that was current this many answers before this one, unless there weren't that many.
pub spec fn Tree.point_above(self, number: Int, steps: Int) -> Int? {
  decreases steps

  if steps <= 0 { return number }
  @point_above(try (try @points.get(number)).parent, steps - 1)
}

pub fn Tree.step_back(self, number: Size, steps: Size) -> Size? {
  require number < @points.size
  claim result == @point_above(number, steps)

  var point = number
  for taken in 0..steps {
    invariant @point_above(point, steps - taken) == @point_above(number, steps)

    point = try @points[point].parent
  }

  point
}

pub spec fn Tree.answers_along(self, number: Size) -> [Answer] {
  @lineage(number).filter_map(step => @points.get(step)?.turn.answer)
}

pub fn Tree.answers_to(self, number: Size) -> List<Answer> {
  claim result == @answers_along(number)

  @path_to(number).filter_map(step => @points[step].turn.answer)
}

// Returns each point's children, oldest first.
pub fn Tree.children(self) -> List<List<Size>> {
  var children = List.filled(@points.size, List<Size>())
  for number, point in @points {
    if point.parent is some(parent) { children[parent].push(number) }
  }

  children
}

// Returns the last point of each branch.
pub fn Tree.tips(self) -> List<Size> {
  claim every number in 0..@points.size {
    result.has(number) == @points.all(point => point.parent != number)
  }

  parents = Set.of(@points.filter_map(point => point.parent))
  var tips = List<Size>()
  for number in 0..@points.size {
    if not parents.has(number) { tips.push(number) }
  }

  tips
}

// Returns the last point of each branch that isn't replaced.
pub fn Tree.standing_tips(self) -> List<Size> {
  claim every number: Size {
    result.has(number) == (@tips().has(number) and not @replaced.has(number))
  }

  @tips().filter(tip => not @replaced.has(tip))
}

// Returns the points on the way to any of these, with these themselves.
pub fn Tree.points_leading_to(self, ends: [Size]) -> Set<Size> {
  var found = Set<Size>()
  for end in ends {
    var next: Size? = end
    while next is some(number) and not found.has(number) {
      found.add(number)
      next = @points[number].parent
    }
  }

  found
}

// If this point is hidden, which is when only replaced branches go through it, they stand again.
pub fn Tree.bring_back(edit self, point: Size) {
  claim @points == old @points and @consents == old @consents
  claim every mark in @marks[(old @marks).size..] { mark.replacement is none }

  if @points_leading_to(@standing_tips()).has(point) { return }

  for tip in @tips() {
    if @path_to(tip).has(point) { @add_mark(Mark { tip, replacement: none }) }
  }
}
