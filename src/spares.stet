// Spare copies, which are parked ahead of time at the points that a designer is likely to go to.
// They only save time. A spare that's taken is checked from its opening, like any other copy.
import ./players { CopyId, Edition, Players }
import ./run { Run }
import ./story { is_same_turn }
import ./tree { Tree }
import ./trouble { Trouble }
import ./variable { Pattern }

// `route` is the path to the point where it's to be parked.
type Spare { run: Run, route: List<Size> }

pub type Spares {
  spares: List<Spare> = [],
  goals: List<Size> = [],
  aimed_from: Size? = none,
  // The points where a spare failed or wouldn't wait. They aren't tried again until an edit.
  given_up: Set<Size> = Set(),
}
  // One that speaks or ends while it's waiting doesn't stay a spare.
  claim have_kept_still(@spares)

spec fn have_kept_still(spares: [Spare]) -> Bool {
  every spare in spares { not spare.run.has_ever_moved_on }
}

pub spec fn Spares.has(self, id: CopyId) -> Bool { @spares.any(spare => spare.run.id == id) }

pub spec fn Spares.is_empty(self) -> Bool { @spares.is_empty() }

pub fn Spares.new() -> Spares { Spares {} }

// Returns the point before this one, then the forks above it, and then the other points above it.
fn likely_points(tree: Tree, point: Size, count: Size) -> List<Size> {
  children = tree.children()
  above = tree.path_to(point).reversed()[1..].sorted_by(step => {
    step != tree.points[point].parent and children[step].size < 2
  })

  copy above.first_items(count)
}

fn Spare.goal(self) -> Size { @route[@route.size - 1] }

fn Spare.is_replying(self) -> Bool { @run.phase is :replying(_) }

// The point whose reply it's giving, or gave last.
fn Spare.point(self) -> Size {
  @route[if @is_replying() { @run.turns.size } else { @run.turns.size - 1 }]
}

fn Spare.is_parked(self) -> Bool { @run.turns.size == @route.size }

// Moves it on if it's ready, without waiting. Returns false if it's no longer of any use.
fn Spare.advance(edit self, tree: Tree, patterns: [Pattern]) -> Bool {
  claim if fails or result { @run.has_ever_moved_on == old @run.has_ever_moved_on }

  was_replying = @is_replying()
  _ = @run.poll() catch Trouble(_) { return false }  // A fresh copy will report it.
  if @is_replying() { return true }
  if @run.phase is :over or @run.has_moved_on { return false }

  recorded = tree.points[@point()].turn
  if was_replying and not is_same_turn(recorded, @run.turns[@run.turns.size - 1], patterns) {
    return false
  }

  if @route.get(@run.turns.size) is some(next) {
    @run.send(tree.points[next].turn.answer else panic("only a root has no answer"))
  }

  true
}

// Removes the spare that's furthest along this path.
fn take_furthest(edit spares: List<Spare>, path: [Size]) -> Spare? {
  claim every spare in spares { (old spares).has(spare) }
  claim if result is some(spare) { (old spares).has(spare) }

  // A point's number is higher than those of the points above it.
  furthest = try spares.find_max_by(spare => (path.has(spare.point()), spare.point()))
  if path.has(spares[furthest].point()) { spares.remove(furthest) } else { none }
}

// Keeps the spares whose goals still stand, and sends the others on to new goals if they can go.
fn Spares.aim(edit self, tree: Tree, point: Size, count: Size) {
  @aimed_from = point
  @goals = likely_points(tree, point, count)
  var free = List<Spare>()
  for spare in take replace(edit @spares, []) {
    if @goals.has(spare.goal()) { @spares.push(spare) } else { free.push(spare) }
  }

  for goal in @unserved_goals() {
    invariant have_kept_still(@spares) and have_kept_still(free)

    route = tree.path_to(goal)
    if take_furthest(edit free, route) is some(spare) { @spares.push(Spare { ..spare, route }) }
  }

  for spare in free { spare.run.stop() }
}

fn Spares.unserved_goals(self) -> List<Size> {
  @goals.filter(goal => not @given_up.has(goal) and not @spares.any(spare => spare.goal() == goal))
}

fn Spares.start_one(edit self, tree: Tree, goal: Size) {
  run = Run.start() catch Trouble(_) {
    @given_up.add(goal)
    return
  }

  @spares.push(Spare { run, route: tree.path_to(goal) })
}

// Does a little of the work of parking spares for a designer who is at `point`. Returns whether
// there's more to do.
pub fn Spares.tend(edit self, tree: Tree, point: Size, edition: Edition) -> Bool {
  if @aimed_from != point { @aim(tree, point, edition.spare_count) }

  for at in reverse 0..@spares.size {
    if not @spares[at].advance(tree, edition.patterns) {
      lost = @spares.remove(at)
      lost.run.stop()
      @given_up.add(lost.goal())
    }
  }

  if @unserved_goals().first() is some(goal) { @start_one(tree, goal) }

  not @unserved_goals().is_empty() or not @spares.all(spare => spare.is_parked())
}

// Gives up the spare that's furthest along this path, unless it has done anything unasked.
pub fn Spares.take_for(edit self, path: [Size]) -> Run? {
  claim if (old self).is_empty() { @is_empty() }
  claim if succeeds and result is some(run) {
    (old self).has(run.id) and Players.poll(run.id) called and not run.has_ever_moved_on
  }

  var run = (try take_furthest(edit @spares, path)).run
  @aimed_from = none
  _ = run.poll() catch Trouble(_) { [] }  // That leaves it over.
  if run.phase is not :over and not run.has_moved_on { return run }

  run.stop()
  none
}

pub fn Spares.parked_points(self) -> List<Size> {
  @spares.filter(spare => spare.is_parked()).map(spare => spare.goal()).sorted()
}

pub fn Spares.clear(edit self) {
  for spare in @spares { spare.run.stop() }
  self = Spares {}
}
