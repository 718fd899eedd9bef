import sim
import system { FakeDisk }
import ./samples { cafe, turn }

with Fs, Disk, FileInfo, FileControl = FakeDisk.new()

fn save(tree: Tree) {
  var (journal, _) = Journal.open("cafe")
  journal.catch_up(tree)
}

fn saved_text() -> Text { io.read_text(file_of("cafe")) }

test "any turn reads back as it was saved" (answer: Answer, reply: Reply) {
  var tree = cafe()
  save(tree)
  tree.add(Point { parent: 4, turn: Turn { answer, reply } })
  save(tree)
  expect read_tree("cafe").points == tree.points
}

test "half a line is ignored, and the next session writes over it" {
  var tree = cafe()
  save(tree)
  io.save(file_of("cafe"), saved_text() + `{"point":5,"par`)
  expect read_tree("cafe").points == tree.points

  tree.add(Point { parent: 4, turn: turn("no", "no\nHere you are.\n") })
  save(tree)
  expect read_tree("cafe").points == tree.points
}

test "a damaged journal is refused, and left as it is" {
  save(cafe())
  (good, bad) = each(
    (`"point":3`, `"point":4`),
    (`"parent":1`, `"parent":7`),
    (`"point":3,"parent":1`, `"point":3,"parent":2`),  // The player had ended there.
    ("asks", "asked"),
  )
  damaged = saved_text().replace(good, bad)
  io.save(file_of("cafe"), damaged)
  expect read_tree("cafe") fails Trouble { .. }
  expect Journal.open("cafe") fails Trouble { .. }
  expect saved_text() == damaged
}

test "a second session is refused, but a reader isn't" {
  var (first, _) = Journal.open("cafe")
  expect Journal.open("cafe") fails Trouble { message: "another session is playing this lesson" }
  first.catch_up(cafe())
  expect read_tree("cafe").points == cafe().points
}

test "a failing disk or a power cut loses no point whose save had returned" {
  io.make_folders("cafe")
  var tree = Tree.new(), saved_count = 0
  simulate(() => {
    {
      var (journal, _) = Journal.open("cafe")
      for point in cafe().points {
        tree.add(point)
        journal.catch_up(tree)
        saved_count += 1
      }
    } catch _ {}  // It may fail, but the rule still has to hold.
  })

  Disk.restart(Sim.below(9))
  found = read_tree("cafe").points
  expect found.size >= saved_count and cafe().points.starts_with(found)
}
