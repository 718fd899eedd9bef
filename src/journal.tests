import sim
import system { FakeDisk }
import ./samples { cafe, turn }

with Fs, Disk, FileInfo, FileControl = FakeDisk.new()

fn save(tree: Tree) {
  var (journal, _) = Journal.open("cafe")
  journal.catch_up(tree)
}

fn saved_text() -> Text { io.read_text(file_of("cafe")) }

test "any turn reads back as it was saved" (answer: Answer, reply: Reply) {
  var tree = cafe()
  save(tree)
  tree.add(Point { parent: 4, turn: Turn { answer, reply } })
  save(tree)
  expect read_tree("cafe").points == tree.points
}

type CafePoint = Int where 0 <= it <= 4

test "consents read back as they were saved, among the points" (
  steps: List<(CafePoint, CafePoint)?>,
) {
  var tree = cafe()
  for step in steps {
    match step {
      some((tip, retake)) => tree.add_consent(Consent { tip, retake })
      none => tree.add(Point { parent: 4, turn: turn("no", "no\n") })
    }

    save(tree)
    found = read_tree("cafe")
    expect found.points == tree.points and found.consents == tree.consents
  }
}

test "a damaged consent is refused, by the number of its line" {
  save(cafe())
  good = `{"branch":2,"retaken_anyway_as":4}`
  bad = each(good.replace("2", "5"), good.replace("4", "5"), good.replace("branch", "brunch"))
  io.append_lines(file_of("cafe"), "{good}\n{bad}\n")
  _ = read_tree("cafe") catch Trouble(trouble) {
    expect trouble.message.starts_with("line 7 of ")
    return
  }

  expect false
}

test "marks read back as they were saved, among the points" (
  steps: List<(CafePoint, CafePoint?)?>,
) {
  var tree = cafe()
  for step in steps {
    match step {
      some((tip, replacement)) => {
        mark = Mark { tip, replacement }
        if tree.can_mark(mark) { tree.add_mark(mark) }
      }
      none => tree.add(Point { parent: 4, turn: turn("no", "no\n") })
    }

    save(tree)
    found = read_tree("cafe")
    expect found.points == tree.points and found.marks == tree.marks
    expect found.standing_tips() == tree.standing_tips()
  }
}

test "a mark is refused if its points are missing, or its replacement doesn't stand" {
  save(cafe())
  io.append_lines(file_of("cafe"), `{"marked_branch":2,"replaced_by":4}` + "\n")
  expect read_tree("cafe").standing_tips() == [3, 4]

  (tip, newer) = each((5, 4), (3, 5), (3, 3), (4, 2))
  io.append_lines(file_of("cafe"), "\{\"marked_branch\":{tip},\"replaced_by\":{newer}}\n")
  expect read_tree("cafe") fails Trouble { .. }
}

test "half a line is ignored, and the next session writes over it" {
  var tree = cafe()
  save(tree)
  io.save(file_of("cafe"), saved_text() + `{"point":5,"par`)
  expect read_tree("cafe").points == tree.points

  tree.add(Point { parent: 4, turn: turn("no", "no\nHere you are.\n") })
  save(tree)
  expect read_tree("cafe").points == tree.points
}

test "a damaged journal is refused, and left as it is" {
  save(cafe())
  (good, bad) = each(
    (`"point":3`, `"point":4`),
    (`"parent":1`, `"parent":7`),
    (`"point":3,"parent":1`, `"point":3,"parent":2`),  // The player had ended there.
    ("asks", "asked"),
  )
  damaged = saved_text().replace(good, bad)
  io.save(file_of("cafe"), damaged)
  expect read_tree("cafe") fails Trouble { .. }
  expect Journal.open("cafe") fails Trouble { .. }
  expect saved_text() == damaged
}

test "a second session is refused, but a reader isn't" {
  var (first, _) = Journal.open("cafe")
  expect Journal.open("cafe") fails Trouble { message: "another session is playing this lesson" }
  first.catch_up(cafe())
  expect read_tree("cafe").points == cafe().points
}

test "a failing disk or a power cut loses no point whose save had returned" {
  io.make_folders("cafe")
  var tree = Tree.new(), saved_count = 0
  simulate(() => {
    {
      var (journal, _) = Journal.open("cafe")
      for point in cafe().points {
        tree.add(point)
        journal.catch_up(tree)
        saved_count += 1
      }
    } catch _ {}  // It may fail, but the rule still has to hold.
  })

  Disk.restart(Sim.below(9))
  found = read_tree("cafe").points
  expect found.size >= saved_count and cafe().points.starts_with(found)
}

test "nor do they lose a consent whose save had returned, or keep one without its retake" {
  save(cafe())
  var tree = cafe(), is_saved = false
  tree.add(Point { parent: 0, turn: turn("tea", "tea\nClosed\n", :exited(3)) })
  tree.add_consent(Consent { tip: 2, retake: 5 })
  simulate(() => {
    {
      save(tree)
      is_saved = true
    } catch _ {}  // It may fail, but the rule still has to hold.
  })

  Disk.restart(Sim.below(9))
  found = read_tree("cafe")
  expect (found.consents == tree.consents and found.points == tree.points)
    or (found.consents.is_empty() and not is_saved)
}

test "nor do they damage the journal while several points are being saved, as after a retake" {
  io.make_folders("cafe")
  simulate(() => {
    save(cafe()) catch _ {}  // It may fail, but the rule still has to hold.
  })

  Disk.restart(Sim.below(9))
  expect cafe().points.starts_with(read_tree("cafe").points)
}

test "nor do they leave a branch replaced by one that wasn't saved, or wasn't brought back" {
  var tree = cafe(), is_saved = false
  tree.add_mark(Mark { tip: 2, replacement: 3 })
  save(tree)
  tree.add(Point { parent: 0, turn: turn("coffee", "coffee\nCream?\n> ") })
  tree.add_mark(Mark { tip: 2, replacement: none })
  tree.add_mark(Mark { tip: 3, replacement: 2 })
  tree.add_mark(Mark { tip: 4, replacement: 5 })
  simulate(() => {
    {
      save(tree)
      is_saved = true
    } catch _ {}  // It may fail, but the rule still has to hold.
  })

  Disk.restart(Sim.below(9))
  found = read_tree("cafe")
  expect if is_saved { found.marks == tree.marks } else { tree.marks.starts_with(found.marks) }
  expect found.marks.size == 1 or found.points == tree.points
}
