// Saves a lesson's tree in its folder, as one line of JSON for each point. Lines are only added.
import io
import json { Json }
import ./story { Answer, Ending, Reply, Turn }
import ./tree { Point, Tree, can_follow }
import ./trouble { Trouble }

pub const folder_name = ".takeback"

// `point` repeats the line's position, so that a lost line or a bad merge is noticed.
data Line { point: Size, parent: Size?, answer: Answer?, ending: Ending, reply: List<u8> }

Line is Json { is_saved = true }

// The right to add to a lesson's journal, which one session has at a time.
pub unique type Journal { log: io.Appender, saved_count: Size }

fn file_of(lesson: Path) -> Path { "{lesson}/.takeback/attempts.jsonl" }

fn encode(number: Size, point: Point) -> Text {
  Turn { answer, reply } = point.turn
  line = Line {
    point: number,
    parent: point.parent,
    answer,
    ending: reply.ending,
    reply: reply.text,
  }

  "{json.encode(line)}\n"
}

// Returns the size of the whole lines. A crash may have left part of one after them.
fn whole_size(contents: [u8]) -> Size {
  if contents.find_last('\n') is some(at) { at + 1 } else { 0 }
}

fn decode(contents: [u8], file: Path) -> Tree {
  var tree = Tree.new(), rest = contents
  while rest.cut('\n') is (text, some(after)) {
    number = tree.points.size
    line = json.decode_saved<Line>(text) catch e { fail damage(file, number, "{e}") }
    reply = Reply { text: line.reply, ending: line.ending }
    point = Point { parent: line.parent, turn: Turn { answer: line.answer, reply } }
    if line.point != number or not can_follow(tree.points, point) {
      fail damage(file, number, "its point is out of place")
    }

    tree.add(point)
    rest = after
  }

  tree
}

fn damage(file: Path, number: Size, reason: Str) -> Trouble {
  Trouble { message: "line {number + 1} of {file} is damaged: {reason}" }
}

// Reads the tree as it stands, even if a session is adding to it.
pub fn read_tree(lesson: Path) -> Tree {
  if not io.exists(lesson) { fail io.error(lesson, :missing) }

  contents = io.read(file_of(lesson)) catch io.Error { reason: :missing, .. } { return Tree.new() }
  decode(contents, file_of(lesson))
}

pub fn Journal.open(lesson: Path) -> (Journal, Tree) {
  // It never cuts into a whole line, or into a journal that it can't read.
  claim before io.Appender.cut_to(_, size) {
    last io.File.read_all returned contents
      and decode(contents) returned _
      and size <= contents.size
      and not contents[size..].has('\n')
  }

  claim if succeeds { result.0.saved_count == result.1.points.size }

  io.make_folders("{lesson}/.takeback")
  var log = io.open_appender(file_of(lesson), wait: 0s) catch io.Error { reason: :busy, .. } {
    fail Trouble { message: "another session is playing this lesson" }
  }

  contents = log.file.read_all()
  tree = decode(contents, file_of(lesson))
  log.cut_to(whole_size(contents))
  (Journal { log, saved_count: tree.points.size }, tree)
}

// Saves the points that the tree has gained since the last call, and waits for the disk.
pub fn Journal.catch_up(edit self, tree: Tree) {
  claim if succeeds and old @saved_count <= tree.points.size {
    @saved_count == tree.points.size
      and io.Appender.add.calls.size == tree.points.size - old @saved_count
      and after io.Appender.add returned _ { io.Appender.sync returned _ }
  }

  if @saved_count == tree.points.size { return }

  for number in @saved_count..tree.points.size { @log.add(encode(number, tree.points[number])) }
  @log.sync()
  @saved_count = tree.points.size
}
