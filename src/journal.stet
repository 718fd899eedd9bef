// Saves a lesson's tree in its folder, as one line of JSON for each point, consent and mark. Lines
// are only added.
import io
import json { Json }
import ./story { Answer, Ending, Reply, Turn }
import ./tree { Consent, Mark, Point, Tree, can_follow }
import ./trouble { Trouble }

pub const folder_name = ".takeback"

// `point` repeats the point's position, so that a lost line or a bad merge is noticed.
data Line { point: Size, parent: Size?, answer: Answer?, ending: Ending, reply: List<u8> }

Line is Json { is_saved = true }

// This comes after the lines of both of its points.
data ConsentLine { branch: Size, retaken_anyway_as: Size }

ConsentLine is Json { is_saved = true }

// So does this. `replaced_by` is null if the branch is no longer replaced.
data MarkLine { marked_branch: Size, replaced_by: Size? }

MarkLine is Json {
  is_saved = true
  writes_null = true
}

// The right to add to a lesson's journal, which one session has at a time.
pub unique type Journal {
  log: io.Appender,
  saved_points: Size,
  saved_consents: Size,
  saved_marks: Size,
}

fn file_of(lesson: Path) -> Path { "{lesson}/.takeback/attempts.jsonl" }

fn encode(number: Size, point: Point) -> Text {
  Turn { answer, reply } = point.turn
  line = Line {
    point: number,
    parent: point.parent,
    answer,
    ending: reply.ending,
    reply: reply.text,
  }

  "{json.encode(line)}\n"
}

fn encode_consent(consent: Consent) -> Text {
  "{json.encode(ConsentLine { branch: consent.tip, retaken_anyway_as: consent.retake })}\n"
}

fn encode_mark(mark: Mark) -> Text {
  "{json.encode(MarkLine { marked_branch: mark.tip, replaced_by: mark.replacement })}\n"
}

// Returns the size of the whole lines. A crash may have left part of one after them.
fn whole_size(contents: [u8]) -> Size {
  if contents.find_last('\n') is some(at) { at + 1 } else { 0 }
}

type Damage { reason: Text }

fn add_point(edit tree: Tree, line: Line) {
  reply = Reply { text: line.reply, ending: line.ending }
  point = Point { parent: line.parent, turn: Turn { answer: line.answer, reply } }
  if line.point != tree.points.size or not can_follow(tree.points, point) {
    fail Damage { reason: "its point is out of place" }
  }

  tree.add(point)
}

fn add_consent(edit tree: Tree, line: ConsentLine) {
  if max(line.branch, line.retaken_anyway_as) >= tree.points.size {
    fail Damage { reason: "its consent is out of place" }
  }

  tree.add_consent(Consent { tip: line.branch, retake: line.retaken_anyway_as })
}

fn add_mark(edit tree: Tree, line: MarkLine) {
  mark = Mark { tip: line.marked_branch, replacement: line.replaced_by }
  if not tree.can_mark(mark) { fail Damage { reason: "its replacement is out of place" } }

  tree.add_mark(mark)
}

fn add_line(edit tree: Tree, text: [u8]) {
  line = json.decode_saved<Line>(text) catch e {
    consent = json.decode_saved<ConsentLine>(text) catch _ {
      mark = json.decode_saved<MarkLine>(text) catch _ { fail Damage { reason: "{e}" } }
      add_mark(edit tree, mark)
      return
    }

    add_consent(edit tree, consent)
    return
  }

  add_point(edit tree, line)
}

fn decode(contents: [u8], file: Path) -> Tree {
  var tree = Tree.new(), rest = contents, number = 1
  while rest.cut('\n') is (text, some(after)) {
    add_line(edit tree, text) catch damage {
      fail Trouble { message: "line {number} of {file} is damaged: {damage.reason}" }
    }

    rest = after
    number += 1
  }

  tree
}

// Reads the tree as it stands, even if a session is adding to it.
pub fn read_tree(lesson: Path) -> Tree {
  if not io.exists(lesson) { fail io.error(lesson, :missing) }

  contents = io.read(file_of(lesson)) catch io.Error { reason: :missing, .. } { return Tree.new() }
  decode(contents, file_of(lesson))
}

pub fn Journal.open(lesson: Path) -> (Journal, Tree) {
  // It never cuts into a whole line, or into a journal that it can't read.
  claim before io.Appender.cut_to(_, size) {
    last io.File.read_all returned contents
      and decode(contents) returned _
      and size <= contents.size
      and not contents[size..].has('\n')
  }

  claim if succeeds { result.0.has_saved(result.1) }

  io.make_folders("{lesson}/.takeback")
  var log = io.open_appender(file_of(lesson), wait: 0s) catch io.Error { reason: :busy, .. } {
    fail Trouble { message: "another session is playing this lesson" }
  }

  contents = log.file.read_all()
  tree = decode(contents, file_of(lesson))
  log.cut_to(whole_size(contents))
  journal = Journal {
    log,
    saved_points: tree.points.size,
    saved_consents: tree.consents.size,
    saved_marks: tree.marks.size,
  }

  (journal, tree)
}

// Saves all that the tree has gained since the last call, and waits for the disk. The marks go
// last, so that no branch is replaced by one that a crash could lose.
pub fn Journal.catch_up(edit self, tree: Tree) {
  spec new_points = tree.points.size - old @saved_points
  spec new_consents = tree.consents.size - old @saved_consents
  spec new_marks = tree.marks.size - old @saved_marks
  claim if succeeds and new_points >= 0 and new_consents >= 0 and new_marks >= 0 {
    @has_saved(tree)
      and io.Appender.add.calls.size == new_points + new_consents + new_marks
      and after io.Appender.add returned _ { io.Appender.sync returned _ }
  }

  // Only one line is ever unsynced, so a power cut can't keep one and lose another before it.
  claim before io.Appender.add(_, _) { io.Appender.add.calls.size == io.Appender.sync.calls.size }

  for number in @saved_points..tree.points.size { @save_line(encode(number, tree.points[number])) }
  for at in @saved_consents..tree.consents.size { @save_line(encode_consent(tree.consents[at])) }
  for at in @saved_marks..tree.marks.size { @save_line(encode_mark(tree.marks[at])) }
  @saved_points = tree.points.size
  @saved_consents = tree.consents.size
  @saved_marks = tree.marks.size
}

fn Journal.save_line(edit self, line: Str) {
  @log.add(line)
  @log.sync()
}

spec fn Journal.has_saved(self, tree: Tree) -> Bool {
  @saved_points == tree.points.size
    and @saved_consents == tree.consents.size
    and @saved_marks == tree.marks.size
}
