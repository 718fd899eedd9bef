// Saves a lesson's tree in its folder, as one line of JSON for each point, consent and mark. Lines
// are only added.
import io
import json { Json }
import ./story { Answer, Ending, Reply, Turn }
import ./tree { Consent, Mark, Point, Tree, can_follow }
import ./trouble { Trouble }

pub const folder_name = ".takeback"

// `point` repeats the point's position, so that a lost line or a bad merge is noticed.
data PointLine { point: Size, parent: Size?, answer: Answer?, ending: Ending, reply: List<u8> }

PointLine is Json { is_saved = true }

// This comes after the lines of both of its points.
data ConsentLine { branch: Size, retaken_anyway_as: Size }

ConsentLine is Json { is_saved = true }

// So does this. `replaced_by` is null if the branch is no longer replaced.
data MarkLine { marked_branch: Size, replaced_by: Size? }

MarkLine is Json {
  is_saved = true
  writes_null = true
}

type Entry = point(PointLine) | consent(ConsentLine) | mark(MarkLine)

// How many lines of each kind a tree takes.
type LineCounts { points: Size, consents: Size, marks: Size }

fn LineCounts.of(tree: Tree) -> LineCounts {
  LineCounts { points: tree.points.size, consents: tree.consents.size, marks: tree.marks.size }
}

// The right to add to a lesson's journal, which one session has at a time.
pub unique type Journal { log: io.Appender, saved: LineCounts }

// The designer may keep the folder elsewhere, through a link.
fn folder_of(lesson: Path) -> Path {
  folder: Path = "{lesson}/{folder_name}"
  folder.any_links()
}

fn file_of(lesson: Path) -> Path { "{folder_of(lesson)}/attempts.jsonl" }

fn encode_point(number: Size, point: Point) -> Text {
  Turn { answer, reply } = point.turn
  line = PointLine {
    point: number,
    parent: point.parent,
    answer,
    ending: reply.ending,
    reply: reply.text,
  }

  "{json.encode(line)}\n"
}

fn encode_consent(consent: Consent) -> Text {
  "{json.encode(ConsentLine { branch: consent.tip, retaken_anyway_as: consent.retake })}\n"
}

fn encode_mark(mark: Mark) -> Text {
  "{json.encode(MarkLine { marked_branch: mark.tip, replaced_by: mark.replacement })}\n"
}

// Returns the size of the whole lines. A crash may have left part of one after them.
fn whole_size(contents: [u8]) -> Size {
  if contents.find_last('\n') is some(at) { at + 1 } else { 0 }
}

type Damage { reason: Text }

fn add_point(edit tree: Tree, line: PointLine) {
  reply = Reply { text: line.reply, ending: line.ending }
  point = Point { parent: line.parent, turn: Turn { answer: line.answer, reply } }
  if line.point != tree.points.size or not can_follow(tree.points, point) {
    fail Damage { reason: "its point is out of place" }
  }

  tree.add(point)
}

fn add_consent(edit tree: Tree, line: ConsentLine) {
  if max(line.branch, line.retaken_anyway_as) >= tree.points.size {
    fail Damage { reason: "its consent is out of place" }
  }

  tree.add_consent(Consent { tip: line.branch, retake: line.retaken_anyway_as })
}

fn add_mark(edit tree: Tree, line: MarkLine) {
  mark = Mark { tip: line.marked_branch, replacement: line.replaced_by }
  if not tree.can_mark(mark) { fail Damage { reason: "its replacement is out of place" } }

  tree.add_mark(mark)
}

fn decode_as<T: Json + Owned>(text: [u8]) -> T? {
  json.decode_saved<T>(text) catch _ { return none }
}

// The kinds have different fields, so a line is of one at most. Most lines are points, so one
// that's of no kind is reported as a bad point.
fn decode_entry(text: [u8]) -> Entry {
  :point(json.decode_saved<PointLine>(text)) catch e {
    if decode_as<ConsentLine>(text) is some(line) { return :consent(line) }
    if decode_as<MarkLine>(text) is some(line) { return :mark(line) }
    fail Damage { reason: "{e}" }
  }
}

fn add_line(edit tree: Tree, text: [u8]) {
  match decode_entry(text) {
    :point(line) => add_point(edit tree, line)
    :consent(line) => add_consent(edit tree, line)
    :mark(line) => add_mark(edit tree, line)
  }
}

fn decode(contents: [u8], file: Path) -> Tree {
  var tree = Tree.new(), rest = contents, number = 1
  while rest.cut('\n') is (text, some(after)) {
    add_line(edit tree, text) catch damage {
      fail Trouble { message: "line {number} of {file} is damaged: {damage.reason}" }
    }

    rest = after
    number += 1
  }

  tree
}

// Reads the tree as it stands, even if a session is adding to it.
pub fn read_tree(lesson: Path) -> Tree {
  if not io.exists(lesson) { fail io.error(lesson, :missing) }

  contents = io.read(file_of(lesson)) catch io.Error { reason: :missing, .. } { return Tree.new() }
  decode(contents, file_of(lesson))
}

pub fn Journal.open(lesson: Path) -> (Journal, Tree) {
  // It never cuts into a whole line, or into a journal that it can't read.
  claim before io.Appender.cut_to(_, size) {
    last io.File.read_all returned contents
      and decode(contents) returned _
      and size <= contents.size
      and not contents[size..].has('\n')
  }

  claim if succeeds { result.0.has_saved(result.1) }

  io.make_folders(folder_of(lesson))
  var log = io.open_appender(file_of(lesson), wait: 0s) catch io.Error { reason: :busy, .. } {
    fail Trouble { message: "another session is playing this lesson" }
  }

  contents = log.file.read_all()
  tree = decode(contents, file_of(lesson))
  log.cut_to(whole_size(contents))
  (Journal { log, saved: LineCounts.of(tree) }, tree)
}

// Saves all that the tree has gained since the last call, and waits for the disk. The marks go
// last, so that no branch is replaced by one that a crash could lose.
pub fn Journal.catch_up(edit self, tree: Tree) {
  spec new_points = tree.points.size - old @saved.points
  spec new_consents = tree.consents.size - old @saved.consents
  spec new_marks = tree.marks.size - old @saved.marks
  claim if succeeds and new_points >= 0 and new_consents >= 0 and new_marks >= 0 {
    @has_saved(tree)
      and io.Appender.add.calls.size == new_points + new_consents + new_marks
      and after io.Appender.add returned _ { io.Appender.sync returned _ }
  }

  // Only one line is ever unsynced, so a power cut can't keep one and lose another before it.
  claim before io.Appender.add(_, _) { io.Appender.add.calls.size == io.Appender.sync.calls.size }

  for at in @saved.points..tree.points.size { @save_line(encode_point(at, tree.points[at])) }
  for at in @saved.consents..tree.consents.size { @save_line(encode_consent(tree.consents[at])) }
  for at in @saved.marks..tree.marks.size { @save_line(encode_mark(tree.marks[at])) }
  @saved = LineCounts.of(tree)
}

fn Journal.save_line(edit self, line: Str) {
  @log.add(line)
  @log.sync()
}

spec fn Journal.has_saved(self, tree: Tree) -> Bool {
  @saved.points == tree.points.size
    and @saved.consents == tree.consents.size
    and @saved.marks == tree.marks.size
}
