// What a line that the designer types asks for.
import ./accept { Choice }
import ./story { Answer }
import ./trouble { Trouble }

pub type Request =
  | answer(Answer)
  | back(steps: Size)
  | go(point: Size)
  | retake(point: Size?)
  | retake_anyway(point: Size)
  | check
  | diff
  | accept(Choice)
  | spares
  | tree
  | tree_all
  | help
  | quit

pub const help = """
  A line is an answer unless it starts with a colon. To answer with a colon, type two.
    :back [COUNT]    take back the last answer, or that many
    :go POINT        go to a point, on any branch
    :tree            list the points, but not those that only replaced branches go through
    :tree all        list every point
    :check           show which branches still hold
    :diff            show every change on the branches that diverge
    :accept POINT... record those points' changes on every branch, and replace the old branches
    :accept all      do that for every change
    :retake [POINT]  give a point's answers to the edited lesson, and record what it says now
    :retake POINT anyway
                     do that for the end of a branch, and accept what happens in its place
    :spares          list the points where spare copies are parked
    :quit            end the session (so does Ctrl-D)
  A replaced branch isn't checked or listed. :go still takes its points, and :retake can bring it back.

  """

fn parse_answer(line: Str) -> Request {
  answer = Answer.of(line) else fail Trouble {
    message: "an answer has to be at most {story.max_answer_bytes} bytes, with no control characters",
  }

  :answer(answer)
}

fn parse_number(word: Str) -> Size {
  if word.parse_digits(10) is some(digits) and Size.of(digits) is some(number) { return number }
  fail Trouble { message: "expected a number, and not \"{word}\"" }
}

pub fn parse_choice(words: [Str]) -> Choice {
  match words {
    [] => fail Trouble { message: "name the points whose changes you accept, or say all" }
    ["all"] => :all
    else => :points(words.map(word => parse_number(word)))
  }
}

pub fn parse(bytes: [u8]) -> Request {
  line = bytes.utf8() else fail Trouble { message: "that line isn't UTF-8" }
  command = line.strip_prefix(":") else return parse_answer(line)
  if command.starts_with(":") { return parse_answer(command) }

  words = command.words().list()
  match words {
    ["back"] => :back(1)
    ["back", steps] => :back(parse_number(steps))
    ["go", point] => :go(parse_number(point))
    ["retake"] => :retake(none)
    ["retake", point] => :retake(parse_number(point))
    ["retake", point, "anyway"] => :retake_anyway(parse_number(point))
    ["check"] => :check
    ["diff"] => :diff
    ["accept", ..] => :accept(parse_choice(words[1..]))
    ["spares"] => :spares
    ["tree"] => :tree
    ["tree", "all"] => :tree_all
    ["help"] => :help
    ["quit"] => :quit
    else => fail Trouble { message: "that isn't a command; :help lists them" }
  }
}
