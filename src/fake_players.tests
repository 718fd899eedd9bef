// A stand-in for a lesson, for the tests of everything above the port Players.
import ./players { CopyId, Edition, News, Players }
import ./session { Session }
import ./story { Answer, Ending, Reply }
import ./tree { Tree }
import ./trouble { Trouble }
import ./variable { Pattern }

pub data FakeCopy {
  script: Map<Text, Text>,
  endings: Map<Text, Ending>,
  answers: List<Text> = [],
  is_replying: Bool = true,
  unprompted: Text = "",   // what it prints at its next poll, while it's waiting
  has_quit: Bool = false,  // whether it has ended while it was waiting
}

// A copy says which answers it has had, as in "after a b>", and exits after the answer "bye".
// `script` has other replies, by the answers that lead to them. Each copy gets it as it starts.
// A # in one stands for the number of the copy. `endings` has other endings, in the same way.
pub data FakePlayers {
  script: Map<Text, Text> = Map(),
  endings: Map<Text, Ending> = Map(),
  odd_openings: Map<Int, Text> = Map(),  // by the number of the one copy that has it
  patterns: List<Pattern> = [],
  spare_count: Size = 0,
  edit_count: Int = 0,
  running: Map<CopyId, FakeCopy> = Map(),
  started_count: Int = 0,
  failures: List<Bool> = [],  // whether each of the next starts and polls fails
}

const broken = Trouble { message: "broken" }

fn FakePlayers.should_fail(edit self) -> Bool { not @failures.is_empty() and @failures.remove(0) }

pub fn FakePlayers.edit_script(edit self, answers: Str, reply: Str) {
  @script[answers] = reply
  @edit_count += 1
}

fn FakePlayers.find(self, id: CopyId) -> edit FakeCopy {
  @running.get(id) else panic("a stopped copy was used")
}

pub FakePlayers is Players {
  fn reload(self) -> Players.reload {
    :current(Edition { number: @edit_count, patterns: @patterns, spare_count: @spare_count })
  }

  fn start(edit self) -> Players.start {
    if @should_fail() { return :failed(broken) }

    @started_count += 1
    var script = copy @script
    if @odd_openings.get(@started_count) is some(opening) { script[""] = opening }
    @running[CopyId(@started_count)] = FakeCopy { script, endings: @endings }
    :started(CopyId(@started_count))
  }

  fn send(edit self, id: CopyId, answer: Answer) -> Players.send {
    edit fake = @find(id)
    if fake.is_replying { panic("an answer was sent in the middle of a reply") }
    fake.answers.push(answer)
    fake.is_replying = true
    :sent
  }

  fn poll(edit self, id: CopyId) -> Players.poll {
    if @should_fail() { return :failed(broken) }

    edit fake = @find(id)
    if not fake.is_replying {
      text = replace(edit fake.unprompted, "").into_bytes()
      reply: Reply? = if fake.has_quit { Reply { text, ending: :exited(1) } } else { none }
      return :heard(News { text, reply })
    }

    fake.is_replying = false
    answers = fake.answers.join(" ")
    text = (fake.script.get(answers) else "after {answers}>").replace("#", "{Int(id)}").into_bytes()
    usual: Ending = if fake.answers.last() == "bye" { :exited(0) } else { :asks }
    reply = Reply { text, ending: fake.endings.get(answers) else usual }
    :heard(News { text, reply })
  }

  fn stop(edit self, id: CopyId) -> Players.stop {
    _ = @running.swap_remove(id) else panic("a copy was stopped twice")
    :stopped
  }
}

// Gives these words as answers for as long as the player asks, and returns whether it took them
// all. If it `is_slow`, the spares catch up after each.
pub fn try_saying(edit session: Session, answers: Str, is_slow: Bool = false) -> Bool {
  for answer in answers.words() {
    if session.live.phase is not :waiting { return false }

    session.answer(answer, _ => {})
    while is_slow and session.tend_spares() {}
  }

  true
}

pub fn say(edit session: Session, answers: Str, is_slow: Bool = false) {
  if not try_saying(edit session, answers, is_slow) { panic("the player ended too soon") }
}

// Opens a sitting, and gives it these answers.
pub fn play(answers: Str, take tree: Tree = Tree.new(), is_slow: Bool = false) -> Session {
  var session = Session.open(tree, _ => {})
  say(edit session, answers, is_slow)
  session
}

// Plays each branch in a sitting of its own.
pub fn record(branches: [Str], take tree: Tree = Tree.new()) -> Tree {
  for branch in branches {
    session = play(branch, tree)
    session.live.stop()
    tree = session.tree
  }

  tree
}
