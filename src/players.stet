// How a session reaches the running copies of a lesson. src/stage.stet provides the real ones.
import tasks
import ./story { Answer, Reply }
import ./trouble { Trouble }
import ./variable { Pattern }

pub type CopyId = distinct Int

// `text` is what a copy has printed since the last poll. `reply` is set when it has finished one,
// and has all of that reply's text. A copy that ends between replies reports that as a reply too.
pub data News { text: List<u8>, reply: Reply? }

// The lesson as it stands. `number` changes whenever any of its files has.
pub data Edition { number: Int, patterns: List<Pattern>, spare_count: Size }

pub port Players {
  // Takes up any edit to the lesson.
  reload() within forever -> current(Edition) | failed(Trouble)

  // Starts a copy on clean files. Its first reply is its opening.
  start() within forever -> started(CopyId) | failed(Trouble)
  send(id: CopyId, answer: Answer) within forever -> sent

  // Doesn't wait for the copy to print or finish anything.
  poll(id: CopyId) within forever -> heard(News) | failed(Trouble)

  // Kills the copy, and removes its files.
  stop(id: CopyId) within forever -> stopped
}

// Whether the lesson couldn't be read or run, or a signal came, during the function that asks.
pub spec fn has_met_trouble() -> Bool {
  any Players.reload returned outcome { outcome is not :current(_) }
    or any Players.start returned outcome { outcome is not :started(_) }
    or any Players.send returned outcome { outcome is not :sent }
    or any Players.poll returned outcome { outcome is not :heard(_) }
    or any tasks.Tasks.sleep returned outcome { outcome is not :woke }
}

// Whether this copy gave this reply, during the function that asks.
pub spec fn has_replied(id: CopyId, reply: Reply) -> Bool {
  any Players.poll(polled) returned outcome {
    polled == id and outcome is :heard(news) and news.reply == reply
  }
}
