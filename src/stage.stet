// Runs real copies of a lesson, each in a folder of its own.
import io
import system
import unix
import ./lesson_files { Stamp }
import ./player { Player }
import ./players { CopyId, Edition, Players }
import ./settings { Settings }
import ./story { Answer }
import ./syscalls { Processor }
import ./trouble { Interrupted, Trouble }

pub type Stage {
  lesson: Path,
  scratch: Path,
  settings: Settings,
  stamp: Stamp? = none,
  edition_number: Int = 0,
  running: Map<CopyId, Player> = Map(),
  started_count: Int = 0,
}

// Lends `work` a stage. However that ends, no process and no copy is left afterward.
pub fn with_stage<T: Owned, E>(
  lesson: Path,
  settings: Settings,
  work: fn(edit Stage) -> T fails E,
) -> T {
  io.with_temp_folder(folder => {
    if io.is_within(folder, lesson) {
      fail Trouble {
        message: "TMPDIR is inside the lesson, so its copies would contain each other",
      }
    }

    // A player knows its folder by its real path, and may print it.
    var stage = Stage { lesson, scratch: system.any_path(io.real_path(folder)), settings }
    outcome = work(edit stage) catch e {
      stage.clear()
      fail e
    }

    stage.clear()
    outcome
  })
}

fn Stage.clear(self) {
  for _, running in @running { running.stop() }

  // `with_temp_folder` reports whatever is still left.
  as_cleanup(() => lesson_files.remove_copies(@scratch)) catch _ {}
}

fn this_processor() -> Processor? {
  if Process.uname(:machine) is :ok(name) { Processor.from_name(name) } else { none }
}

// The names have one length, so none begins another, and text that's wrapped around one is stable.
fn Stage.folder_of(self, id: CopyId) -> Path { system.any_path("{@scratch}/{Int(id).zero_pad(9)}") }

fn Stage.player(self, id: CopyId) -> edit Player {
  @running.get(id) else panic("a copy isn't used once it has been stopped")
}

fn Stage.start_copy(edit self) -> CopyId {
  id = CopyId(@started_count)
  @started_count += 1
  folder = @folder_of(id)
  lesson_files.copy_lesson(@lesson, "{folder}/lesson")
  io.make_folders("{folder}/home", durable: false)
  io.make_folders("{folder}/tmp", durable: false)
  @running[id] = Player.start(folder, @settings, this_processor())
  id
}

fn Stage.reload_lesson(edit self) -> Edition {
  // An edition's number is only given again if the lesson has the stamp that it had then. One
  // that has no stamp gets no spares.
  claim if succeeds {
    last Stamp.of(old @lesson) returned stamp
      and @stamp == stamp
      and result.number == @edition_number
      and @edition_number
        == old @edition_number + if stamp is not none and old @stamp == stamp { 0 } else { 1 }
      and result.spare_count == if stamp is none { 0 } else { @settings.spare_count }
  } else {
    @stamp == old @stamp and @edition_number == old @edition_number
  }

  // The stamp comes first, so an edit that's made while anything is being read changes the next
  // one.
  stamp = Stamp.of(@lesson)
  @settings = Settings.read(@lesson)
  if stamp is none or @stamp != stamp { @edition_number += 1 }
  @stamp = stamp
  Edition {
    number: @edition_number,
    patterns: @settings.patterns,
    spare_count: if stamp is none { 0 } else { @settings.spare_count },
  }
}

// Returns none if the work is canceled. A file's error becomes a Trouble, after `preface`.
fn attempt<T: Owned>(preface: Str, work: fn() -> T fails Trouble | Interrupted | io.Error) -> T? {
  work() catch e {
    match e {
      Trouble(trouble) => fail trouble
      Interrupted(_) | io.Error(io.Error { reason: :canceled, .. }) => return none
      io.Error(error) => fail Trouble { message: "{preface}{error}" }
    }
  }
}

pub Stage is Players {
  fn reload(edit self) -> Players.reload {
    edition = attempt("can't read the lesson: ", () => @reload_lesson()) catch e {
      return :failed(e)
    }

    :current(edition else return :canceled)
  }

  fn start(edit self) -> Players.start {
    id = attempt("can't copy the lesson: ", () => @start_copy()) catch e { return :failed(e) }
    :started(id else return :canceled)
  }

  fn send(edit self, id: CopyId, answer: Answer) -> Players.send {
    @player(id).send(answer)
    :sent
  }

  fn poll(edit self, id: CopyId) -> Players.poll {
    news = attempt("", () => @player(id).poll()) catch e { return :failed(e) }
    :heard(news else return :canceled)
  }

  fn stop(edit self, id: CopyId) -> Players.stop {
    @player(id).stop()
    _ = @running.swap_remove(id)

    // What can't be removed now is tried again with the whole scratch folder, and reported then.
    lesson_files.remove_copies(@folder_of(id)) catch _ {}
    :stopped
  }
}
