// takeback: adds undo and branching to a console lesson that can only go forward.
import cli
import io
import sockets
import system
import ./console
import ./journal { Journal }
import ./launcher
import ./outline
import ./players { Players }
import ./settings { Settings }
import ./stage { Stage }
import ./trouble { Interrupted, Trouble }

// Adds undo and branching to a console lesson. LESSON is a folder with a takeback.json in it.
type Command =
  | play(lesson: cli.File)  // play the lesson, and record every attempt
  | tree(lesson: cli.File)  // print every attempt so far

Command is cli.Cli

const trouble_code: u8 = 2

fn play(lesson: Path) -> u8 {
  settings = Settings.read(lesson)
  var (journal, tree) = Journal.open(lesson)
  io.with_temp_folder(scratch => {
    var stage = Stage.new(lesson, scratch, settings)
    with Players = edit stage { console.play(edit journal, tree, settings.patterns) } catch e {
      stage.stop_all()
      fail e
    }

    stage.stop_all()
  })

  0
}

fn print_tree(lesson: Path) -> u8 {
  io.write_stdout(outline.draw(journal.read_tree(lesson)))
  0
}

fn run(command: Command) -> u8 {
  match command {
    :play(lesson) => play(lesson.path())
    :tree(lesson) => print_tree(lesson.path())
  } catch e {
    match e {
      Trouble(trouble) =>
        io.report(trouble_code, "takeback: {system.unquoted_line(trouble.message)}")
      Interrupted(_) | io.Error(io.Error { reason: :canceled, .. }) => trouble_code
      io.Error(error) => io.report(trouble_code, "takeback: {error}")
    }
  }
}

fn main() -> u8 {
  if launcher.launch_if_asked() is some(failure_code) { return failure_code }

  command = cli.read<Command>("takeback") catch e { return cli.report(e) }
  (exit_code, received) = sockets.until_signal([:int, :term, :hup], 10s, () => run(command))
  if received is some(signal) { Signals.exit_with_signal(signal) }
  exit_code
}
