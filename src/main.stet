// takeback: adds undo and branching to a console lesson that can only go forward.
import cli
import io
import system
import ./journal
import ./outline
import ./trouble { Trouble }

// Adds undo and branching to a console lesson. LESSON is a folder with a takeback.json in it.
type Command =
  | tree(lesson: cli.File)  // print every attempt so far

Command is cli.Cli

const trouble_code: u8 = 2

fn run(command: Command) -> u8 {
  match command {
    :tree(lesson) => io.write_stdout(outline.draw(journal.read_tree(lesson.path())))
  }

  0
}

fn main() -> u8 {
  command = cli.read<Command>("takeback") catch e { return cli.report(e) }
  run(command) catch e {
    match e {
      Trouble(trouble) =>
        io.report(trouble_code, "takeback: {system.unquoted_line(trouble.message)}")
      io.Error(error) => io.report(trouble_code, "takeback: {error}")
    }
  }
}
