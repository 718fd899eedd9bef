// takeback: adds undo and branching to a console lesson that can only go forward.
import cli
import io
import sockets
import system
import tasks
import ./accept
import ./changes
import ./check
import ./console
import ./journal { Journal }
import ./launcher
import ./outline
import ./players { Players }
import ./report
import ./request
import ./settings { Settings }
import ./stage { with_stage }
import ./status
import ./tree { Tree }
import ./trouble { Interrupted, Trouble, has_been_signaled }

// Adds undo and branching to a console lesson. LESSON is a folder with a takeback.json in it.
type Command =
  | play(lesson: cli.File)   // play the lesson, and record every attempt
  | check(lesson: cli.File)  // show which branches still hold, and where the others diverge
  | diff(lesson: cli.File)   // show every change on the branches that diverge
  // accept these points' changes, or `all`, on every branch
  | accept(lesson: cli.File, points: Words)
  | tree(lesson: cli.File, TreeOptions)  // print the attempts so far

type Words = List<Text> where it.size > 0

data TreeOptions {
  all: Bool,  // also print the points that only replaced branches go through
}

Command is cli.Cli
TreeOptions is cli.Cli

const divergence_code: u8 = 1
const trouble_code: u8 = 2

fn play(lesson: Path) -> u8 {
  settings = Settings.read(lesson)
  var (journal, tree) = Journal.open(lesson)
  with_stage(lesson, settings, (edit stage) => with Players = edit stage {
    console.play(edit journal, tree)
  })

  0
}

fn read_attempts(lesson: Path) -> Tree {
  tree = journal.read_tree(lesson)
  if tree.standing_tips().is_empty() { fail Trouble { message: "there are no attempts to check" } }
  tree
}

fn check_lesson(lesson: Path) -> u8 {
  // It checks this lesson's saved tree by its own patterns, and the exit code says how that went.
  claim before check.check_branches(tree, patterns) {
    journal.read_tree(lesson) returned tree
      and last Settings.read(lesson) returned settings
      and settings.patterns == patterns
  }

  claim if succeeds {
    any check.check_branches(tree, _) returned findings {
      result == if status.is_all_well(tree, findings) { 0 } else { 1 }
    }
  }

  // It only passes if some branch was played, and held.
  claim if succeeds and result == 0 {
    any check.check_branches(_, _) returned findings { findings.any(finding => finding.holds()) }
  }

  settings = Settings.read(lesson)
  tree = read_attempts(lesson)
  findings = with_stage(lesson, settings, (edit stage) => with Players = edit stage {
    check.check_branches(tree, settings.patterns)
  })

  assessments = status.assess(tree, findings)
  io.write_stdout(report.of_check(tree, assessments, settings.patterns))
  if status.has_passed(assessments) { 0 } else { divergence_code }
}

fn diff_lesson(lesson: Path) -> u8 {
  claim Journal.open never called

  settings = Settings.read(lesson)
  tree = read_attempts(lesson)
  rehearsals = with_stage(lesson, settings, (edit stage) => with Players = edit stage {
    changes.rehearse_diverging(tree, settings.patterns)
  })

  io.write_stdout(report.of_diff(tree, rehearsals))
  if rehearsals.all(rehearsal => rehearsal.changes.is_empty()) { 0 } else { divergence_code }
}

fn accept_in_lesson(lesson: Path, points: [Text]) -> u8 {
  // It only saves what came of accepting these changes in the saved tree, and then it reports.
  claim before Journal.catch_up(_, saved) {
    any accept.accept_changes(tree, choice, _) returned accepted {
      identical(saved, accepted.tree)
        and request.parse_choice returned choice
        and any Journal.open returned opened { identical(opened.1, tree) }
    }
  }

  claim before io.write_stdout(_) { Journal.catch_up returned _ }

  choice = request.parse_choice(points.map(word => word[..]))
  settings = Settings.read(lesson)
  _ = read_attempts(lesson)  // Opening the journal would make one.
  var (journal, tree) = Journal.open(lesson)
  accepted = with_stage(lesson, settings, (edit stage) => with Players = edit stage {
    accept.accept_changes(tree, choice, settings.patterns)
  })

  journal.catch_up(accepted.tree)
  io.write_stdout(report.of_accept(accepted.tree, accepted.verdicts))
  if accepted.verdicts.any((_, verdict) => verdict is :kept(_)) { divergence_code } else { 0 }
}

fn print_tree(lesson: Path, options: TreeOptions) -> u8 {
  io.write_stdout(outline.draw(journal.read_tree(lesson), shows_all: options.all))
  0
}

fn run(command: Command) -> u8 {
  claim if command is :check(_) { check_lesson returned result or result == 2 }

  // A session that doesn't run to its end says why, unless a signal stopped it.
  claim if command is :play(_) {
    console.play returned _ or io.report called or has_been_signaled()
  }

  match command {
    :play(lesson) => play(lesson.path())
    :check(lesson) => check_lesson(lesson.path())
    :diff(lesson) => diff_lesson(lesson.path())
    :accept(lesson, points) => accept_in_lesson(lesson.path(), points)
    :tree(lesson, options) => print_tree(lesson.path(), options)
  } catch e {
    match e {
      Trouble(trouble) =>
        io.report(trouble_code, "takeback: {system.unquoted_line(trouble.message)}")
      Interrupted(_) | io.Error(io.Error { reason: :canceled, .. }) if tasks.is_canceled() =>
        trouble_code
      Interrupted(_) =>
        io.report(trouble_code, "takeback: a wait was cut short, though no signal came")
      io.Error(error) => io.report(trouble_code, "takeback: {error}")
    }
  }
}

fn main() -> u8 {
  claim before run(command) { cli.read<Command> returned command }
  claim run returned result or cli.read<Command> failed _ or result == 127

  if launcher.launch_if_asked() is some(failure_code) { return failure_code }

  command = cli.read<Command>("takeback") catch e { return cli.report(e) }
  (exit_code, received) = sockets.until_signal([:int, :term, :hup], 10s, () => run(command))
  if received is some(signal) { Signals.exit_with_signal(signal) }
  exit_code
}
