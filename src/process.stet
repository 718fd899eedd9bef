// A player's process and its descendants, on a pseudo-terminal of their own.
import exec
import net
import system
import tasks
import ./activity { Thread }
import ./launcher
import ./settings { Settings }
import ./story { Answer, Ending }
import ./syscalls { Processor }
import ./trouble { Interrupted, Trouble }
import ./warden { Warden }

pub type PlayerProcess {
  child: exec.Child,
  terminal: net.ConnId,
  warden: Warden?,  // It's only kept so that it lasts as long as the player.
  pub readonly folder: Path,
  processor: Processor?,
}

// Every copy gets the same kind of terminal, so that a story doesn't depend on the designer's.
fn start_options(folder: Path, settings: Settings) -> exec.Start {
  var modes = exec.TerminalModes {}
  modes.set([:onlcr], false)  // Lines end in a plain LF.

  exec.Start {
    input: :terminal,
    output: :terminal,
    error: :terminal,
    rows: 24,
    columns: 80,
    terminal_modes: modes,
    group: :tree(settings.quiet),  // What it leaves behind has this long to finish printing.
    folder: "{folder}/lesson",
    settings: [
      exec.EnvVar { name: "TERM", value: "xterm" },
      exec.unset("COLUMNS"),
      exec.unset("LINES"),
      exec.any_env("HOME", "{folder}/home"),
      exec.any_env("TMPDIR", "{folder}/tmp"),
      exec.unset("XDG_CACHE_HOME"),
      exec.unset("XDG_CONFIG_HOME"),
      exec.unset("XDG_DATA_HOME"),
      exec.unset("XDG_STATE_HOME"),
    ],
  }
}

fn start_warden(folder: Path) -> Warden {
  Warden.start("{folder}") catch e { fail Trouble { message: launcher.cannot_confine(e.message) } }
}

// `folder` is absolute, and has the folders lesson, home and tmp in it.
pub fn PlayerProcess.start(
  folder: Path,
  settings: Settings,
  processor: Processor?,
) -> PlayerProcess {
  warden: Warden? = if settings.is_confined { start_warden(folder) } else { none }
  child = match exec.start(launcher.command(folder, settings), start_options(folder, settings)) {
    :started(started) => started
    :not_runnable => fail Trouble { message: "the player's command can't be run" }
    :failed(:canceled) => fail Interrupted {}
    :failed(reason) => fail Trouble { message: "can't start a copy of the player: {reason}" }
  }

  terminal = Exec.stream(child, :input) else panic("the input is a terminal")
  PlayerProcess { child, terminal, warden, folder, processor }
}

pub fn PlayerProcess.type_line(self, answer: Answer, limit: Duration) {
  // If it has exited or stopped reading, the next polls find that out.
  _ = tasks.limit_waits(limit, () => Net.write(@terminal, "{answer}\r"))
}

// Adds some of what it has printed to `text`, without waiting. Returns false if there was nothing.
pub fn PlayerProcess.read_some(self, edit text: List<u8>) -> Bool {
  Net.read_some(@terminal, edit text, 1 << 16) is :ok(count) and count > 0
}

pub fn PlayerProcess.observe(self) -> List<Thread>? {
  activity.observe(Exec.pid(@child), @processor)
}

// Whether these threads, which have just been observed, were all asleep at once. One can wake
// another while they're being read, so it takes a second observation to know.
pub fn PlayerProcess.is_at_rest(self, threads: [Thread]) -> Bool {
  not activity.is_running(threads) and @observe() == threads
}

// Returns none while it's running. Once it has ended, this can only be called once.
pub fn PlayerProcess.collect_exit(self) -> Ending? {
  if not Exec.has_ended(@child) { return none }
  if launcher.read_failure(@folder) is some(message) { fail Trouble { message } }

  // Unless this is asked, the runtime warns about them. A development build warns even so.
  _ = Exec.killed_leftovers(@child)
  match exec.wait_for_end(@child) {
    :exited(code) => :exited(code)
    :killed(signal) => :killed(signal)
    :timed_out => fail Interrupted {}
    :gone => panic("a player isn't polled once it has ended")
  }
}

// Kills the player and every process that it has started.
pub fn PlayerProcess.kill(self) { _ = exec.stop(@child, :kill, 0s) }
