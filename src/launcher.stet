// Each copy begins as a second run of this program, which gives up the right to change files
// outside the copy's folder and then turns into the player.
import exec
import io
import system
import ./kernel { Kernel }
import ./settings { Settings }
import ./warden { Wardens }

const confined_flag = "--launch-confined"
const unconfined_flag = "--launch-unconfined"

// These hold nothing that a later copy could read back.
const writable_devices: List<Text> = [
  "/dev/null", "/dev/zero", "/dev/tty", "/dev/ptmx", "/dev/pts", "/dev/snd",
]

const failure_code: u8 = 127

pub fn command(folder: Path, settings: Settings) -> Command {
  flag = if settings.is_confined { confined_flag } else { unconfined_flag }
  words: List<Text> = [flag, "{folder}"]
  exec.any_program("/proc/self/exe", words + settings.player)
}

// The launcher says here why it failed. On the terminal, that would be taken for an opening.
fn failure_file(folder: Path) -> Path { "{folder}/launch-failure" }

pub fn read_failure(folder: Path) -> Text? {
  io.read_text(failure_file(folder)) catch io.Error { reason: :missing, .. } { return none }
}

pub fn cannot_confine(reason: Str) -> Text {
  "can't keep the player to its own files: {reason} (see \"confine\" in README.md)"
}

fn confine(folder: Path) {
  Wardens.answer_to_warden("{folder}")
  Kernel.forbid_writes_except(writable_devices + ["{folder}"])
}

// Returns only if it fails, with the reason.
fn become_player(folder: Path, is_confined: Bool, program: Str, arguments: [Text]) -> Text {
  // A player that should be confined never starts unless the kernel has taken both restrictions.
  claim before exec.replace(_, _) {
    not is_confined
      or (Wardens.answer_to_warden returned _ and Kernel.forbid_writes_except returned _)
  }

  if is_confined {
    confine(folder) catch e { return cannot_confine(e.message) }
  }

  // The player leads its session, so its exit would otherwise kill a filter that's still printing.
  Kernel.ignore_hangups()
  "can't start {program}: {exec.replace(exec.any_program(program, arguments))}"
}

// Returns none, having done nothing, unless this run was started by `command`.
pub fn launch_if_asked() -> u8? {
  arguments = Env.args()
  [flag, folder, program, ..] = arguments else return none
  if flag != confined_flag and flag != unconfined_flag { return none }

  words = arguments[3..].map(word => "{word}")
  reason = become_player("{folder}", flag == confined_flag, program, words)
  io.save(failure_file("{folder}"), reason, durable: false) catch _ { io.print_error(reason) }
  failure_code
}
