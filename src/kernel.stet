// The Linux system calls that Stet's library doesn't have. kernel.c makes them.
import glue

pub data TerminalState {
  has_input: Bool,  // whether a read would return at once
  // These are ICANON, VMIN and VTIME in termios(3).
  reads_lines: Bool,
  min_bytes: u8,
  timeout_tenths: u8,
}

pub port Kernel {
  // Returns none unless all of that range of the process's memory can be read.
  read_memory(pid: Int, address: u64, size: Size) readonly -> List<u8>?

  // Looks at /dev/pts/NUMBER from the player's side, or returns none if that can't be opened. A
  // terminal passes input on some time after it's written. If it has none, this waits for all
  // that's on its way, which wakes any thread that's waiting for that.
  inspect_terminal(number: Int) readonly -> TerminalState?

  // From now on, this thread and any program that it turns into or starts can create, write, rename
  // and remove files only at or below these paths. Those that don't exist are left out.
  forbid_writes_except(paths: [Text]) fails glue.LibraryError

  // From now on, this program and any that it turns into or starts begin with SIGHUP ignored.
  ignore_hangups()
}
