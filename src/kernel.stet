// The Linux system calls that Stet's library doesn't have. kernel.c makes them.
import glue

pub port Kernel {
  // Returns none unless all of that range of the process's memory can be read.
  read_memory(pid: Int, address: u64, size: Size) readonly -> List<u8>?

  // From now on, this thread and any program that it turns into or starts can create, write, rename
  // and remove files only at or below these paths. Those that don't exist are left out.
  forbid_writes_except(paths: [Text]) fails glue.LibraryError

  // From now on, this program and any that it turns into or starts begin with SIGHUP ignored.
  ignore_hangups()
}
