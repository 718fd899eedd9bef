// The Linux system calls that Stet's library doesn't have. kernel.c makes them.

pub port Kernel {
  // Returns none unless all of that range of the process's memory can be read.
  read_memory(pid: Int, address: u64, size: Size) readonly -> List<u8>?
}
