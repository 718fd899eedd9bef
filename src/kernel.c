// The C side of kernel.stet.
#include "stet.h"
#include <sys/syscall.h>
#include <sys/uio.h>
#include <unistd.h>

static BytesOrNone kernel_read_memory(int64_t pid, uint64_t address, int64_t size) {
  struct iovec here = {stet_allocate(size), size};
  struct iovec there = {(void *)address, size};
  long count = syscall(SYS_process_vm_readv, (pid_t)pid, &here, 1L, &there, 1L, 0L);
  return (BytesOrNone){.is_some = count == size, .value = {here.iov_base, size}};
}
