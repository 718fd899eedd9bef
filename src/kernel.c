// The C side of kernel.stet.
#include "stet.h"
#include <errno.h>
#include <fcntl.h>
#include <poll.h>
#include <signal.h>
#include <stdio.h>
#include <string.h>
#include <sys/prctl.h>
#include <sys/stat.h>
#include <sys/syscall.h>
#include <sys/uio.h>
#include <termios.h>
#include <unistd.h>

static BytesOrNone kernel_read_memory(int64_t pid, uint64_t address, int64_t size) {
  struct iovec here = {stet_allocate(size), size};
  struct iovec there = {(void *)address, size};
  long count = syscall(SYS_process_vm_readv, (pid_t)pid, &here, 1L, &there, 1L, 0L);
  return (BytesOrNone){.is_some = count == size, .value = {here.iov_base, size}};
}

static TerminalStateOrNone kernel_inspect_terminal(int64_t number) {
  char path[32];
  snprintf(path, sizeof path, "/dev/pts/%lld", (long long)number);
  struct pollfd terminal = {open(path, O_RDONLY | O_NOCTTY | O_NONBLOCK | O_CLOEXEC), POLLIN};
  if (terminal.fd < 0) return (TerminalStateOrNone){.is_some = false};

  // Before Linux says that there's nothing to read, it finishes passing on what has been written.
  struct termios modes = {0};
  bool is_known = poll(&terminal, 1, 0) >= 0 && tcgetattr(terminal.fd, &modes) == 0;
  close(terminal.fd);
  return (TerminalStateOrNone){.is_some = is_known, .value = {
    .has_input = terminal.revents & POLLIN,
    .reads_lines = modes.c_lflag & ICANON,
    .min_bytes = modes.c_cc[VMIN],
    .timeout_tenths = modes.c_cc[VTIME],
  }};
}

// From landlock(7). They're written out so that this builds without recent kernel headers.
enum { CREATE_RULESET = 444, ADD_RULE = 445, RESTRICT_SELF = 446, RULE_PATH_BENEATH = 1 };
enum {
  FILE_WRITES = 1 << 1 | 1 << 14,  // write and truncate
  FOLDER_WRITES = 0x3ff << 4,      // remove, make each kind of file, and move or link across folders
};
struct __attribute__((packed)) PathRule { uint64_t allowed; int32_t descriptor; };

// Returns 0, or the number of the error.
static int allow_writes(int ruleset, const char *path) {
  int descriptor = open(path, O_PATH | O_CLOEXEC);
  if (descriptor < 0) return errno == ENOENT ? 0 : errno;

  struct stat file;
  bool is_folder = fstat(descriptor, &file) == 0 && S_ISDIR(file.st_mode);
  struct PathRule rule = {FILE_WRITES | (is_folder ? FOLDER_WRITES : 0), descriptor};
  int error = syscall(ADD_RULE, ruleset, RULE_PATH_BENEATH, &rule, 0) < 0 ? errno : 0;
  close(descriptor);
  return error;
}

static StetOutcome kernel_forbid_writes_except(TextList paths, StetOutcome (*ok)(void)) {
  uint64_t handled = FILE_WRITES | FOLDER_WRITES;
  int ruleset = syscall(CREATE_RULESET, &handled, sizeof handled, 0);
  if (ruleset < 0) return stet_fail("that takes Landlock, in Linux 6.2 or later: %s", strerror(errno));

  int error = 0;
  for (size_t at = 0; at < paths.size && !error; at++) {
    Text path = paths.data[at];
    error = strlen(path.data) == path.size ? allow_writes(ruleset, path.data) : EINVAL;
  }
  if (!error && prctl(PR_SET_NO_NEW_PRIVS, 1L, 0L, 0L, 0L) < 0) error = errno;
  if (!error && syscall(RESTRICT_SELF, ruleset, 0) < 0) error = errno;
  close(ruleset);
  return error ? stet_fail("%s", strerror(error)) : ok();
}

static void kernel_ignore_hangups(void) { signal(SIGHUP, SIG_IGN); }
