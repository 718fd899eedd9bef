// Says what a sleeping thread is waiting for, from its line in /proc/PID/task/TID/syscall.

pub type Processor = x86_64 | aarch64

// The calls that may wait for input or for another thread, with their numbers on each processor.
table Call      | on_x86_64: Int? | on_aarch64: Int? {
  read          | 0               | 63
  readv         | 19              | 65
  splice        | 275             | 76
  select        | 23              | none
  pselect6      | 270             | 72
  poll          | 7               | none
  ppoll         | 271             | 73
  epoll_wait    | 232             | none
  epoll_pwait   | 281             | 22
  epoll_pwait2  | 441             | 441
  futex         | 202             | 98
  wait4         | 61              | 260
  waitid        | 247             | 95
  pause         | 34              | none
  rt_sigsuspend | 130             | 133
  restart       | 219             | 128
  io_uring      | 426             | 426
}

// Where a call keeps the descriptors that it wants to read.
pub type Sources =
  | one(descriptor: u32)
  | select_set(address: u64, count: u32)
  | poll_list(address: u64, count: u32)
  | epoll(descriptor: u32)

pub type Wait =
  | input(Sources, has_timeout: Bool)
  | peer     // for another thread or process, with no timeout
  | other    // for something that ends by itself, such as a sleep or a write
  | unknown  // for something that may be input
  | over     // It has woken since it was seen asleep.

fn Call.number(self, processor: Processor) -> Int? {
  match processor {
    :x86_64 => @on_x86_64
    :aarch64 => @on_aarch64
  }
}

// An argument that's a C int is the low half of its register.
fn low_half(register: u64) -> u32 { u32.wrap(register) }

// A timeout in milliseconds is negative if there's none. One that's passed by address is null.
fn has_millisecond_timeout(register: u64) -> Bool { low_half(register) < 1 << 31 }

fn Call.wait(self, arguments: [u64; 6]) -> Wait {
  [first, second, third, fourth, fifth, _] = arguments
  match self {
    :read | :readv | :splice => :input(:one(low_half(first)), false)
    :select | :pselect6 => :input(:select_set(second, low_half(first)), fifth != 0)
    :poll => :input(:poll_list(first, low_half(second)), has_millisecond_timeout(third))
    :ppoll => :input(:poll_list(first, low_half(second)), third != 0)
    :epoll_wait | :epoll_pwait => :input(:epoll(low_half(first)), has_millisecond_timeout(fourth))
    :epoll_pwait2 => :input(:epoll(low_half(first)), fourth != 0)
    :futex => if fourth == 0 { :peer } else { :other }
    :wait4 | :waitid | :pause | :rt_sigsuspend => :peer
    :restart | :io_uring => :unknown
  }
}

fn parse_hex(word: Str) -> u64? { (try word.strip_prefix("0x")).bytes.parse_digits_u64(16) }

// The line has the call's number and its six arguments, unless the thread isn't in a call.
pub fn parse_wait(line: Str, processor: Processor) -> Wait {
  words = line.words().list()
  if words.first() == "running" { return :over }

  number = words.first()?.to_int()
  [a, b, c, d, e, f, ..] = words.filter_map(word => parse_hex(word)) else return :other
  for call in Call.all {
    if number is not none and call.number(processor) == number {
      return call.wait([a, b, c, d, e, f])
    }
  }

  :other
}

// Reads an fd_set, which has a bit for each descriptor.
pub fn descriptors_in_set(bits: [u8], count: Size) -> List<u32> {
  var descriptors = List<u32>()
  for at in 0..count {
    if ((bits[at / 8] >> (at % 8)) & 1) == 1 { descriptors.push(u32(at)) }
  }

  descriptors
}

pub const poll_entry_size = 8
const readable_event = 1  // POLLIN and EPOLLIN

// Reads an array of pollfd. An entry with a negative descriptor is switched off.
pub fn descriptors_in_poll_list(entries: [u8]) -> List<u32> {
  entries.chunks(poll_entry_size).filter_map(entry => {
    (descriptor, events) = (try entry.le32(0), try entry.le16(4))
    if descriptor < 1 << 31 and (events & readable_event) != 0 { descriptor } else { none }
  })
}

// Reads an epoll descriptor's file in /proc/PID/fdinfo.
pub fn descriptors_in_epoll(fdinfo: Str) -> List<u32> {
  fdinfo.lines().filter_map(line => {
    ["tfd:", descriptor, "events:", events, ..] = line.words().list() else return none
    if ((try events.parse_digits(16)) & readable_event) == 0 { return none }
    u32.of(try descriptor.to_int())
  })
}
