// Looks at a player's threads in /proc, to tell whether it's waiting for an answer.
import file_details
import io
import system
import ./kernel { Kernel, TerminalState }
import ./syscalls { Processor, Sources }

pub type Role =
  | reading    // nothing but the terminal or another thread will wake it
  | listening  // the terminal may wake it, but so may a timer or the network
  | resting    // only another thread will wake it
  | pausing    // it will wake by itself
  | running    // it's at work, or is waiting for a processor or a disk

// `sleeps` counts the times that it has gone to sleep, so it shows whether it woke in between.
pub data Thread { process: Int, id: Int, role: Role, sleeps: Int }

pub type Activity = waiting | maybe_waiting | busy

// What can make a descriptor readable.
type DescriptorKind =
  | terminal  // an answer
  | peer      // only another thread or process
  | other     // anything else, such as a timer, the network or a different terminal

// In /proc/PID/fdinfo, only an eventfd, a signalfd and a pidfd have these fields.
const peer_fields: List<Text> = ["eventfd-count", "sigmask", "Pid"]

// Linux allows no more epoll descriptors inside one another.
const max_epoll_depth = 5

// The unit of the times in /proc/PID/stat.
const clock_tick = 10ms

// The major and minor numbers of a device.
type Device = (Int, Int)

const controlling_terminal: Device = (5, 0)  // /dev/tty
const no_terminal: Device = (0, 0)

// The player's terminal. `state` is none if it can't be inspected.
type PlayerTerminal { device: Device, state: TerminalState? }

pub fn judge(threads: [Thread]) -> Activity {
  // A player that's only pausing is never taken to be waiting, and nor is one that may go on.
  claim (result is :busy) == threads.all(thread => thread.role is :resting | :pausing | :running)
  claim if result is :waiting { threads.all(thread => thread.role is :reading | :resting) }

  if not threads.any(thread => thread.role is :reading | :listening) { return :busy }
  if threads.any(thread => thread.role is :listening | :pausing | :running) {
    :maybe_waiting
  } else {
    :waiting
  }
}

pub fn is_running(threads: [Thread]) -> Bool { threads.any(thread => thread.role is :running) }

// A wait that includes the terminal may really be for a timer, or for a server's response.
fn role_of_input(kinds: [DescriptorKind], has_timeout: Bool) -> Role {
  may_wake_by_itself = has_timeout or kinds.has(:other)
  match (kinds.has(:terminal), may_wake_by_itself) {
    (true, false) => :reading
    (true, true) => :listening
    (false, false) => :resting
    (false, true) => :pausing
  }
}

// Returns a number from a process's line in /proc/PID/stat. `field` is as in proc_pid_stat(5).
fn stat_field(stat: [u8], field: Size) -> Int? {
  (_, after_name) = stat.cut_last(')')
  (try (try after_name).words().get(field - 3)).to_int()
}

// Returns a process's controlling terminal.
fn parse_terminal(stat: [u8]) -> Device? {
  number = try stat_field(stat, 7)
  ((number >> 8) & 0xfff, (number & 0xff) | ((number >> 12) & 0xfff00))
}

// Returns the processor time of a process and of the children that it has waited for.
fn parse_processor_time(stat: [u8]) -> Duration? {
  var total = 0s
  for field in 14..=17 { total += clock_tick * (try stat_field(stat, field)) }
  total
}

fn terminal_of(pid: Int) -> Device? { parse_terminal(io.read("/proc/{pid}/stat")) }

fn PlayerTerminal.inspect(device: Device) -> PlayerTerminal {
  state = if device == no_terminal { none } else { Kernel.inspect_terminal(device.1) }
  PlayerTerminal { device, state }
}

// Whether a thread that's waiting for the terminal may wake with no further answer.
fn PlayerTerminal.may_wake_reader(self, sources: Sources) -> Bool {
  state = @state else return true

  // The terminal's own timeout ends a read, but not a select or a poll. Unless `min_bytes` is 0, it
  // only starts at a read's first byte, and that may have come already.
  times_reads = not state.reads_lines and state.timeout_tenths > 0 and state.min_bytes != 1
  state.has_input or (times_reads and sources is :one(_))
}

// A process that has no controlling terminal was handed its /dev/tty by one that had.
fn is_terminal(pid: Int, device: Device, terminal: Device) -> Bool {
  if device != controlling_terminal { return device == terminal }
  terminal_of(pid) is some(own) and (own == terminal or own == no_terminal)
}

fn read_descriptor_info(pid: Int, descriptor: u32) -> Text {
  io.read_text("/proc/{pid}/fdinfo/{descriptor}")
}

// An epoll descriptor stands for all of those that it watches. `terminal` is the player's.
fn kinds_of(pid: Int, descriptor: u32, terminal: Device, depth: Int = 0) -> List<DescriptorKind> {
  // The entry is a link, which a path with data in it wouldn't follow.
  entry = system.any_path("/proc/{pid}/fd/{descriptor}")
  file = file_details.metadata(entry, follow: true) else return [:other]
  if file.kind is :pipe { return [:peer] }

  if file.kind is :char_device {
    return [if is_terminal(pid, (file.major, file.minor), terminal) { :terminal } else { :other }]
  }

  info = read_descriptor_info(pid, descriptor)
  if status_field(info, "tfd") is not none and depth < max_epoll_depth {
    watched = syscalls.descriptors_in_epoll(info)
    return watched.flat_map(inner => kinds_of(pid, inner, terminal, depth + 1))
  }

  [if peer_fields.any(field => status_field(info, field) is not none) { :peer } else { :other }]
}

// Returns none if the process's memory can't be read.
fn descriptors_of(pid: Int, sources: Sources) -> List<u32>? {
  match sources {
    :one(descriptor) => [descriptor]
    :select_set(0, _) => []
    :select_set(address, count) => {
      bits = try Kernel.read_memory(pid, address, Int(count).ceil_div(8))
      syscalls.descriptors_in_set(bits, count)
    }
    :poll_list(address, count) => {
      entries = try Kernel.read_memory(pid, address, Int(count) * syscalls.poll_entry_size)
      syscalls.descriptors_in_poll_list(entries)
    }
    :epoll(epoll) => syscalls.descriptors_in_epoll(read_descriptor_info(pid, epoll))
  }
}

// A thread that we may not inspect counts as listening, so that silence ends its replies.
fn role_of_sleeper(pid: Int, id: Int, terminal: PlayerTerminal, processor: Processor?) -> Role {
  line = io.read_text("/proc/{pid}/task/{id}/syscall") catch io.Error { reason: :denied, .. } {
    return :listening
  }

  match syscalls.parse_wait(line, processor else return :listening) {
    :input(sources, has_timeout) => {
      descriptors = descriptors_of(pid, sources) else return :listening
      kinds = descriptors.flat_map(descriptor => kinds_of(pid, descriptor, terminal.device))
      may_be_woken = kinds.has(:terminal) and terminal.may_wake_reader(sources)
      role_of_input(kinds, has_timeout or may_be_woken)
    }
    :peer => :resting
    :other => :pausing
    :over => :running
    :unknown => :listening
  }
}

fn status_field(status: Str, name: Str) -> Str? {
  (_, rest) = status.cut_text("\n{name}:")
  (try rest).words().first()
}

fn read_status(pid: Int, id: Int) -> Text {
  io.read("/proc/{pid}/task/{id}/status").utf8_lossy()  // A thread's name can be any bytes.
}

fn observe_thread(pid: Int, id: Int, terminal: PlayerTerminal, processor: Processor?) -> Thread? {
  // The count is read after the role. So if two observations agree, the thread slept from the end
  // of the first to the start of the second.
  role: Role = match try status_field(read_status(pid, id), "State") {
    "S" => role_of_sleeper(pid, id, terminal, processor)
    "Z" => :resting
    "T" | "t" => :pausing  // It has been stopped.
    else => :running
  }

  sleeps = try (try status_field(read_status(pid, id), "voluntary_ctxt_switches")).to_int()
  Thread { process: pid, id, role, sleeps }
}

fn children_of(pid: Int, id: Int) -> List<Int> {
  io.read_text("/proc/{pid}/task/{id}/children").words().filter_map(word => word.to_int())
}

fn observe_family(leader: Int, processor: Processor?) -> List<Thread>? {
  status = read_status(leader, leader)
  if status_field(status, "State") == "Z" and status_field(status, "Threads") == "1" { return none }

  // This comes first, so that no thread is seen asleep while its answer is still on the way.
  terminal = PlayerTerminal.inspect(try terminal_of(leader))

  // The leader's parent only tracks it, and adopts any of its descendants that are orphaned.
  tracker = try (try status_field(status, "PPid")).to_int()
  var threads = List<Thread>(), processes = children_of(tracker, tracker)
  while processes.pop() is some(pid) {
    for id in io.list_names("/proc/{pid}/task").filter_map(name => name.to_int()) {
      threads.push(try observe_thread(pid, id, terminal, processor))
      processes.append(children_of(pid, id))
    }
  }

  threads
}

// Returns the threads of a child that was started as a tree, and of all its descendants. Returns
// none if the child has exited, or if they couldn't all be read, as when one of them exits
// meanwhile.
pub fn observe(leader: Int, processor: Processor?) -> List<Thread>? {
  observe_family(leader, processor) catch _ { none }
}

// Returns all that these threads' processes have used, or none if one of them has gone.
pub fn processor_time(threads: [Thread]) -> Duration? {
  var total = 0s
  for pid in Set.of(threads.map(thread => thread.process)) {
    stat = io.read("/proc/{pid}/stat") catch _ { return none }
    total += try parse_processor_time(stat)
  }

  total
}
