// Looks at a player's threads in /proc, to tell whether it's waiting for an answer.
import file_details
import io
import system
import ./kernel { Kernel }
import ./syscalls { Processor, Sources }

pub type Role =
  | reading    // nothing but the terminal or another thread will wake it
  | listening  // the terminal may wake it, but so may a timer or the network
  | resting    // only another thread will wake it
  | working    // it's running, or will wake by itself

// `sleeps` counts the times that it has gone to sleep, so it shows whether it woke in between.
pub data Thread { id: Int, role: Role, sleeps: Int }

pub type Activity = waiting | maybe_waiting | busy

type DescriptorKind = terminal | socket | other

pub fn judge(threads: [Thread]) -> Activity {
  // A player that's only pausing is never taken to be waiting, and nor is one that may go on.
  claim (result is :busy) == threads.all(thread => thread.role is :resting | :working)
  claim if result is :waiting { threads.all(thread => thread.role is :reading | :resting) }

  if not threads.any(thread => thread.role is :reading | :listening) { return :busy }
  if threads.any(thread => thread.role is :listening | :working) {
    :maybe_waiting
  } else {
    :waiting
  }
}

// A wait that includes the terminal and a socket may really be for a server's response.
fn role_of_input(kinds: [DescriptorKind], has_timeout: Bool) -> Role {
  may_wake_by_itself = has_timeout or kinds.has(:socket)
  match (kinds.has(:terminal), may_wake_by_itself) {
    (true, false) => :reading
    (true, true) => :listening
    (false, false) => :resting
    (false, true) => :working
  }
}

fn kind_of(pid: Int, descriptor: u32) -> DescriptorKind {
  // The entry is a link, which a path with data in it wouldn't follow.
  entry = system.any_path("/proc/{pid}/fd/{descriptor}")
  file = file_details.metadata(entry, follow: true) else return :other
  match (file.kind, file.major, file.minor) {
    (:char_device, 136..=143, _) | (:char_device, 5, 0) => :terminal  // /dev/pts/N or /dev/tty
    (:socket, _, _) => :socket
    else => :other
  }
}

// Returns none if the process's memory can't be read.
fn descriptors_of(pid: Int, sources: Sources) -> List<u32>? {
  match sources {
    :one(descriptor) => [descriptor]
    :select_set(0, _) => []
    :select_set(address, count) => {
      bits = try Kernel.read_memory(pid, address, Int(count).ceil_div(8))
      syscalls.descriptors_in_set(bits, count)
    }
    :poll_list(address, count) => {
      entries = try Kernel.read_memory(pid, address, Int(count) * syscalls.poll_entry_size)
      syscalls.descriptors_in_poll_list(entries)
    }
    :epoll(epoll) => syscalls.descriptors_in_epoll(io.read_text("/proc/{pid}/fdinfo/{epoll}"))
  }
}

// A thread that we may not inspect counts as listening, so that silence ends its replies.
fn role_of_sleeper(pid: Int, id: Int, processor: Processor?) -> Role {
  line = io.read_text("/proc/{pid}/task/{id}/syscall") catch io.Error { reason: :denied, .. } {
    return :listening
  }

  match syscalls.parse_wait(line, processor else return :listening) {
    :input(sources, has_timeout) => {
      descriptors = descriptors_of(pid, sources) else return :listening
      role_of_input(descriptors.map(descriptor => kind_of(pid, descriptor)), has_timeout)
    }
    :peer => :resting
    :other => :working
    :unknown => :listening
  }
}

fn status_field(status: Str, name: Str) -> Str? {
  (_, rest) = status.cut_text("\n{name}:")
  (try rest).words().first()
}

fn read_status(pid: Int, id: Int) -> Text {
  io.read("/proc/{pid}/task/{id}/status").utf8_lossy()  // A thread's name can be any bytes.
}

fn observe_thread(pid: Int, id: Int, processor: Processor?) -> Thread? {
  // The count is read after the role. So if two observations agree, the thread slept from the end
  // of the first to the start of the second.
  role: Role = match try status_field(read_status(pid, id), "State") {
    "S" => role_of_sleeper(pid, id, processor)
    "Z" => :resting
    else => :working
  }

  sleeps = try (try status_field(read_status(pid, id), "voluntary_ctxt_switches")).to_int()
  Thread { id, role, sleeps }
}

fn children_of(pid: Int, id: Int) -> List<Int> {
  io.read_text("/proc/{pid}/task/{id}/children").words().filter_map(word => word.to_int())
}

fn observe_family(leader: Int, processor: Processor?) -> List<Thread>? {
  status = read_status(leader, leader)
  if status_field(status, "State") == "Z" and status_field(status, "Threads") == "1" { return none }

  // The leader's parent only tracks it, and adopts any of its descendants that are orphaned.
  tracker = try (try status_field(status, "PPid")).to_int()
  var threads = List<Thread>(), processes = children_of(tracker, tracker)
  while processes.pop() is some(pid) {
    for id in io.list_names("/proc/{pid}/task").filter_map(name => name.to_int()) {
      threads.push(try observe_thread(pid, id, processor))
      processes.append(children_of(pid, id))
    }
  }

  threads
}

// Returns the threads of a child that was started as a tree, and of all its descendants. Returns
// none if the child has exited, or if they couldn't all be read, as when one of them exits
// meanwhile.
pub fn observe(leader: Int, processor: Processor?) -> List<Thread>? {
  observe_family(leader, processor) catch _ { none }
}
