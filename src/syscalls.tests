fn on_x86(call: Str) -> Wait {
  parse_wait("{call} 0x7ffc92dd23b8 0x7f0ab7cf12ad\n", :x86_64)
}

test "a read is known by its number on each processor" {
  expect on_x86("0 0x3 0x55a0 0x1000 0x0 0x0 0x0") == :input(:one(3), false)
  expect parse_wait("63 0x0 0x55a0 0x1 0x0 0x0 0x0 0x7f 0x7f", :aarch64) == :input(:one(0), false)
  expect parse_wait("0 0x0 0x55a0 0x1 0x0 0x0 0x0 0x7f 0x7f", :aarch64) == :other
}

test "a timeout is noticed, however it's passed" {
  expect on_x86("270 0x1 0x70 0x0 0x0 0x0 0x0") == :input(:select_set(0x70, 1), false)
  expect on_x86("270 0x1 0x70 0x0 0x0 0x90 0x0") == :input(:select_set(0x70, 1), true)
  expect on_x86("7 0x70 0x2 0xffffffff 0x0 0x0 0x0") == :input(:poll_list(0x70, 2), false)
  expect on_x86("7 0x70 0x2 0x1f4 0x0 0x0 0x0") == :input(:poll_list(0x70, 2), true)
  expect on_x86("281 0xd 0x70 0x400 0xffffffffffffffff 0x0 0x8") == :input(:epoll(13), false)
  expect on_x86("202 0x70 0x80 0x0 0x0 0x0 0x0") == :peer
  expect on_x86("202 0x70 0x80 0x0 0x90 0x0 0x0") == :other
}

test "a thread that sleeps or runs isn't waiting for input" {
  expect on_x86("230 0x0 0x0 0x70 0x70 0x0 0x0") == :other
  expect parse_wait("running\n", :x86_64) == :over
  expect parse_wait(each("-1 0x7ffc 0x7f0a\n", ""), :x86_64) == :other
}

test "only the descriptors that are to be read are listed" {
  expect descriptors_in_set([0b1001, 0b110], 10) == [0, 3, 9]

  to_read: List<u8> = [4, 0, 0, 0, 1, 0, 0, 0]
  to_write: List<u8> = [5, 0, 0, 0, 4, 0, 0, 0]
  switched_off: List<u8> = [255, 255, 255, 255, 1, 0, 0, 0]
  expect descriptors_in_poll_list(to_write + to_read + switched_off) == [4]

  fdinfo =
    "pos:\t0\ntfd:       17 events:       19 data: 11\ntfd:        9 events:       1c data: 9\n"
  expect descriptors_in_epoll(fdinfo) == [17]
}
