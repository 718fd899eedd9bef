test "a line is an answer, exactly as it was typed, unless it has a colon" {
  line = each("", " yes ", "tree", " :tree")
  expect parse(line) == :answer(line)
  expect parse("::)") == :answer(":)")
  expect parse(":tree ") == :tree and parse(":tree all") == :tree_all
  expect parse(":diff") == :diff and parse(":accept all") == :accept(:all)
  expect parse(":accept 4 0") == :accept(:points([4, 0]))
  expect parse(":retake") == :retake(none) and parse(":retake 2") == :retake(2)
  expect parse(":retake 2 anyway") == :retake_anyway(2)
  expect parse(":back") == :back(1) and parse(":back 3") == :back(3) and parse(":go 0") == :go(0)
}

test "what can't be sent or understood is refused" {
  expect parse(
    each(":", ":)", ":tree 1", ":go", ":go -1", ":back 99999999999999999999", "up\u{1b}[A")
  ) fails Trouble { .. }
  expect parse(each(":retake anyway", ":retake anyway 2", ":retake 2 now")) fails Trouble { .. }
  expect parse(each(":accept", ":accept all 1", ":accept 1 all", ":diff 1")) fails Trouble { .. }
  expect parse([255]) fails Trouble { message: "that line isn't UTF-8" }
}
