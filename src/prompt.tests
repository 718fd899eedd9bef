test "a prompt may be the end of a longer line" {
  expect ends_with_prompt(each("> ", "Tea?\n> ", "Name> ", "> > "), "> ")
  expect ends_with_prompt(concat([[0xff], "Thé » "]), "é » ")
}

test "sequences are skipped before, inside and after a prompt" {
  expect ends_with_prompt("\u{1b}[1mName>\u{1b}[0m \u{1b}[7G\u{1b}[?25h", each("> ", "Name> "))
}

test "a prompt with anything else after it ends nothing" {
  after =
    each("\n", "\r", " ", "x", "\u{7}", "\u{1b}", "\u{1b}7", "\u{1b}[", "\u{1b}[7", "\u{1b}[mx")
  expect not ends_with_prompt("Name> {after}", "> ")
}

test "a part of a prompt, or one inside a sequence, isn't a prompt" {
  expect not ends_with_prompt(each("", ">", " ", "\u{1b}[> ", "\u{1b}[> m"), "> ")
  expect not ends_with_prompt("\u{1b}[0m", "m")
}

test "a prompt has no holes" {
  expect ends_with_prompt(`{digits}> `, `{digits}> `)
  expect not ends_with_prompt("12> ", `{digits}> `)
}
