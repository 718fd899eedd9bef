fn ends(text: [u8], prompt: Prompt) -> Bool { ends_with_prompt(styles.strip(text), prompt) }

test "a prompt may be the end of a longer line" {
  expect ends(each("> ", "Tea?\n> ", "Name> ", "> > "), "> ")
  expect ends(concat([[0xff], "Thé » "]), "é » ")
}

test "sequences are skipped before, inside and after a prompt" {
  expect ends("\u{1b}[1mName>\u{1b}[0m \u{1b}[7G\u{1b}[?25h", each("> ", "Name> "))
}

test "a prompt with anything else after it ends nothing" {
  after =
    each("\n", "\r", " ", "x", "\u{7}", "\u{1b}", "\u{1b}7", "\u{1b}[", "\u{1b}[7", "\u{1b}[mx")
  expect not ends("Name> {after}", "> ")
}

test "a part of a prompt, or one inside a sequence, isn't a prompt" {
  expect not ends(each("", ">", " ", "\u{1b}[> ", "\u{1b}[> m"), "> ")
  expect not ends("\u{1b}[0m", "m")
}

test "a prompt has no holes" {
  expect ends(`{digits}> `, `{digits}> `)
  expect not ends("12> ", `{digits}> `)
}
