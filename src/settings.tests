test "only the player has to be given" {
  settings = parse(`{"player": ["sh", "lesson.sh"]}`)
  expect settings.player == ["sh", "lesson.sh"] and settings.patterns.is_empty()
  expect settings.quiet == 300ms and settings.timeout == 30s and settings.is_confined
  expect settings.prompt is none
}

test "a mistake is refused, and not ignored" {
  mistake = each(
    `{}`,
    `{"player": []}`,
    `{"player": "sh lesson.sh"}`,
    `{"player": ["sh"], "varaible": []}`,
    `{"player": ["sh"], "quiet_ms": 0}`,
  )
  expect parse(mistake) fails Trouble { .. }
}

test "a bad pattern is named" {
  expect parse(`{"player": ["sh"], "variable": ["today"]}`) fails Trouble {
    message: `takeback.json: the pattern "today" has no {digits}, {word} or {text} in it`,
  }
}

fn parse_with_prompt(prompt: Str) -> Settings {
  parse("\{\"player\": [\"sh\"], \"prompt\": {json.quote(prompt)}}")
}

test "a prompt is taken as it's written" {
  prompt = each("> ", " ", "~", "Thé\u{a0}» ", `{word}`)
  expect parse_with_prompt(prompt).prompt == prompt
}

test "an empty prompt is refused" {
  expect parse_with_prompt("") fails Trouble { message: `takeback.json: "prompt": can't be empty` }
}

test "a prompt with a control character is refused" {
  control = each("\u{0}", "\t", "\n", "\r", "\u{1b}[m", "\u{1f}", "\u{7f}", "\u{80}", "\u{9f}")
  expect parse_with_prompt(">{control} ") fails Trouble {
    message: `takeback.json: "prompt": can't have a control character in it`,
  }
}
