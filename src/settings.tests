test "only the player has to be given" {
  settings = parse(`{"player": ["sh", "lesson.sh"]}`)
  expect settings.player == ["sh", "lesson.sh"] and settings.patterns.is_empty()
  expect settings.quiet == 300ms and settings.timeout == 30s and settings.is_confined
}

test "a mistake is refused, and not ignored" {
  mistake = each(
    `{}`,
    `{"player": []}`,
    `{"player": "sh lesson.sh"}`,
    `{"player": ["sh"], "varaible": []}`,
    `{"player": ["sh"], "quiet_ms": 0}`,
  )
  expect parse(mistake) fails Trouble { .. }
}

test "a bad pattern is named" {
  expect parse(`{"player": ["sh"], "variable": ["today"]}`) fails Trouble {
    message: `takeback.json: the pattern "today" has no {digits}, {word} or {text} in it`,
  }
}
