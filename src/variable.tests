fn is_same(first: Str, second: Str, sources: [Str]) -> Bool {
  is_same_text(first, second, sources.map(source => Pattern.parse(source)))
}

test "only what's in a hole may differ" {
  clock = ["at \{digits}:\{digits}"]
  expect is_same("Began at 9:05. Ready?", "Began at 10:41. Ready?", clock)
  expect not is_same("Began at 9:05. Ready?", "Began at 10:41. Set?", clock)
  expect not is_same("Began at 9:05.", "Began at noon.", clock)
  expect not is_same("Began at 9:05 with 3", "Began at 9:05 with 4", clock)
  expect not is_same("Began at 9:05.", "Began at 9:06.", [])
}

test "each kind of hole stops where it should" {
  expect is_same("id a-1 ok", "id b/22 ok", ["id \{word}"])
  expect not is_same("id a ok", "id a no", ["id \{word}"])
  expect is_same("Tip: go slowly\nNext", "Tip: ask\nNext", ["Tip: \{text}"])
  expect not is_same("Tip: go\nNext", "Tip: go\nLast", ["Tip: \{text}"])
  expect not is_same("Tip: go\n", "Tip: \n", ["Tip: \{text}"])
}

test "a hole in the middle doesn't swallow the rest of the line" {
  expect is_same("Hi Ann Lee! You got 3!", "Hi Bo! You got 3!", ["Hi \{text}!"])
  expect not is_same("Hi Ann! You got 3!", "Hi Ann! You got 4!", ["Hi \{text}!"])
}

test "one pattern's text can't stand in for another's, or for the pattern as it's written" {
  expect not is_same("a1", "b1", ["a\{digits}", "b\{digits}"])
  expect not is_same("a1", "a\{digits}", ["a\{digits}"])
}

test "a pattern is checked when it's read" {
  expect is_same("\{1}", "\{2}", ["\{\{\{digits}}"])
  expect Pattern.parse(each("\{number}", "\{digits", "\{}")) fails PatternError.unknown_hole
  expect Pattern.parse(each("", "plain")) fails PatternError.no_hole
  expect Pattern.parse("a\n\{word}") fails PatternError.line_break
}

test "a long line that almost matches takes linear time" {
  line = "x".repeat(200_000)
  expect not is_same(line, "{line}y", ["\{text}\{word}!"])
}

table Letter | text: Str {
  a          | "a"
  one        | "1"
  space      | " "
  newline    | "\n"
}

table Token | text: Str {
  a         | "a"
  one       | "1"
  space     | " "
  digits    | "\{digits}"
  word      | "\{word}"
  anything  | "\{text}"
}

type Tokens = List<Token> where it.size <= 4
type Letters = List<Letter> where it.size <= 12

// A slow model, which tries every length for each hole. It returns where the match ends.
fn model_match(tokens: [Token], letters: [Letter], at: Int) -> Int? {
  [token, ..] = tokens else return at
  allowed: List<Letter> = match token {
    :a => [:a]
    :one | :digits => [:one]
    :space => [:space]
    :word => [:a, :one]
    :anything => [:a, :one, :space]
  }

  last_end = if token is :a | :one | :space { min(at + 1, letters.size) } else { letters.size }
  var found = List<Int>()
  for end in at + 1..=last_end {
    if not letters[at..end].all(letter => allowed.has(letter)) { break }
    if model_match(tokens[1..], letters, end) is some(whole) { found.push(whole) }
  }

  if tokens.size == 1 { found.last() } else { found.first() }
}

test "masking agrees with a slow model" (tokens: Tokens, letters: Letters) {
  source = tokens.map(token => token.text).join("")
  if not source.has('{') { return }

  var expected = "", at = 0
  while at < letters.size {
    end = model_match(tokens, letters, at)
    expected.add(if end is none { letters[at].text } else { source })
    at = end else (at + 1)
  }

  text = letters.map(letter => letter.text).join("")
  expect with_holes(text, [Pattern.parse(source)]) == expected.bytes
}

// The model's version of a text, with the number of the pattern in place of each match.
fn model_mask(declared: [Tokens], letters: [Letter]) -> Text {
  if letters.is_empty() { return "" }

  for index, tokens in declared {
    if model_match(tokens, letters, 0) is some(end) {
      return "<{index}>{model_mask(declared, letters[end..])}"
    }
  }

  "{letters[0].text}{model_mask(declared, letters[1..])}"
}

type Declared = List<Tokens> where it.size <= 3

test "with several patterns, the texts that are accepted are the model's" (
  drawn: Declared,
  letters: Letters,
  extra: Letter,
) {
  declared = drawn.filter(tokens => tokens.any(token => token is :digits | :word | :anything))
  sources = declared.map(tokens => tokens.map(token => token.text).join(""))
  patterns = sources.map(source => Pattern.parse(source))
  text = letters.map(letter => letter.text).join("")

  // A text that's drawn by itself would hardly ever be the same.
  for at in 0..=letters.size {
    var longer = copy letters[..]
    longer.insert(at, extra)
    expect is_same_text(text, longer.map(letter => letter.text).join(""), patterns)
      == (model_mask(declared, letters) == model_mask(declared, longer))
  }
}
