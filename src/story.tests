import ./samples { turn }

test "a turn is the same only with the same answer, text and ending" {
  price = [Pattern.parse("\{digits} coins")]
  recorded = turn("tea", "2 coins")
  expect is_same_turn(recorded, turn("tea", "15 coins"), price)
  expect not is_same_turn(recorded, turn("tea", "15 coins"), [])
  expect not is_same_turn(recorded, turn("Tea", "2 coins"), price)
  expect not is_same_turn(recorded, turn("tea", "2 coins", :exited(0)), price)
}

test "an answer is one line that a terminal passes on whole" {
  expect Answer.of(each("", "café\tau lait")) is not none
  expect Answer.of(each("a\nb", "a\r", "\u{3}", "\u{7f}")) is none
  expect Answer.of("a".repeat(4095)) is not none and Answer.of("a".repeat(4096)) is none
}
