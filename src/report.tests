import ./check { Finding }
import ./replay { Divergence }
import ./samples { cafe, turn }

test "only a whole echo is left out of what was spoken" {
  expect spoken_text(turn("tea", each("tea\nMilk?", "tea\r\r\nMilk?"))) == "Milk?".bytes
  expect spoken_text(turn("tea", "teapot\n")) == "teapot\n".bytes
}

test "a check shows each difference once, and passes only if nothing diverges" {
  found = Divergence { point: 1, heard: turn("tea", "tea\nHoney?\n> ") }
  holding = Finding { tip: 4, divergence: none }
  findings = [Finding { tip: 2, divergence: found }, Finding { tip: 3, divergence: found }, holding]
  text = """
    branch 2 ("tea" "milk") diverges at point 1, after "tea"
        tea
      - Milk or lemon?
      + Honey?
        >\u{20}
    branch 3 ("tea" "lemon") diverges at point 1, as above
    branch 4 ("coffee") holds
    1 holding, 2 diverging, 0 retaken

    """
  assessments = status.assess(cafe(), findings)
  expect of_check(cafe(), assessments, []) == text and not status.has_passed(assessments)
  expect status.has_passed(status.assess(cafe(), [holding]))
}
