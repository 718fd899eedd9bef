test "a terminal shows an answer once, however its echo is split" {
  var screen = Screen { shows_typing: true }
  reply = each("tea\nMilk? ", "tea\r\r\nMilk? ").bytes
  split = each(0..=10)
  screen.expect_echo("tea")
  screen.show_player(reply[..split])
  screen.show_player(reply[split..])
  expect screen.output == "Milk? ".bytes
}

test "text that only begins like the echo is shown" {
  var screen = Screen { shows_typing: true }
  screen.expect_echo("tea")
  screen.show_player("te")
  screen.show_player("rrible\n")
  expect screen.output == "terrible\n".bytes
}

test "piped input reads like a conversation, with the prompt repeated after a command" {
  var screen = Screen { shows_typing: false }
  screen.show_player("Hello\nName? ")
  screen.prompt_for_answer()
  screen.note_typed(":x")
  screen.say("no")
  screen.prompt_for_answer()
  screen.expect_echo("Ann")
  screen.show_player("Ann\nBye")
  screen.prompt_for_command()
  expect screen.output == "Hello\nName? :x\n[takeback] no\nName? Ann\nBye\ntakeback> ".bytes
}
