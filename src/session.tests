// Sends each line in turn, and returns the last reply.
fn Session.say(edit self, lines: Str) -> Text {
  var reply = ""
  for line in lines.lines() {
    reply = @respond(command.parse(line)) catch mistake { mistake.advice }
  }

  reply
}

test "a student moves between puzzles by name or by number" {
  var session = new()
  expect session.say("play 3").contains(": Two careful bankers\n")
  expect session.say("play nothing") == "There's no such puzzle. Type list to see them."
  expect session.say("list").contains("\n> 3  transfer")
  expect session.say("play counter") == session.say("show")
}
