// These tests run the real main on a simulated network and clock.
import tasks
import server/scenarios { checkpoint, send_sigterm, wait, write_bytes }

fn with_server(scenario: fn()) {
  scenarios.run(main, settings: ["--listen", "127.0.0.1:8090"], scenario)
}

// Sends text on the named connection, which stays open, and returns what arrives within a second.
fn send(student: Str, text: Str) -> Text { write_bytes(student, text, 1s).bytes().utf8_lossy() }

fn receive(student: Str) -> Text { send(student, "") }

test "the server speaks first, forgives a typo and hangs up on quit" with scenarios {
  with_server(() => {
    expect receive("a").starts_with("PLAY THE UNKIND SCHEDULER\n")
    expect send("a", "qiut\n").starts_with("I don't know that command.")
    expect send("a", "defend all\n")
      == "The budget is a number from 1 to 200000.\n\ncounter/break> "

    reply = write_bytes("a", "quit\r\n", 1s)
    expect reply.bytes() == "Goodbye.\n"
    expect reply.is_closed()
  })
}

test "a line that's too long is skipped whole" with scenarios {
  with_server(() => {
    _ = receive("a")
    expect send("a", " ".repeat(5000) + "quit\n") == "That line is too long.\n\ncounter/break> "
    expect send("a", "quit\n") == "Goodbye.\n"
  })
}

test "a student may think for most of an hour, but not for longer" with scenarios {
  with_server(() => {
    _ = receive("a")
    wait(59m)
    expect receive("a") == ""
    wait(5m)
    expect receive("a") == "\nYou've been away too long. Goodbye.\n"
  })
}

test "a shutdown says goodbye to an idle student, and doesn't wait" with scenarios {
  with_server(() => {
    _ = receive("a")
    _ = send("a", "\n")
    since = checkpoint()
    send_sigterm()
    expect receive("a") == "\nThe server is shutting down. Goodbye.\n"
    expect since.exit_codes() == [0]
    elapsed_ms = checkpoint().at - since.at
    expect elapsed_ms < 1000
  })
}

test "students who play at once each get a verdict on their own repair" with scenarios {
  with_server(() => {
    repairs = ["", "wrap a 1 2 m\nwrap b 1 2 m\n", "add a 1 unlock m\n"]
    replies = simulate(only: [], () => tasks.map_index(3, i => {
      _ = receive("student-{i}")
      send("student-{i}", "a b a b\n{repairs[i]}defend\n")
    }))

    expect replies.map(reply => reply.contains("> BROKEN")) == [true, false, true]
    expect replies.map(reply => reply.contains("> CORRECT")) == [false, true, false]
    expect replies.map(reply => reply.contains("BAD UNLOCK")) == [false, false, true]
    expect receive("latecomer").ends_with("counter/break> ")
  })
}
