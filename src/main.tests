// These tests run the real main on a simulated network and clock.
import tasks
import server/scenarios { checkpoint, run_command, send_sigterm, wait, write_bytes }
import ./samples { bom, half_answered_till, sloppy, till, till_named, till_titled, with_line }

fn with_server(scenario: fn()) {
  scenarios.run(main, settings: ["--listen", "127.0.0.1:8090"], scenario)
}

// Sends text on the named connection, which stays open, and returns what arrives within a second.
fn send(student: Str, text: Str) -> Text { write_bytes(student, text, 1s).bytes().utf8_lossy() }

fn receive(student: Str) -> Text { send(student, "") }

test "the server speaks first, forgives a typo and hangs up on quit" with scenarios {
  with_server(() => {
    expect receive("a").starts_with("PLAY THE UNKIND SCHEDULER\n")
    expect send("a", "qiut\n").starts_with("I don't know that command.")
    expect send("a", "defend all\n")
      == "The budget is a number from 1 to 200000.\n\ncounter/break> "

    reply = write_bytes("a", "quit\r\n", 1s)
    expect reply.bytes() == "Goodbye.\n"
    expect reply.is_closed()
  })
}

test "a line that's too long is skipped whole" with scenarios {
  with_server(() => {
    _ = receive("a")
    expect send("a", " ".repeat(5000) + "quit\n") == "That line is too long.\n\ncounter/break> "
    expect send("a", "quit\n") == "Goodbye.\n"
  })
}

test "a line may have 4,096 bytes, without its line end" with scenarios {
  line_end = each("\n", "\r\n")
  hint = "What if both threads read before either of them writes?\n\ncounter/break> "
  with_server(() => {
    _ = receive("a")
    expect send("a", " ".repeat(4092) + "hint{line_end}") == hint
    expect send("a", " ".repeat(4093) + "hint{line_end}")
      == "That line is too long.\n\ncounter/break> "
    expect send("a", "hint{line_end}") == hint
  })
}

test "? is the same as help, and exit is the same as quit" with scenarios {
  with_server(() => {
    _ = receive("a")
    help = send("a", "help\n")
    expect help.starts_with("Puzzles\n") and send("a", "?\n") == help

    reply = write_bytes("a", "exit\n", 1s)
    expect reply.bytes() == "Goodbye.\n"
    expect reply.is_closed()
  })
}

test "an HTTP request closes a connection only if it's the first line" with scenarios {
  request = "GET / HTTP/1.1" + each("\n", "\r\n")
  with_server(() => {
    _ = receive("browser")
    reply = write_bytes("browser", request, 1s)
    expect reply.bytes().is_empty()
    expect reply.is_closed()

    _ = receive("a")
    _ = send("a", "show\n")
    expect send("a", request)
      == "I don't know that command. Type help to see them all.\n\ncounter/break> "
    expect send("a", "a b a b\n").ends_with("counter/repair> ")
  })
}

test "a student may think for most of an hour, but not for longer" with scenarios {
  with_server(() => {
    _ = receive("a")
    wait(59m)
    expect receive("a") == ""
    wait(5m)
    expect receive("a") == "\nYou've been away too long. Goodbye.\n"
  })
}

test "a shutdown says goodbye to an idle student, and doesn't wait" with scenarios {
  with_server(() => {
    _ = receive("a")
    _ = send("a", "\n")
    since = checkpoint()
    send_sigterm()
    expect receive("a") == "\nThe server is shutting down. Goodbye.\n"
    expect since.exit_codes() == [0]
    elapsed_ms = checkpoint().at - since.at
    expect elapsed_ms < 1000
  })
}

test "students who play at once each get a verdict on their own repair" with scenarios {
  with_server(() => {
    repairs = ["", "wrap a 1 2 m\nwrap b 1 2 m\n", "add a 1 unlock m\n"]
    replies = simulate(only: [], () => tasks.map_index(3, i => {
      _ = receive("student-{i}")
      send("student-{i}", "a b a b\n{repairs[i]}defend\n")
    }))

    expect replies.map(reply => reply.contains("> BROKEN")) == [true, false, true]
    expect replies.map(reply => reply.contains("> CORRECT")) == [false, true, false]
    expect replies.map(reply => reply.contains("BAD UNLOCK")) == [false, false, true]
    expect receive("latecomer").ends_with("counter/break> ")
  })
}

test "students who share a teacher's puzzles each have their own progress" with scenarios {
  settings = ["--listen", "127.0.0.1:8090", "--puzzles", "class.txt"]
  scenarios.run(main, settings: settings, files: [("class.txt", "{till}\n{sloppy}")], () => {
    repairs = ["", "add ann 2 unlock key\n"]
    replies = simulate(only: [], () => tasks.map_index(2, i => {
      expect receive("student-{i}").contains("Puzzle 1 of 10: The lost update\n")
      send("student-{i}", "play 10\na\n{repairs[i]}defend\n")
    }))

    expect replies.map(reply => reply.contains("> BROKEN")) == [true, false]
    expect replies.map(reply => reply.contains("> CORRECT")) == [false, true]
    _ = receive("latecomer")
    expect send("latecomer", "play sloppy\n").ends_with("sloppy/break> ")
  })
}

test "files that each began with a byte order mark can be joined, and played" with scenarios {
  settings = ["--listen", "127.0.0.1:8090", "--puzzles", "class.txt"]
  joined = "{bom}{till}\n{bom}{till_named("two")}\n"
  scenarios.run(main, settings: settings, files: [("class.txt", joined)], () => {
    _ = receive("a")
    list = send("a", "list\n")
    expect list.contains("\n  9   till ") and list.contains("\n  10  two ")
    expect send("a", "play two\nclerk1 clerk2 clerk1 clerk2\n")
      .contains("\nPROMISE BROKEN: cash is 25, and should be 30.\n")
  })
}

// What the server prints when it refuses a file. It mustn't have said that it's listening.
fn refusal(file: Str) -> Text {
  result = run_command("--listen 127.0.0.1:8090 --puzzles {file}")
  expect result.exit_code == 1 and result.stdout == ""
  result.stderr
}

test "a file that's bad or unreadable is refused, and the server doesn't listen" with scenarios {
  scenarios.run(main, autostart: false, () => {
    scenarios.write_file("typo.txt", with_line(till, "r = read cash", "r = read money"))
    expect refusal("typo.txt") == "typo.txt, line 13: This puzzle has no variable called 'money'.\n"

    scenarios.write_file("title.txt", till_titled("x".repeat(201)))
    expect refusal("title.txt") == "title.txt, line 2: A title has at most 200 characters.\n"

    scenarios.write_file("half.txt", half_answered_till())
    expect refusal("half.txt") == """
      half.txt, line 1: A schedule breaks the answer.
      PROMISE BROKEN: cash is 25, and should be 30.
      A shortest schedule: step clerk1 clerk1 clerk2 clerk1 clerk1 clerk2

      """

    scenarios.write_file("binary.txt", concat([till, "\n# ", [0xff]]))
    expect refusal("binary.txt").contains("UTF-8")
    expect refusal("missing.txt").contains("no such file")
  })
}

test "an option that's given twice is refused by name, and the server doesn't listen"
    with scenarios {
  (option, arguments) = each(
    ("--puzzles", "--listen 127.0.0.1:0 --puzzles till.txt --puzzles two.txt"),
    ("--puzzles", "--listen 127.0.0.1:0 --puzzles=till.txt --puzzles=two.txt"),
    ("--puzzles", "--listen 127.0.0.1:0 --puzzles till.txt --puzzles till.txt"),
    ("--puzzles", "--listen 127.0.0.1:0 --puzzles missing.txt --puzzles two.txt"),
    ("--puzzles", "--puzzles=till.txt --listen 127.0.0.1:0 --puzzles two.txt"),
    ("--listen", "--listen 127.0.0.1:0 --listen 127.0.0.1:0"),
    ("--listen", "--listen=127.0.0.1:8090 --puzzles till.txt --listen=127.0.0.1:8091"),
  )
  scenarios.run(main, autostart: false, () => {
    scenarios.write_file("till.txt", till)
    scenarios.write_file("two.txt", till_named("two"))
    result = run_command(arguments)
    expect result.exit_code == 2 and result.stdout == ""
    expect result.stderr.contains(option)
  })
}

test "the server has to be told where to listen" with scenarios {
  scenarios.run(main, autostart: false, () => {
    result = run_command("")
    expect result.exit_code == 2 and result.stdout == ""
    expect result.stderr.contains("--listen")
  })
}

test "on a port that's in use, the server exits and doesn't say that it's listening"
    with scenarios {
  with_server(() => {
    result = run_command("--listen 127.0.0.1:8090")
    expect result.exit_code == 1 and result.stdout == ""
    expect not result.stderr.contains("listening on")
  })
}

test "the file may be named before the address" with scenarios {
  settings = ["--puzzles", "till.txt", "--listen", "127.0.0.1:8090"]
  scenarios.run(main, settings: settings, files: [("till.txt", till)], () => {
    _ = receive("a")
    expect send("a", "play till\n").ends_with("till/break> ")
  })
}
