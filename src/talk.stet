// Handles one connection: it reads each line, and sends the reply and the next prompt.
import net
import tasks
import server/listener
import ./command
import ./puzzles { Puzzle }
import ./session { Session }

const max_line_size = 4096

pub fn options(offered: [Puzzle]) -> listener.Options {
  // Stories, hints and lessons may be of any length, and are copied a few times to make a reply.
  text_size = offered.sum(puzzle => {
    [puzzle.story, puzzle.attack_hint, puzzle.repair_hint, puzzle.lesson].sum(text => text.size)
  })

  listener.Options {
    idle_timeout: 1h,  // Students stop to think.
    shutdown_timeout: 4s,
    files_per_connection: 0,
    memory_per_connection: offered.size * (16 << 10),  // A student has a game for each puzzle.

    // The largest search needs about 20 MB, but only a few run at a time.
    limits: tasks.Limits { cpu: :per_slice(10s), memory: (64 << 20) + 8 * text_size },
  }
}

pub fn handle_connection(edit connection: listener.Connection, offered: [Puzzle]) {
  var student = Session(offered)
  var reply = student.greeting()
  loop {
    connection.send("{reply}\n\n{student.prompt()}")
    connection.mark_idle()  // A shutdown doesn't wait for a student who is between commands.
    line = connection.read_line(max_line_size) catch :too_long {
      connection.skip_line()
      reply = "That line is too long."
      continue
    }

    request = command.parse(line) catch mistake {
      reply = mistake.advice
      continue
    }

    // Replies to pasted lines are held back to be sent together, but mustn't wait for a search.
    if request is :defend(_) { connection.flush() }

    reply = student.respond(request)
    if request is :quit { return connection.send("{reply}\n") }
  }
}

// The listener calls this whenever a connection ends, unless handle_connection returned normally.
pub fn send_goodbye(socket: net.Conn, reason: listener.EndReason) {
  match reason {
    :full => _ = Net.write(socket, "\nThe server is full. Try again soon.\n")
    :idle => _ = Net.write(socket, "\nYou've been away too long. Goodbye.\n")
    :draining => _ = Net.write(socket, "\nThe server is shutting down. Goodbye.\n")
    :too_long | :stopped(_) | :closed | :aborted => {}
  }
}
