// unkind-scheduler --listen HOST:PORT [--puzzles FILE]
//
// A dialogue over TCP in which students break small concurrent programs, and then repair them.

import cli
import io
import net
import tasks
import server/listener
import ./puzzles { Puzzle, built_in }
import ./talk
import ./trial

data Options is cli.Cli {
  listen: net.Address,  // where students connect
  puzzles: cli.File?,   // a teacher's own puzzles, which follow the eight
}

// The exit code is 2 for a bad option, and 1 for any other failure.
fn main() {
  Options { listen: address, puzzles: file } =
    cli.read<Options>("unkind-scheduler", reject_repeats: true)
  offered = if file is some(given) { built_in + read_puzzles(given) } else { copy built_in }
  has_listened = listener.serve(
    address.host,
    address.port,
    talk.options(offered),
    port => Console.line("listening on {address.line_with_port(port)}"),
    connection => talk.handle_connection(edit connection, offered),
    talk.send_goodbye,
  )
  if not has_listened { tasks.quit(1) }
}

fn read_puzzles(file: cli.File) -> List<Puzzle> {
  text = io.read_text(file.path())
  trial.load(text) catch problem {
    io.print_error("{file.text()}, line {problem.line_number}: {problem.reason}")
    tasks.quit(1)
  }
}
