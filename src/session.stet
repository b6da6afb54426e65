// Carries out one student's commands, and leaves the wording of replies to view. Nothing here is
// shared with another connection.
import ./command { Command }
import ./game { Game, RepairLocked }
import ./holds { LongHold, keeps_limit }
import ./lookup { UnknownName }
import ./program { Program }
import ./puzzles { Puzzle }
import ./repair { Edit, EditRefusal }
import ./search { Budget, is_unbreakable }
import ./view

// There's a game for each puzzle, so switching between them loses nothing.
pub type Session { puzzles: [Puzzle], games: List<Game>, current: Size = 0 }
  // Each game enforces the limit that its puzzle shows.
  claim @games.size == @puzzles.size
    and every at, game in @games { game.longest_hold == @puzzles[at].longest_hold }

pub fn Session.new(offered: [Puzzle]) -> Session {
  Session {
    puzzles: offered,
    games: offered.map(puzzle => Game(puzzle.program, puzzle.longest_hold)),
  }
}

fn Session.game(self) -> edit Game { @games[@current] }

// Names are always looked up in this, since a repair can't change them.
fn Session.original(self) -> read Program { @game().original }

pub fn Session.prompt(self) -> Text { view.prompt(@puzzles[@current], @game().stage) }

pub fn Session.greeting(self) -> Text { view.greeting(@show()) }

pub fn Session.respond(edit self, request: Command) -> Text {
  // Nothing that's done on one puzzle touches another.
  claim @games.size == (old @games).size
    and every at, game in @games { at == old @current or game == (old @games)[at] }
  claim request is :play(_) or @current == old @current

  // Only an edit changes the student's version, or takes back any of their progress.
  claim if request is not :add(_, _, _, _) | :wrap(_, _, _, _) | :remove(_, _) | :clear {
    every at, game in @games { keeps_work(game, (old @games)[at]) }
  }

  // The word that a student reads after a search is true of their version.
  claim if request is :defend(_) and (old self).game().stage is not :breaking {
    if result.starts_with("CORRECT:") {
      is_unbreakable(@game().run.program) and @game().stage is :defended
    } else if result.starts_with("BROKEN:") {
      not is_unbreakable(@game().run.program)
    } else if result.starts_with("TOO LONG:") {
      @game() == (old self).game()
    } else {
      result.starts_with("UNFINISHED:") and @game().stage == (old self).game().stage
    }
  }

  // It's "too long" exactly when a hold is over the puzzle's limit.
  claim if request is :defend(_) and (old self).game().stage is not :breaking {
    result.starts_with("TOO LONG:")
      == not keeps_limit(@game().run.program, @puzzles[@current].longest_hold)
  }

  @carry_out(request) catch problem {
    match problem {
      UnknownName(unknown) => view.unknown_name(unknown)
      RepairLocked(_) => view.repair_locked
      LongHold(hold) => view.long_hold(@game().run.program, hold)
      EditRefusal(reason) => view.edit_refusal(reason)
    }
  }
}

spec fn keeps_work(after: Game, before: Game) -> Bool {
  after.run.program == before.run.program
    and (before.stage is :breaking or after.stage is :defended or after.stage == before.stage)
}

fn Session.carry_out(edit self, request: Command) -> Text {
  match request {
    :help => view.help
    :list => view.list(@puzzles, @games, @current)
    :play(word) => {
      @current = puzzles.find(@puzzles, word) else return view.no_such_puzzle
      @show()
    }
    :show => @show()
    :hint => view.hint(@puzzles[@current], @game().stage)
    :step(names) => @step(names)
    :other(words) => {
      _ = lookup.thread(@original(), words[0]) catch _ { return view.unknown_command }
      @step(words)
    }
    :undo => {
      if not @game().undo() { return view.nothing_to_undo }
      view.position(@game().run)
    }
    :restart => {
      @game().restart()
      view.position(@game().run)
    }
    :add(thread, number, verb, name) => {
      @repair(thread, program => Edit.add(number, lookup.sync(program, verb, name)))
    }
    :wrap(thread, first, last, lock) => {
      @repair(thread, program => Edit.wrap(first, last, lookup.lock(program, lock)))
    }
    :remove(thread, number) => @repair(thread, _ => Edit.remove(number))
    :clear => {
      @game().clear_repair()
      view.position(@game().run)
    }
    :defend(budget) => @defend(budget)
    :quit => view.goodbye
  }
}

fn Session.show(self) -> Text {
  "{view.introduction(@puzzles, @current)}\n\n{view.position(@game().run)}"
}

// Steps each thread in turn, as far as the first that's refused.
fn Session.step(edit self, names: [Text]) -> Text fails UnknownName {
  threads = names.map(name => lookup.thread(@original(), name))
  edit game = @game()
  (steps_before, stage_before) = (game.run.schedule.size, game.stage)

  var refusal: Text? = none
  for id in threads {
    game.step(id) catch reason {
      refusal = view.step_refusal(game.run.program, id, reason)
      break
    }
  }

  var paragraphs = List<Text>()
  if game.run.schedule.size > steps_before {
    paragraphs.push(view.steps(game.run, steps_before))
    paragraphs.push(view.position(game.run))
  }

  if refusal is some(text) { paragraphs.push(text) }
  if game.stage != stage_before { paragraphs.push(view.repair_invitation(game.original)) }
  paragraphs.join("\n\n")
}

// `make_edit` looks up the names in the command, once it's known that the student may repair.
fn Session.repair(
  edit self,
  thread: Str,
  make_edit: fn(Program) -> Edit fails UnknownName,
) -> Text {
  @game().check_unlocked()
  (id, change) = (lookup.thread(@original(), thread), make_edit(@original()))
  @game().repair(id, change)
  view.position(@game().run)
}

fn Session.defend(edit self, budget: Budget) -> Text {
  verdict = @game().defend(budget) else return view.called_off
  report = view.verdict(@game().run.program, verdict)
  if verdict is not :correct(_) { return report }

  next = @games.find_where(game => game.stage is not :defended).map(at => @puzzles[at].name)
  "{report}\n\n{view.lesson(@puzzles[@current], next)}"
}
