// rehome: moves folders through a tree of inherited settings. README.md describes the commands.
import cli
import io
import ./commands
import ./disk
import ./failure { Failure }
import ./moves { Move }
import ./refusals

// Moves folders and dashboards without changing any dashboard's settings.
data Options { command: Command }

type Command =
  // make a list of moves, one to a line: FROM -> TO [inherit KEY...], or new PATH
  | move(tree: cli.File, moves: cli.FileOrDash, MoveOptions)
  | show(tree: cli.File)     // print each dashboard's effective settings
  | recover(tree: cli.File)  // undo a move that a crash interrupted

data MoveOptions {
  dry_run: Bool,  // print the report, but change nothing
  prune: Bool,    // remove the folders that the list empties
}

Options is cli.Cli { command as "COMMAND" }
MoveOptions is cli.Cli { dry_run as "-n --dry-run" }

fn read_moves(file: cli.FileOrDash) -> List<Move> {
  contents = io.reader_or_stdin(file.path()).read_all()
  text = contents.utf8()
    else fail Failure { outcome: :unreadable, message: "the moves aren't UTF-8" }
  moves.parse(text)
}

fn dispatch(command: Command) {
  // Moves are only made by `move`, and only without --dry-run. It only prunes with --prune.
  claim before commands.move(_, _, is_dry_run, should_prune) {
    command is :move(_, _, options)
      and is_dry_run == options.dry_run
      and should_prune == options.prune
  }

  match command {
    :move(top, file, options) =>
      commands.move(top.path(), read_moves(file), options.dry_run, options.prune)
    :show(top) => commands.show(top.path())
    :recover(top) => commands.recover(top.path())
  }
}

fn run(command: Command) {
  dispatch(command) catch e {
    fail match e {
      Failure(failure) => failure
      moves.BadMove(bad) => refusals.bad_line(bad.line_number, bad.message)
      io.Error(cause) => Failure { outcome: :unreadable, message: cause.unquoted() }
      disk.InvalidTree(cause) => Failure { outcome: :unreadable, message: cause.message }
    }
  }
}

fn main() -> u8 {
  options = cli.read<Options>("rehome") catch e { return cli.report(e) }
  run(options.command) catch failure {
    commands.warn(failure.message, failure.details)
    return failure.outcome.exit_code
  }

  0
}
