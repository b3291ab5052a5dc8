// rehome: moves folders through a tree of inherited settings. README.md describes the commands.
import cli
import io
import system
import ./disk
import ./report

// Moves folders without changing the settings of the dashboards in them.
data Options { command: Command }

type Command =
  | show(tree: cli.File)  // print each dashboard's effective settings

Options is cli.Cli { command as "COMMAND" }

table Outcome | exit_code: u8 {
  unreadable  | 2
  output_lost | 4
}

data Failure { outcome: Outcome, message: Text }

fn show(top: Path) -> Text {
  root = io.Folder.open_to_read(top)
  _lock = root.lock(shared: true)
  report.effective_settings(disk.read_tree(root))
}

fn run(command: Command) {
  output = match command {
    :show(top) => show(top.path())
  } catch e {
    fail match e {
      io.Error(cause) => Failure { outcome: :unreadable, message: cause.unquoted() }
      disk.InvalidTree(cause) => Failure { outcome: :unreadable, message: cause.message }
    }
  }

  // The tree is unlocked by now, so a slow reader holds nobody up.
  io.write_stdout(output) catch e {
    fail Failure { outcome: :output_lost, message: "it's done, but the output was lost: {e}" }
  }
}

fn main() -> u8 {
  options = cli.read<Options>("rehome") catch e { return cli.report(e) }
  run(options.command) catch failure {
    return io.report(failure.outcome.exit_code, "rehome: {system.unquoted_line(failure.message)}")
  }

  0
}
