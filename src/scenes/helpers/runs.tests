// The commands that many tests run on the tree in t, and the answers that they expect.
import server/scenarios { CommandResult, read_file, run_command }

pub fn move_sales() -> CommandResult { run_command("move t -", input: "us/sales -> eu/") }

// These two make the list that's in the file `moves`.
pub fn move_listed() -> CommandResult { run_command("move t moves") }
pub fn move_and_prune() -> CommandResult { run_command("move t moves --prune") }

pub fn recover() -> CommandResult { run_command("recover t") }
pub fn is_pending() -> Bool { read_file("t/.rehome-journal/job") is not none }

pub fn has_sales_moved() -> Bool { read_file("t/eu/sales/q1.dashboard") is not none }

pub type Stage = planning | under_way | moved

pub fn stage_of_sales_move() -> Stage {
  if has_sales_moved() { :moved } else if is_pending() { :under_way } else { :planning }
}

pub fn failure(exit_code: Int, message: Str) -> CommandResult {
  CommandResult { exit_code, stderr: "rehome: {message}\n" }
}

pub fn not_the_top() -> CommandResult {
  failure(2, "this isn't the top of a tree: settings.conf needs the line `root`")
}

pub fn misplaced_inherit(line_number: Int, noun: Str = "folder") -> CommandResult {
  advice = "so put `inherit` on the {noun}'s last move"
  failure(1, "line {line_number}: a later move takes this {noun} to another parent, {advice}")
}

// Each line names a dashboard and a setting that it would lose.
pub fn lost_settings(lines: [Text]) -> CommandResult {
  heading = "these settings would change, so use `inherit` or a new folder for the dashboard:"
  failure(1, heading + lines.map(line => "\n  {line}").join(""))
}

pub fn broken_links(paths: [Text]) -> CommandResult {
  heading = "rehome: these links would no longer lead to the same file or folder:\n"
  CommandResult { exit_code: 1, stderr: heading + paths.map(path => "  {path}\n").join("") }
}

pub const tree_changed = "another program changed the tree meanwhile"

pub fn not_made(cause: Str) -> CommandResult { failure(3, "{cause}; nothing was moved") }

pub fn needs_recovery() -> CommandResult {
  failure(4, "a move was interrupted: run `rehome recover`")
}

pub fn was_undone() -> CommandResult { failure(0, "an interrupted move was undone") }

pub fn cannot_undo(obstacle: Str) -> CommandResult {
  failure(4, "an interrupted move can't be undone: {obstacle}")
}
