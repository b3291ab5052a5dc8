// Words each reason for which a list is refused.
import ./failure { Failure }
import ./plan { BreaksLock, Loss }
import ./report { describe }
import ./settings_file
import ./tree { Tree }
import ./tree_path

fn refused(message: Str, take details: List<Text> = []) -> Failure {
  Failure { outcome: :refused, message, details }
}

pub fn bad_line(line_number: Int, reason: Str) -> Failure {
  refused("line {line_number}: {reason}")
}

// `shape` has the folders where the moves would have put them.
pub fn broken_lock(shape: Tree, broken: BreaksLock) -> Failure {
  paths = shape.paths()
  lock_file = settings_file.path_in(paths[broken.locker])
  verb = if broken.folder == broken.locker { "inherit" } else { "keep" }
  lock = "{lock_file} locks {broken.key} as {describe(broken.locked)}"
  refused("{lock}, so {paths[broken.folder]} can't {verb} it as {describe(broken.wanted)}")
}

// Names each dashboard by its path in `before`.
pub fn lost_settings(before: Tree, losses: [Loss]) -> Failure {
  paths = before.paths()
  lines = losses.map(loss => {
    path = tree_path.join(paths[loss.trip.start.folder], loss.trip.start.name)
    change = "{loss.key}: {describe(loss.was)} -> {describe(loss.now)}"
    "line {loss.trip.line_number}: {path}: {change}"
  })

  refused("these settings would change, so use `inherit` or a new folder for the dashboard:", lines)
}

pub fn harmed_links(take paths: List<Text>) -> Failure {
  refused("these links would no longer lead to the same file or folder:", paths)
}
