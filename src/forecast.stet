// Works out all that a list would do to a tree, or refuses the list. It changes nothing.
import io
import ./changes { DashboardChange, FileChange }
import ./layout
import ./links
import ./moves { Move }
import ./plan
import ./prune { EmptiedFolders }
import ./refusals
import ./tree { Tree }
import ./working_folder

pub data Forecast {
  after: Tree,              // the plan, which still has the folders that are to be pruned
  files: List<FileChange>,  // what the moves do to settings files
  dashboards: List<DashboardChange>,
  emptied: EmptiedFolders,
  removals: List<FileChange>,  // what pruning does to settings files
}

// The working folder's path is the same for every line up to the first that would move it.
fn check_working_folder(list: [Move], working: Str?) {
  for move in list {
    reason = working_folder.obstacle(working, move.from else continue) else continue
    fail refusals.bad_line(move.line_number, reason)
  }
}

// `root` is the open folder at `top`, and `before` is the tree that was read from it.
pub fn make(
  top: Path,
  root: io.Folder,
  before: Tree,
  list: [Move],
  should_prune: Bool,
  working: Text?,
) -> Forecast {
  // The changes are those between the tree and its plan.
  claim before changes.of_files(start, moved, planned) {
    any plan.make(a, b) returned made { identical((a, b, made), (start, moved, planned)) }
  }

  claim before changes.of_dashboards(start, moved, planned) {
    any plan.make(a, b) returned made { identical((a, b, made), (start, moved, planned)) }
  }

  // The links are checked against those changes, and pruning goes by what that check found.
  claim before links.check(_, _, start, moved, files, _) {
    any changes.of_files(a, b, _) returned made { identical((a, b, made), (start, moved, files)) }
  }

  claim before prune.find(start, moved, needed, _) {
    any links.check(_, _, a, b, _, has_needed) returned found {
      has_needed and identical((a, b, found.needed), (start, moved, needed))
    }
  }

  claim before changes.of_pruned(start, moved, chosen) {
    not should_prune or any prune.find(a, b, _, _) returned made {
      identical((a, b, made), (start, moved, chosen))
    }
  }

  moved = layout.arrange(before, list)
  after = plan.make(before, moved) catch e {
    fail match e {
      plan.BreaksLock(broken) => refusals.broken_lock(moved.shape, broken)
      plan.LosesSettings(lost) => refusals.lost_settings(before, lost.losses)
    }
  }

  files = changes.of_files(before, moved, after)
  links.Findings { harmed, needed } = links.check(top, root, before, moved, files, should_prune)
  if not harmed.is_empty() { fail refusals.harmed_links(harmed) }
  check_working_folder(list, working)
  dashboards = changes.of_dashboards(before, moved, after)
  emptied = if should_prune { prune.find(before, moved, needed, working) } else { EmptiedFolders() }
  removals = changes.of_pruned(before, moved, emptied)
  Forecast { after, files, dashboards, emptied, removals }
}
