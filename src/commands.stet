// What each command does. They unlock the tree before they print, since the reader may be slow.
import io
import sockets
import system
import ./changes
import ./disk
import ./failure { Failure, Outcome }
import ./forecast { Forecast }
import ./job_builder { are_prunes_for, is_job_for }
import ./journal
import ./journal/job { Job }
import ./journal/obstacles { Obstacle }
import ./journal/prunes { LateSaves }
import ./layout
import ./links
import ./moves { Move }
import ./plan
import ./prune { EmptiedFolders }
import ./report
import ./tree { Id, Tree }
import ./working_folder

pub fn warn(message: Str, details: [Text] = []) {
  Log.line("rehome: {system.unquoted_line(message)}")
  for line in details { Log.line("  {system.unquoted_line(line)}") }
}

fn print(output: Text) {
  io.write_stdout(output) catch e {
    fail Failure { outcome: :output_lost, message: "it finished, but its output was lost: {e}" }
  }
}

// After a crash the tree may be half changed, so it mustn't be read until that's undone.
fn read_settled_tree(root: io.Folder) -> Tree {
  if journal.is_pending(root) {
    fail Failure { outcome: :unfinished, message: "a move was interrupted: run `rehome recover`" }
  }

  disk.read_tree(root)
}

// Runs `change`, which Ctrl-C would otherwise leave half done.
fn uninterrupted<E>(change: fn() fails E) {
  sockets.ignore_signals([:int, :term, :hup, :quit], change)
}

fn undo_interrupted_move(root: io.Folder, working: Text?) {
  // A pending job shows that this is the top, whose own file it may have moved away.
  was_pending = journal.is_pending(root)
  if not was_pending { disk.check_top(root) }

  uninterrupted(() => journal.undo(root, working)) catch e {
    fail match e {
      LateSaves(late) => Failure {
        outcome: :unfinished,
        message: "the moves were made by an earlier run, but {late}",
        details: late.lines,
      }
      else => {
        what: Str = if was_pending {
          "an interrupted move can't be undone"
        } else {
          "an earlier run's journal can't be removed"
        }

        Failure { outcome: :unfinished, message: "{what}: {e}" }
      }
    }
  }

  if was_pending { warn("an interrupted move was undone") }
}

// The moves are only committed if the tree on the disk turns out just as it was planned.
fn apply_and_check(
  root: io.Folder,
  job: Job,
  after: Tree,
  planned: EmptiedFolders,
) -> EmptiedFolders {
  emptied = prune.keeping(after, planned, journal.apply(root, job))
  if not after.is_same_as(disk.read_tree(root), prune.pruned_ids(emptied)) {
    fail Obstacle { message: "another program changed the tree meanwhile" }
  }

  journal.check_untouched(root)
  emptied
}

// Returns what became of the emptied folders, since one that was to be pruned may have to stay.
fn carry_out(root: io.Folder, job: Job, after: Tree, planned: EmptiedFolders) -> EmptiedFolders {
  // The job is only committed if the tree was read again once it was done, and was the plan's.
  claim before disk.read_tree(_) { journal.apply returned _ }
  claim before journal.commit(_) {
    last disk.read_tree(_) returned found
      and last prune.keeping returned emptied
      and after.is_matched_by(found, prune.pruned_ids(emptied))
  }

  // It returns the emptied folders as that check found them.
  claim if succeeds {
    last prune.keeping returned emptied and identical(emptied, result)
  }

  claim if succeeds {
    every id: Id {
      if prune.is_pruned(result, id) { prune.is_pruned(planned, id) }
    }
  }

  // Nothing changes the tree in between, and a job that isn't committed is undone.
  claim journal.apply.calls.size <= 1
  claim before journal.commit(_) { not journal.undo called }
  claim journal.commit called or journal.undo called

  // It only reports success after a commit, and that nothing was moved after an undo.
  claim if succeeds { journal.commit returned _ }
  claim if fails failure {
    failure.outcome == if journal.undo returned _ { Outcome.not_made } else { Outcome.unfinished }
  }

  claim never uses files except [
    files.read,
    journal.apply,
    journal.commit,
    journal.undo,
    journal.clean_up,
  ]

  emptied = apply_and_check(root, job, after, planned) catch cause {
    journal.undo(root) catch e {
      start: Text = if "{cause}" == "{e}" { "" } else { "{cause}, and " }
      message = "{start}the moves can't be undone: {e}; then run `rehome recover`"
      fail Failure { outcome: :unfinished, message }
    }

    fail Failure { outcome: :not_made, message: "{cause}; nothing was moved" }
  }

  journal.commit(root) catch e {
    message = "{e}; the moves may not last, so run `rehome recover` and see where the folders are"
    fail Failure { outcome: :unfinished, message }
  }

  journal.clean_up(root) catch e {
    match e {
      LateSaves(late) => warn("the moves were made, but {late}", late.lines)
      else => warn("the moves are made, but the journal is left over: {e}")
    }
  }

  emptied
}

// `emptied` is what became of the emptied folders, which a real run may not have foreseen.
fn print_report(list: [Move], planned: Forecast, emptied: EmptiedFolders, is_dry_run: Bool) {
  for _, folder in emptied {
    if folder.why_kept is some(reason) { warn("{folder.path} is kept, since {reason}") }
  }

  touched = changes.after_pruning(planned.files, planned.removals, emptied)
  var output = report.moves_made(list, emptied, touched, planned.dashboards)
  if is_dry_run { output.add("This was a dry run, so nothing has changed.\n") }
  print(output)
}

// Makes the whole list, and prints its report. A dry run only prints that.
pub fn move(top: Path, list: [Move], is_dry_run: Bool, should_prune: Bool) {
  // Only an accepted plan is carried out, and a dry run changes nothing.
  claim before carry_out(_, _, after_moves, _) {
    any plan.make(_, _) returned made { identical(made, after_moves) }
  }

  claim if is_dry_run {
    carry_out never called and undo_interrupted_move never called
  }

  // The plan is for these moves, on the tree that was read.
  claim before plan.make(start, moved) {
    (last disk.read_tree(_) returned found and identical(found, start))
      and any layout.arrange(from, asked) returned made {
        identical(from, start) and asked == list and identical(made, moved)
      }
  }

  // The report has what that plan changes, and every file that the job does.
  claim before changes.after_pruning(files, removals, _) {
    changes.of_files returned files and changes.of_pruned returned removals
  }

  claim before report.moves_made(made, emptied, files, dashboards) {
    made == list
      and changes.after_pruning(emptied: emptied) returned files
      and changes.of_dashboards returned dashboards
  }

  // Neither a move nor a dry run goes on unless the plan was found to harm no link.
  claim before report.moves_made(_, _, _, _) {
    last links.check returned found and found.harmed.is_empty()
  }

  claim before carry_out(_, _, _, _) { last links.check returned found and found.harmed.is_empty() }

  claim before carry_out(_, job, _, _) {
    last changes.of_files returned files and is_job_for(job, list, files)
  }

  // The job only prunes what was found for these moves and links, and nothing without --prune.
  claim before carry_out(_, job, _, chosen) {
    are_prunes_for(job.prunes, chosen)
      and if should_prune {
        last prune.find returned found and identical(found, chosen)
      } else {
        chosen.is_empty()
      }
  }

  // The report has the folders that really were pruned, and their files.
  claim before report.moves_made(_, emptied, _, _) {
    is_dry_run or list.is_empty() or (last carry_out returned done and identical(done, emptied))
  }

  claim before print(printed) {
    last report.moves_made returned text and printed.starts_with(text)
  }

  claim before print(_) { is_dry_run or list.is_empty() or carry_out returned _ }
  claim if succeeds { print returned _ }

  // Once moves are made, no signal is let through until their report has been written.
  claim before print(_) {
    after carry_out(_, _, _, _) returned _ { Signals.release never called }
  }

  // What `forecast.make` claims of its calls holds for the whole command.
  claim before forecast.make(should_prune: is_asked) { is_asked == should_prune }
  claim never uses changes.of_files except [forecast.make]
  claim never uses changes.of_dashboards except [forecast.make]
  claim never uses changes.of_pruned except [forecast.make]
  claim never uses links.check except [forecast.make]
  claim never uses prune.find except [forecast.make]

  claim never uses files except [
    files.read,
    io.Folder.open_to_edit,
    io.Folder.lock,
    carry_out,
    undo_interrupted_move,
  ]

  root = if is_dry_run { io.Folder.open_to_read(top) } else { io.Folder.open_to_edit(top) }
  var lock: io.Lock? = root.lock(shared: is_dry_run)
  working = working_folder.find(top)
  if not is_dry_run { undo_interrupted_move(root, working) }

  planned = forecast.make(top, root, read_settled_tree(root), list, should_prune, working)
  if is_dry_run or list.is_empty() {
    lock = none
    return print_report(list, planned, planned.emptied, is_dry_run)
  }

  job = job_builder.build(list, planned.files, planned.after, planned.emptied)
  uninterrupted(() => {
    emptied = carry_out(root, job, planned.after, planned.emptied)
    lock = none
    print_report(list, planned, emptied, is_dry_run)
  })
}

pub fn show(top: Path) {
  root = io.Folder.open_to_read(top)
  lock = root.lock(shared: true)
  shown = read_settled_tree(root)
  drop(lock)
  print(report.effective_settings(shown))
}

pub fn recover(top: Path) {
  root = io.Folder.open_to_edit(top)
  _lock = root.lock()
  undo_interrupted_move(root, working_folder.find(top))
}
