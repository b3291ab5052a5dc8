// Interrupts a command at its file operations, to kill it or to change the tree under it.
import sim
import server/scenarios { CommandResult }
import ./machine { exists, with_tree }
import ./runs { move_and_prune, recover }
import ./trees { write_overhaul }

// A point at which to interrupt a command: just before one of its file operations.
pub type Pause { operation: Int = 0, is_last: Bool = false }

// Runs `command`, with `interfere` at this point. Returns both results, or none for the second if
// the command ended first. `interfere` is passed the command's task, for `sim.kill`.
pub fn Pause.during<A: Owned, B: Owned>(
  edit self,
  command: concurrent fn() -> A,
  interfere: concurrent fn(Int) -> B,
) -> (A, B?) {
  results = sim.pause_at_file_operation(@operation, 1m, command, interfere)
  @is_last = results.1 is none
  results
}

// Runs `scene` on a new tree for each file operation of the command that it pauses, in order, and
// then once more, when the command ends without a pause.
pub fn at_each_operation(set_up: fn(), scene: fn(edit Pause)) {
  var pause = Pause {}
  while not pause.is_last {
    pause.operation += 1
    with_tree(set_up, () => scene(edit pause))
  }
}

// The number of the first of the command's file operations at which `is_there` holds.
pub fn first_operation_where(
  is_there: concurrent fn() -> Bool,
  set_up: fn(),
  command: concurrent fn() -> CommandResult,
) -> Int {
  var first = 0
  at_each_operation(set_up, (edit pause) => {
    first = pause.operation
    found = pause.during(command, _ => is_there()).1 else panic("the command never got there")
    pause.is_last = found
  })

  first
}

pub fn interrupt_at(
  operation: Int,
  command: concurrent fn() -> CommandResult,
  interfere: concurrent fn(Int),
) -> CommandResult {
  sim.pause_at_file_operation(operation, 1m, command, interfere).0
}

// Runs `command` on a new tree, with `interfere` as soon as `is_there` holds. Then `check` gets the
// command's outcome.
pub fn interrupt_when(
  is_there: concurrent fn() -> Bool,
  set_up: fn(),
  command: concurrent fn() -> CommandResult,
  interfere: concurrent fn(Int),
  check: fn(CommandResult),
) {
  operation = first_operation_where(is_there, set_up, command)
  with_tree(set_up, () => check(interrupt_at(operation, command, interfere)))
}

// When somebody meddles with the overhaul.
pub type Timing = during_move | after_kill | during_undo

// Tries `meddle` at each file operation of the overhaul, after a kill at each, or at each of its
// undo's. Whenever that returns true, `check` gets the outcome of the command that met it.
pub fn meddle_with_overhaul(
  timing: Timing,
  meddle: concurrent fn() -> Bool,
  check: fn(CommandResult),
) {
  once_pruned = if timing is :during_undo {
    first_operation_where(() => not exists("t/us"), write_overhaul, move_and_prune)
  } else {
    0
  }

  at_each_operation(write_overhaul, (edit pause) => {
    (outcome, has_meddled) = match timing {
      :during_move => pause.during(move_and_prune, _ => meddle())
      :after_kill => {
        meddled = pause.during(move_and_prune, sim.kill).1.map(_ => meddle())
        (recover(), meddled)
      }
      :during_undo => {
        _ = interrupt_at(once_pruned, move_and_prune, sim.kill)
        pause.during(recover, _ => meddle())
      }
    }

    if has_meddled == true { check(outcome) }
  })
}
