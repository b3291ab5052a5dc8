// Decides what each folder's settings have to be after the moves.
//
// It first works out the values that should be in effect in every folder, and only then derives the
// overrides from those. So a list is judged by the tree that it ends with, and a folder that passes
// through somewhere picks nothing up there.
import ./layout { History, Layout, Trip }
import ./lift
import ./settings { Values, locks, overridden }
import ./tree { AllValues, Folder, Id, Tree, effective }
import ./lift_rule

// A folder would have another value for `key` than the one that `locker` has locked. They're the
// same folder if it was told to inherit a key that it locks.
pub data BreaksLock { folder: Id, key: Text, locker: Id, locked: Text?, wanted: Text? }

// A dashboard that keeps `key` would end in folder `folder`, where its value differs.
pub data Loss { folder: Id, trip: Trip, key: Text, was: Text?, now: Text? }

pub data LosesSettings { losses: List<Loss> }

// Whether the user chose to have folder `id`, or one above it, inherit `key` anew.
pub spec fn is_chosen(moved: Layout, id: Int, key: Text) -> Bool {
  decreases id

  folder = moved.shape.folders.get(id) else return false
  moved.histories[id].inherits_anew(key)
    or (folder.parent is some(parent) and is_chosen(moved, parent, key))
}

// The same for a dashboard in that folder. If it came from another, only its own moves count.
pub spec fn is_chosen_for(moved: Layout, id: Int, name: Text, key: Text) -> Bool {
  history = moved.histories.get(id) else return false
  if history.arrivals.get(name) is some(trip) and trip.start.folder != history.origin {
    not trip.keeps(key)
  } else {
    is_chosen(moved, id, key)
  }
}

// The folder that the first of these dashboards to keep `key` came from.
pub spec fn first_keeper(trips: [Trip], key: Text) -> Id? {
  trips.first_where(trip => trip.keeps(key))?.start.folder
}

// The value that `key` should have in folder `id`. It's the old one, unless the folder inherits it
// anew, or has always had it from the same parent. A new folder has that of the first dashboard in
// it that keeps it, or else inherits it.
pub spec fn intended(before: Tree, moved: Layout, id: Int, key: Text) -> Text? {
  decreases id
  claim if 0 <= id < moved.histories.size
      and moved.histories[id].origin < before.folders.size
      and not is_chosen(moved, id, key) {
    result == effective(before, moved.histories[id].origin, key)
  }

  folder = moved.shape.folders.get(id) else return none
  history = moved.histories[id]
  was = before.folders.get(history.origin) else {
    if first_keeper(history.trips(), key) is some(home) { return effective(before, home, key) }
    return if folder.parent is some(parent) { intended(before, moved, parent, key) } else { none }
  }

  parent = folder.parent else {
    return if history.inherits_anew(key) { none } else { effective(before, history.origin, key) }
  }

  follows = was.parent == moved.histories[parent].origin and not was.settings.has(key)
  if follows or history.inherits_anew(key) {
    intended(before, moved, parent, key)
  } else {
    effective(before, history.origin, key)
  }
}

// Whether every line in folder `id` is a lock, or differs from what the folder inherits.
pub spec fn has_no_repeats(after: Tree, id: Int) -> Bool {
  folder = after.folders.get(id) else return true
  every key, setting in folder.settings {
    setting.is_locked
      or setting.value
        != if folder.parent is some(parent) { effective(after, parent, key) } else { none }
  }
}

// Whether folder `id` would be under a lock, and should have another value than the locked one.
pub spec fn breaks_lock(before: Tree, moved: Layout, id: Int, key: Text, locker: Int) -> Bool {
  tree.is_locked_by(moved.shape, id, key, locker)
    and intended(before, moved, id, key) != moved.shape.folders[locker].settings[key].value
}

// Whether a dashboard that has come to folder `id` from another keeps `key`, and wouldn't have it.
pub spec fn loses(before: Tree, moved: Layout, id: Int, trip: Trip, key: Text) -> Bool {
  history = moved.histories.get(id) else return false
  trip.start.folder != history.origin
    and trip.keeps(key)
    and intended(before, moved, id, key) != effective(before, trip.start.folder, key)
}

// Whether these are just the settings that dashboards would lose, each with both of its values.
pub spec fn are_the_losses(losses: [Loss], before: Tree, moved: Layout) -> Bool {
  (every loss in losses { loss.is_real(before, moved) })
    and every id in 0..moved.histories.size { has_losses_in(losses, before, moved, id) }
}

pub spec fn Loss.is_real(self, before: Tree, moved: Layout) -> Bool {
  loses(before, moved, @folder, @trip, @key)
    and (any _, trip in moved.histories[@folder].arrivals { trip == @trip })
    and @was == effective(before, @trip.start.folder, @key)
    and @now == intended(before, moved, @folder, @key)
}

pub spec fn has_losses_in(losses: [Loss], before: Tree, moved: Layout, id: Int) -> Bool {
  history = moved.histories.get(id) else return true
  every _, trip in history.arrivals {
    every key: Text {
      if loses(before, moved, id, trip, key) { lists(losses, id, trip, key) }
    }
  }
}

pub spec fn lists(losses: [Loss], id: Int, trip: Trip, key: Text) -> Bool {
  any loss in losses { loss.folder == id and loss.trip == trip and loss.key == key }
}

// Whether folder `id` is still in the folder that it began in, wherever that one has gone.
fn keeps_parent(before: Tree, moved: Layout, id: Id) -> Bool {
  old_parent = before.folders[moved.histories[id].origin].parent
  parent = moved.shape.folders[id].parent else return old_parent is none
  old_parent == moved.histories[parent].origin
}

// Returns `kept`, but with the inherited value for each key that the folder inherits anew.
fn inherit_anew(kept: Values, inherited: Values, history: History) -> Values {
  claim every key: Text {
    result.get(key) == if history.inherits_anew(key) { inherited.get(key) } else { kept.get(key) }
  }

  var values = copy kept
  for key in settings.differing_keys(kept, inherited) {
    if history.inherits_anew(key) { settings.set_value(edit values, key, inherited.get(key)) }
  }

  values
}

// Returns the values for a new folder that these dashboards end in. The first to keep a key counts.
fn suited_to(trips: [Trip], old_values: AllValues, inherited: Values) -> Values {
  claim every key: Text {
    if first_keeper(trips, key) is some(home) {
      home < old_values.size and result.get(key) == old_values[home].value.get(key)
    } else {
      result.get(key) == inherited.get(key)
    }
  }

  var keys = Set<Text>()
  for trip in trips {
    keys.add_all(settings.differing_keys(inherited, old_values[trip.start.folder].value))
  }

  var values = copy inherited
  for key in keys {
    first = trips.first_where(trip => trip.keeps(key)) else continue
    settings.set_value(edit values, key, old_values[first.start.folder].value.get(key))
  }

  values
}

spec fn keeps_locks(own: settings.Settings, values: Values) -> Bool {
  every key, setting in own {
    if setting.is_locked { values.get(key) == setting.value }
  }
}

// Returns the values that should be in effect in each folder after the moves.
fn wanted_values(before: Tree, old_values: AllValues, moved: Layout) -> AllValues {
  proved require moved.comes_from(before)
  proved require old_values.size == before.folders.size
  proved require every id in 0..old_values.size {
    every key: Text { old_values[id].value.get(key) == effective(before, id, key) }
  }

  claim if succeeds { result.size == moved.histories.size }
  claim if succeeds {
    every id in 0..result.size {
      every key: Text {
        result[id].value.get(key) == intended(before, moved, id, key)
      }
    }
  }

  claim if succeeds {
    every id in 0..result.size {
      keeps_locks(moved.shape.folders[id].settings, result[id].value)
    }
  }

  claim if fails broken {
    breaks_lock(before, moved, broken.folder, broken.key, broken.locker)
  }

  var values = AllValues()
  for id, folder in moved.shape.folders {
    invariant values.size == id
    invariant every done in 0..id {
      every key: Text {
        values[done].value.get(key) == intended(before, moved, done, key)
      }
    }

    history = moved.histories[id]
    own = folder.settings
    inherited = tree.inherited_from(values, folder.parent)

    // A folder that's carried along follows its parent, which may be inheriting something anew.
    kept = if history.is_new() {
      Frozen.of(suited_to(history.trips(), old_values, inherited.value))
    } else if keeps_parent(before, moved, id) {
      tree.apply_shared(inherited, own)
    } else {
      old_values[history.origin]
    }

    wanted = if history.inherit.is_empty() {
      kept
    } else {
      Frozen.of(inherit_anew(kept.value, inherited.value, history))
    }

    prove history.explains(folder, before)
    prove if not history.is_new() {
      every key: Text {
        own.get(key) == before.folders[history.origin].settings.get(key)
      }
    }

    prove if history.is_new() {
      every key: Text { wanted.value.get(key) == intended(before, moved, id, key) }
    }

    prove every key: Text { wanted.value.get(key) == intended(before, moved, id, key) }

    for key, setting in own {
      if setting.is_locked and wanted.value.get(key) != setting.value {
        value = wanted.value.get(key)
        fail BreaksLock { folder: id, key, locker: id, locked: setting.value, wanted: value }
      }
    }

    values.push(wanted)
  }

  values
}

// What a dashboard loses by going from the values `was` to those of folder `id`.
fn losses_on(trip: Trip, id: Id, was: Values, now: Values) -> List<Loss> {
  claim every key: Text {
    if trip.keeps(key) and was.get(key) != now.get(key) { lists(result, id, trip, key) }
  }

  claim every loss in result {
    loss.folder == id
      and loss.trip == trip
      and trip.keeps(loss.key)
      and loss.was == was.get(loss.key)
      and loss.now == now.get(loss.key)
      and loss.was != loss.now
  }

  keys = settings.differing_keys(was, now).keys().sorted().filter(key => trip.keeps(key))
  prove every key: Text {
    keys.has(key) == (trip.keeps(key) and was.get(key) != now.get(key))
  }

  keys.map(key => Loss { folder: id, trip, key, was: was.get(key), now: now.get(key) })
}

// Lists the settings that moved dashboards keep and wouldn't have, in the order of their lines.
fn losses_of(
  before: ProofOnly<Tree>,
  old_values: AllValues,
  moved: Layout,
  wanted: AllValues,
) -> List<Loss> {
  proved require every id in 0..old_values.size {
    every key: Text { old_values[id].value.get(key) == effective(before, id, key) }
  }

  proved require every id in 0..wanted.size {
    every key: Text {
      wanted[id].value.get(key) == intended(before, moved, id, key)
    }
  }

  claim are_the_losses(result, before, moved)

  var losses = List<Loss>()
  for id, history in moved.histories {
    for _, trip in history.arrivals {
      invariant every loss in losses { loss.is_real(before, moved) }
      invariant every done in 0..id { has_losses_in(losses, before, moved, done) }
      invariant every name, done in history.arrivals {
        every key: Text {
          if not _rest.has(name) and loses(before, moved, id, done, key) {
            lists(losses, id, done, key)
          }
        }
      }

      if trip.start.folder == history.origin { continue }  // It follows its own folder.
      losses.append(losses_on(trip, id, old_values[trip.start.folder].value, wanted[id].value))
    }
  }

  losses.sorted_by(loss => loss.trip.line_number)
}

spec fn value_in(values: [Frozen<Values>], id: Id?, key: Text) -> Text? {
  if id is some(at) and at < values.size { values[at].value.get(key) } else { none }
}

// What `settle` does for one folder, in terms of just its own values and its parent's.
spec fn is_settled(was: Folder, now: Folder, wanted: [Frozen<Values>], id: Id) -> Bool {
  now.parent == was.parent
    and now.name == was.name
    and now.dashboards == was.dashboards
    and (every key: Text {
      overridden(value_in(wanted, now.parent, key), now.settings, key) == value_in(wanted, id, key)
    })
    and (every key: Text { locks(now.settings, key) == locks(was.settings, key) })
    and (now.settings == was.settings or is_tidy(now, wanted))
}

spec fn is_tidy(folder: Folder, wanted: [Frozen<Values>]) -> Bool {
  every key, setting in folder.settings {
    setting.is_locked or setting.value != value_in(wanted, folder.parent, key)
  }
}

proof fn settled_is_effective(
  shape: Tree,
  after: Tree,
  wanted: [Frozen<Values>],
  id: Id,
  key: Text,
) {
  require id < wanted.size, wanted.size == shape.folders.size == after.folders.size
  require every each in 0..wanted.size {
    is_settled(shape.folders[each], after.folders[each], wanted, each)
  }

  claim effective(after, id, key) == wanted[id].value.get(key)
  decreases id

  if after.folders[id].parent is some(parent) {
    settled_is_effective(shape, after, wanted, parent, key)
  }
}

proof fn same_parents(shape: Tree, after: Tree, id: Int, outer: Int) {
  require shape.folders.size == after.folders.size
  require every each, now in after.folders { now.parent == shape.folders[each].parent }
  claim tree.is_within(after, id, outer) == tree.is_within(shape, id, outer)
}

proof fn lock_stops_lifts(shape: Tree, id: Int, key: Text, locker: Int) {
  claim if tree.is_locked_by(shape, id, key, locker) {
    tree.nearest_lock(shape, id, key) is not none
  }
}

// Gives each folder the settings that put `wanted` into effect. One that isn't marked in `to_tidy`
// keeps its file as it is, if that still gives the right values.
fn settle(shape: Tree, wanted: AllValues, to_tidy: [Bool]) -> Tree {
  proved require wanted.size == shape.folders.size == to_tidy.size
  claim result.folders.size == shape.folders.size
  claim every id in 0..wanted.size {
    is_settled(shape.folders[id], result.folders[id], wanted, id)
  }

  claim every id, now in result.folders {
    if to_tidy[id] { is_tidy(now, wanted) }
  }

  var folders = List<Folder>()
  for id, folder in shape.folders {
    invariant folders.size == id
    invariant every done in 0..id { is_settled(shape.folders[done], folders[done], wanted, done) }
    invariant every done, now in folders {
      if to_tidy[done] { is_tidy(now, wanted) }
    }

    inherited = tree.inherited_from(wanted, folder.parent)
    is_right = tree.apply_shared(inherited, folder.settings).value == wanted[id].value
    own = if is_right and not to_tidy[id] {
      folder.settings
    } else {
      settings.fewest_overrides(inherited.value, wanted[id].value, folder.settings)
    }

    folders.push(Folder { ..folder, settings: own })
  }

  Tree { folders }
}

// Returns the tree as it should be after the moves, with the same Ids as `moved`.
pub fn make(before: Tree, moved: Layout) -> Tree {
  proved require moved.comes_from(before)
  claim if succeeds { result.folders.size == moved.histories.size }

  // Every folder is where the moves put it, and has its dashboards.
  claim if succeeds {
    every id, now in result.folders {
      now.parent == moved.shape.folders[id].parent
        and now.name == moved.shape.folders[id].name
        and now.dashboards == moved.shape.folders[id].dashboards
    }
  }

  // Every dashboard has the values that it should, which are its old ones unless the user chose.
  claim if succeeds {
    every id, now in result.folders {
      every key: Text {
        if not now.dashboards.is_empty() {
          effective(result, id, key) == intended(before, moved, id, key)
        }
      }
    }
  }

  claim if succeeds {
    every id, now in result.folders {
      every name, _ in now.dashboards {
        every key: Text {
          if not is_chosen_for(moved, id, name, key) {
            effective(result, id, key)
              == effective(before, moved.histories[id].start_of(name).folder, key)
          }
        }
      }
    }
  }

  // A folder whose settings change has no override that repeats what it inherits.
  claim if succeeds {
    every id, now in result.folders {
      now.settings == moved.shape.folders[id].settings or has_no_repeats(result, id)
    }
  }

  // Every lift that's due is made and no other, and the subfolders lose the override.
  claim if succeeds {
    every id in 0..result.folders.size {
      every key: Text {
        effective(result, id, key) == lift_rule.lifted(before, moved, id, key)
      }
    }
  }

  claim if succeeds {
    every id, now in result.folders {
      if moved.is_carried(id)
          or (now.parent is some(parent) and lift_rule.takes_a_lift(before, moved, parent)) {
        has_no_repeats(result, id)
      }
    }
  }

  // Every lock is obeyed, and none is added, changed or dropped.
  claim if succeeds { tree.obeys_locks(result) }
  claim if succeeds {
    every id, now in result.folders {
      every key: Text {
        if locks(now.settings, key) or locks(moved.shape.folders[id].settings, key) {
          now.settings.get(key) == moved.shape.folders[id].settings.get(key)
        }
      }
    }
  }

  // The moves are refused just when they would break a lock or lose a dashboard's setting. The
  // refusal names one such lock, or every such setting.
  claim if fails LosesSettings(lost) {
    not lost.losses.is_empty() and are_the_losses(lost.losses, before, moved)
  }

  claim if fails BreaksLock(broken) {
    breaks_lock(before, moved, broken.folder, broken.key, broken.locker)
  }

  claim if succeeds {
    every id in 0..moved.histories.size {
      every locker in 0..moved.histories.size {
        every key: Text { not breaks_lock(before, moved, id, key, locker) }
      }
    }
  }

  old_values = before.resolve()
  var wanted = wanted_values(before, old_values, moved)
  losses = losses_of(proof_only(before), old_values, moved, wanted)
  var to_tidy = moved.carried()
  lift.lift_shared(proof_only(before), moved, edit wanted, edit to_tidy)
  after = settle(moved.shape, wanted, to_tidy)
  prove every id in 0..wanted.size {
    every key: Text { effective(after, id, key) == wanted[id].value.get(key) }
  } by {
    settled_is_effective(moved.shape, after, wanted, id, key)
  }

  prove every id in 0..wanted.size {
    every locker in 0..wanted.size {
      every key: Text {
        tree.is_locked_by(after, id, key, locker) == tree.is_locked_by(moved.shape, id, key, locker)
          and if tree.is_locked_by(after, id, key, locker) {
            effective(after, id, key) == intended(before, moved, id, key)
              and effective(after, locker, key) == moved.shape.folders[locker].settings[key].value
          } else {
            true
          }
      }
    }
  } by {
    same_parents(moved.shape, after, id, locker)
    lock_stops_lifts(moved.shape, id, key, locker)
  }

  if after.lock_conflict() is some(conflict) {
    fail BreaksLock {
      folder: conflict.folder,
      key: conflict.key,
      locker: conflict.locker,
      locked: wanted[conflict.locker].value.get(conflict.key),
      wanted: wanted[conflict.folder].value.get(conflict.key),
    }
  }

  if not losses.is_empty() { fail LosesSettings { losses } }
  after
}
