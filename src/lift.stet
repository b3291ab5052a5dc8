// Lifts an override that all of a folder's subfolders share into that folder.
import ./layout { Layout }
import ./lift_rule { is_affected, is_due, is_shared, is_tried, lifted, takes_a_lift }
import ./plan { intended }
import ./settings { Values, locks }
import ./tree { AllValues, Id, Tree, is_child }

// Whether the folder's value for `key` is one that somebody chose, and a lift mustn't replace.
fn is_deliberate(moved: Layout, values: AllValues, id: Id, key: Text) -> Bool {
  claim if locks(moved.shape.folders[id].settings, key) { result }

  folder = moved.shape.folders[id]
  inherited = tree.inherited_from(values, folder.parent)
  moved.shape.find_lock(id, key) is not none
    or moved.histories[id].inherits_anew(key)
    or (folder.settings.has(key) and values[id].value.get(key) != inherited.value.get(key))
}

// Returns the keys that all of `children` would have to override in the same way.
fn shared_keys(moved: Layout, values: AllValues, id: Id, children: [Id]) -> List<Text> {
  proved require id < values.size == moved.histories.size
  proved require every child in children { child < values.size }
  claim every key: Text {
    result.has(key)
      == (children.size >= 2 and every child in children {
        values[child].value.get(key) == values[children[0]].value.get(key)
          and values[child].value.get(key) != values[id].value.get(key)
          and not locks(moved.shape.folders[child].settings, key)
      })
  }

  [first, _, ..] = children else return []  // An only child shares with nobody.
  settings.differing_keys(values[id].value, values[first].value).keys().filter(key => {
    children.all(child => {
      values[child].value.get(key) == values[first].value.get(key)
        and not locks(moved.shape.folders[child].settings, key)
    })
  })
}

// Marks the folders where lifts are first tried: those that are new, move or are carried along,
// gain a subfolder, or lose a subfolder or a dashboard.
fn affected_folders(moved: Layout) -> List<Bool> {
  claim result.size == moved.histories.size
  claim every id in 0..result.size { result[id] == is_affected(moved, id) }

  var affected = moved.carried()
  for id, history in moved.histories {
    invariant every each in 0..affected.size {
      affected[each]
        == (moved.is_carried(each)
          or (each < id and moved.histories[each].has_lost_child)
          or any child in 0..id {
            is_child(moved.shape.folders, child, each) and moved.histories[child].is_moved
          })
    }

    if history.has_lost_child { affected[id] = true }
    if history.is_moved and moved.shape.folders[id].parent is some(parent) {
      affected[parent] = true
    }
  }

  affected
}

// A lift never changes a value that a dashboard uses, or that a folder locks.
pub spec fn is_pinned(moved: Layout, id: Int, key: Text) -> Bool {
  folder = moved.shape.folders.get(id) else return false
  not folder.dashboards.is_empty() or locks(folder.settings, key)
}

// Returns the keys whose lift into folder `id` is due, once those below it are made.
fn keys_to_lift(
  before: ProofOnly<Tree>,
  moved: Layout,
  values: AllValues,
  id: Id,
  children: [Id],
) -> List<Text> {
  proved require id < values.size == moved.histories.size
  proved require is_tried(before, moved, id)
  proved require every child: Id {
    children.count_of(child) == if is_child(moved.shape.folders, child, id) { 1 } else { 0 }
  }

  proved require is_lifted_from(before, moved, values, id + 1)
  claim every key: Text { result.has(key) == is_due(before, moved, id, key) }

  // A dashboard beside the subfolders is a sibling that doesn't share the override.
  if not moved.shape.folders[id].dashboards.is_empty() { return [] }

  keys = shared_keys(moved, values, id, children)
  prove every child in 0..values.size {
    children.has(child) == is_child(moved.shape.folders, child, id)
  }

  prove every child in children { id < child < values.size }
  prove if children.size >= 2 {
    children[0] != children[1] and children.has(children[0]) and children.has(children[1])
  }

  prove every key: Text { keys.has(key) == is_shared(before, moved, id, key) }
  keys.filter(key => not is_deliberate(moved, values, id, key))
}

// Whether the folders from `start` on have had their lifts, and the others haven't.
spec fn is_lifted_from(before: Tree, moved: Layout, values: [Frozen<Values>], start: Int) -> Bool {
  every id in 0..values.size {
    every key: Text {
      values[id].value.get(key)
        == if id >= start {
          lifted(before, moved, id, key)
        } else {
          intended(before, moved, id, key)
        }
    }
  }
}

proof fn any_child_gives_the_value(before: Tree, moved: Layout, id: Int, child: Int, key: Text) {
  require is_child(moved.shape.folders, child, id)
  claim lifted(before, moved, id, key)
    == if is_due(before, moved, id, key) {
      lifted(before, moved, child, key)
    } else {
      intended(before, moved, id, key)
    }
}

fn with_keys_from(own: Values, source: Values, keys: [Text]) -> Values {
  claim every key: Text {
    result.get(key) == if keys.has(key) { source.get(key) } else { own.get(key) }
  }

  var values = copy own
  for key in keys { settings.set_value(edit values, key, source.get(key)) }
  values
}

// Changes the values of the folders that take an override, and marks in `to_tidy` the subfolders
// that no longer need it. It works from the bottom up, so an override can rise several levels.
pub fn lift_shared(
  before: ProofOnly<Tree>,
  moved: Layout,
  edit values: AllValues,
  edit to_tidy: List<Bool>,
) {
  proved require values.size == moved.histories.size == to_tidy.size
  proved require every id in 0..values.size {
    every key: Text {
      values[id].value.get(key) == intended(before, moved, id, key)
    }
  }

  claim values.size == (old values).size == to_tidy.size
  claim every id in 0..values.size {
    every key: Text { values[id].value.get(key) == lifted(before, moved, id, key) }
  }

  claim every id in 0..values.size {
    to_tidy[id]
      == ((old to_tidy)[id]
        or (moved.shape.folders[id].parent is some(parent) and takes_a_lift(before, moved, parent)))
  }

  claim every id in 0..values.size {
    every key: Text {
      if is_pinned(moved, id, key) { values[id].value.get(key) == (old values)[id].value.get(key) }
    }
  }

  children = tree.children_of(moved.shape.folders)
  var affected = affected_folders(moved)
  for id, folder in reverse moved.shape.folders {
    // Subfolders come later in the list, so their values are final when their parent is reached.
    invariant is_lifted_from(before, moved, values, id)
    invariant every each in 0..values.size {
      affected[each]
        == (is_affected(moved, each) or any child in id..values.size {
          is_child(moved.shape.folders, child, each) and takes_a_lift(before, moved, child)
        })
    }

    invariant every each in 0..values.size {
      to_tidy[each]
        == ((old to_tidy)[each]
          or (moved.shape.folders[each].parent is some(parent)
            and parent >= id
            and takes_a_lift(before, moved, parent)))
    }

    prove affected[id] == is_tried(before, moved, id)
    if not affected[id] { continue }

    keys = keys_to_lift(before, moved, values, id, children[id])
    prove keys.is_empty() or is_due(before, moved, id, keys[0])
    prove takes_a_lift(before, moved, id) == not keys.is_empty()
    if keys.is_empty() { continue }

    prove is_shared(before, moved, id, keys[0])

    prove is_child(moved.shape.folders, children[id][0], id) and children[id][0] > id
    prove every key: Text {
      lifted(before, moved, id, key)
        == if keys.has(key) {
          values[children[id][0]].value.get(key)
        } else {
          values[id].value.get(key)
        }
    } by {
      any_child_gives_the_value(before, moved, id, children[id][0], key)
    }

    spec untidied = to_tidy
    values[id] = Frozen.of(with_keys_from(values[id].value, values[children[id][0]].value, keys))
    for done, child in children[id] {
      invariant every each in 0..to_tidy.size {
        to_tidy[each] == (untidied[each] or children[id][..done].has(each))
      }

      to_tidy[child] = true
    }

    if folder.parent is some(parent) { affected[parent] = true }
  }
}
