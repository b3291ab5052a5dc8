// Works out whether the moves would change where a link in the tree leads. It follows each link a
// name at a time, as Linux does, and changes nothing.
//
// Everything goes by the path that it has before the moves, which has no link in it. That's
// relative to the top for what's in the tree, and absolute for the rest. A new folder goes by a
// made-up path.
import file_details
import io
import system
import ./changes { FileChange }
import ./layout { History, Layout }
import ./tree { Id, Tree }
import ./tree_path { name_of, parent_of }

// Linux gives up on a path after following this many links.
const max_links = 40

// What's at a path.
type Item =
  | folder(path: Text)
  | file(device: Int, inode: Int)
  | link(target: Text)
  | nothing
  | hidden  // this user may not look there, or the path is too long to ask about

// What a link leads to. A file goes by its inode, since it may have several names.
type Destination = path(Text) | file(device: Int, inode: Int)

// How the tree differs from the one on the disk.
data Differences {
  new_places: Map<Text, (Text, Text)> = Map(),  // the parent and name of all that's moved or new
  arrivals: Map<(Text, Text), Text> = Map(),    // the same things, by those places
  removed_files: Set<Text> = Set(),
}

fn Differences.add(edit self, path: Text, parent: Text, name: Text) {
  @new_places[path] = (parent, name)
  @arrivals[(parent, name)] = path
}

fn path_before(paths: [Text], history: History) -> Text {
  if history.is_new() { tree_path.made_up(history.origin) } else { paths[history.origin] }
}

fn differences_after(paths: [Text], moved: Layout, files: [FileChange]) -> Differences {
  removed = files.filter(file => file.new_text is none).filter_map(file => file.old_path)
  var found = Differences { removed_files: Set.of(removed) }
  for id, folder in moved.shape.folders {
    history = moved.histories[id]
    path = path_before(paths, history)
    for name, trip in history.arrivals {
      found.add(tree_path.join(paths[trip.start.folder], trip.start.name), path, name)
    }

    if not history.is_moved { continue }
    parent = folder.parent else panic("the top never moves")
    found.add(path, path_before(paths, moved.histories[parent]), folder.name)
  }

  found
}

// Where ".." leads from a folder that may be outside the tree. From the top, the answer is ".."
// until it's looked up.
fn folder_above(path: Str) -> Text {
  if path.is_empty() { return ".." }
  above = parent_of(path)
  if above.is_empty() and path.starts_with("/") { "/" } else { above }
}

// Returns the path of what would have this name in `folder`, or none if that has been taken away.
fn Differences.step(self, folder: Text, name: Text) -> Text? {
  if name == "/" { return name }
  if name == ".." { return @new_places.get(folder)?.0 else folder_above(folder) }
  if @arrivals.get((folder, name)) is some(path) { return path }
  if tree_path.is_made_up(folder) { return none }

  path: Text = if folder == "/" { "/{name}" } else { tree_path.join(folder, name) }
  if @new_places.has(path) or @removed_files.has(path) { none } else { path }
}

fn look_inside(root: io.Folder, path: Str) -> Item {
  stat = root.stat(path) else return :nothing
  match stat.kind {
    :folder => :folder(path)
    :link => :link(system.decode_file_name(file_details.link_target_in(root, path)))
    else => :file(stat.device, stat.inode)
  }
}

// A link out there may lead back into the tree, so it's followed too. Nothing is opened.
fn look_outside(root: io.Folder, path: Str) -> Item {
  anywhere = system.any_path(path)
  found = file_details.metadata(anywhere, follow: false) else return :nothing
  match found.kind {
    :folder => :folder(if found.is_same_file(file_details.metadata_of(root)) { "" } else { path })
    :link => :link(system.decode_file_name(file_details.link_target(anywhere)))
    else => :file(found.device, found.inode)
  }
}

fn look(top: Path, root: io.Folder, path: Str) -> Item {
  {
    if tree_path.is_made_up(path) { return :folder(path) }
    if path == ".." { return look_outside(root, folder_above(io.real_path(top))) }
    if path.starts_with("/") { look_outside(root, path) } else { look_inside(root, path) }
  } catch e {
    if system.raw_name_bytes(name_of(path)).size > tree_path.max_name_bytes { return :nothing }
    if e.reason is :denied | :invalid { return :hidden }
    fail e
  }
}

// Each path is only looked at once, so both routes of a link are judged by the same facts.
type Survey {
  top: Path,
  root: read io.Folder,
  seen: Map<Text, Item>,
  changed_files: Set<Text>,  // these get new inodes, so they go by their paths
  entered: List<Text> = [],  // the folders on the last route that was followed
}

// Returns where the link `name` in folder `start` leads, or none if it's broken.
fn Survey.follow(edit self, start: Text, name: Text, differences: Differences) -> Destination? {
  var folder = copy start, links_followed = 0
  var ahead: List<Text> = [name]  // The next name is last.
  @entered.clear()
  while ahead.pop() is some(next) {
    if next is "" | "." { continue }
    path = try differences.step(folder, next)
    if not @seen.has(path) { @seen[path] = look(@top, @root, path) }
    match @seen[path] {
      :folder(entered) => {
        folder = entered
        @entered.push(entered)
      }
      :link(target) => {
        links_followed += 1
        if links_followed > max_links { return none }
        for _, part in reverse target.split('/').list() { ahead.push(part) }
        if target.starts_with("/") { ahead.push("/") }
      }
      :file(device, inode) => {
        if not ahead.is_empty() { return none }
        return if @changed_files.has(path) { :path(path) } else { :file(device, inode) }
      }
      :nothing => return none
      // It may work for others, so it has to reach the same point with the same way to go.
      :hidden => return :path(([path] + ahead.reversed()).join("/"))
    }
  }

  :path(folder)
}

// Returns the old paths of the links that the moves would harm. `paths` has the folders' old ones.
// `on_route` is told of each link that works now: its folder and its name after the moves, and the
// folders that its route then enters.
fn harmed_links(
  top: Path,
  root: io.Folder,
  paths: [Text],
  moved: Layout,
  files: [FileChange],
  on_route: fn(Id, Str, [Text]),
) -> List<Text> {
  (now, then) = (Differences {}, differences_after(paths, moved, files))
  var survey = Survey {
    top,
    root,
    seen: Map(),
    changed_files: Set.of(files.filter_map(file => file.old_path)),
  }

  var harmed = List<Text>()
  for id, folder in moved.shape.folders {
    history = moved.histories[id]
    for name, dashboard in folder.dashboards {
      if dashboard is :file { continue }
      start = history.start_of(name)
      destination = survey.follow(paths[start.folder], start.name, now) else continue
      if survey.follow(path_before(paths, history), name, then) != destination {
        harmed.push(tree_path.join(paths[start.folder], start.name))
      }

      on_route(id, name, survey.entered)
    }
  }

  harmed.sorted()
}

// These are about the links that work now.
pub data Findings {
  // Those that would lead to something else or to nothing after the moves.
  harmed: List<Text> = [],
  // The folders that their routes enter then, each with one such link. All are as after the moves.
  needed: Map<Id, Text> = Map(),
}

// Also finds the folders that pruning has to keep. It does so in the same pass, since following
// the links is the slow part.
fn findings_for_pruning(
  top: Path,
  root: io.Folder,
  paths: [Text],
  moved: Layout,
  files: [FileChange],
) -> Findings {
  new_paths = moved.shape.paths()
  var first_links = Map<Text, Text>()
  harmed = harmed_links(top, root, paths, moved, files, (id, name, entered) => {
    for path in entered {
      if not first_links.has(path) { first_links[path] = tree_path.join(new_paths[id], name) }
    }
  })

  var needed = Map<Id, Text>()
  for id, history in moved.histories {
    if first_links.get(path_before(paths, history)) is some(link) { needed[id] = link }
  }

  Findings { harmed, needed }
}

// Only pruning has a use for `needed`, which costs memory, so it's left empty otherwise.
pub fn check(
  top: Path,
  root: io.Folder,
  before: Tree,
  moved: Layout,
  files: [FileChange],
  should_prune: Bool,
) -> Findings {
  claim never uses files except [
    io.Folder.stat,
    io.real_path,
    file_details.metadata,
    file_details.metadata_of,
    file_details.link_target,
    file_details.link_target_in,
  ]

  if before.folders.all(folder => folder.dashboards.all((_, kind) => kind is :file)) {
    return Findings {}
  }

  paths = before.paths()
  if should_prune { return findings_for_pruning(top, root, paths, moved, files) }
  Findings { harmed: harmed_links(top, root, paths, moved, files, (_, _, _) => {}) }
}
