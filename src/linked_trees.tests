// Makes random trees of links on a simulated disk, and asks that disk where they lead. It uses none
// of the program's code, and doesn't work out any link's route for itself.
import file_details
import io
import random
import system { any_path }

// Makes a link that holds just this text, wherever it leads.
pub fn make_link(path: Str, target: Str) {
  file_details.with_parent(any_path(path), (folder, name) => {
    expect FileControl.any_link_in(target, folder.handle, name) is :done
  })
}

// Paths are relative to the top, which is t. The lists of links are sorted.
pub data LinkedTree {
  moves: Text,
  working: List<Text>,  // the links that lead somewhere
  harmed: List<Text>,  // those of them that wouldn't lead there once `mv` had made the moves
  destinations: Map<Text, Int> = Map(),  // their inodes, by their whole paths after the moves
}

// There are few names, so that a route often finds something else after a move.
const names: List<Text> = ["a", "b", "c"]

fn pick(edit rng: random.Rng, choices: [Text]) -> Text { choices[rng.below(choices.size)] }

pub fn inode_behind(path: Str) -> Int? {
  file_details.metadata(
    any_path(path),
    follow: true,
  )?.inode catch io.Error { reason: :invalid, .. } {
    none  // The links form a loop.
  }
}

// Wanders from `folder`, mostly by names that exist, which may be links.
fn random_target(edit rng: random.Rng, folder: Str) -> Text {
  var route: List<Text> = if rng.below(4) == 0 {
    ["/here", pick(edit rng, ["t", "alias"])]
  } else {
    []
  }

  for _ in 0..1 + rng.below(5) {
    so_far = route.join("/")
    here = if so_far.starts_with("/") { so_far } else { "{folder}/{so_far}" }
    listed = io.list_names(any_path(here)) catch _ { break }  // It has come to a file, or nothing.
    route.push(match rng.below(12) {
      0 => pick(edit rng, names + ["."])
      1..=4 => ".."
      else => pick(edit rng, listed + [".."])
    })
  }

  route.join("/") + if rng.below(8) == 0 { pick(edit rng, ["/", "/.", "//.."]) } else { "" }
}

fn moved(path: Str, from: Str, to: Str) -> Text {
  if path == from or path.starts_with("{from}/") { "{to}{path[from.size..]}" } else { path }
}

// A line of the list. One with no `from` makes a folder.
data Line { from: Text?, to: Text }

// Picks a line that makes a folder, or moves one of `items`. It's often at a name that was in use.
fn random_regrouping(edit rng: random.Rng, folders: [Text], items: [Text], lines: [Line]) -> Line {
  folder = pick(edit rng, folders)
  if items.is_empty() or rng.below(3) == 0 {
    vacated = lines.filter_map(line => line.from).filter(path => folders.has(path.cut_last('/').0))
    return Line { from: none, to: pick(edit rng, vacated + ["{folder}/{pick(edit rng, names)}"]) }
  }

  from = pick(edit rng, items)
  name: Text = if from.ends_with(".dashboard") { "kpi.dashboard" } else { "link{rng.below(2)}" }
  Line { from, to: "{folder}/{name}" }
}

// Lists that regroup also make folders, and move dashboards and links. Those that empty folders
// take each dashboard to the top.
pub type Lines = only_folders | regrouping | emptying

// Tries some random lines with plain renames and mkdirs, and then takes them back.
fn try_moves(
  edit rng: random.Rng,
  take folders: List<Text>,
  links: [Text],
  files: [Text],
  kind: Lines,
) -> LinkedTree {
  inodes = links.map(link => inode_behind(link))
  var places = links + files, lines = List<Line>(), old_count = folders.size
  count = match kind {
    :only_folders => 1 + rng.below(4)
    :regrouping => 1 + rng.below(6)
    :emptying => files.size + rng.below(2)
  }

  for turn in 0..count {
    line = if kind is :emptying and turn < files.size {
      Line { from: files[turn], to: "t/{turn}.dashboard" }
    } else if kind is :regrouping and rng.below(3) > 0 {
      random_regrouping(edit rng, folders, places, lines)
    } else {
      from = pick(edit rng, folders[1..old_count])
      Line { from, to: "{pick(edit rng, folders)}/{pick(edit rng, names)}" }
    }

    if file_details.metadata(any_path(line.to), follow: false) is not none { continue }
    if line.from is some(from) {
      if line.to.starts_with("{from}/") { continue }
      io.rename_new(any_path(from), any_path(line.to))
      folders = folders.map(path => moved(path, from, line.to))
      places = places.map(path => moved(path, from, line.to))
    } else {
      io.make_folders(any_path(line.to))
      folders.push(line.to)
    }

    lines.push(line)
  }

  var found = LinkedTree { moves: "", working: [], harmed: [] }
  for at, link in links {
    found.destinations[places[at]] = inodes[at] else continue
    found.working.push(link.trim_prefix("t/"))
    if inode_behind(places[at]) != inodes[at] { found.harmed.push(link.trim_prefix("t/")) }
  }

  for _, line in reverse lines {
    to = line.to.trim_prefix("t/")
    if line.from is some(from) {
      io.rename_new(any_path(line.to), any_path(from))
      found.moves = "{from.trim_prefix("t/")} -> {to}\n{found.moves}"
    } else {
      io.remove(any_path(line.to))
      found.moves = "new {to}\n{found.moves}"
    }
  }

  found
}

// Writes a tree, and some things beside it. Its only settings file is the top's.
pub fn write_random(seed: u64, kind: Lines) -> LinkedTree {
  var rng = random.new(seed)
  var folders: List<Text> = ["t", "t/a"]
  for _ in 0..2 + rng.below(6) {
    folders.push_unique("{pick(edit rng, folders)}/{pick(edit rng, names)}")
  }

  everywhere = folders + ["outside", "{pick(edit rng, folders)}/.git"]
  var files = List<Text>()
  for folder in everywhere {
    io.make_folders(any_path(folder))
    file = "{folder}/kpi.dashboard"
    match rng.below(4) {
      0 => continue
      1 if not files.is_empty() =>
        file_details.make_hard_link(any_path(pick(edit rng, files)), any_path(file))
      else => io.save(any_path(file), folder)
    }

    files.push(file)
  }

  io.save("t/settings.conf", "root\n")
  make_link("alias", "t")
  var links = List<Text>()
  for _ in 0..1 + rng.below(8) {
    folder = pick(edit rng, everywhere)
    link = "{folder}/link{rng.below(2)}"
    if file_details.metadata(any_path(link), follow: false) is not none { continue }
    make_link(link, random_target(edit rng, folder))
    if folders.has(folder) { links.push(link) }
  }

  in_tree = files.filter(file => folders.has(file.cut_last('/').0))
  try_moves(edit rng, folders, links.sorted(), in_tree, kind)
}
