# Notes

## Open questions
None.

## Rules that must always hold
1. No move or pruning changes a dashboard's settings, except those that I chose to inherit anew.
2. No settings file is written with an override that merely repeats what it inherits.
3. A move that would break a lock is refused, and no lock is ever added, changed or dropped.
4. My list of moves happens completely or not at all, even if the program is killed or the power
   fails. One that's refused, undone or only a dry run leaves none of its overrides or new folders,
   prunes nothing, and leaves every dashboard where it was. A dry run refuses what a real run would.
5. Every settings file that was touched, and every folder that was pruned, is in the report.
6. Nothing of mine is lost or silently reversed: no dashboard or its contents, no comment, and no
   edit or change of permissions that I make during a run. The one exception is a write through an
   open file that Linux can't tell of (see README.md).
7. Every link in the tree that worked before a move leads to the same thing after it.
8. Who may read a created settings file, or enter a new folder, never depends on my umask.
9. Overrides, lifts and refusals don't depend on `--prune`, so whatever stays ends the same.

## Other rules

### The tree
- Keys have letters, digits, dots, dashes and underscores. Values are compared as text, and an empty
  one isn't the same as unset. Each filter is a key of its own, so filters aren't merged.
- A tree in which an override already contradicts a lock is refused as a whole, until that's mended.
- Folders named .git or .rehome-journal aren't part of the tree. The top's .rehome-journal is the
  program's own, and `move` and `recover` remove it with all that's in it, unless a file was saved
  too late in a pruned folder there.

### The list
- The new parent has to exist, and a move never replaces or merges with anything.
- The line `new ->` is taken for an unfinished move. `new ->/` makes a folder of that name.
- In a list, U+10FE80 to U+10FEFF stand for the bytes of a name that isn't UTF-8, and count as one
  byte each. A new name in which they would spell valid UTF-8 is refused.
- Inheriting a key that no settings file mentions is refused, since it's likely a typo.
- Inheriting a key that the moved folder itself locks is refused, if the value would change.
- Overrides, locks and links are judged by the tree that the whole list ends with, so a folder may
  pass through a locked one.
- Broken locks are reported first, then lost settings, then links, and then a move of the working
  folder.

### Settings after a move
- A folder that gets a new parent keeps its settings unless one of its own moves says `inherit`,
  even if a folder above it inherits anew. One that's only renamed follows its parent.
- A moved folder keeps its settings, apart from lifts, and has to obey locks, even if it has no
  dashboards yet. One that moves out from under a lock keeps the value, but not the lock.
- A dashboard that ends in another folder keeps its unset keys too. One that ends in its own folder
  follows it, as if it had never moved. A new folder is another folder, even at the path that the
  dashboard's own one had.
- For each key, a new folder takes the old value of the dashboards that end directly in it and keep
  that key. If they differ, the one whose last move is earliest counts. It inherits all other keys,
  and has to obey locks.
- Overrides that repeat are removed from every folder that moves, all that's below it, and any other
  file that's rewritten. Elsewhere they're left alone.
- Lifts are tried in what moves, in its old and new parents, and above any folder that took a lift.
  None happens for a key that's locked in a subfolder, in the parent or above it, or that the parent
  inherits anew. A new folder counts as one that was moved there. A folder that a dashboard leaves,
  or that any move only passes through, counts as an old parent.
- A lift never replaces a value that the parent sets itself, even if no dashboard uses it. It does
  replace a line that only repeats what the parent inherits.

### Files and permissions
- A rewrite keeps comments, other lines, line ends and permissions. New keys go at the end. A file
  that would be blank is removed.
- A file's permissions are its mode, group, owner and ACL. If I change them while a move rewrites
  the file, the new one keeps my change or the move is undone. A change to those of a file that the
  move removes can undo the move too.
- A created file takes the ACL and extended attributes of the file above it too, as a rewritten one
  keeps its own. If that file changes or goes just then, the move is undone.
- A new folder takes its parent's ACL too, and its set-group-ID and sticky bits.

### Links
- Each link counts as a dashboard where it stands, and no move's path goes through one. A
  settings.conf that's a link is refused.
- A link's route is followed wherever it goes, even through .git or a link outside the tree, but
  nothing there is opened.
- A link that leads into a folder that I may not search could work for others, so it stops the list
  unless it would still enter that folder by the same names.
- Two hard links are the same file. A rewritten settings file is still the same file, but a link to
  one that the move would remove stops the list.

### Pruning
- A folder that was empty before the list is never emptied, even if something passes through it.
  Like a folder that's kept, it stops its parent from being emptied, so that parent gets no line.
- A folder named .git or .rehome-journal counts as some other file in an emptied folder.
- A link needs every folder that its route enters after the moves, even one that it leaves again by
  `..`. A link that was broken before the list needs none.
- One reason is given for each folder that's kept, and another file in it comes first. Being the
  working folder comes last, since running from elsewhere wouldn't mend the others.
- An emptied folder is also kept if the system won't let its settings file be removed, or if another
  program puts some other file in it meanwhile, adds a comment or is seen to have the settings file
  open for writing. A failing disk undoes the whole list.

### The report
- The report gives each file's path after the moves. A file that only travels with its folder isn't
  listed, and nor are those that an undo puts back.

### Other programs
- Runs on one tree wait for each other. Once files start to change, Ctrl-C and SIGTERM are ignored
  until the moves are finished and their report is written. The tree is unlocked before that.
- If another program changes the tree's folders, settings, links or list of dashboards during a
  move, the move is undone. A change that comes after the final reading of its folder counts as made
  after the move.
- The message about a file that was saved in a pruned folder too late says where it is, where it was
  saved and whether the moves were made.

### An undo
- An undo never overwrites an edit, and never leaves the move's overrides in an edited file. It
  stops to ask about a file that the move creates, rewrites or removes, if that was edited since,
  or is a new file that's open for writing. One that holds just what the move wrote is the move's.
- It gives a rewritten file's original any permissions that I've set on the new one. It removes a
  created file whatever its permissions are.
- It needs each folder that the move made, moved or pruned, took something from or to, or changed a
  file in. It undoes the later steps before it stops at one, so the paths in its message are as the
  tree is then. A rename of any other folder doesn't stop it.
- It stops at such a folder that has been renamed, even if another has taken its name, and says
  where it is. It finishes once that's renamed back.
- It can't tell a deleted folder from one that was taken out of the tree, so it stops at both,
  unless it only had to remove that folder. It accepts a stand-in that has nothing but folders and
  settings files in it, and makes the folders that it needs below that one itself.
- It stops if a dashboard that moved has gone, unless the folder that it moved to has a stand-in.
- It stops to ask about a new folder that somebody has put anything in.
- It brings back the very folders and files that were pruned. It stops to ask if something else has
  taken such a folder's name.
