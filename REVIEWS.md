# Reviews

## 2027-01-09, of 857a6b4

One bug that an ordinary user can meet, and a small one. Neither loses data or changes a dashboard.

### What was tried
All of it was on the program from `stet build`, on ext4 and tmpfs.
- 10,400 random trees and lists with `--prune`, of which about half were accepted. They were checked
  by a separate script for settings, links, comments, repeats, emptied folders and the report, and
  against a dry run and a run without the option.
- About 4,000 runs that were killed, or given a disk error, at each rename, removal, sync and mkdir.
  Each `recover` was tried with a kill first. Every tree ended as the old one or the new one, apart
  from folders that were kept after a denial.
- Names that aren't UTF-8 or have a line break, CRLF, byte-order marks, keys named `lock` and
  `root`, default ACLs, immutable files, a pipe as settings.conf, and paths over 4,096 bytes.
- TREE reached through a link or `..`, 20 runs at once, and dashboards being saved during a run.
- 20,000 moves and prunes, 100,000 keys, and 600 levels. Each took under 3 s on tmpfs.
- Not tried: a user other than root, a network disk, a mount in the tree, or a real power cut.

### Bugs
Both start from this tree:

```sh
mkdir -p company/us/sales company/eu
printf 'root\ncurrency = USD\n' > company/settings.conf
printf 'currency = EUR\n' > company/eu/settings.conf
touch company/us/sales/q1.dashboard
tree=$PWD/company
```

**1. The folder that rehome is run from can't be moved or pruned, and a dry run says that it can.**

| Run from | Command | Dry run | Real run |
|-|-|-|-|
| company/us/sales | `echo 'us/sales -> eu/' \| rehome move "$tree" -` | the move, code 0 | nothing is moved, code 3 |
| company/us/sales | `echo 'us -> eu/' \| rehome move "$tree" -` | the move, code 0 | nothing is moved, code 3 |
| company/us | `echo 'us/sales -> eu/' \| rehome move "$tree" - --prune` | `prune us` | `keep us`, code 0 |

Each real run prints `Limits: denied a write to "…", because it contains the working folder, and a
path that starts with .. would then point somewhere else`, and then "access is denied". It's the
same if TREE is given with `..`. `recover` has it too: after a kill just before the commit of the
first list, run from company/eu/sales, it stops with code 4 and leaves the tree half changed.

The right answer is the one that each command gives when it's run from anywhere else. The lists are
valid, the user has every permission, and `mv` makes the same move from the same place. Neither the
disk nor another program is in the way, which is what code 3 means, and no page gives such a limit.
If the owner wants one, rule 4 of NOTES.md still says that a dry run refuses what a real run would.

**2. A dry run approves a list that a stray draft file always stops.** This is minor. After `touch
company/us/sales/settings.conf.rehome-draft`, a dry run of `us/sales -> eu/` prints the move with
code 0. The real run says "it already exists; nothing was moved", with code 3. By rule 4, they
should agree. A killed run leaves such a file, so a copy of the tree without its journal can have
one.

### For the owner to decide
README.md or NOTES.md names each of these gaps. Each was seen, and could hurt a user.
- **A private value can become public.** hr is 0700, and its settings file is 0600. `new people` and
  `hr/pay.dashboard -> people/` wrote hr's filter into a 0644 file in a 0755 folder, with no
  warning.
- **An undo can move the wrong folder, and report success.** After a kill during `us/sales -> eu/`,
  rename eu/sales to eu/old, and save a dashboard in a new eu/sales. `recover` says that the move
  was undone, with code 0. But it took the new folder to us/sales, whose dashboard went from EUR to
  USD, and left the real one at eu/old.
- **A write through an open settings file can be lost,** with code 0, where Linux won't say that
  it's open. That's so for any colleague's file unless you're root. It was seen by making that call
  fail.
- **A kill just after the commit loses the report.** The folders are moved and pruned, `recover`
  prints nothing, and the pruned files' settings are then recorded nowhere.
- **Links outside the tree, or inside .git, break without a word** when their target is moved or
  pruned.
- **A dashboard that's saved in a pruned folder after the commit ends up in the journal.** It isn't
  lost. But `recover` says that "an interrupted move can't be undone", though that move is final.
- **A folder that moves out from under a lock is no longer locked.** The report shows the plain
  override that it gets, and doesn't mention the lock.

### What's called proved
In a scratch copy, the changed functions' claims were still proved after each of these slips: a dry
run that reports no pruning, no `keep` lines, a removed file that's reported as `edit`, and a job
that writes a file's old settings. README.md is corrected to say that those aren't proved.

## 2027-01-09, a second review, of 33721c7

Four more bugs. The first changes a dashboard's settings without a word. The others leave the wrong
permissions, with code 0. The code is the same as in the review above, so its two bugs remain.

### What was tried
All of it was on the program from `stet build`, on ext4 and tmpfs, where the first review didn't look.
- Folders that are renamed during a run, or between a kill and `recover`, and a `chmod` during a run.
- 3,940 runs with a kill or an error at each open, stat, read, write, chmod, chown and call about
  attributes. After `recover`, the settings and dashboards were always all old or all new.
- An ordinary user's rights, as root with no capabilities: a colleague's files and journal, a group
  that isn't mine, read-only, sticky and set-group-ID folders, and odd umasks.
- The list, the report or the program inside a moved folder, closed or full streams, few file
  descriptors, odd spellings of TREE and of paths, and links through outside names that aren't UTF-8.
- Undoing 50,000 moves from a 112 MB journal, 50,000 new folders, 20,000 moved links, 20,000 keys
  in as many folders, and moves into a folder of 100,000 other files. Each took under 4 s on tmpfs.
- Not tried: a real second user, a network disk, a mount in the tree, or a real power cut.

### Bugs
**1. An undo can leave an override behind, change a dashboard, and say that all was put back.** It
happens if somebody renames a folder in which the move has created a settings file.

```sh
mkdir -p company/hub company/eu/de company/eu/fr
printf 'root\ncurrency = USD\n' > company/settings.conf
printf 'currency = EUR\n' > company/eu/settings.conf
touch company/hub/kpi.dashboard company/eu/de/a.dashboard company/eu/fr/b.dashboard
# These lines only make the run last long enough.
for n in $(seq 1000); do mkdir company/x$n; echo "x$n -> y$n"; done > moves
printf 'hub/kpi.dashboard -> /\neu/de -> hub/\neu/fr -> hub/\n' >> moves

rehome move company moves &
until [ -d company/y1 ]; do :; done
mv company/hub company/central    # a colleague, meanwhile
wait $!
rehome show company
```

The run says "nothing was moved", with code 3, and leaves no journal. But central/settings.conf now
holds the lifted `currency = EUR`, and kpi.dashboard has gone from USD to EUR. No report names the
file. With `kill -9 $!` before the `mv`, `recover` says that the move was undone, with code 0, and
leaves the same tree.

kpi.dashboard should still have USD, which the `mv` alone wouldn't change (rules 1, 4 and 5). Or else
the undo should stop with code 4, as it does if hub's file was rewritten instead of created. NOTES.md
says that an undo "stops if one that it needs has gone". This isn't the gap that the first review
lists, since nothing has taken the old path.

In the same way, a renamed folder can be left with a settings.conf.rehome-draft, or with an override
that only repeats. And a new folder that's renamed after a kill outlasts the undo (rule 10).

**2. A new folder loses its parent's set-group-ID bit if I'm not in that group, and the group is then
shut out.** That's a usual way to let a server read files: they're mine, and the group is the
server's. Take the first review's tree, with every folder 2750 and every file 0640 in such a group.
Run this list without root's capabilities:

    new eu/exec
    us/sales/q1.dashboard -> eu/exec/

| | Right | Found |
|-|-|-|
| eu/exec | 2750, the server's group | 0750, the server's group |
| eu/exec/settings.conf | 0640, the server's group | 0600, my group |
| eu/exec/q, from a further `new` line | 2750, the server's group | 0700, my group |

So the server can read q1.dashboard, but not the override that keeps it in USD. Files that are saved
there later get my group too. The code is 0. For the settings file, standard error says "A saved file
has fewer permissions or fewer attributes than it had before", with no name. For the folders it says
nothing.

NOTES.md says that a new folder's mode "includes the set-group-ID and sticky bits". README.md only
narrows a mode "if you can't keep the group", and here I can: the same user gets the right modes and
group from `umask 027`, `mkdir` and `touch`, and so does a file that rehome creates in an old folder.

**3. A `chmod` during a run is silently reversed.** In the first review's tree, give us/sales a 0644
settings file with `tz = a`, and put `us/sales -> eu/` in moves. Hold the run at its first rename:

```sh
strace -f -o /dev/null -e inject=renameat2:delay_enter=1000000:when=1 rehome move company moves &
sleep 0.5; chmod 600 company/us/sales/settings.conf; wait $!
```

The code is 0, and the file that I made private is 0644 again. It should be 0600, or the move should
be undone, as it is for a change to the text. Rule 6 says that no edit of mine is lost, and NOTES.md
that a rewrite keeps permissions.

**4. A disk error while permissions are copied doesn't stop the move.** This is minor, and was only
seen with injected errors. The tree and the list are as in bug 3, and each run ends with code 0.

| us/sales/settings.conf | `strace -e inject=` | The rewritten file |
|-|-|-|
| a colleague's, 0600, and I'm root | `fchown:error=EIO` | root's, so they can't read it. No warning. |
| 0644, with an ACL | `fsetxattr:error=ENOSPC` | 0600, with no ACL, and the nameless warning of bug 2 |

Both should end with code 3 and the old tree, as the same errors do in a write. A rewrite is to keep
the permissions, and the original file is gone once the move is final.

### For the owner to decide
README.md or NOTES.md names each of these gaps, and the first review doesn't list them. Each was seen.
- **A dashboard can be moved out of its readers' reach, with no warning.** If eu is 0750, in a group
  that isn't mine, `new eu/exec` makes a 0700 folder. The group can't open what's moved into it.
- **A dry run doesn't look at write permission.** It approves a move into a read-only folder, and
  the real run exits with 3. Its message names the folder that moves, and not the read-only one.
- **A colleague's crash stops everybody else, and doesn't say why.** `show`, `move` and `recover`
  exit with 2 and ".rehome-journal/job: access is denied", and not with 4. It's so even if the
  journal is only left over, and the tree is whole.
- **A link that comes back into the tree through a folder that I may not search** breaks without a
  word when its target moves.
- **A long value costs memory in every settings file below it.** One 20 KB filter at the top, above
  20,000 settings files, took 825 MB for a single move. README.md only gives the cost of keys.
