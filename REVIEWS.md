# Reviews

## 2027-01-09, of 857a6b4

One bug that an ordinary user can meet, and a small one. Neither loses data or changes a dashboard.

### What was tried
All of it was on the program from `stet build`, on ext4 and tmpfs.
- 10,400 random trees and lists with `--prune`, of which about half were accepted. They were checked
  by a separate script for settings, links, comments, repeats, emptied folders and the report, and
  against a dry run and a run without the option.
- About 4,000 runs that were killed, or given a disk error, at each rename, removal, sync and mkdir.
  Each `recover` was tried with a kill first. Every tree ended as the old one or the new one, apart
  from folders that were kept after a denial.
- Names that aren't UTF-8 or have a line break, CRLF, byte-order marks, keys named `lock` and
  `root`, default ACLs, immutable files, a pipe as settings.conf, and paths over 4,096 bytes.
- TREE reached through a link or `..`, 20 runs at once, and dashboards being saved during a run.
- 20,000 moves and prunes, 100,000 keys, and 600 levels. Each took under 3 s on tmpfs.
- Not tried: a user other than root, a network disk, a mount in the tree, or a real power cut.

### Bugs
Both start from this tree:

```sh
mkdir -p company/us/sales company/eu
printf 'root\ncurrency = USD\n' > company/settings.conf
printf 'currency = EUR\n' > company/eu/settings.conf
touch company/us/sales/q1.dashboard
tree=$PWD/company
```

**1. The folder that rehome is run from can't be moved or pruned, and a dry run says that it can.**

| Run from | Command | Dry run | Real run |
|-|-|-|-|
| company/us/sales | `echo 'us/sales -> eu/' \| rehome move "$tree" -` | the move, code 0 | nothing is moved, code 3 |
| company/us/sales | `echo 'us -> eu/' \| rehome move "$tree" -` | the move, code 0 | nothing is moved, code 3 |
| company/us | `echo 'us/sales -> eu/' \| rehome move "$tree" - --prune` | `prune us` | `keep us`, code 0 |

Each real run prints `Limits: denied a write to "…", because it contains the working folder, and a
path that starts with .. would then point somewhere else`, and then "access is denied". It's the
same if TREE is given with `..`. `recover` has it too: after a kill just before the commit of the
first list, run from company/eu/sales, it stops with code 4 and leaves the tree half changed.

The right answer is the one that each command gives when it's run from anywhere else. The lists are
valid, the user has every permission, and `mv` makes the same move from the same place. Neither the
disk nor another program is in the way, which is what code 3 means, and no page gives such a limit.
If the owner wants one, rule 4 of NOTES.md still says that a dry run refuses what a real run would.

**2. A dry run approves a list that a stray draft file always stops.** This is minor. After `touch
company/us/sales/settings.conf.rehome-draft`, a dry run of `us/sales -> eu/` prints the move with
code 0. The real run says "it already exists; nothing was moved", with code 3. By rule 4, they
should agree. A killed run leaves such a file, so a copy of the tree without its journal can have
one.

### For the owner to decide
README.md or NOTES.md names each of these gaps. Each was seen, and could hurt a user.
- **A private value can become public.** hr is 0700, and its settings file is 0600. `new people` and
  `hr/pay.dashboard -> people/` wrote hr's filter into a 0644 file in a 0755 folder, with no
  warning.
- **An undo can move the wrong folder, and report success.** After a kill during `us/sales -> eu/`,
  rename eu/sales to eu/old, and save a dashboard in a new eu/sales. `recover` says that the move
  was undone, with code 0. But it took the new folder to us/sales, whose dashboard went from EUR to
  USD, and left the real one at eu/old.
- **A write through an open settings file can be lost,** with code 0, where Linux won't say that
  it's open. That's so for any colleague's file unless you're root. It was seen by making that call
  fail.
- **A kill just after the commit loses the report.** The folders are moved and pruned, `recover`
  prints nothing, and the pruned files' settings are then recorded nowhere.
- **Links outside the tree, or inside .git, break without a word** when their target is moved or
  pruned.
- **A dashboard that's saved in a pruned folder after the commit ends up in the journal.** It isn't
  lost. But `recover` says that "an interrupted move can't be undone", though that move is final.
- **A folder that moves out from under a lock is no longer locked.** The report shows the plain
  override that it gets, and doesn't mention the lock.

### What's called proved
In a scratch copy, the changed functions' claims were still proved after each of these slips: a dry
run that reports no pruning, no `keep` lines, a removed file that's reported as `edit`, and a job
that writes a file's old settings. README.md is corrected to say that those aren't proved.
