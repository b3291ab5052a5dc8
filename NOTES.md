# Notes

## Open questions
- **What do the company's files look like?** SPEC.md doesn't say, so README.md defines a format.
  Dashboards are opaque, and only folders have settings.
- **May a lift replace a value that the parent sets itself?** For now it doesn't, even if no
  dashboard uses that value, since somebody wrote it for the dashboards to come.
- **What does a tree mean if an override already contradicts a lock?** Nobody can say which value
  its dashboards have, so the whole tree is refused until that's mended.
- **Does a lock follow a folder that moves out from under it?** For now the folder keeps the value,
  but not the lock.

## Rules that must always hold
1. A move never changes a dashboard's settings, except those that I chose to inherit anew.
2. No settings file is written with an override that merely repeats what it inherits.
3. A move that would break a lock is refused, and no lock is ever added, changed or dropped.
4. My list of moves happens completely or not at all, even if the program is killed or the power
   fails. A refusal or a dry run changes nothing.
5. Every settings file that was touched is in the report.
6. Nothing of mine is lost: no dashboard, no comment, and no edit that I make while it runs.
