#!/bin/sh
# Moves 200 teams in a tree of 10,000 folders and 20,000 dashboards, and compares every dashboard's
# settings before and after. Set TEAMS to try another size.
set -eu
teams=${TEAMS:-200}

awk -v teams="$teams" 'BEGIN {
  for (team = 0; team < teams; team++) {
    printf "region%d/team%d -> region%d/\n", team % 10, team, (team * 7 + 1) % 10 > "moves"
    for (n = 0; n < 50; n++) printf "t/region%d/team%d/project%d-%d\n", team % 10, team, team, n
  }
}' > folders
xargs mkdir -p < folders
sed 's|$|/a.dashboard|; p; s|a.dashboard$|b.dashboard|' folders | xargs touch
printf 'root\ncurrency = USD\nlock week = monday\n' > t/settings.conf
for n in 0 1 2 3 4 5 6 7 8 9; do
  printf 'timezone = zone%s\nfilter.region%s = on\n' $n $n > t/region$n/settings.conf
done
awk 'NR % 3 == 0 { file = $0 "/settings.conf"; print "currency = C" NR % 7 > file; close(file) }' folders

# Prints a line for each dashboard and setting, without the region.
settings() {
  "$PROGRAM" show t > shown
  awk '/^ / { print name $0; next } { name = $0; sub(/^[^\/]*/, "", name) }' shown | sort
}

settings > before
"$PROGRAM" move t moves > report
settings > after
[ "$(wc -l < before)" -eq $((teams * 400)) ]
cmp before after
tr -d , < report | grep -q "^$teams moves .* 0 dashboards changed$"

# Moves ten dashboards for each team out of one crowded folder, into new folders.
mkdir t/region0/crowded
awk -v teams="$teams" 'BEGIN {
  for (n = 0; n < teams * 50; n++) printf "t/region0/crowded/%d.dashboard\n", n > "crowd"
  for (team = 0; team < teams; team++) {
    printf "new region1/group%d\n", team
    for (n = team * 50; n < team * 50 + 10; n++) {
      printf "region0/crowded/%d.dashboard -> region1/group%d/\n", n, team
    }
  }
}' > moves
xargs touch < crowd

# Prints a line for each of those dashboards and its settings, without its folder.
crowd_settings() {
  "$PROGRAM" show t > shown
  awk '/^ / { print name $0; next } { name = $0; sub(/.*\//, "", name) }' shown |
    grep '^[0-9]' | sort
}

crowd_settings > before
"$PROGRAM" move t moves > report
crowd_settings > after
[ "$(grep -c 'currency = USD' before)" -eq $((teams * 50)) ]
cmp before after
tr -d , < report | grep -q "^$((teams * 10)) moves $teams settings .* 0 dashboards changed$"

# Takes every dashboard out of a tenth of the teams, and prunes their folders.
awk -v teams="$teams" 'BEGIN {
  for (team = 0; team < teams; team += 10) {
    for (n = 0; n < 100; n++) {
      from = sprintf("region1/team%d/project%d-%d/%s", team, team, n / 2, n % 2 ? "a" : "b")
      printf "%s.dashboard -> region1/x%d-%d.dashboard inherit *\n", from, team, n
    }
  }
}' > moves
"$PROGRAM" move t moves --prune > report
[ "$(grep -c '^prune ' report)" -eq $((teams / 10 * 51)) ]
[ ! -e t/region1/team0 ]
"$PROGRAM" show t > shown
[ "$(grep -c 'dashboard$' shown)" -eq $((teams * 150)) ]
