#!/bin/sh
# Starts the built server twice on data that a release wrote before earlier findings were kept, and
# checks the download. These were filed on it, in order, for the week of 28 December 2026. A letter
# is a day, as in src/scenes/steps.tests.
#
#   Osprey   III  hhh  .MW  and then Tuesday was explained
#   Merlin   M    h    I    W
#   Harrier  I    h    and then the hauling was taken back
#   Kite     I    W    hh   WW
set -eu
. "$(dirname "$0")/helpers.sh"

unpack_data old_store
cat > expected <<'END'
2026-12-28,Osprey,North Range,Ore,Nothing reported,Haul: Hauling,Work at a silent mine,open,,,,Work at an idle mine
2026-12-29,Osprey,North Range,Ore,Maintenance only,Haul: Hauling,Production during maintenance,reviewed,Explained,Admin,Phoned,Work at an idle mine
2026-12-30,Osprey,North Range,Ore,Working,Haul: Hauling,,amended away,,,,Work at an idle mine
2026-12-28,Merlin,North Range,Ore,Working,Haul: Hauling,,amended away,,,,Work at an idle mine
2026-12-28,Harrier,North Range,Ore,Idle,Haul: taken back,,amended away,,,,Work at an idle mine
END

for start in first second; do
  start_server DATA_THERE=1
  sign_in admin
  download > "$start"
  diff expected "$start"
  stop_server
done
