#!/bin/sh
# Starts the built server on data that a release wrote before there were sign-offs. These were filed
# on it, in order, for the week of 28 December 2026. A letter is a day, as in src/scenes/steps.tests.
#
#   Kestrel  IIIIIII  Haul's h
#   Osprey   IIIIIII  IWIIIII  Haul's .h  Drill's d
set -eu
. "$(dirname "$0")/helpers.sh"

unpack_data before_sign_offs
start_server DATA_THERE=1
sign_in admin hal dan

# That release's own download had these lines.
download > downloaded
diff - downloaded <<'END'
2026-12-28,Kestrel,North Range,Ore,Idle,Haul: Hauling,Work at an idle mine,open,,,,
2026-12-28,Osprey,North Range,Ore,Idle,Drill: Drilling,Work at an idle mine,open,,,,
END

for name in hal dan; do call $name check_in/overview '{}' | grep -qF '"due_weeks":[]'; done

haul=$(call admin companies/list '{}' | sed 's/.*"id":"\([^"]*\)","name":"Haul".*/\1/')
dates='{"first_day":"2026-12-28","last_day":"2027-01-03"}'
call admin companies/set_dates "{\"id\":\"$haul\",\"change\":{\"was\":{},\"now\":$dates}}" > /dev/null
call hal check_in/overview '{}' | grep -qF '"due_weeks":["2026-12-28"]'
call dan check_in/overview '{}' | grep -qF '"due_weeks":[]'

# A sign-off covers the old versions, and changes no finding.
filed=$(call hal sign_offs/one '{"week":"2026-12-28"}' | sed 's/.*"filed":\({[^}]*}\).*/\1/')
call hal sign_offs/sign "{\"week\":\"2026-12-28\",\"seen\":$filed}" > /dev/null
call hal sign_offs/one '{"week":"2026-12-28"}' | grep -q '"signed_off".*"sign_offs":.*Kestrel.*Osprey'
download | diff - downloaded
