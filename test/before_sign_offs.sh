#!/bin/sh
# Starts the built server on data that a release wrote before there were sign-offs. These were filed
# on it, in order, for the week of 28 December 2026. A letter is a day, as in src/scenes/steps.tests.
#
#   Kestrel  IIIIIII  Haul's h
#   Osprey   IIIIIII  IWIIIII  Haul's .h  Drill's d
set -eu
mkdir -m 700 data
tar -xzf "$(dirname "$0")/before_sign_offs.tar.gz" -C data

DATA=data DATA_THERE=1 timeout 120 "$PROGRAM" &
server=$!
trap 'kill $server; wait $server || true' EXIT
curl -fs --retry 60 --retry-delay 1 --retry-all-errors -o /dev/null "$URL/healthz"

# Takes who is calling, the export and its arguments.
call() {
  curl -fsS -b "$1" -c "$1" -H "origin: $URL" -H 'content-type: application/json' \
    -d "$3" "$URL/_calls/$2"
}

for name in admin hal dan; do
  call $name account/sign_in "{\"email\":\"$name@example.com\",\"password\":\"a-password\"}" > /dev/null
done

# That release's own download had these lines.
curl -fsS -b admin "$URL/findings.csv" | tr -d '\r' | tail -n +2 > downloaded
diff - downloaded <<'END'
2026-12-28,Kestrel,North Range,Ore,Idle,Haul: Hauling,Work at an idle mine,open,,,,
2026-12-28,Osprey,North Range,Ore,Idle,Drill: Drilling,Work at an idle mine,open,,,,
END

for name in hal dan; do call $name check_in/overview '{}' | grep -qF '"due_weeks":[]'; done

haul=$(call admin companies/list '{}' | sed 's/.*"id":"\([^"]*\)","name":"Haul".*/\1/')
dates='{"first_day":"2026-12-28","last_day":"2027-01-03"}'
call admin companies/set_dates "{\"id\":\"$haul\",\"change\":{\"was\":{},\"now\":$dates}}" > /dev/null
call hal check_in/overview '{}' | grep -qF '"due_weeks":["2026-12-28"]'
call dan check_in/overview '{}' | grep -qF '"due_weeks":[]'

# A sign-off covers the old versions, and changes no finding.
filed=$(call hal sign_offs/one '{"week":"2026-12-28"}' | sed 's/.*"filed":\({[^}]*}\).*/\1/')
call hal sign_offs/sign "{\"week\":\"2026-12-28\",\"seen\":$filed}" > /dev/null
call hal sign_offs/one '{"week":"2026-12-28"}' | grep -q '"signed_off".*"sign_offs":.*Kestrel.*Osprey'
curl -fsS -b admin "$URL/findings.csv" | tr -d '\r' | tail -n +2 | diff - downloaded
