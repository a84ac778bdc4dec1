#!/bin/sh
# Starts the built server on data from a release that accepted names which look the same. It has the
# companies "Haul Co" and "Haul  Co". Olga has reported Monday 28 December 2026 as idle at the mine
# "Red Hill", and as working at "Red  Hill".
set -eu
. "$(dirname "$0")/helpers.sh"

unpack_data clashing_names
start_server DATA_THERE=1
sign_in admin olga

# Takes the file and a name.
id_of() { call admin "$1/list" '{}' | sed "s/.*\"id\":\"\([^\"]*\)\",[^,]*\"name\":\"$2\".*/\1/"; }
ore=$(id_of companies Ore)

# Takes a name, and any more fields.
details() {
  echo "{\"name\":\"$1\",\"district\":\"North\",\"operator_id\":\"$ore\",\"first_day\":\"2025-01-06\"${2-}}"
}

# Takes the mine's id, and its details before and after.
update() { call admin mines/update "{\"id\":\"$1\",\"change\":{\"was\":$2,\"now\":$3}}"; }

closed=',"last_day":"2027-06-30"'
one=$(id_of mines 'Red Hill')
two=$(id_of mines 'Red  Hill')
update "$one" "$(details 'Red Hill')" "$(details 'Red Hill' "$closed")" | grep -qF "$closed"
update "$two" "$(details 'Red  Hill')" "$(details 'Red  Hill' "$closed")" | grep -qF "$closed"
update "$two" "$(details 'Red  Hill' "$closed")" "$(details 'Red   Hill')" | grep -qF 'already in the register'

# Either can be renamed.
update "$one" "$(details 'Red Hill' "$closed")" "$(details 'Red Hill East')" | grep -qF '"name":"Red Hill East"'
update "$two" "$(details 'Red  Hill' "$closed")" "$(details 'Red Hill West')" | grep -qF '"name":"Red Hill West"'

call olga reports/one "{\"mine_id\":\"$one\",\"week\":\"2026-12-28\"}" | grep -qF '"entries":[{"status":"idle"'
call olga reports/one "{\"mine_id\":\"$two\",\"week\":\"2026-12-28\"}" | grep -qF '"entries":[{"status":"working"'

# Takes the company's name before and after.
rename() {
  call admin companies/rename "{\"id\":\"$(id_of companies "$1")\",\"name\":{\"was\":\"$1\",\"now\":\"$2\"}}"
}

[ "$(rename 'Haul  Co' 'Haul  Co')" = '"Haul  Co"' ]
[ "$(rename 'Haul  Co' 'Haul Co East')" = '"Haul Co East"' ]
