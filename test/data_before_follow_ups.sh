#!/bin/sh
# Starts the built server on data that was saved before there were follow-ups. At A, the only kiosk,
# T1 and T2 failed the fee, and that was resolved as "Retrained". T3 and T4 haven't been there.
set -eu
. "$(dirname "$0")/helpers.sh"
use_saved_data before_follow_ups
start_server

problems() { call admin problems/list "{\"stage\":\"$1\",\"wanted_page\":1}"; }

sign_in admin
resolved=$(problems resolved)
expect "$resolved" '"counts":[0,0,0,0,0,1]'
# The fix keeps its date, and has no follow-up.
expect "$resolved" '"remedy":"Retrained","resolved_at":"2027-01-08T15:37:39.655Z"},"earlier_fixes":[]'
kiosks=$(call admin kiosks/list '{}')
expect "$kiosks" '"progress":"waiting"'
id=$(echo "$kiosks" | grep -o '"id":"[^"]*' | cut -d'"' -f4)

for tester in t3 t4; do
  sign_in $tester
  call $tester assignments/request '{}' >/dev/null
  call $tester reports/send "{\"kiosk_id\":\"$id\",\"verdicts\":[\"no\",\"yes\"],\"note\":\"Too dear\"}" >/dev/null
done

expect "$(problems confirmed)" '"earlier_fixes":[{"remedy":"Retrained"'
expect "$(call admin overview/get '{}')" "\"came_back\":[{\"id\":\"$id\""
expect "$(problems resolved)" "${resolved%\"counts\"*}\"counts\":[1,0,0,0,0,1]"
