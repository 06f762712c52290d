#!/bin/sh
# Starts the built server on data that was saved before there were rests, waits or unsettled tries.
# It has one kiosk numbered 012345 and another 12345. At the first, Amina failed the fee, and Brian
# found that the errand couldn't be done.
set -eu
. "$(dirname "$0")/helpers.sh"
use_saved_data before_waits
start_server

details() { printf '{"name":"%s","agent_number":"%s","county":"lamu","directions":"%s","owner":"Ali"}' "$@"; }
update() { call admin kiosks/update "{\"id\":\"$1\",\"change\":{\"was\":$2,\"now\":$3}}" "$4"; }

sign_in admin
expect "$(call admin problems/list '{"stage":"suspected","wanted_page":1}')" '"counts":[0,1,0,0,0,0]'

# Each of the pair can be edited and taken out, but can't be given the other's number.
try_kiosk() {
  id=$1 name=$2 number=$3 other_number=$4
  was=$(details "$name" "$number" Pier)
  moved=$(details "$name" "$number" Market)
  expect "$(update "$id" "$was" "$(details "$name" "$other_number" Pier)" 400)" 'already has that number'
  update "$id" "$was" "$moved" 200 >/dev/null
  call admin kiosks/take_out "{\"id\":\"$id\"}" >/dev/null
  expect "$(call admin kiosks/one "{\"id\":\"$id\"}")" "$moved,\"progress\":\"taken_out\""
}

set -- $(call admin kiosks/list '{}' | grep -o '"id":"[^"]*' | cut -d'"' -f4)
test $# = 2
try_kiosk "$1" Baraka 012345 12345
try_kiosk "$2" 'Baraka again' 12345 012345
expect "$(call admin kiosks/add "{\"details\":$(details Third 0012345 Pier),\"owner_agreed\":true}" 400)" \
  'Baraka already has that number.'
