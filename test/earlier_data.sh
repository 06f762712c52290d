#!/bin/sh
# Starts the built server on data that was saved before there were rests, waits or unsettled tries.
# It has one kiosk numbered 012345 and another 12345. At the first, Amina failed the fee, and Brian
# found that the errand couldn't be done.
set -eu
tar xzf "$(dirname "$0")/data/before_waits.tar.gz"
timeout 60 "$PROGRAM" 2>server.log &
server=$!
trap 'kill $server; wait $server || true' EXIT
curl -fs --retry 20 --retry-connrefused --retry-delay 1 -o /dev/null "$URL/healthz"

call() { curl -sS -b cookies -c cookies -H "origin: $URL" -H 'content-type: application/json' -d "$2" "$URL/_calls/$1"; }
expect() { case $1 in *"$2"*) ;; *) echo "expected $2 in $1" >&2; exit 1 ;; esac; }
details() { printf '{"name":"%s","agent_number":"%s","county":"lamu","directions":"%s","owner":"Ali"}' "$@"; }
update() { call kiosks/update "{\"id\":\"$1\",\"change\":{\"was\":$2,\"now\":$3}}"; }

call account/sign_in '{"email":"admin@example.com","password":"a-long-password"}' >/dev/null
expect "$(call problems/list '{"stage":"suspected","wanted_page":1}')" '"counts":[0,1,0,0,0,0]'

# Each of the pair can be edited and taken out, but can't be given the other's number.
try_kiosk() {
  id=$1 name=$2 number=$3 other_number=$4
  was=$(details "$name" "$number" Pier)
  moved=$(details "$name" "$number" Market)
  expect "$(update "$id" "$was" "$(details "$name" "$other_number" Pier)")" 'already has that number'
  update "$id" "$was" "$moved" >/dev/null
  call kiosks/take_out "{\"id\":\"$id\"}" >/dev/null
  expect "$(call kiosks/one "{\"id\":\"$id\"}")" "$moved,\"progress\":\"taken_out\""
}

set -- $(call kiosks/list '{}' | grep -o '"id":"[^"]*' | cut -d'"' -f4)
test $# = 2
try_kiosk "$1" Baraka 012345 12345
try_kiosk "$2" 'Baraka again' 12345 012345
expect "$(call kiosks/add "{\"details\":$(details Third 0012345 Pier),\"owner_agreed\":true}")" \
  'Baraka already has that number.'
