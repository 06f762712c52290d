#!/bin/sh
# Pastes the largest list of kiosks that's allowed into the built server, and then reads the overview.
set -eu
ADMIN_EMAIL=admin@example.com ADMIN_PASSWORD=a-long-password timeout 60 "$PROGRAM" 2>server.log &
server=$!
trap 'kill $server; wait $server || true' EXIT
curl -fs --retry 20 --retry-connrefused --retry-delay 1 -o /dev/null "$URL/healthz"

call() { curl -fsS -b cookies -c cookies -H "origin: $URL" -H 'content-type: application/json' -d "$2" "$URL/_calls/$1"; }

# Each of these 5,000 rows takes 20 bytes.
rows=$(seq 1000001 1005000 | while read -r number; do printf 'A,%s,Lamu,B,Co\\n' "$number"; done)
printf '{"rows":"%s","owner_agreed":true}' "$rows" >paste.json

call account/sign_in '{"email":"admin@example.com","password":"a-long-password"}' >/dev/null
test "$(call kiosks/add_many @paste.json)" = 5000
call overview/get '{}' | grep -qF '"kiosk_counts":[0,0,0,5000]'
