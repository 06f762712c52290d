#!/bin/sh
# Pastes the largest list of kiosks that's allowed into the built server, and then reads the overview.
set -eu
. "$(dirname "$0")/helpers.sh"
export ADMIN_EMAIL=admin@example.com ADMIN_PASSWORD=a-long-password
start_server

# Each of these 5,000 rows takes 20 bytes.
rows=$(seq 1000001 1005000 | while read -r number; do printf 'A,%s,Lamu,B,Co\\n' "$number"; done)
printf '{"rows":"%s","owner_agreed":true}' "$rows" >paste.json

sign_in admin
test "$(call admin kiosks/add_many @paste.json)" = 5000
call admin overview/get '{}' | grep -qF '"kiosk_counts":[0,0,0,5000]'
