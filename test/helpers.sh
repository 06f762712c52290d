# What the scripts share. It doesn't begin with #!, so Stet doesn't run it as one of them.

# Copies a folder of test/data to where the server looks, so that the original isn't changed.
use_saved_data() {
  mkdir -m 700 data
  install -m 600 "$(dirname "$0")/data/$1"/* data
}

# Starts the built server, which stops when the script does.
start_server() {
  timeout 60 "$PROGRAM" 2>server.log &
  server=$!
  trap 'kill $server; wait $server || true' EXIT
  curl -fs --retry 20 --retry-connrefused --retry-delay 1 -o /dev/null "$URL/healthz"
}

# `call WHO EXPORT JSON` prints the reply. It fails unless the status is 200, or else the one that's
# given after those.
call() {
  status=$(curl -sS -b "$1.jar" -c "$1.jar" -H "origin: $URL" -H 'content-type: application/json' \
    -d "$3" -o reply -w '%{http_code}' "$URL/_calls/$2")
  test "$status" = "${4:-200}" || { echo "$2 got $status: $(cat reply)" >&2; return 1; }
  cat reply
}

sign_in() { call "$1" account/sign_in "{\"email\":\"$1@example.com\",\"password\":\"a-long-password\"}" >/dev/null; }

# `expect TEXT PART` ends the script unless the text has that part.
expect() { case $1 in *"$2"*) ;; *) echo "expected $2 in $1" >&2; exit 1 ;; esac; }
