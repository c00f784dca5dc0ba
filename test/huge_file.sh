#!/bin/sh
# Passes a 2 GiB file through the built server, which has far less memory, and across a kill.
set -e

export ADMIN_NAME=boss ADMIN_PASSWORD='a long password' STET_MEMORY=512M
size=$((2 * 1024 * 1024 * 1024))

if [ "$(df -Pk . | awk 'NR == 2 { print $4 }')" -lt $((2 * size / 1024)) ]; then
  echo "it needs 4 GiB of free disk" > "$SKIP_FILE"
  exit 0
fi

start() {
  "$PROGRAM" &
  server=$!
  curl -fs -o /dev/null --retry 30 --retry-delay 1 --retry-all-errors "$URL/healthz"
}

call() {
  path=$1
  shift
  curl -sS -H "Authorization: Bearer $token" "$URL$path" "$@"
}

field() { sed -n "s/.*\"$1\":\"\([^\"]*\)\".*/\1/p"; }

expect() {
  [ "$2" = "$3" ] || { echo "$1: expected $3, and got $2" >&2; exit 1; }
}

ask() { call /files --json "{\"name\":\"q1.csv\",\"size\":$1,\"days\":7}" | field id; }

trap 'kill "$server" 2>/dev/null || true; rm -rf data export.csv' EXIT
start
token=$(curl -sS "$URL/login" --json '{"name":"boss","password":"a long password"}' | field token)
call /capacity -f -o /dev/null -X PUT --json "{\"bytes\":$((size + 5))}"

# A chunked body doesn't declare its size, so it can only be checked as it arrives.
small=$(ask 5)
expect "a short body" "$(printf abcd | call "/files/$small/content" -T - | field error)" wrong_size
status=$(printf abcdef | call "/files/$small/content" -T - -o /dev/null -w '%{http_code}')
expect "a long body" "$status" 413
expect "a retry" "$(printf abcde | call "/files/$small/content" -T - | field status)" guaranteed

seq 1000000 > export.csv
truncate -s "$size" export.csv
huge=$(ask "$size")
expect "the upload" "$(call "/files/$huge/content" -T export.csv | field status)" guaranteed

kill -9 "$server"
wait "$server" || true
start

# A download is cut off partway and resumed with If-Range, and counts once.
call "/files/$huge/content" 2>/dev/null | head -c 1000000 > start.csv
tag=$(call "/files/$huge/content" -H 'If-None-Match: *' -w '%header{etag}')
call "/files/$huge/content" -H "If-Range: $tag" -C 1000000 | cat start.csv - | cmp - export.csv
expect "the count" "$(call "/files/$huge" | grep -o '"recent_downloads":[0-9]*' | cut -d: -f2)" 1

# This one stalls after its first byte, and the file is deleted.
{ call "/files/$huge/content" || echo $? > curl_status; } | {
  dd bs=1 count=1 of=/dev/null 2>/dev/null
  call "/files/$huge" -f -X DELETE
  sleep 5
  expect "deleted files still open" "$(ls -l "/proc/$server/fd" | grep -c 'blobs/.*(deleted)')" 0
  cat > /dev/null
}
expect "curl's status for a reset connection" "$(cat curl_status)" 56
expect "a later download" "$(call "/files/$huge/content" | field error)" not_found

kill "$server"
wait "$server"
