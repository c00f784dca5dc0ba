#!/bin/sh
# Passes a 2 GiB file through the built server, which has far less memory, and across a kill.
set -e
. "$(dirname "$0")/helpers.sh"

export STET_MEMORY=512M
size=$((2 * 1024 * 1024 * 1024))

if [ "$(df -Pk . | awk 'NR == 2 { print $4 }')" -lt $((2 * size / 1024)) ]; then
  echo "it needs 4 GiB of free disk" > "$SKIP_FILE"
  exit 0
fi

trap 'stop || true; rm -rf data export.csv' EXIT
start
boss=$(log_in boss)
resize "$boss" $((size + 5))

# A chunked body doesn't declare its size, so it can only be checked as it arrives.
small=$(ask "$boss" 5)
send_small() { call "$boss" "/files/$small/content" --no-fail -T - "$@"; }
expect "a short body" "$(printf abcd | send_small | field error)" wrong_size
expect "a long body" "$(printf abcdef | send_small -o /dev/null -w '%{http_code}')" 413
expect "a retry" "$(printf abcde | send_small | field status)" guaranteed

seq 1000000 > export.csv
truncate -s "$size" export.csv
huge=$(ask "$boss" "$size")
content=/files/$huge/content
expect "the upload" "$(call "$boss" "$content" -T export.csv | field status)" guaranteed

kill -9 "$server"
wait "$server" || true
start

# A download is cut off partway and resumed with If-Range, and counts once.
call "$boss" "$content" 2>/dev/null | head -c 1000000 > start.csv
tag=$(call "$boss" "$content" -H 'If-None-Match: *' -w '%header{etag}')
call "$boss" "$content" -H "If-Range: $tag" -C 1000000 | cat start.csv - | cmp - export.csv
expect "the count" "$(downloads "$boss" "$huge")" 1

# This one stalls after its first byte, and the file is deleted.
{ call "$boss" "$content" || echo $? > curl_status; } | {
  dd bs=1 count=1 of=/dev/null 2>/dev/null
  call "$boss" "/files/$huge" -X DELETE
  sleep 5
  expect "deleted files still open" "$(ls -l "/proc/$server/fd" | grep -c 'blobs/.*(deleted)')" 0
  cat > /dev/null
}
expect "curl's status for a reset connection" "$(cat curl_status)" 56
expect "a later download" "$(call "$boss" "$content" --no-fail | field error)" not_found

stop
