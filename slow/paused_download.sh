#!/bin/sh
# Reads none of a 100 MiB download for 90 s, and then resumes it from wherever it was broken off.
set -e
. "$(dirname "$0")/../test/helpers.sh"

project=$(cd "$(dirname "$0")/.." && pwd)
export PORT="${PORT:-8098}"
PROGRAM=$project/tmp/main URL=http://127.0.0.1:$PORT
(cd "$project" && stet build)

work=$(mktemp -d)
trap 'stop || true; rm -rf "$work"' EXIT
cd "$work"

start
boss=$(log_in boss)
ann=$(new_member "$boss" ann) bob=$(new_member "$boss" bob)
resize "$boss" $((100 << 20))
head -c $((100 << 20)) /dev/urandom > export.csv
id=$(store "$ann" export.csv)
content=/files/$id/content

{ call "$bob" "$content" || echo $? > curl_status; } | { sleep 90 && cat > first_part; }
expect "curl's status for a reset connection" "$(cat curl_status)" 56

tag=$(call "$bob" "$content" -H 'If-None-Match: *' -w '%header{etag}')
status=$(call "$bob" "$content" -H "If-Range: $tag" -r "$(wc -c < first_part)-" -o rest \
  -w '%{http_code}')
expect "the status of the rest" "$status" 206
cat first_part rest | cmp - export.csv
expect "the count" "$(downloads "$ann" "$id")" 1
