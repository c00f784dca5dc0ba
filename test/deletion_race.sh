#!/bin/sh
# Deletes each of 300 files while twelve downloads of it are sent to the built server.
set -e
. "$(dirname "$0")/helpers.sh"

start
boss=$(log_in boss)
resize "$boss" 1000
printf %0100d 0 > export.csv

for _ in $(seq 300); do
  id=$(store "$boss" export.csv)
  curl --parallel --parallel-immediate --no-progress-meter \
    -H "$boss" "$URL/files/$id" -X DELETE -w '%{method} %{http_code}\n' --next \
    -H "$boss" "$URL/files/$id/content?try=[1-12]" -o /dev/null -w '%{method} %{http_code}\n'
done > statuses

sort statuses | uniq -c
[ "$(grep -c '^DELETE 204$' statuses)" = 300 ]
[ "$(grep -c -E '^GET (200|404)$' statuses)" = 3600 ]
