#!/bin/sh
# Deletes each of 300 files while twelve downloads of it are sent to the built server.
set -e

export ADMIN_NAME=boss ADMIN_PASSWORD='a long password'
"$PROGRAM" 2> log &
server=$!
trap 'kill "$server"; wait "$server"' EXIT
curl -fs -o /dev/null --retry 30 --retry-delay 1 --retry-all-errors "$URL/healthz"

field() { sed -n "s/.*\"$1\":\"\([^\"]*\)\".*/\1/p"; }

token=$(curl -sS "$URL/login" --json '{"name":"boss","password":"a long password"}' | field token)
auth="Authorization: Bearer $token"
curl -fsS -H "$auth" "$URL/capacity" -o /dev/null -X PUT --json '{"bytes":1000}'
printf %0100d 0 > export.csv

for _ in $(seq 300); do
  id=$(curl -fsS -H "$auth" "$URL/files" --json '{"name":"q1.csv","size":100,"days":1}' | field id)
  curl -fsS -H "$auth" "$URL/files/$id/content" -T export.csv -o /dev/null
  curl --parallel --parallel-immediate --no-progress-meter \
    -H "$auth" "$URL/files/$id" -X DELETE -w '%{method} %{http_code}\n' --next \
    -H "$auth" "$URL/files/$id/content?try=[1-12]" -o /dev/null -w '%{method} %{http_code}\n'
done > statuses

sort statuses | uniq -c
[ "$(grep -c '^DELETE 204$' statuses)" = 300 ]
[ "$(grep -c -E '^GET (200|404)$' statuses)" = 3600 ]
