#!/bin/sh
# Extends a file for 3,650 days on the built server, beside 100 reservations and all the other files
# that its owner may have, which end on every one of those days.
set -e

export ADMIN_NAME=boss ADMIN_PASSWORD='a long password'
"$PROGRAM" 2> log &
server=$!
trap 'kill "$server"; wait "$server"' EXIT
curl -fs -o /dev/null --retry 30 --retry-delay 1 --retry-all-errors "$URL/healthz"

field() { sed -n "s/.*\"$1\":\"\([^\"]*\)\".*/\1/p"; }

token=$(curl -sS "$URL/login" --json '{"name":"boss","password":"a long password"}' | field token)
auth="Authorization: Bearer $token"
curl -fsS -H "$auth" "$URL/capacity" -o /dev/null -X PUT --json '{"bytes":20000}'

id=$(curl -fsS -H "$auth" "$URL/files" --json '{"name":"q1.csv","size":1000,"days":1}' | field id)
printf %01000d 0 | curl -fsS -H "$auth" "$URL/files/$id/content" -T - -o /dev/null

# The longest come first, so that most of these are planned beside few last days.
awk -v url="$URL" -v auth="$auth" 'BEGIN {
  for (i = 9999; i >= 1; i--) {
    printf "url = %s/files\nheader = \"%s\"\n", url, auth
    printf "json = {\"name\":\"other\",\"size\":1,\"days\":%d}\n", (i < 3650 ? i : 3650)
    if (i > 1) print "next"
  }
}' > offers
curl --no-progress-meter --parallel --parallel-max 8 -K offers > replies
[ "$(grep -o '"offered"' replies | wc -l)" = 9999 ]

# Only the last reservation leaves too little for the file.
for i in $(seq 100); do
  day=$(date -u -d "+$((i * 36)) days" +%F)
  bytes=$((i < 100 ? 100 : 13000))
  curl -fsS -H "$auth" "$URL/reservations" -o /dev/null \
    --json "{\"name\":\"flood\",\"bytes\":$bytes,\"first_day\":\"$day\",\"last_day\":\"$day\"}"
done

curl -fsS -H "$auth" "$URL/files/$id/extend" --json '{"days":3650}' -o reply \
  -w 'the extension took %{time_total} s\n'
[ "$(field first_unfit_day < reply)" = "$day" ]
[ "$(field guaranteed_through < reply)" = "$(date -u -d "$day -1 day" +%F)" ]
