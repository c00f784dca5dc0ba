#!/bin/sh
# Lists the holders on the built server, where each member has all the files that one may have, with
# the longest names, beside 100 reservations. Set MEMBERS to try more.
set -e

members=${MEMBERS:-3}
export ADMIN_NAME=boss ADMIN_PASSWORD='a long password'
"$PROGRAM" 2> log &
server=$!
trap 'kill "$server"; wait "$server"' EXIT
curl -fs -o /dev/null --retry 30 --retry-delay 1 --retry-all-errors "$URL/healthz"

login_of() { echo "{\"name\":\"$1\",\"password\":\"a long password\"}"; }
log_in() {
  curl -fsS "$URL/login" --json "$(login_of "$1")" |
    sed 's/.*"token":"\([^"]*\)".*/Authorization: Bearer \1/'
}

boss=$(log_in boss)
curl -fsS -H "$boss" "$URL/capacity" -o /dev/null -X PUT --json '{"bytes":1000000000000}'

# Each member has one file of each size from 1 to 10,000, in a mixed order.
for member in $(seq "$members"); do
  curl -fsS -H "$boss" "$URL/members" -o /dev/null --json "$(login_of "member$member")"
  auth=$(log_in "member$member")
  awk -v url="$URL" -v auth="$auth" 'BEGIN {
    for (i = 1; i <= 10000; i++) {
      printf "url = %s/files\nheader = \"%s\"\n", url, auth
      printf "json = {\"name\":\"%0255d\",\"size\":%d,\"days\":30}\n", i, i * 7919 % 10000 + 1
      if (i < 10000) print "next"
    }
  }' > offers
  curl --no-progress-meter --parallel --parallel-max 8 -K offers > replies
  [ "$(grep -o '"offered"' replies | wc -l)" = 10000 ]
done

day=$(date -u -d '+9 days' +%F)
for _ in $(seq 100); do
  curl -fsS -H "$boss" "$URL/reservations" -o /dev/null \
    --json "{\"name\":\"flood\",\"bytes\":20000,\"first_day\":\"$day\",\"last_day\":\"$day\"}"
done

curl -fsS -H "$auth" "$URL/holders?day=$day&limit=1000" -o reply \
  -w 'the holders took %{time_total} s\n'

# The reservations come first, and then the 900 largest files.
grep -o '"bytes":[0-9]*' reply | cut -d: -f2 > shown
awk -v members="$members" 'BEGIN {
  for (i = 0; i < 100; i++) print 20000
  for (i = 0; i < 900; i++) print 10000 - int(i / members)
}' | cmp - shown

other_bytes=$(sed 's/.*"other_bytes":\([0-9]*\).*/\1/' reply)
[ $(($(paste -sd+ shown) + other_bytes)) = $((100 * 20000 + members * 10000 * 10001 / 2)) ]
