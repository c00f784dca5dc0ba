#!/bin/sh
# Lists the holders on the built server, where each member has all the files that one may have, with
# the longest names, beside 100 reservations. Set MEMBERS to try more.
set -e
. "$(dirname "$0")/helpers.sh"

members=${MEMBERS:-3}
start
boss=$(log_in boss)
resize "$boss" 1000000000000

# Each member has one file of each size from 1 to 10,000, in a mixed order.
for member in $(seq "$members"); do
  auth=$(new_member "$boss" "member$member")
  awk -v url="$URL" -v auth="$auth" 'BEGIN {
    for (i = 1; i <= 10000; i++) {
      printf "url = %s/files\nheader = \"%s\"\n", url, auth
      printf "json = {\"name\":\"%0255d\",\"size\":%d,\"days\":30}\n", i, i * 7919 % 10000 + 1
      if (i < 10000) print "next"
    }
  }' > offers
  curl --no-progress-meter --parallel --parallel-max 8 -K offers > replies
  [ "$(grep -o '"offered"' replies | wc -l)" = 10000 ]
done

day=$(date -u -d '+9 days' +%F)
for _ in $(seq 100); do reserve "$boss" 20000 "$day"; done

call "$auth" "/holders?day=$day&limit=1000" -o reply -w 'the holders took %{time_total} s\n'

# The reservations come first, and then the 900 largest files.
grep -o '"bytes":[0-9]*' reply | cut -d: -f2 > shown
awk -v members="$members" 'BEGIN {
  for (i = 0; i < 100; i++) print 20000
  for (i = 0; i < 900; i++) print 10000 - int(i / members)
}' | cmp - shown

other_bytes=$(sed 's/.*"other_bytes":\([0-9]*\).*/\1/' reply)
[ $(($(paste -sd+ shown) + other_bytes)) = $((100 * 20000 + members * 10000 * 10001 / 2)) ]
