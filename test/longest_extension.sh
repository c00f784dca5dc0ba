#!/bin/sh
# Extends a file for 3,650 days on the built server, beside 100 reservations and all the other files
# that its owner may have, which end on every one of those days.
set -e
. "$(dirname "$0")/helpers.sh"

start
boss=$(log_in boss)
resize "$boss" 20000
printf %01000d 0 > export.csv
id=$(store "$boss" export.csv)

# The longest come first, so that most of these are planned beside few last days.
awk -v url="$URL" -v auth="$boss" 'BEGIN {
  for (i = 9999; i >= 1; i--) {
    printf "url = %s/files\nheader = \"%s\"\n", url, auth
    printf "json = {\"name\":\"other\",\"size\":1,\"days\":%d}\n", (i < 3650 ? i : 3650)
    if (i > 1) print "next"
  }
}' > offers
curl --no-progress-meter --parallel --parallel-max 8 -K offers > replies
[ "$(grep -o '"offered"' replies | wc -l)" = 9999 ]

# Only the last reservation leaves too little for the file.
for i in $(seq 100); do
  day=$(date -u -d "+$((i * 36)) days" +%F)
  reserve "$boss" $((i < 100 ? 100 : 13000)) "$day"
done

call "$boss" "/files/$id/extend" --json '{"days":3650}' -o reply \
  -w 'the extension took %{time_total} s\n'
[ "$(field first_unfit_day < reply)" = "$day" ]
[ "$(field guaranteed_through < reply)" = "$(date -u -d "$day -1 day" +%F)" ]
