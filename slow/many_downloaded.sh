#!/bin/sh
# Uploads a file for which nearly all of 570,000 downloaded files have to make way. It takes several
# minutes. Set MEMBERS to try more, at 9,500 files each.
set -e
. "$(dirname "$0")/../test/helpers.sh"

project=$(cd "$(dirname "$0")/.." && pwd)
members=${MEMBERS:-60}
capacity=$((members * 9500 * 10))
size=$((capacity - 5000))
export PORT="${PORT:-8099}"
URL=http://127.0.0.1:$PORT

work=$(mktemp -d)
trap 'stop || true; rm -rf "$work"' EXIT
cd "$work"

# Sends a request for each line of its input, which is a path, with this line of curl's options.
call_each() {
  awk -v url="$URL" -v auth="$auth" -v option="$1" '{
    if (NR > 1) print "next"
    printf "url = %s%s\nheader = \"%s\"\nfail\n%s\n", url, $0, auth, option
  }' | curl --no-progress-meter --fail-early --parallel --parallel-max 32 -K -
}

# The files are stored by a copy of the server whose clock is two days behind.
(cd "$project" && stet build && cp -R package.stet saved src "$work")
sed -i 's/^pub fn main()/fn serve()/' src/main.stet
cat >> src/main.stet <<'STET'

type TwoDaysAgo {}

TwoDaysAgo is Clock {
  fn now(self) -> Moment { Clock.now() - 48h }
  fn monotonic(self) -> MonotonicTime { Clock.monotonic() }
  fn monotonic_micros(self) -> Int { Clock.monotonic_micros() }
}

pub fn main() {
  with Clock = TwoDaysAgo {} { serve() }
}
STET
stet build

PROGRAM=tmp/main
start
boss=$(log_in boss)
resize "$boss" "$capacity"
for member in $(seq "$members"); do
  auth=$(new_member "$boss" "member$member")
  yes /files | head -n 9500 | call_each 'json = {"name":"q1.csv","size":10,"days":1}' > offers
  jq -r '"/files/\(.id)/content"' offers > paths
  call_each 'request = PUT\ndata-binary = 0123456789' < paths > /dev/null
  call_each '' < paths > /dev/null
done
stop

PROGRAM=$project/tmp/main
start 300
resize "$boss" "$size"
id=$(ask "$boss" "$size")
head -c "$size" /dev/urandom > big
call "$boss" "/files/$id/content" --no-fail -T big -o reply \
  -w 'the upload took %{time_total} s\n'
[ "$(jq -r .status reply)" = guaranteed ] || { cat reply >&2; exit 1; }
[ "$(call "$boss" "/forecast?days=1" | jq .on_disk)" = "$size" ]
call "$boss" "/files/$id/content" | cmp - big
