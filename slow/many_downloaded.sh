#!/bin/sh
# Uploads a file for which nearly all of 570,000 downloaded files have to make way. It takes several
# minutes. Set MEMBERS to try more, at 9,500 files each.
set -e

project=$(cd "$(dirname "$0")/.." && pwd)
members=${MEMBERS:-60}
capacity=$((members * 9500 * 10))
size=$((capacity - 5000))
export ADMIN_NAME=boss ADMIN_PASSWORD='a long password' PORT="${PORT:-8099}"
URL=http://127.0.0.1:$PORT

work=$(mktemp -d)
trap 'stop; rm -rf "$work"' EXIT
cd "$work"

start() {
  "$1" 2> log &
  server=$!
  curl -fs -o /dev/null --retry 300 --retry-delay 1 --retry-all-errors "$URL/healthz"
}

stop() {
  if [ -n "$server" ]; then kill "$server" && wait "$server" || true; fi
  server=
}

login_of() { echo "{\"name\":\"$1\",\"password\":\"a long password\"}"; }
log_in() {
  curl -fsS "$URL/login" --json "$(login_of "$1")" | jq -r '"Authorization: Bearer " + .token'
}

# Sends a request for each line of its input, which is a path, with this line of curl's options.
call_each() {
  awk -v url="$URL" -v auth="$auth" -v option="$1" '{
    if (NR > 1) print "next"
    printf "url = %s%s\nheader = \"%s\"\nfail\n%s\n", url, $0, auth, option
  }' | curl --no-progress-meter --fail-early --parallel --parallel-max 32 -K -
}

# The files are stored by a copy of the server whose clock is two days behind.
(cd "$project" && stet build && cp -R package.stet saved src "$work")
sed -i 's/^pub fn main()/fn serve()/' src/main.stet
cat >> src/main.stet <<'STET'

type TwoDaysAgo {}

TwoDaysAgo is Clock {
  fn now(self) -> Moment { Clock.now() - 48h }
  fn monotonic(self) -> MonotonicTime { Clock.monotonic() }
  fn monotonic_micros(self) -> Int { Clock.monotonic_micros() }
}

pub fn main() {
  with Clock = TwoDaysAgo {} { serve() }
}
STET
stet build

start tmp/main
boss=$(log_in boss)
curl -fsS -H "$boss" "$URL/capacity" -o /dev/null -X PUT --json "{\"bytes\":$capacity}"
for member in $(seq "$members"); do
  curl -fsS -H "$boss" "$URL/members" -o /dev/null --json "$(login_of "member$member")"
  auth=$(log_in "member$member")
  yes /files | head -n 9500 | call_each 'json = {"name":"q1.csv","size":10,"days":1}' > offers
  jq -r '"/files/\(.id)/content"' offers > paths
  call_each 'request = PUT\ndata-binary = 0123456789' < paths > /dev/null
  call_each '' < paths > /dev/null
done
stop

start "$project/tmp/main"
curl -fsS -H "$boss" "$URL/capacity" -o /dev/null -X PUT --json "{\"bytes\":$size}"
wanted="{\"name\":\"big\",\"size\":$size,\"days\":1}"
id=$(curl -fsS -H "$boss" "$URL/files" --json "$wanted" | jq -r .id)
head -c "$size" /dev/urandom > big
curl -sS -H "$boss" "$URL/files/$id/content" -T big -o reply -w 'the upload took %{time_total} s\n'
[ "$(jq -r .status reply)" = guaranteed ] || { cat reply >&2; exit 1; }
[ "$(curl -fsS -H "$boss" "$URL/forecast?days=1" | jq .on_disk)" = "$size" ]
curl -fsS -H "$boss" "$URL/files/$id/content" | cmp - big
