#!/bin/sh
# Runs README.md's commands for saving a download, as they're written there, on the built server.
set -e

readme=$(dirname "$0")/../README.md
sed -n '/# These save it, or resume/,/^$/p' "$readme" > commands
grep -q curl commands
commands=$PWD/commands

export ADMIN_NAME=boss ADMIN_PASSWORD='a long password'
"$PROGRAM" 2> log &
server=$!
trap 'kill "$server"; wait "$server"' EXIT
curl -fs -o /dev/null --retry 30 --retry-delay 1 --retry-all-errors "$URL/healthz"

field() { sed -n "s/.*\"$1\":\"\([^\"]*\)\".*/\1/p"; }

expect() {
  [ "$2" = "$3" ] || { echo "$1: expected $3, and got $2" >&2; exit 1; }
}

token=$(curl -sS "$URL/login" --json '{"name":"boss","password":"a long password"}' | field token)
export api="$URL" ann="Authorization: Bearer $token"
curl -fsS -H "$ann" "$api/capacity" -o /dev/null -X PUT --json "{\"bytes\":$((201 << 20))}"

# Uploads a file as sales.csv, and prints its id.
store() {
  wanted="{\"name\":\"sales.csv\",\"size\":$(wc -c < "$1"),\"days\":1}"
  id=$(curl -fsS -H "$ann" "$api/files" --json "$wanted" | field id)
  curl -fsS -H "$ann" "$api/files/$id/content" -T "$1" | field id
}

downloads() { curl -fsS -H "$ann" "$api/files/$1" | sed 's/.*"recent_downloads":\([0-9]*\).*/\1/'; }

# save FOLDER ID
save() { (mkdir -p "$1" && cd "$1" && id=$2 sh "$commands" 2>> ../curl_log); }

# The same, but no file can grow past that many blocks of 512 bytes, which breaks off the download.
break_off() {
  if (ulimit -c 0 && ulimit -f "$3" && save "$1" "$2"); then
    echo "a download that was broken off succeeded" >&2
    exit 1
  fi
}

# Four exports of the same name are saved in turn in one folder.
for figures in north,12345 south,9876500 north,7777777 east,1; do
  printf %s "$figures" > export
  latest=$(store export)
  save four "$latest"
  expect "the saved export" "$(cat four/sales.csv)" "$figures"
done

save four "$latest"
expect "the export that was saved twice" "$(cat four/sales.csv)" east,1

# A download of A is broken off, and then B is saved in one folder, and A in another.
head -c $((100 << 20)) /dev/urandom > A
head -c $((100 << 20)) /dev/urandom > B
a=$(store A) b=$(store B)

break_off other "$a" 60000
[ ! -e other/sales.csv ]
save other "$b"
cmp other/sales.csv B

break_off same "$a" 60000
save same "$a"
cmp same/sales.csv A
expect "A's downloads" "$(downloads "$a")" 2
rm -r A B other same
