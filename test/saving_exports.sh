#!/bin/sh
# Runs README.md's commands for saving a download, as they're written there, on the built server.
set -e
. "$(dirname "$0")/helpers.sh"

readme=$(dirname "$0")/../README.md
sed -n '/# These save it, or resume/,/^$/p' "$readme" > commands
grep -q curl commands
commands=$PWD/commands

start
ann=$(log_in boss)
export api="$URL" ann
resize "$ann" $((300 << 20))

# save FOLDER ID
save() { (mkdir -p "$1" && cd "$1" && id=$2 sh "$commands" 2> /dev/null); }

must_fail() {
  if "$@"; then
    echo "$*: it should have failed" >&2
    exit 1
  fi
}

# Like save, but no file can grow past that many blocks of 512 bytes, which breaks off the download.
break_off() { (ulimit -c 0 && ulimit -f "$3" && must_fail save "$1" "$2"); }

# Four exports of the same name are saved in turn in one folder.
for figures in north,12345 south,9876500 north,7777777 east,1; do
  printf %s "$figures" > export
  latest=$(store "$ann" export)
  save four "$latest"
  expect "the saved export" "$(cat four/sales.csv)" "$figures"
done

save four "$latest"
expect "the export that was saved twice" "$(cat four/sales.csv)" east,1

# A download of A is broken off, and then B is saved in one folder, and A in another.
head -c $((100 << 20)) /dev/urandom > A
head -c $((100 << 20)) /dev/urandom > B
a=$(store "$ann" A) b=$(store "$ann" B)

break_off other "$a" 60000
[ ! -e other/sales.csv ]
save other "$b"
cmp other/sales.csv B

break_off same "$a" 60000
save same "$a"
cmp same/sales.csv A
expect "A's downloads" "$(downloads "$ann" "$a")" 2
rm -r A B other same

# Whatever has the name, and wherever earlier runs stopped, that stays as it was until a run
# succeeds. Then it's exactly the export, which was counted once.
mkdir no_mv && ln -s /bin/false no_mv/mv
head -c 2000 /dev/urandom > decoy
decoy=$(store "$ann" decoy)
state_of() { find "$1" -name sales.csv -printf '%y %i %s %T@'; }

for there in nothing 0 1 1999 2000 2001 link; do
  for stops in '' 1 3 '1 2 3' end '2 end end'; do
    folder="$there, $stops"
    mkdir "$folder"
    case $there in
      nothing) ;;
      link) ln -s ../no_mv "$folder/sales.csv" ;;
      *) head -c "$there" /dev/urandom > "$folder/sales.csv" ;;
    esac

    before=$(state_of "$folder")
    head -c 2000 /dev/urandom > export
    wanted=$(store "$ann" export)
    break_off "$folder" "$decoy" 2
    for stop in $stops; do
      if [ "$stop" = end ]; then
        (PATH="$PWD/no_mv:$PATH" && must_fail save "$folder" "$wanted")
      else
        break_off "$folder" "$wanted" "$stop"
      fi
    done

    must_fail save "$folder" no-such-id
    (ann='Authorization: Bearer ended' && must_fail save "$folder" "$wanted")
    expect "$folder: what had the name" "$(state_of "$folder")" "$before"

    save "$folder" "$wanted"
    cmp "$folder/sales.csv" export
    expect "$folder: the downloads" "$(downloads "$ann" "$wanted")" 1
  done
done

# A folder of that name can't be replaced.
mkdir -p taken/sales.csv
must_fail save taken "$wanted"

# A second run doesn't spoil one that's still going.
head -c $((40 << 20)) /dev/urandom > export
wanted=$(store "$ann" export)
mkdir twice slowly
echo 'limit-rate = 10M' > slowly/.curlrc
(export CURL_HOME="$PWD/slowly" && save twice "$wanted") &
first=$!
until [ -n "$(find twice -type f -size +0)" ]; do sleep 0.05; done
if save twice "$wanted"; then cmp twice/sales.csv export; fi
wait "$first"
cmp twice/sales.csv export
