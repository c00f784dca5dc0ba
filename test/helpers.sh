# What the scripts here and in slow/ share. They source it, with PROGRAM and URL set.

export ADMIN_NAME=boss ADMIN_PASSWORD='a long password'

# start [SECONDS] runs the server in this folder, and waits for up to that long until it answers.
start() {
  "$PROGRAM" 2>> log &
  server=$!
  curl -fs -o /dev/null --retry "${1:-30}" --retry-delay 1 --retry-all-errors "$URL/healthz"
}

# Fails unless the server, if it's running, ends cleanly.
stop() {
  [ -n "$server" ] || return 0
  stopping=$server server=
  kill "$stopping" && wait "$stopping"
}

server=
trap stop EXIT

# Prints the text of a field in the JSON that it reads.
field() { sed -n "s/.*\"$1\":\"\([^\"]*\)\".*/\1/p"; }

# expect WHAT ACTUAL WANTED
expect() {
  [ "$2" = "$3" ] || { echo "$1: expected $3, and got $2" >&2; exit 1; }
}

login_of() { echo "{\"name\":\"$1\",\"password\":\"$ADMIN_PASSWORD\"}"; }

# log_in NAME prints a session, as the header to send.
log_in() {
  echo "Authorization: Bearer $(curl -fsS "$URL/login" --json "$(login_of "$1")" | field token)"
}

# call SESSION PATH [CURL'S OPTIONS] fails on an error's status, unless it's given --no-fail.
call() {
  call_session=$1 call_url=$URL$2
  shift 2
  curl -fsS -H "$call_session" "$call_url" "$@"
}

# resize SESSION BYTES
resize() { call "$1" /capacity -o /dev/null -X PUT --json "{\"bytes\":$2}"; }

# new_member SESSION NAME adds a member, and prints a session of theirs.
new_member() { call "$1" /members -o /dev/null --json "$(login_of "$2")" && log_in "$2"; }

# reserve SESSION BYTES DAY
reserve() {
  call "$1" /reservations -o /dev/null \
    --json "{\"name\":\"flood\",\"bytes\":$2,\"first_day\":\"$3\",\"last_day\":\"$3\"}"
}

# ask SESSION SIZE prints the id of an offer for sales.csv.
ask() { call "$1" /files --json "{\"name\":\"sales.csv\",\"size\":$2,\"days\":1}" | field id; }

# store SESSION FILE uploads it, and prints its id.
store() {
  stored_id=$(ask "$1" "$(wc -c < "$2")")
  call "$1" "/files/$stored_id/content" -T "$2" -o /dev/null && echo "$stored_id"
}

# downloads SESSION ID
downloads() { call "$1" "/files/$2" | sed 's/.*"recent_downloads":\([0-9]*\).*/\1/'; }
