#!/bin/sh
# Runs README.md's examples, as they're written there, on the built server.
set -e
. "$(dirname "$0")/helpers.sh"

if ! command -v jq > /dev/null; then
  echo "it needs jq" > "$SKIP_FILE"
  exit 0
fi

# These are all of its indented lines, from the one that sets the server's address.
sed -n '/^    api=/,$s/^    //p' "$(dirname "$0")/../README.md" | sed "1s|=.*|=$URL|" > commands

start
sh -e commands > output
day() { date -u -d "+$1 days" +%F; }

expect "the saved export" "$(cat sales.csv)" north,12345
grep -F "\"guaranteed_through\": \"$(day 9)\"" output
grep -F "\"first_unfit_day\": \"$(day 10)\"" output
grep -F '{"kind":"reservation","name":"Q1","bytes":95}' output
expect "the extension" "$(tail -n 1 output)" "\"$(day 30)\""
