#!/bin/sh
# Runs README.md's example against the built server, as it stands but for the server's address.
set -eu

if ! curl --help all 2>/dev/null | grep -q -e --json; then
  echo "the example needs a curl that has --json" > "$SKIP_FILE"
  exit 0
fi

sed -n '/^```sh$/,/^```$/p' "$(dirname "$0")/../README.md" \
  | sed -e '/^```/d' -e "s|^url=.*|url=$URL|" > example.sh

ADMIN_NAME=admin ADMIN_PASSWORD='a long password' "$PROGRAM" > server.log 2>&1 &
server=$!
trap 'kill $server; wait $server' EXIT
curl -s --retry 30 --retry-connrefused --retry-delay 1 -o /dev/null "$URL/healthz"
sh -e example.sh > replies

fail() { cat replies; echo "README.md's example: $1" >&2; exit 1; }
shows() { grep -q -F -e "$1" replies || fail "no reply has $1"; }

if grep -q '"error"' replies; then fail "a call got an error"; fi
shows '"blocked_by":"needs_review","affected_pages":1,"reviewers_needed":1,"group_count":1'
shows '"lost":["(other)"],"gained":["(other)","people"],"pages":1,"sample":"Paris","version":1'
shows '"removed":"Paris has [[Template:People]].","added":"Paris has 2 million people."'
shows '"status":"approved"'
shows '"expanded":{"text":"Paris has 2 million people."}'
shows '"reverted_to":0'
