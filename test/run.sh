#!/bin/sh
# Tests how the built program, $PROGRAM, behaves when it has no servers.
set -eu

code=0
env -u DRAFTS_URL "$PROGRAM" draft-a 2> err || code=$?
test "$code" = 2
grep -qF "DRAFTS_URL isn't set" err

# Nothing listens at $URL.
code=0
DRAFTS_URL=$URL RFCS_URL=$URL "$PROGRAM" draft-a > out || code=$?
test "$code" = 1
grep -qF "draft-a: unavailable (its status can't be fetched: " out
