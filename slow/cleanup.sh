#!/bin/sh
# A cleanup of over a minute gets its grace period, though the shell above it ends at once.
# The gate doesn't run this. Run it in an empty folder, with the built program's path in PROGRAM.
set -eu
. "$(dirname "$0")/../test/helpers.sh"

cat > rig.sh <<'END'
trap 'sleep 70; echo valve closed; exit 1' TERM
echo valve open; sleep 200 & wait
END

expect_exit 124 "$PROGRAM" run -r runs --timeout 1s --grace 2m sh -c 'sh rig.sh; echo finished'
expect_text out 'valve closed'
expect_no_text err SIGKILL
