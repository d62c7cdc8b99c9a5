#!/bin/bash
# Ctrl-Z, with real processes.
set -eu
. "$(dirname "$0")/helpers.sh"

# Each job gets a process group, as at a prompt. The kernel drops SIGTSTP in an orphaned one.
set -m
trap 'kill -KILL $(jobs -p) 2> /dev/null || true' EXIT

# Starts a run in this folder as a job, whose output goes to FOLDER.out and FOLDER.err.
start_run() {
  env --default-signal "$PROGRAM" run -r "$@" < /dev/null > "$1.out" 2> "$1.err" &
  wrapper=$!
}

# A job that has been suspended gives 148.
expect_job_exit() {
  expect_exit "$1" wait $wrapper
}

# A sound run succeeds with all of its output, though that's more than a terminal holds.
start_run sound --timeout 60s sh -c ': > ready; until [ -e go ]; do sleep 0.01; done; seq 100000'
wait_until '[ -e ready ]'
kill -TSTP -$wrapper
: > go
expect_job_exit 0
seq 100000 | cmp - sound.out
seq 100000 | cmp - sound/1/stdout
cmp /dev/null sound.err
expect_exit 0 "$PROGRAM" learned -r sound
expect_text out 'LEARNED FROM run 1,'
