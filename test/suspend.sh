#!/bin/bash
# Ctrl-Z changes neither a run's output nor its ending, with real processes.
set -eu
. "$(dirname "$0")/helpers.sh"

# Each job gets a process group, as at a prompt. The kernel drops SIGTSTP in an orphaned one.
set -m
trap 'for job in $(jobs -p); do kill -KILL -$job 2> /dev/null || true; done' EXIT

# Starts a run in this folder as a job, which writes FOLDER.out, FOLDER.err and at last FOLDER.code.
start_run() {
  folder=$1
  env --default-signal sh -c 'trap : TSTP TERM; "$PROGRAM" run -r "$@"; echo $? > "$1.code"' - "$@" \
    < /dev/null > $folder.out 2> $folder.err &
  job=$!
}

# Checks the job's exit code, and the ending that it saved.
expect_ending() {
  wait_until "[ -s $folder.code ]"
  echo "$1" | diff - $folder.code
  expect_exit 0 "$PROGRAM" list -r $folder
  expect_text out "  $2  "
}

# A sound run succeeds with all of its output, though that's more than a terminal holds.
start_run sound --timeout 60s sh -c ': > ready; until [ -e go ]; do sleep 0.01; done; seq 100000'
wait_until '[ -e ready ]'
kill -TSTP -$job
: > go
expect_ending 0 succeeded
seq 100000 | cmp - sound.out
seq 100000 | cmp - sound/1/stdout
cmp /dev/null sound.err
expect_exit 0 "$PROGRAM" learned -r sound
expect_text out 'LEARNED FROM run 1,'

press_often() {
  for ((press = 0; press < 500; press++)); do kill -TSTP -$job 2> /dev/null || break; done
}

# A wrapper that's suspended too early never saves the ending. It may be suspended after that, and
# its runtime may act on the last press so late that one SIGCONT isn't enough.
press_until_saved() {
  wait_until "[ -s $folder.out ]"
  wait_until "press_often; grep -q outcome $folder/1/run.json"
  wait_until "kill -CONT -$job; [ -s $folder.code ]"
}

# The same goes for any number of presses, while the command prints and while its leftovers linger.
# It would say so if a signal were passed on.
tell='trap "echo passed on" TSTP CONT; echo 0; sleep 0.3; seq 100000; seq 100000 >&2'
for option in "" --no-terminal; do
  start_run "often$option" $option sh -c "$tell; (sleep 0.1; echo 100001) &"
  press_until_saved
  expect_ending 0 succeeded
  for file in $folder.out $folder/1/stdout; do seq 0 100001 | cmp - $file; done
  for file in $folder.err $folder/1/stderr; do seq 100000 | cmp - $file; done
done

start_run failed sh -c 'echo on; sleep 300 & sleep 0.3; exit 3'
press_until_saved
expect_ending 3 'exited with code 3'

start_run crashed sh -c 'echo on; sleep 0.3; kill -KILL $$'
press_until_saved
expect_ending 137 'killed by SIGKILL'

# A timeout and its grace period still end. src/main.tests checks just when.
start_run hung --timeout 2s --grace 500ms sh -c 'trap "" TERM; echo on; sleep 300'
press_until_saved
expect_ending 124 'timed out'
expect_text hung/1/run.json '"killed": 9'

# Another signal still interrupts the run, and Ctrl-Z doesn't cut its grace period short.
start_run interrupted --grace 60s sh -c \
  'trap "sleep 0.5; echo safe; exit 0" TERM; echo on; while :; do sleep 0.01; done'
wait_until '[ -s interrupted.out ]'
press_often
kill -TERM -$job
press_until_saved
expect_ending 143 'interrupted by SIGTERM'
expect_text interrupted.out safe
expect_exit 125 "$PROGRAM" learned -r interrupted
expect_text err 'no run has succeeded'

# Ctrl-Z does suspend a reader, as after `| tee`. That doesn't hold up the run. Once it's saved, the
# wrapper can be suspended too, so that the shell gets its terminal back, and `fg` loses nothing.
env --default-signal "$PROGRAM" run -r piped sh -c \
  'echo 0; until [ -e pressed ]; do sleep 0.01; done; seq 100000' < /dev/null 2>&1 |
  env --default-signal cat > piped.out &
job=$(jobs -p %+)
wait_until '[ -s piped.out ]'
kill -TSTP -$job
: > pressed
# This is in a subshell, since bash leaves any loop when one of its own jobs is suspended.
(wait_until 'kill -TSTP -$job; grep -q ") T " /proc/$job/stat')
expect_text piped/1/run.json '"exited": 0'
(wait_until 'kill -CONT -$job; seq 0 100000 | cmp -s - piped.out')

# The command ignores SIGTSTP only if it would have without the wrapper, and doesn't block it.
for setting in --default-signal=TSTP --ignore-signal=TSTP; do
  expect_exit 0 env --default-signal $setting "$PROGRAM" run -r own grep '^Sig[BI]' /proc/self/status
  env --default-signal $setting grep '^Sig[BI]' /proc/self/status | diff - out
done
