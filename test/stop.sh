#!/bin/sh
# Timeouts and signals, with real processes.
set -eu
. "$(dirname "$0")/helpers.sh"

# A command that exits with 0 when it's told to stop has still timed out.
expect_exit 124 "$PROGRAM" run -r polite --timeout 1s sh -c 'trap "exit 0" TERM; sleep 300 & wait'
expect_text polite/1/run.json '"exited": 0'

# Whatever ignores the signal is killed, even in a session of its own.
expect_exit 124 timeout 20 "$PROGRAM" run -r deaf --timeout 1s --grace 200ms sh -c \
  'trap "" TERM; setsid sleep 300 & echo $! > daemon.pid; sleep 300'
expect_text deaf/1/run.json '"killed": 9'
expect_text deaf/1/run.json "\"pid\": $(cat daemon.pid),"
expect_gone daemon.pid

# A paused command is woken to take its signal.
expect_exit 124 "$PROGRAM" run -r paused --timeout 1s sh -c 'kill -STOP $$'
expect_text paused/1/run.json '"killed": 15'
expect_text paused/1/run.json '"state": "T"'

# A command that ends in time hasn't timed out, though what it left behind is still running.
expect_exit 3 "$PROGRAM" run -r early --timeout 900ms sh -c 'sleep 300 & exit 3'

# Nor was it interrupted, if it had crashed before the wrapper got a signal. Here its leftover waits
# for the crash, and sends that.
cat > crash.sh <<'END'
(until grep -q ') Z ' /proc/$$/stat; do sleep 0.01; done; kill -TERM "$WRAPPER"; sleep 300) &
ulimit -c 0
kill -SEGV $$
END
expect_exit 143 sh -c 'WRAPPER=$$ exec "$0" run -r crashed sh crash.sh' "$PROGRAM"
expect_text crashed/1/sheet.txt 'RUN 1: killed by SIGSEGV'

# A shutdown signals every process. The command may exit with 0 before the wrapper has had its turn,
# and that's no success.
"$PROGRAM" run -r shutdown sh -c \
  'trap "exit 0" TERM; echo $$ > command.pid; while :; do sleep 0.01; done' > out 2> err &
wrapper=$!
wait_until '[ -s command.pid ]'
kill -STOP $wrapper
kill -TERM $wrapper "$(cat command.pid)"
wait_until '! grep -q ") [^Z] " /proc/$(cat command.pid)/stat'
kill -CONT $wrapper
code=0
wait $wrapper || code=$?
[ $code = 143 ]
expect_exit 0 "$PROGRAM" list -r shutdown
expect_text out 'interrupted by SIGTERM'

# Neither a flood of output nor a reader that's stuck delays the timeout.
flood='while :; do echo out; echo err >&2; done'
"$PROGRAM" run -r flood --timeout 1s sh -c "$flood" 2>&1 |
  { wait_until 'grep -q outcome flood/1/run.json'; cat > /dev/null; } || exit 1

# A signal is passed on, even during a flood, and then ends the wrapper too.
"$PROGRAM" run -r signaled sh -c "$flood" > signaled.out 2> err &
wrapper=$!
wait_until '[ -s signaled.out ]'
kill -TERM $wrapper
code=0
wait $wrapper || code=$?
[ $code = 143 ]
expect_text signaled/1/run.json '"signal": 15'

# If the wrapper is killed, the command doesn't outlive it, and the run has no ending.
"$PROGRAM" run -r killed sh -c 'sleep 300 & echo $! > sleep.pid; wait' &
wrapper=$!
wait_until '[ -s sleep.pid ]'
kill -KILL $wrapper
wait_until '! kill -0 $(cat sleep.pid)'
expect_no_text killed/1/run.json outcome

# A command that asks at the terminal is stopped, and doesn't hang unseen.
if command -v script > /dev/null; then
  expect_exit 124 timeout 20 script -qec "'$PROGRAM' run -r asks sh -c 'read answer < /dev/tty'" /dev/null
  expect_text asks/1/run.json wanted_terminal

  # One that only reads its input finds that empty, and goes on.
  expect_exit 0 timeout 20 script -qec "'$PROGRAM' run -r reads sh -c 'read answer || true'" /dev/null
fi
