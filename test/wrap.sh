#!/bin/sh
# The wrapper passes a real command's input, output and exit code through, and cleans up after it.
set -eu
. "$(dirname "$0")/helpers.sh"

# Every byte arrives unchanged, through the terminal and through a pipe.
head -c 3000000 /dev/urandom > noise
for option in "" --no-terminal; do
  expect_exit 0 "$PROGRAM" run -r "bytes$option" $option sh -c 'cat; cat noise >&2' < noise
  cmp noise out
  head -c 3000000 err | cmp noise
  cmp noise "bytes$option/1/stdout"
  cmp noise "bytes$option/1/stderr"
done

# Both streams may go to one file without overwriting each other.
"$PROGRAM" run -r runs sh -c 'echo one; echo two >&2; sleep 0.1; echo three; echo four >&2' > both 2>&1
for word in one two three four; do grep -qx $word both; done

expect_exit 7 "$PROGRAM" run -r runs sh -c 'exit 7'
expect_exit 127 "$PROGRAM" run -r runs ./absent
expect_exit 126 "$PROGRAM" run -r runs ./noise

# sed holds back its output on a pipe, so only a terminal keeps what it printed before a kill.
killed_sed='{ echo last words; sleep 1; kill -KILL $(cat sed.pid); } |
  sh -c "echo \$\$ > sed.pid; exec sed -n p"'
expect_exit 137 "$PROGRAM" run -r runs sh -c "$killed_sed"
expect_text out 'last words'
expect_exit 137 "$PROGRAM" run -r runs --no-terminal sh -c "$killed_sed"
expect_no_text out 'last words'

# A process that's left behind may finish its output, and one that won't end is killed.
expect_exit 0 "$PROGRAM" run -r runs sh -c \
  '(sleep 0.1; echo late) & setsid sleep 300 & echo $! > daemon.pid'
expect_text out late
expect_gone daemon.pid
expect_text err 'the processes that it left were killed'

# A reader that goes away doesn't stop the run or its recording.
"$PROGRAM" run -r closed seq 200000 | head -1 > out
seq 200000 | cmp - closed/1/stdout
expect_text closed/1/run.json outcome

# Runs that share a folder don't share a number.
for n in 1 2 3 4 5 6; do "$PROGRAM" run -r shared echo $n > /dev/null 2>&1 & done
wait
[ "$(cat shared/*/stdout | sort | tr -d '\n')" = 123456 ]
