#!/bin/sh
# However a command is stopped, each of its processes gets the whole grace period, and no more.
set -eu
. "$(dirname "$0")/helpers.sh"
ulimit -c 0

# The rig sends the wrapper the signal $1, and then takes $2 seconds to clean up. Its logger has a
# session of its own, ignores the signal, and ends after the rig.
cat > rig.sh <<'END'
trap 'sleep $2; echo valve closed; touch closed; exit 1' INT TERM HUP QUIT
rm -f closed logger.pid
setsid sh -c 'trap "" INT TERM HUP QUIT; echo $$ > logger.pid
  until [ -e closed ]; do sleep 0.1; done; echo log saved' &
until [ -s logger.pid ]; do sleep 0.01; done
kill -$1 $WRAPPER
while :; do sleep 0.1; done
END

# Takes the exit code, the options and a script. The script's own shell ends at the first signal.
wrap() {
  expect_exit "$1" timeout 30 sh -c "WRAPPER=\$\$ exec \"\$0\" run -r runs $2 sh -c \"\$1\"" "$PROGRAM" "$3"
}

for stop in '0 124' 'HUP 129' 'INT 130' 'QUIT 131' 'TERM 143'; do
  set -- $stop
  timeout=$([ $1 = 0 ] && echo 1s || echo 1h)

  wrap $2 "--timeout $timeout --grace 1h" "sh rig.sh $1 2; echo finished"
  expect_text out 'valve closed'
  expect_text out 'log saved'
  expect_no_text err SIGKILL

  wrap $2 "--timeout $timeout --grace 300ms" "sh rig.sh $1 300; echo finished"
  [ "$(grep -c 'so the wrapper sent SIGKILL' err)" = 1 ]
  expect_gone logger.pid
done

# A command that had already failed keeps that ending. What it left behind still gets the grace
# period if it's told to stop, and the sheet still says if it was killed.
failed='(until grep -q ") Z " /proc/$$/stat; do sleep 0.01; done; exec sh rig.sh HUP'
wrap 129 '--grace 1h' "$failed 2) & exit 3"
expect_text out 'log saved'
expect_no_text err killed

wrap 129 '--grace 300ms' "$failed 300) & exit 3"
expect_text err 'It exited with code 3'
expect_text err 'which were then killed'
expect_gone logger.pid

# Without a stop, there's no grace period to wait for.
wrap 3 '--grace 1h' 'setsid sleep 300 & echo $! > daemon.pid; exit 3'
expect_text err 'which were then killed'
expect_gone daemon.pid
