#!/bin/bash
# A pretend thermal-vacuum test, whose log is full of alarming but harmless messages.
# FAULT=skip, swap or hang makes it go wrong, and SEED=N makes its noise repeatable.
RANDOM=${SEED:-$RANDOM}

say() { printf '%(%H:%M:%S)T %s\n' -1 "$*"; }

noise() {
  if (( RANDOM % 2 )); then say "ERROR telemetry frame $RANDOM failed its CRC, resent"; fi
  if (( RANDOM % 2 )); then say "CRITICAL star tracker blinded for $((RANDOM % 90)) ms" >&2; fi
}

say "power on, bus at 28.$((RANDOM % 100)) V"
say "FATAL no flight key loaded, using the test key" >&2
for cycle in $(seq 40); do
  say "cycle $cycle: chamber at -$((60 + RANDOM % 9)).$((RANDOM % 10)) C"
  noise
  case $FAULT.$cycle in
    skip.17) say "valve opened" ;;
    swap.17) say "valve opened"; say "line heater on" ;;
    hang.17) sleep 1000 ;;
    *) say "line heater on"; say "valve opened" ;;
  esac
  say "flow $((RANDOM % 9 + 40)).$((RANDOM % 10)) g/s"
  if [[ $FAULT && $cycle = 31 ]]; then
    say "assertion failed: feed pressure in range" >&2
    ulimit -c 0
    kill -ABRT $$
  fi
  say "valve closed"
done
say "chamber vented"
say "power off"
