#!/bin/sh
# Each of the demo's faults is found among its random warnings.
set -eu
. "$(dirname "$0")/helpers.sh"
demo=$(dirname "$0")/../demo/ground-test.sh

for seed in 1 2 3 4 5; do expect_exit 0 env SEED=$seed "$PROGRAM" run -r vacuum "$demo"; done
export SEED=6

expect_exit 134 env FAULT=skip "$PROGRAM" run -r vacuum "$demo"
expect_text err 'It was killed by SIGABRT'
expect_text err '"# line heater on" (occurrence 17), which appears 30 times, against 40'
expect_text err 'UNEXPECTED'
expect_exit 0 "$PROGRAM" report -r vacuum --all
sed -n '/Not reached/,/Last lines/p' out > unreached
expect_text unreached '"# power off"'

expect_exit 134 env FAULT=swap "$PROGRAM" run -r vacuum "$demo"
expect_text err '"# line heater on" (occurrence 17), which only came at line'

expect_exit 124 env FAULT=hang "$PROGRAM" run -r vacuum --timeout 3s "$demo"
expect_text err 'It timed out'
expect_text err 'sleep: sleeping'
expect_text vacuum/8/sheet.txt '"# valve opened" (occurrence 17) and 23 more of it'
