#!/bin/sh
# Rules work on a real terminal's output, and ones that can't be read stop a run before it starts.
set -eu
. "$(dirname "$0")/helpers.sh"

expect_exit 0 "$PROGRAM" run -r runs printf 'rx: 0a ff\nstatus 0\n'
printf 'mask "rx: "\nwatch "status"\n' > runs/rules.txt
expect_exit 1 "$PROGRAM" run -r runs sh -c 'echo rx: de ad be; echo status 5; exit 1'
expect_text out 'rx: de ad be'
expect_text runs/2/sheet.txt '1. OUT OF RANGE at line 2. "status" is 5'

mv runs/rules.txt outside.txt
for make in mkdir 'ln -s absent' 'ln -s rules.txt' 'ln -s ../outside.txt'; do
  $make runs/rules.txt
  for command in 'run touch started' report learned 'list --first'; do
    expect_exit 125 "$PROGRAM" -r runs $command
    expect_text err rules.txt
  done
  expect_exit 0 "$PROGRAM" -r runs list
  rm -r runs/rules.txt
done

[ ! -e started ]
[ ! -e runs/3 ]
