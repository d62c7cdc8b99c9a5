#!/bin/sh
# One dropped or repeated line is found in a log of a million, among five references with random noise.
set -eu
. "$(dirname "$0")/helpers.sh"

cat > rig.awk <<'END'
BEGIN {
  srand(seed)
  for (cycle = 1; cycle <= 250000; cycle++) {
    printf "[%.3f] cycle %d begins\n", cycle + rand(), cycle
    if (cycle != dropped) printf "[%.3f] heater draws %d mA\n", cycle + rand(), rand() * 900
    printf "[%.3f] valve opened\n", cycle + rand()
    if (cycle == repeated) printf "[%.3f] valve opened\n", cycle + rand()
    if (rand() < 0.99) printf "[%.3f] ERROR frame %d resent\n", cycle + rand(), rand() * 1e6
    if ((dropped || repeated) && cycle == 249000) exit 1
  }
}
END

for seed in 1 2 3 4 5; do
  expect_exit 0 "$PROGRAM" run -r runs --no-terminal awk -v seed=$seed -f rig.awk
done

expect_exit 1 "$PROGRAM" run -r runs --no-terminal awk -v seed=6 -v dropped=123456 -f rig.awk
expect_text err '1. SKIPPED before line'
expect_text err '"[#] heater draws # mA" (occurrence 123,456), which appears 248,999 times'
expect_text err '(1 skipped)'
expect_text err 'cycle 123456 begins'
[ "$(wc -l < err)" -lt 60 ]

expect_exit 1 "$PROGRAM" run -r runs --no-terminal awk -v seed=7 -v repeated=123456 -f rig.awk
expect_text err '1. EXTRA at line'
expect_text err 'every reference has "[#] valve opened" 123,456 times, and this run has it 123,457'
# The random errors may be a weaker sign, as they would be without the repeat.
sed '/Weaker signs/,$d' err > strong
expect_no_text strong '  2. '

printf 'ignore "resent"\nmask "[" "]"\nwatch "cycle"\n' > runs/rules.txt
expect_exit 0 "$PROGRAM" report -r runs
expect_text out 'mask "[" "]" (747,001 lines)'
expect_text out 'watch "cycle" (249,000 lines)'
expect_text out '1. EXTRA at line'
expect_no_text out '  2. '
expect_no_text out 'Weaker signs'

expect_exit 0 "$PROGRAM" list --first -r runs
expect_text out 'of standard output: "[#] heater draws # mA" (occurrence 123,456)'
expect_text out '    EXTRA at line'
[ "$(wc -l < out)" -eq 9 ]
