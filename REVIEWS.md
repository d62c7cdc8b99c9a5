# Reviews

## 2027-01-08, at 79234d1

Tried on the built program: timeouts, signals and slow cleanups; 40 runs at once, and the wrapper
inside itself; closed streams and odd arguments; files cut short, linked, or deleted during a run;
forms of dates, steps, names and redrawn lines; and large logs (hex dumps, ten million lines, 2,000
references). No bug was found in `list --first` itself. It agreed with 1,600 drawn sheets under drawn
rules, and accused none of 46,265 logs that were a reference cut at some byte.

Below, `|` separates a log's lines, and each failed run exits with 1.

### Bugs, worst first

1. **A cleanup is killed after a minute, whatever `--grace` says, and the sheet hides the kill.** With
   this as rig.sh:

       trap 'echo closing valve; sleep 70; echo valve closed; exit 1' TERM
       echo valve open; sleep 200 & wait

   run `differently run -r runs --timeout 1s --grace 2m sh -c 'sh rig.sh; echo finished'`.
   - Right: "valve closed" is printed, since README.md has SIGKILL come only after `--grace`. It is
     if rig.sh is the command itself, or if the cleanup takes 3 s. And a kill belongs on the sheet
     (rule 5, and SPEC.md's "precise manner of the ending").
   - Seen: rig.sh is killed with the valve open. The sheet says "It was killed by SIGTERM (signal 15),
     and all was over 1m1s after the first signal", and nothing of SIGKILL or of killed processes.
     run.json has `"left_processes": true`.

2. **A fatal last line with no line feed is excused, though it starts no known message.** Three
   references print `power on|heater on|valve opened|done`. The run prints `power on|heater on|` and
   then `valve STUCK`, with no line feed.
   - Right: UNEXPECTED at line 3, as `fatal error` is. NOTES.md only excuses what may be the start of a
     known message, and nothing that follows could make this one.
   - Seen: "No departures from the references", and the line is quoted as one that "may be cut off".
     `list --first` says only "No strong departures". The same goes for `PANIC` and `heater OVERTEMP!`.
     With `ignore "timeout, retrying"`, and `bus timeout, retrying` in the references, a last
     `bus FAULT` is excused too, against the limit that the owner has just settled (rule 14).

3. **A status that's written over the start of a line erases the rest of it.** The references run
   `printf '[    ] %s on\r[ OK ]\n' power heater valve pump`. The failed run has only `power valve`.
   - Right: "[ OK ] heater on" is SKIPPED before line 2. A redrawn line counts in its last state
     (NOTES.md), and a terminal shows `[ OK ] power on|[ OK ] valve on`.
   - Seen: "No departures from the references", and both lines are quoted as just `[ OK ]`.

4. **A new month gets a run accused, if it's in capitals or has no spaces around it.** Three
   references start each line of bug 2's log with `31 JAN 2027 10:00:01`. The run prints the first two
   with `01 FEB 2027 10:00:01`.
   - Right: no departures, as with `31-JAN-2027` or `31 Jan 2027`. Dates become `#`, the run only ended
     early (rule 6), and README.md's list of what makes a different message doesn't have these.
   - Seen: every line is UNEXPECTED, from line 1. The same goes for `2027 JAN 31` and `31Jan2027`.

5. **One more success can turn a run's own name into a departure.** Four references print
   `power on|session NAME opened|heater on|done`, with otter, lynx, heron and vole. A run that ends early
   with badger has no departures. Add a fifth success that has otter again, or lacks that line.
   - Right: still none. Three or more references have their own versions (NOTES.md), and this isn't
     among README.md's limits on names.
   - Seen: "UNEXPECTED at line 2 of standard output: session badger opened".

6. **A wide table of mostly zeros is very slow.** Three references print a walking-ones test: 2,048
   lines of 2,048 numbers, where line n has a 1 in column n and 0 elsewhere (8 MB). The run stops halfway.
   - Right: a sheet in seconds, as for README.md's far larger logs.
   - Seen: `report` takes 82 s, and 13 s for 1,000 by 1,000. The sheet itself is right.

### Gaps for the owner to decide

These look deliberate, or follow from NOTES.md, but could mislead a board.

- **If a loop's length varies, lines can vanish from it unnoticed.** The references have 39, 40 and 41
  cycles of `heater on|valve opened|valve closed`. The run has 30, the last 14 without "heater on". It
  gets "No departures", and "heater on" (occurrence 17) is under "Not reached (nothing on this stream
  shows that the run went past these)". Yet it printed 28 lines that always came after that, which is
  how README.md defines skipped.
- **One retry in one reference hides a skip.** With 40 cycles in each, and one more "heater on" in one
  of them, a run drops it in cycle 17 (line 49) and dies after cycle 30. That's only a weaker sign, at
  line 88, so `list --first` says "No strong departures". If the run instead opens the valve before the
  heater in cycle 17, nothing is reported.
- **A label that looks hexadecimal loses its number.** With `ADC001 ok` to `ADC007 ok`, a run that skips
  ADC003 and dies after ADC005 has no departures. So it is with `C00003` and `0x03`, though `TC0003`
  is named. README.md's list of steps that go unnamed doesn't say so.
- **Summer time still accuses every line** if `2027-01-07T10:00:01Z` becomes
  `2027-06-07T10:00:01+01:00`, as local times in London do in some loggers.
- **A success whose run.json is gone is left out with no warning,** though its output is still there,
  and so is a dangling link inside the folder (compare rule 11). A line that only it had is then UNEXPECTED.
- **A run whose slow logger was killed is a reference.** `bash -c 'exec > >(while read l; do sleep .1;
  echo $l; done); seq 30'` succeeds with 9 of its 30 lines (compare rule 4). `run` does say that it
  killed processes, but `list` shows a plain success.
