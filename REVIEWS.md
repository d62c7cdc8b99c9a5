# Reviews

Fixed since: the first review's bugs 1, 2 and 4 and its first gap, and the second review's bugs 1 and 5.
The owner has decided that all the rest keeps its behavior, and README.md lists it under "Limits".

## 2027-01-08, at 79234d1

Tried on the built program: timeouts, signals and slow cleanups; 40 runs at once, and the wrapper
inside itself; closed streams and odd arguments; files cut short, linked, or deleted during a run;
forms of dates, steps, names and redrawn lines; and large logs (hex dumps, ten million lines, 2,000
references). No bug was found in `list --first` itself. It agreed with 1,600 drawn sheets under drawn
rules, and accused none of 46,265 logs that were a reference cut at some byte.

Below, `|` separates a log's lines, and each failed run exits with 1.

### Bugs, worst first

1. **A cleanup is killed after a minute, whatever `--grace` says, and the sheet hides the kill.** With
   this as rig.sh:

       trap 'echo closing valve; sleep 70; echo valve closed; exit 1' TERM
       echo valve open; sleep 200 & wait

   run `differently run -r runs --timeout 1s --grace 2m sh -c 'sh rig.sh; echo finished'`.
   - Right: "valve closed" is printed, since README.md has SIGKILL come only after `--grace`. It is
     if rig.sh is the command itself, or if the cleanup takes 3 s. And a kill belongs on the sheet
     (rule 5, and SPEC.md's "precise manner of the ending").
   - Seen: rig.sh is killed with the valve open. The sheet says "It was killed by SIGTERM (signal 15),
     and all was over 1m1s after the first signal", and nothing of SIGKILL or of killed processes.
     run.json has `"left_processes": true`.

2. **A fatal last line with no line feed is excused, though it starts no known message.** Three
   references print `power on|heater on|valve opened|done`. The run prints `power on|heater on|` and
   then `valve STUCK`, with no line feed.
   - Right: UNEXPECTED at line 3, as `fatal error` is. NOTES.md only excuses what may be the start of a
     known message, and nothing that follows could make this one.
   - Seen: "No departures from the references", and the line is quoted as one that "may be cut off".
     `list --first` says only "No strong departures". The same goes for `PANIC` and `heater OVERTEMP!`.
     With `ignore "timeout, retrying"`, and `bus timeout, retrying` in the references, a last
     `bus FAULT` is excused too, against the limit that the owner has just settled (rule 14).

3. **A status that's written over the start of a line erases the rest of it.** The references run
   `printf '[    ] %s on\r[ OK ]\n' power heater valve pump`. The failed run has only `power valve`.
   - Right: "[ OK ] heater on" is SKIPPED before line 2. A redrawn line counts in its last state
     (NOTES.md), and a terminal shows `[ OK ] power on|[ OK ] valve on`.
   - Seen: "No departures from the references", and both lines are quoted as just `[ OK ]`.

4. **A new month gets a run accused, if it's in capitals or has no spaces around it.** Three
   references start each line of bug 2's log with `31 JAN 2027 10:00:01`. The run prints the first two
   with `01 FEB 2027 10:00:01`.
   - Right: no departures, as with `31-JAN-2027` or `31 Jan 2027`. Dates become `#`, the run only ended
     early (rule 6), and README.md's list of what makes a different message doesn't have these.
   - Seen: every line is UNEXPECTED, from line 1. The same goes for `2027 JAN 31` and `31Jan2027`.

5. **One more success can turn a run's own name into a departure.** Four references print
   `power on|session NAME opened|heater on|done`, with otter, lynx, heron and vole. A run that ends early
   with badger has no departures. Add a fifth success that has otter again, or lacks that line.
   - Right: still none. Three or more references have their own versions (NOTES.md), and this isn't
     among README.md's limits on names.
   - Seen: "UNEXPECTED at line 2 of standard output: session badger opened".

6. **A wide table of mostly zeros is very slow.** Three references print a walking-ones test: 2,048
   lines of 2,048 numbers, where line n has a 1 in column n and 0 elsewhere (8 MB). The run stops halfway.
   - Right: a sheet in seconds, as for README.md's far larger logs.
   - Seen: `report` takes 82 s, and 13 s for 1,000 by 1,000. The sheet itself is right.

### Gaps for the owner to decide

These look deliberate, or follow from NOTES.md, but could mislead a board.

- **If a loop's length varies, lines can vanish from it unnoticed.** The references have 39, 40 and 41
  cycles of `heater on|valve opened|valve closed`. The run has 30, the last 14 without "heater on". It
  gets "No departures", and "heater on" (occurrence 17) is under "Not reached (nothing on this stream
  shows that the run went past these)". Yet it printed 28 lines that always came after that, which is
  how README.md defines skipped.
- **One retry in one reference hides a skip.** With 40 cycles in each, and one more "heater on" in one
  of them, a run drops it in cycle 17 (line 49) and dies after cycle 30. That's only a weaker sign, at
  line 88, so `list --first` says "No strong departures". If the run instead opens the valve before the
  heater in cycle 17, nothing is reported.
- **A label that looks hexadecimal loses its number.** With `ADC001 ok` to `ADC007 ok`, a run that skips
  ADC003 and dies after ADC005 has no departures. So it is with `C00003` and `0x03`, though `TC0003`
  is named. README.md's list of steps that go unnamed doesn't say so.
- **Summer time still accuses every line** if `2027-01-07T10:00:01Z` becomes
  `2027-06-07T10:00:01+01:00`, as local times in London do in some loggers.
- **A success whose run.json is gone is left out with no warning,** though its output is still there,
  and so is a dangling link inside the folder (compare rule 11). A line that only it had is then UNEXPECTED.
- **A run whose slow logger was killed is a reference.** `bash -c 'exec > >(while read l; do sleep .1;
  echo $l; done); seq 30'` succeeds with 9 of its 30 lines (compare rule 4). `run` does say that it
  killed processes, but `list` shows a plain success.

## 2027-01-08, second review, at 614a0de

Tried on the built program, where the review above didn't look: a wrapper that's killed; what the
command inherits; a real terminal, with Ctrl-S and pagers; commands that start their own groups or
sessions; slow readers, locks and file size limits; names inside words, and ways to write a number;
logs that two threads share; and huge lines, spinners and readings, none of which was slow. Some 44,000
drawn folders of odd text, escape sequences and rules gave no panic in `report`, `learned` or
`list --first`, and no run that was a reference cut short was accused.

As above, `|` separates lines. Unless it says otherwise, there are three references, and the run exits
with 1. The bugs above are still open, and aren't repeated.

### Bugs, worst first

1. **A run's name hides whatever it's joined to, even FAIL.** The references print
   `10:00:01 NAME,PASS,power check`, and then the same for heater, valve and pump. Their names are otter,
   lynx and heron. The run prints `10:00:01 badger,PASS,power check|10:00:01 badger,FAIL,valve check`.
   - Right: UNEXPECTED at line 2, as it is if every run has the same name. README.md says that a `#` is a
     time, a reading or an identifier, and that whatever else varies makes a different message.
   - Seen: "No departures from the references", and "No strong departures" in the list. Every line is
     `# # check`. Likewise, with `saved to /data/NAME/heater.csv`, then valve.csv and pump.csv, a run
     that skips valve.csv and dies after pump.csv has no departures.

2. **If the wrapper is killed during the grace period, the cleanup gets the run accused.** Record three
   successes of this rig.sh:

       trap 'echo powering down; sleep 3; exit 1' TERM
       echo power on; [ -z "$HANG" ] || { sleep 30 & wait; }
       echo valve opened; echo powering down

   Then run `HANG=1 timeout -k 1 1 differently run -r runs sh rig.sh`. That sends SIGTERM and then
   SIGKILL, as a job scheduler would.
   - Right: "valve opened" is not reached, as with `-k 5`. Nothing is compared that the command printed
     after it was told to stop (NOTES.md), and SPEC.md lists what an early end left out apart from skips.
   - Seen: `list --first` has `SKIPPED before line 2 of standard output: "valve opened"`, and the sheet
     doesn't say that the run was told to stop. A timed-out run gets the same false entry for as long as
     it's cleaning up.

3. **A harmless change in a reading gives two strong departures.** The references print
   `power on|LINE|heater on|done`, and the run stops after "heater on".

   | LINE in the references | LINE in the run |
   |-|-|
   | `wrote 9991B` | `wrote 10004B` |
   | `pumped 990cc` | `pumped 1001cc` |
   | `gain 99dBc` | `gain 100dBc` |
   | `stage at X0.02` | `stage at X-0.01` |
   | `bias [0.5 1.5]` | `bias [0.5 2. ]`, as NumPy writes 2.0 |
   | `pos   1.234 -99.800` | `pos   1.234-100.200`, in fixed columns |

   - Right: no departures, as with `9991kB` and `10004kB`. Numbers become `#`, and a changed value isn't
     a departure unless it's watched (NOTES.md, and rule 6). No unit changes here, and README.md's list
     of what makes a different message has none of these.
   - Seen: each gives UNEXPECTED at line 2 and SKIPPED before line 3.

4. **A name that fills its padding is accused.** In bug 3's log, LINE is `[otter ] session opened`,
   `[lynx  ] session opened` and `[heron ] session opened`. The run has `[badger] session opened`.
   - Right: no departures, as when the column is one wider. Padding is ignored, and each reference has
     its own name (NOTES.md).
   - Seen: UNEXPECTED at line 2, and "# ] session opened" is SKIPPED.

5. **The next day gets every line accused, if a weekday leads some dates.** The references print
   `power on|heater on|valve opened|done`, each after `Thu 07-JAN-2027 10:00:01`. The run prints the first
   two after `Fri 08-JAN-2027 10:00:01`. This is like the first review's bug 4, but the month is the same,
   and the date is in a form that works without its weekday.
   - Right: no departures, as with `Thu 07-Jan-2027`. A weekday with a date after it becomes `#` (NOTES.md).
   - Seen: UNEXPECTED from line 1. The same goes for `Thu 2027 Jan 07`.

6. **A name in /tmp/ is compared if it starts with a dot or an underscore.** In bug 3's log, LINE is
   `workdir /tmp/.tmpAbQxZe`, with six other letters in each run, as Rust's tempfile makes them.
   - Right: no departures, as with `/tmp/tmp.AbQxZe`. Names in /tmp/ become `#` (NOTES.md).
   - Seen: UNEXPECTED at line 2. The same goes for PyInstaller's `/tmp/_MEIAbQxZe`.

### Gaps for the owner to decide

- **In a log that threads share, the first departure is often chance.** One thread prints
  `heater on|heater off` 40 times, and another `valve opened|valve closed`. I simulated each step as
  taking 0.5 to 1.5 s, and cut a healthy run at three quarters. Of 200 such runs, `list --first` gave a
  strong departure to 157 with three references, 60 with five and 10 with ten. With 1,000 cycles, it was
  188, 120 and 18. Rule 6's limits don't cover this, and the sheet only warns of chance below three references.
- **The wrapper's terminal can stop a test that would pass.** From a terminal, with less installed, run
  `differently run -r runs sh -c 'git log -1 --oneline; echo done'`. git starts its pager, and the test is
  sent SIGTERM as one that "wanted the terminal". It succeeds with `--no-terminal`, but the sheet doesn't
  suggest that. The user gets the library's advice to "use group: :inherit", which isn't an option.
- **A command that detaches is a reference, however it ends.** `run -r runs setsid sh -c 'echo FATAL;
  exit 3'` exits with 0 and says nothing, though in a script without the wrapper it exits with 3.
- **A coarse duration can be taken for a step's number.** The references print
  `heater test|took 5 s|valve test|took 6 s|pump test|took 30 s`. A run that takes 6 s twice and then dies
  gets SKIPPED, OUT OF ORDER and TOO MANY, all strong. With 5 s and 7 s, it gets nothing.
- **A watch can misread a number with no warning.** Against `rpm 980` to `rpm 999`, a run's `rpm 1,001`
  is a strong OUT OF RANGE: `"rpm" is 1`. If one reference has `rpm 1,010`, a stall at `rpm 12` passes. A
  number with a Unicode minus (−90) isn't read at all, and `flow nan` passes if "flow " is also masked.
- **A log whose lines end in a bare CR,** as some instruments' do, is one redrawn line. Against
  `power on\rheater on\rvalve opened\rdone\r`, the run `power on\rFATAL\rvalve opened\r` has no
  departures, and FATAL is nowhere on its sheet.
- **`flock runs differently run -r runs --timeout 1s echo hi` never starts,** and doesn't time out. It
  does say that it's waiting for the lock. I stopped it after 30 s.
