# differently

`differently` shows what a failed run of a command did differently from its successful runs. It's for
people who rerun a long test on Linux, such as a spacecraft's ground test, whose log is so full of
alarming but harmless messages that the real fault is hard to see.

You run the test through `differently`, which is called the *wrapper* below. It records each run, and
learns from the successful ones (the *references*) which messages always appear, how often, and which
always come before others. When a run fails, crashes or times out, it prints a short *evidence sheet*.
That says how the run ended, and where its output first departed from the references'.

Once it has decided which lines are the same message, it's proved that it only cites a count or an order
that held in every reference, and only calls an event skipped if the run went on past it. It's also proved
that the two output streams are never compared with each other. Deciding which lines are the same, the
sheet's text and the handling of real processes are only tested. "What's proved, and what's tested" has
the details.

## Try it

demo/ground-test.sh is a pretend test. From the project's top, these commands build the program, record
five successful runs, and then make one run skip a step and another hang. `SEED` fixes the demo's random
noise, so with bash 5.1 or later you get the lines below, apart from their times.

    stet build -o tmp/differently && PATH=$PWD/tmp:$PATH
    rm -rf tmp/vacuum
    for n in 1 2 3 4 5; do SEED=$n differently run -r tmp/vacuum demo/ground-test.sh; done
    SEED=6 FAULT=skip differently run -r tmp/vacuum demo/ground-test.sh
    SEED=6 FAULT=hang differently run -r tmp/vacuum --timeout 2s demo/ground-test.sh

The first failure's sheet passes over the log's usual errors, and finds that the heater wasn't turned on
in cycle 17, long before the crash. Here is part of it:

    EVIDENCE SHEET FOR RUN 6: killed by SIGABRT
    ...
    HOW IT ENDED
      It was killed by SIGABRT (signal 6, abort, as after a failed assertion) after 4ms.
      The wrapper sent it no signal.
    ...
    STANDARD OUTPUT (171 lines, last written after 4ms)

      Earliest departures
      1. SKIPPED before line 94. Ahead of "# valve opened" (occurrence 17), every reference has:
           "# line heater on" (occurrence 17), which appears 30 times, against 40 in every reference (1 skipped)
              92 | 10:00:00 cycle 17: chamber at -66.4 C
              93 | 10:00:00 ERROR telemetry frame 1343 failed its CRC, resent
            > 94 | 10:00:00 valve opened
              95 | 10:00:00 flow 42.1 g/s

      Not reached (nothing on this stream shows that the run went past these)
         "# valve closed" (occurrence 31) and 9 more of it
         "# cycle 32: chamber at # C"

## Commands

Give each test a folder of its own, with `-r FOLDER`. Every successful run in it is a reference,
whatever its command line. So the main job is just to run your test this way every time:

    differently run -r FOLDER --timeout 2h ./your-test

| Command | What it does |
|-|-|
| `run [options] PROGRAM [ARGUMENTS]` | Runs and records a command, and passes its output on. If it fails, the sheet goes to standard error |
| `report [NUMBER] [--all]` | Prints the sheet for a run, or for the latest failure, against today's references |
| `learned [--all]` | Lists what the references have in common |
| `list [--first]` | Lists the runs, and how each ended. `--first` adds each failure's first departure |

- `--timeout 2h` sends SIGTERM after that long, and SIGKILL after `--grace` more (10s by default).
  Every process of a stopped command gets that whole grace period, unless Ctrl-C cuts it short. The
  sheet says if any had to be killed.
- The command's standard output is a terminal, so that a crash doesn't lose lines that it had
  buffered. `--no-terminal` gives it a pipe.
- `run` exits with the command's code, or 128 plus its signal. 124 means that the wrapper stopped
  it, 125 that the wrapper failed, 126 or 127 that it couldn't start, and 2 a wrong option. If the
  wrapper is interrupted, it ends by that signal.
- Ctrl-Z is ignored until the run's ending is saved, so that a test can't freeze with a valve open.
- FOLDER/NUMBER holds a run's `stdout`, `stderr`, `run.json` and `sheet.txt`. To stop using a
  reference, as after the test has changed, delete that folder. Plain files in FOLDER are passed over.

## Reading a sheet

A sheet says how the run ended, and then takes standard output and standard error by themselves. It
quotes a message by its *pattern*, in which a `#` stands for a time, a reading or an identifier whose
value isn't compared. An *event* is one occurrence of a message. There are six kinds of entry:

| Entry | What it means |
|-|-|
| SKIPPED | An event that every reference has is missing, and the run printed something that always came after it. |
| OUT OF ORDER | An event came after another that it precedes in every reference. |
| UNEXPECTED | The run printed a message that no reference has. |
| TOO MANY | The run printed a message more often than any reference did. |
| EXTRA | The run repeated one line of a loop, and then went on as usual. |
| OUT OF RANGE | A number that you watch is beyond those of every reference. See "Saying what matters". |

An entry is either strong or weak. It's *weak* if the references themselves vary by as much, so that it
may well be chance. That's so of a count or a reading that's outside their range by no more than the
range's width, and of an order that they kept by less than the gap varied. *Strong* entries come first,
under "Earliest departures", and weak ones follow under "Weaker signs". Start with the first strong one.

A missing event that nothing went past isn't a departure, since the run may only have ended early. It's
listed apart, under "Not reached". But if a test gives up and still prints its usual closing message,
such as "powering down", the steps that it jumped over on the way are skipped.

A short sheet has the three earliest strong and weak entries of each stream, and cuts lines at 160
bytes. `report --all` leaves nothing out.

## Did the failures all begin the same way?

`differently list --first -r FOLDER` shows the first departure of each run that didn't succeed, even
one with no ending recorded. After the example above, it ends like this:

    5  2027-01-08T10:00:00Z  5ms  succeeded          demo/ground-test.sh
    6  2027-01-08T10:00:00Z  4ms  killed by SIGABRT  demo/ground-test.sh
        SKIPPED before line 94 of standard output: "# line heater on" (occurrence 17)
        UNEXPECTED at line 17 of standard error: 10:00:00 assertion failed: feed pressure in range
    7  2027-01-08T10:00:00Z   2s  timed out          demo/ground-test.sh
        No strong departures

That's the earliest strong entry that `report` would give it today. SKIPPED and OUT OF ORDER name the
first event that's missing or late, and the other kinds quote the run's line. If both streams have a
strong entry, the run gets a line for each. Standard output's is on top, which says nothing about
which happened first.

A run with only weaker signs, or none, gets "No strong departures". If no run has succeeded, each gets
"No references to compare with". If `report` would fail for one of these runs, `list --first` gives
that error, lists nothing and exits with 125.

## Saying what matters

If a sheet accuses harmless lines, or you want a number's value compared, put rules in FOLDER/rules.txt:

    // thermal vacuum
    ignore "timeout, retrying"
    mask "rx: "
    mask "T+" " min"
    watch "flow"

Each line is blank, a comment or one rule. A text is a JSON string that isn't empty. It matches
exactly, anywhere in a line's last state, without colors and with a space for each tab. Each rule
looks at the whole line, on both streams of every run, old or new.

**ignore** makes a line with the text count as blank, and no mask or watch applies to it. It's still
numbered and quoted.

**mask** turns all that follows the text's first match into one `#`, even if that's nothing. A second
text ends that part at its next match, if there is one. Parts that overlap or touch are one `#`. So
"T+3 min rx: 0a ff" has the pattern "T+# min rx: #". A masked number never stays in a pattern.
The part may have been a time, so a zone's name after it becomes `#` too, as does AM or PM.

**watch** compares a number with the references'. A line's *reading* is the first number that follows
the text with nothing or only spaces between, such as 7, -60.8, .5, 1.2e-6 or 0x1F, even if it's
masked. A comma ends it, and one whose exponent has over three digits isn't a reading. The judged
run's last line has none without its line feed.

On each stream, a watch's range is from the lowest reading in any reference to the highest. If they
have none, nothing is compared. The watch gets one entry, at its first strong reading, or else its
first weak one:

    1. OUT OF RANGE at line 7. "flow" is 0.0, and the references only have 44.0 to 46.5 (readings outside: 2 of 3).

The sheet and `learned` list each rule, with how many lines it ignored, masked or took a reading from,
so a misspelled text shows as "(0 lines)". The sheet counts the run's lines, except those that weren't
compared. `learned` counts the references', and lists the ranges.

If the rules can't be read, or a line is wrong, `run`, `report`, `learned` and `list --first` say so
and exit with 125. `run` reads them once, before it starts or records anything. Rules never change
what's recorded or passed on, or which runs are references.

## How runs are compared

NOTES.md has the finer rules.

### Patterns

An English month between a day and a four-digit year is a `#` in any case, as in "31 JAN 2027",
"2027 JAN 31" or "31Jan2027", and so is a weekday before such a *whole date*. "stage 1 SEP 2" keeps its SEP.

A run's own name is a `#` too, but not a start or an end of its word that punctuation sets off and
the references share. So "/data/otter/valve.csv" becomes "/data/#/valve.csv".

A step's number, as in "step 3 done" or "step 4.10 done", is kept if the references agree on it, and
`learned` shows whether they do. An elapsed clock, as in "T+1 min: step 3 done" or "[1 h] heater on",
usually becomes `#`, while "phase 2 step 3" can keep both numbers.

A last line with no line feed isn't compared if it may be the start of a known line. Against "valve
opened", a last "valve op" is excused, and "valve STUCK" is UNEXPECTED. Either is quoted under "Last lines".

### Order and loops

A message is *steady* if every reference prints it equally often. Outside a loop whose length varies,
order is only compared between *milestones*: the first line of a message that every reference prints,
and each usual line of a steady message. Only a milestone shows that a run went past an event, and a
repeat doesn't if the run printed its message too often, since that may be a heartbeat.

One line that's dropped from a loop is SKIPPED, and one that's repeated is EXTRA. Such a *slip* is a
strong departure, and the rest of the run is judged as if it hadn't happened. Where either kind would
explain the run, as in a loop of two messages, it's called skipped. A slip among steady messages is
only recognized if:
- the stream's steady lines come in the same order in every reference,
- it's the only way in which the run's steady lines differ from a start of that order, and
- the run prints the slip's message again later.

A *loop whose length varies* is all the unsteady messages whose counts equal one another's in each
reference, and are always three or more, if their lines alone repeat one fixed cycle in every reference.
They're compared with one another as if steady, slips included, as far as the shortest reference goes.
They may be a heartbeat, so their repeats show no progress past other messages. A loop that's merely
shorter or longer than usual is judged by its counts.

## What's proved, and what's tested

A proof covers every input, and a test only those that it tries. `stet prove --thorough` checks the
proofs, and `stet test --thorough --scripts` runs the tests.

Of the runs, it's proved that:
- A recorded run counts as a reference exactly when it exited with 0 without being told to stop. If
  any of its output couldn't be written, it gets no ending, and so doesn't count.
- A sheet's references are all of the other runs in the folder that count, and `learned` has them all.
  A folder with no run.json isn't a run, and is passed over with no warning.
- Each stream of the run is compared with that stream of every reference, and with nothing else. The
  comparison leaves out only what the run printed once told to stop, and at most one unfinished line
  before that. What each line counts as, and whether it's ignored, is only tested.
- A recorded ending is summed up as "succeeded", "timed out", "killed" or "exited" just when that's
  what it was, and is given the exit code above. Finding out how a real process ended is only tested,
  as is most of the longer account under HOW IT ENDED.
- The account of a stopped run says once that the wrapper sent SIGKILL if the record shows any process
  killed, and otherwise doesn't. That the record shows every kill is only tested.
- A run isn't a success if the wrapper noticed SIGINT, SIGTERM, SIGHUP or SIGQUIT while it watched the
  command. Unless the command exits with 0, its ending is only put down to a timeout or one of those
  signals after a check that it hadn't already exited.
- The rules are read once, except by plain `list`, and no run is begun or started unless that
  succeeded. Plain `list` reads no output, and `list --first` writes no files.
- `list --first` compares each run that didn't succeed with every reference, a stream at a time. If there
  are references, the run gets just what was found on its two streams, or else "No strong departures".
  That those lines appear under its row, and match its printed sheet, is only tested.

Once a stream's lines have been turned into message patterns, it's proved that:
- A slip among steady messages is named exactly when the three conditions under "Order and loops"
  hold. It's a strong departure, and is SKIPPED if it could be either that or EXTRA. Any other departure
  then involves a message that isn't steady. The counts in an EXTRA entry are true of the run and of every
  reference. The next six points are about the run with its slips undone.
- Each departure that the comparison finds breaks a count or an order that held in every reference.
- An event is called skipped only if the run printed something that always came after it. It's
  listed as not reached only if no milestone shows that the run went past it.
- Each event that every reference has and the run lacks is on one of those two lists. Each message
  that's more frequent than in any reference is reported, by its first line too many.
- If the run swaps two milestones that every reference has in one order, the late one's message is
  reported as out of order or skipped.
- If a line of a loop whose length varies comes before or without another of that loop's that always
  precedes it, the late one's message gets a strong SKIPPED or OUT OF ORDER. Finding those loops is only
  tested.
- A late milestone or a missing event has its message reported no later than the first steady milestone
  that shows it. The finding is strong if that message is steady too, and every reference has its steady
  lines in the same order. In other logs it may be weak, and a strong OUT OF ORDER may come later.
- A run that did what a reference did, and only ended early, has no departures among its patterns.
- Each finding, and each reading that's passed on from a watch, has an entry for the sheet. Strong
  entries come before weak ones, and each kind has the earliest first. A short sheet may not show all.
- `list --first` finds a departure on a stream exactly when it has a strong entry, and takes the first.

Once a watch's readings have been found on a stream, it's proved that:
- Its range is from the lowest reading that it was given to the highest.
- It reports a reading only if that's beyond all of those, and it reports one if any is.
- That reading is strong just when it's outside by more than the width, in exact arithmetic. If any
  reading is strong, so is the one that's reported.

The rest is only tested. That includes these jobs:
- Parsing rules.txt, ignoring, masking and counting lines, finding readings and their values, handing
  them to their watches, and passing what each watch reports on to the sheet or the list. Masks and a
  watch's whole entry are compared with slow models, and logs are cut at every byte under drawn rules.
- Turning lines into patterns. The two rules for numbers and the rule for names are each compared
  with a slow model, and telling a clock from a step's number is tried on drawn clocks. Dates,
  padding, redrawn lines and names beside numbers are drawn too, and each zone is tried after
  many forms of time.
- Finding a loop whose length varies, and naming its slip. Both are compared with a slow model, and with
  a steady loop. That such a slip's entry is true of every reference is checked on every call.
- How much of a word is a name, on drawn words.
- Whether a last line was cut off. Logs are cut, or given a wrong word, at every byte.
- Which other findings are weak, and how early one is noticed if only unsteady lines show it.
- The text of a sheet and of `learned`, and what a short sheet leaves out. Full sheets for drawn logs
  are checked against those logs.
- That the printed list agrees with each run's printed sheet, on drawn logs, and fails as `report` does.
- Decoding run.json, that a stray file causes no error, saving runs through crashes and power cuts,
  and the handling of real processes, terminals and signals, including Ctrl-Z and the grace period.
  slow/cleanup.sh tries a cleanup of over a minute, and has to be run by hand.

That an output still has its recorded size is checked on every read. The note about the kernel's
out-of-memory killer hasn't been tried on a real kill.

## Limits

### Harmless text can be accused

Whatever varies and doesn't become `#` makes a different message. So a harmless line can be called
UNEXPECTED, and its usual form SKIPPED. A `mask` over the part that varies, or an `ignore` for its line,
avoids that. It happens with each of these:
- A unit, as in "998 KB" and "1.2 MB".
- A time zone, unless it's the next word after a time of day, with only spaces between, and is one of
  UTC, GMT, BST, IST, CET, CEST, EET, EEST, EST, EDT, CST, CDT, MST, MDT, PST, PDT, AKST, AKDT, JST,
  ACST, ACDT, AEST, AEDT, NZST and NZDT. So "10:00:01 CET" and "10:00:01 CEST" are the same, but
  "mode EST" and "mode CST" differ, as do "10:00:01Z" and "10:00:01+01:00".
- A month in capitals with a short year or none, as in "31 JAN 27", or one that isn't English.
- A hex dump, a MAC address, a row of dots that grows, or a name in /tmp/ that starts with . or _.
- A reading that changes its form: 9991B and 10004B, which looks like a hash; X0.02 and X-0.01; 1.5 and
  "2."; or a padded number that fills its column beside another, as in "99.0,100.0" or "1.234-100.200".
- A run's own name, if there are fewer than three references, two of them share a name, one lacks the
  line, or the line has two names or fewer than three words. So is one that fills its padding, as
  "[badger]" does after "[otter ]", or that lacks a part which the references' names happen to share,
  as "badger" does after "sea-otter", "sea-lion" and "sea-eagle".

A run that dies in the middle of a line can be accused in two more ways:
- It's cut in a random token, just where its first letters make a whole known message, as "id go" does
  in "id go7x2k9q1z".
- It's cut in a line that would have been ignored, before the ignore's text. That's only excused if it
  may be the start of a reference's ignored line.

Both are the price of comparing a last "fatal error" that has no line feed.

### Harmless lines can keep an order by chance

- Lines can be strongly accused where threads share a log or a loop's length varies. More references
  make that rarer, and so does ignoring a thread's lines.
- Numbers stay even if their order differs in every reference, as when a test visits blocks at random,
  so that a missing one is named. Such lines give strong OUT OF ORDER entries by chance, which can push
  the real one off a short sheet. `report --all` shows it.
- A coarse duration, as in "took 5 s", can pass for a step's number if the references agree on it, so
  mask it.

### A clock can pass for a step's number

The log alone can't tell them apart. A clock can stay in a message's pattern if the run shows no time that
the references lack, and:
- every reference prints the message equally often at each time, as when the clock always turns at
  the same line. With only one reference, it has to be a whole number that rises on every line.
- or the references differ in how often they print the message, and the clock goes through the same
  three or more values in each. It then stays if no number was kept before it: there's no step
  number that stays, or the clock changes more often than that does, or as often and is to its left.
  After a step's number, it only stays if each step has the same times in every reference, and no
  other in the run.

The sheet then shows the time in the pattern, and treats each time as a message of its own. So a line
that only came at another time may be accused, and a skipped or repeated one may go unnamed.
A `mask` over the clock avoids that.

### A skipped step can go unnamed

If a step's number becomes `#`, the sheet only counts the steps, and may list the missing one as not
reached. That happens if:
- the references have different steps, or they differ in their repeats and also in their order, as
  when one goes back to an earlier step,
- every reference retries equally often, but at different steps,
- there are only two steps, and the references differ in how often they repeat them,
- the run prints a step number that no reference has,
- a clock stays in its place (see above),
- there's only one reference, and its numbers have dots or don't rise on every line,
- the number is written another way, such as 4-2 or 4:2, or
- the label looks hexadecimal, such as ADC003 or 0x03.

### Other faults can be missed or misnamed

- If no slip is recognized, a message's nth line is compared with its nth in the references. So after two
  slips, or one in a log that threads share, the sheet may call lines skipped or out of order that were
  only out of step.
- A loop whose length varies isn't compared past its shortest reference, so a drop of that one's very
  last line isn't named. A message that one reference retries is left out of the loop, and two loops
  whose counts are always equal aren't found unless they take turns. A line that's dropped there may be
  called not reached, be a weaker sign or get no entry. It helps to delete the reference with the retry.
  After two drops, a message that still has a usual count is OUT OF ORDER, and not SKIPPED.
- A name still hides the rest of its word if no ASCII punctuation sets that off, if the references
  differ in it, or if the same message also has a name with less around it. Put spaces around the name.
- A last word with no line feed fits wherever a known line has a `#` or a name. So PANIC is excused if
  any line starts with a time.
- Numbers that look like a date, as in "RA 1234 DEC 12", hide the word between them, and make a different
  message from "RA 1234 DEC 45" unless one of them is masked.
- A mask hides a zone's name after it, even if the masked part wasn't a time. After `mask "mode " " "`,
  "mode 3 EST" and "mode 3 CST" are the same message.
- Text that's written over the start of a line, such as "[ OK ]", erases the rest. A log whose lines end
  in a bare CR is one redrawn line. Pipe either through `tr '\r' '\n'`, under `set -o pipefail`.
- A watch reads "1,001" as 1, and doesn't read "nan" or a number with a Unicode minus.

### Running has limits too

- Until an ending is recorded, a cleanup's output is compared, and can make steps look SKIPPED. That
  stays so if the wrapper is killed, so give `timeout -k` or a scheduler longer than `--grace`.
- If a signal comes just after the command has failed, the processes that it left behind get the grace
  period. Yet if they're then killed, the sheet says that they were waited for "1s". The run's length on
  the sheet does include the whole wait.
- SIGSTOP sent to the wrapper can stall the command. In a pipeline, Ctrl-Z suspends a reader such as
  `tee`, while the run goes on. Once it's over, press Ctrl-Z again and type `fg`.
- The wrapper's terminal can make a program such as git start a pager, and the run is then stopped for
  wanting the terminal. Use `--no-terminal`.
- A command that exits with 0 is a reference even if it detached, as under `setsid`, or its slow logger
  was killed. Have it wait for them, as `setsid -w` does.
- A success whose run.json is gone, or a dangling link, is left out with no warning.
- `run` waits while FOLDER is locked, whatever `--timeout` says. So give `flock` another file.

### Large logs take time and memory

A sheet for a million lines against ten references takes about 5 s and 700 MB, or several times as
long if threads share the log. If every line keeps a number of its own, as with a simulated clock
that's the same in each run, it takes about 12 s and 1.5 GB. The comparison is done in memory, at 60
bytes a line or more. If numbered lines come in a wholly different order in each run, the time grows
with the square of their count: 2 s for 25,000, and 30 s for 100,000. A watched reading on every line
doubles the 5 s. Ignored lines are still kept by their patterns, so a mask is far cheaper for hex dumps.
`list --first` reads the references once. Ten failures of a million lines against ten references take
about 22 s and 1.2 GB.

A wide table of mostly zeros is slow, and takes over a minute for 2,048 by 2,048. Mask its rows.
