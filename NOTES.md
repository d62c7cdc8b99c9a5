# Notes

## Open questions
None.

## Rules that always hold
Rules 4, 6 and 7 hold within README.md's "Limits".

1. The sheet cites a regularity only if it held in every successful run, and this run broke it.
   Whatever it says of every reference is true of every reference.
2. Order is never inferred between standard output and standard error.
3. An event is called skipped only if the run printed something that always came after it. Events
   that are missing because the run ended early are listed apart, and no missing event is dropped.
4. A run that crashed, timed out, was interrupted or was only partly recorded is never a reference,
   and no successful run in the folder is left out of the references unannounced.
5. The ending on the sheet is the one that happened, and a timeout is never taken for a crash.
6. Harmless changes don't change the verdict. A run that only ended early has no departures, whatever
   rules.txt says, at whatever byte it ends. An elapsed clock or another time zone neither gets a line
   accused, nor hides one that was skipped or repeated.
7. One line that's repeated or dropped in a loop is named as that, wherever the run ends after the
   next cycle, and nothing else is accused. That includes a loop whose length varies.
8. The wrapper leaves none of the command's processes running. A stopped command's get the whole grace
   period first, unless Ctrl-C cuts it short, and any kill is on the sheet, once.
9. The wrapper passes the command's output on unchanged. Neither Ctrl-Z nor rules.txt changes a run's
   output or its ending.
10. A reading is OUT OF RANGE only if no reference goes that far on that stream, and a strong one always
    gets its watch a strong entry.
11. Ignored lines never change the departures, nor does masked text that no other rule uses, and a watch
    never removes one. Rule 6 comes first in deciding whether a last line was cut off.
12. Every rule in rules.txt is listed on the sheet and by `learned`.
13. Each departure in `list --first` is a strong entry on that run's sheet, and a run that has one never
    gets "No strong departures".
14. `list` writes no files.

## Other rules
Patterns
- Colors, padding and blank lines are ignored. That includes any space beside a `#` that isn't a name,
  and a pattern is shown with the spaces that it first had.
- A line that's redrawn counts in its last state, whether that's done by carriage returns, backspaces
  or escape sequences. A display that moves up to earlier lines counts each time that it's printed.
- Numbers, dates, addresses, hashes, UUIDs and names in /tmp/ become `#`. So a changed value, as in
  "status 0" and "status 5", isn't a departure unless it's watched.
- Numbers with just a comma or a colon between them are one value, with or without signs.
- A weekday or a month is English, and has a date after it.
- In a whole date, the day is 1 to 31. Between the parts there may be one of `-/.,_`, and then spaces.
  The end of a time or a decimal is neither a day nor a year, and nor is the 12 in "DEC 12.5". A date
  without spaces or separators is one `#`.
- A zone is a `#` of its own. The time of day before it is H:MM or H:M:S, with or without a fraction
  after a dot or a comma, and AM, PM, am or pm. Its values aren't checked, but "3:1", "ch1:30" and
  "10.0.0.1:22" aren't times. The zone has to be a whole word in capitals, so EST5 and EST_ON stay.

Numbers that stay in a pattern
- If every reference prints a message equally often, ignoring its numbers, a whole number stays in
  the pattern, as in "step 3", if it takes several values, each equally often in every reference, and
  the run has no other. With one reference, it has to rise too. Such numbers are taken from the left,
  in combination with those already kept, and only if they tell more of the message's lines apart.
- Otherwise the message's numbers are taken one by one: longest sequence in the first reference
  first, and leftmost at a tie. A number stays if it takes three or more values and, combined with
  those already kept, gives the same sequence in every reference and no other combination in the run.
  In a sequence, a value or a combination that's repeated on the message's next line counts once.
- With two or more references, whole numbers joined by dots, as in "step 2.1.3", can stay wherever a
  whole number can. They're compared and shown as printed, so 4.1 isn't 4.10, though 07 is 7.
- A number with a sign, or a whole number above 4,294,967,295, never stays.

Names
- A word becomes `#` if each of three or more references has its own version of that word, in a
  message of 3 to 64 words. A version that two references share stays as it is, and only a message's
  first such word becomes `#`. Its versions are then one message, for the rules on numbers too.
- A start or an end of that word stays if ASCII punctuation sets it off, and every reference has it in some
  version. Such pieces are taken one at a time, starts first, while some reference has one in at least half
  of its versions. A version that's left over keeps all but the name that its reference's other versions
  show. A run's word is given the longest start and end that fit it, and has no name if none do.

The end of a run's output
- A last line with no line feed isn't compared if it may be the start of a known message, or of a
  reference's ignored line or a state that it redrew, even if it's also the whole of another. One with a
  name is known with any name. If a reference redrew more than 256 bytes into a line, masked or not, any
  longer line may be such a state.
- Nothing is compared that the command printed after it was told to stop, once its ending is recorded.
  The sheet quotes it.

rules.txt
- Spaces or tabs separate a rule's parts, and may surround a line. CR LF and a byte-order mark are
  allowed. A comment after a rule is an error. So is a rules.txt that's a dangling link, or that leads
  out of the runs folder.
- A text with a control character never matches.
- A line is counted for every rule that applies to it, even if another does the same. A last line that
  has an ignore's text is ignored and counted, with or without its line feed. A run with no references
  has its lines counted too. A short sheet never cuts the list of rules, a rule in it or a reading.
- Like blank lines, two or more ignored lines between unexpected ones put those in separate entries.
- To the text beside it, a masked part is neither a word nor a number, whatever it held.
- A reading may have any number of digits, and a sign even if it's hexadecimal. It ends where it can't
  go on, so "5." and "5e" are 5 and "1.2.3" is 1.2, but "1.e-6" is one number. If no reading follows one
  match of the text, the next match is tried.
- A clock that's watched can be OUT OF RANGE, like any reading. That accuses no step (rule 6).

Departures
- A successful run is never a reference for its own sheet. The sheet says when the command lines differ.
- Steps that a run jumps over together are in one entry, which quotes the line that came next.
- A slip is at the run's first steady line that differs from the references' order.
- In a loop whose length varies, a slip is found in the same way among the loop's own lines. They have
  to fit as far as the shortest reference goes, and until the slip's message has come again. A repeat
  in that reference's last cycle is extra even if its message doesn't come again. Each loop can have a
  slip, and whatever a loop's lines show of one another is strong, however many the run has.
- A slip has one entry, and occurrences are numbered as if it hadn't happened. Line numbers, and how
  often a message appears, are the run's own, so a line that was dropped is never quoted as late, or as
  a sign of progress, and never makes its message too frequent.
- A weaker sign of any kind has no context if its stream has a strong departure.
- A message has at most one reordering on the sheet. The lines that a skip made late are part of the
  skip's entry, but if the skip is weak, a strong reordering among them has an entry too.
- Of a stream's strong entries at the same line, `list --first` shows the one that the sheet numbers 1.

The runs folder
- If any run.json is damaged or can't be read, or a reference's output has changed size, there's an
  error and no sheet.
- A plain file in the folder isn't a run, and nor is a link to one. If it's named by a number, new
  runs get higher ones. A link to a run's folder is a run, but one that leads out of the runs folder
  is an error.
- `list --first` reads the outputs that `report` would for the runs that didn't succeed. So a failure's
  changed output is an error even with no references, and a reference's isn't if every run succeeded.
  Of several errors in outputs, it gives one, and standard output's come first.

Running
- The command is unattended. If the wrapper's input is a terminal, the command gets /dev/null, and
  if it's suspended for using the user's terminal, it's stopped as at a timeout.
- The wrapper ignores SIGTSTP from the command's start. Nothing is printed or passed on, and no timeout
  or grace period moves. The command itself only ignores SIGTSTP if the wrapper was started that way.
- SIGINT, SIGTERM, SIGHUP and SIGQUIT are passed on, and the wrapper ends by the same signal after
  printing the sheet. Once the command has been told to stop, Ctrl-C kills it at once, and the other
  signals wait for the grace period.
- If the command has already failed or timed out when a signal comes, that stays its ending. If it
  has just exited with 0, it's "interrupted", since a shutdown may have reached it first. A command
  that's signaled by itself, or well before the wrapper, and exits with 0 has succeeded.
- The command gets the wrapper's variables, apart from those that start with STET_. Under nohup, the
  wrapper ignores SIGHUP, and the command only gets one that's sent to it directly.
- Processes that outlive the command get about a second, and are then killed. That isn't a failure. If a
  signal is passed on to them in that second, they get the grace period instead.
- If the output can't be recorded, the command still runs to its end, but the rest of its output is
  lost, and the wrapper exits with 125.
- If the output is recorded but can't be passed on, as to a full disk, the wrapper exits with 125 for
  standard output, and says nothing for standard error. A reader that goes away is no error.
