# Notes

## Open questions
- **A run that gives up and then prints its usual closing message.** If a failing test still prints
  "powering down", as every reference did last, the steps that it jumped over are listed as skipped,
  in one entry that quotes that message. Nothing in the output tells this from a real skip.
- **Which runs are references?** Every run in the folder that exited with 0 by itself, whatever its
  command line was. The sheet says when the command lines differ.

## Rules that always hold
1. The sheet cites a regularity only if it held in every successful run, and this run broke it.
2. Order is never inferred between standard output and standard error.
3. An event is called skipped only if the run printed something that always came after it. Events
   that are missing because the run ended early are listed apart, and no missing event is dropped.
4. A run that crashed, timed out, was interrupted or was only partly recorded is never a reference.
5. The ending on the sheet is the one that happened, and a timeout is never taken for a crash.
6. The wrapper passes the command's output on unchanged, and leaves none of its processes running.
