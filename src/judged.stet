// Decides how much of a run's output on one stream is compared, and gets that ready.
import ./patterns { Learner, Traces }
import ./record { Capture }
import ./watches { Excursion }

// `lines` is what the run printed until it was told to stop, and `finished` counts those that have
// their line feed. `traces` is none if there are no references.
pub data Judged {
  lines: List<[u8]>,
  finished: Size,
  is_cut_off: Bool,
  after_stop: [u8],
  excursions: List<Excursion>,
  traces: Traces?,
}

// `learner` has read the same stream of each reference. `capture` is none if the run has no ending.
pub fn Judged.of(take learner: Learner, output: [u8], capture: Capture?) -> Judged {
  before_stop = output[..(capture?.bytes_before_stop else output.size)]
  lines = patterns.lines(before_stop)
  is_unfinished = not before_stop.is_empty() and not before_stop.ends_with("\n")
  finished = lines.size - Int(is_unfinished)
  is_cut_off = is_unfinished and learner.may_be_cut_off(lines[finished])
  excursions = learner.watches.excursions(lines[..finished])
  traces = learner.finish(lines[..lines.size - Int(is_cut_off)])
  Judged { lines, finished, is_cut_off, after_stop: output[before_stop.size..], excursions, traces }
}
