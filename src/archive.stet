// The folder of recorded runs. Each run has a folder of its own, named by its number, which holds
// run.json and a file for each stream. The board's rules.txt is beside them.
import error
import io
import json
import ./record { Outcome, Record, Stream }
import ./rules { Rules }

pub type RunNumber = Int where it >= 1

pub data Run { number: RunNumber, record: Record }

// A run that was recorded to its end, and succeeded.
pub type Reference {
  pub readonly number: RunNumber,
  pub readonly command: List<Text>,
  pub readonly outcome: Outcome,
}
  claim @outcome.status is :exited(0) and @outcome.stop is none

pub spec fn Run.has_succeeded(self) -> Bool {
  @record.outcome is some(outcome) and outcome.status is :exited(0) and outcome.stop is none
}

pub fn Run.as_reference(self) -> Reference? {
  claim (result is not none) == @has_succeeded()
  claim if result is some(reference) {
    reference.number == @number and @record.outcome == some(reference.outcome)
  }

  outcome = try @record.outcome
  if outcome.is_success() {
    Reference { number: @number, command: @record.command, outcome }
  } else {
    none
  }
}

fn run_folder(folder: Path, number: RunNumber) -> Path { "{folder}/{number}" }

pub fn output_path(folder: Path, number: RunNumber, stream: Stream) -> Path {
  "{run_folder(folder, number)}/{stream.name}"
}

fn record_path(folder: Path, number: RunNumber) -> Path { "{run_folder(folder, number)}/run.json" }

// The numbers that are taken, by a run or by anything else, in rising order.
fn numbers(folder: Path) -> List<RunNumber> {
  claim if succeeds {
    any io.list_names(listed) returned names {
      listed == folder and every name in names {
        if name.to_int() is some(number) and number >= 1 and "{number}" == name {
          result.has(number)
        }
      }
    }
  }

  io.list_names(folder)
    .filter_map(name => {
      number = try RunNumber.of(try name.to_int())
      if "{number}" == name { number } else { none }
    })
    .sorted()
}

// Fails if any record is damaged. Going on without a reference would let the sheet cite a
// regularity that it broke.
pub fn runs(folder: Path) -> List<Run> {
  // No run that has a record is left out.
  claim if succeeds {
    any numbers(listed) returned all {
      listed == folder and every number in all { is_accounted_for(result, number) }
    }
  }

  claim if succeeds {
    every run in result { is_recorded(run) }
  }

  var found = List<Run>()
  all = numbers(folder)
  for at, number in all {
    invariant every done in all[..at] { is_accounted_for(found, done) }

    if read_record(folder, number) is some(saved) { found.push(Run { number, record: saved }) }
  }

  found
}

spec fn is_accounted_for(found: [Run], number: RunNumber) -> Bool {
  any read_record(_, asked) returned saved {
    asked == number and if saved is some(known) { found.has(Run { number, record: known }) }
  }
}

spec fn is_recorded(run: Run) -> Bool {
  any read_record(_, asked) returned saved { asked == run.number and saved == some(run.record) }
}

// Returns none for a run that's being set up, which has no record yet, and for a plain file, which
// isn't a run.
fn read_record(folder: Path, number: RunNumber) -> Record? {
  claim if succeeds and result is none {
    io.read failed io.Error { reason: :missing, .. } or any io.stat(path) returned some(found) {
      path == run_folder(folder, number) and found.kind is :file
    }
  }

  saved = io.read(record_path(folder, number)) catch e {
    match e.reason {
      :missing => return none
      :not_folder if io.stat(run_folder(folder, number))?.kind is some(:file) => return none
      else => fail e
    }
  }

  json.decode_saved<Record>(saved) catch e {
    fail error.other("run {number} has a damaged run.json: {e}")
  }
}

// Fails if the file isn't the size that was recorded.
pub fn read_output(folder: Path, number: RunNumber, outcome: Outcome?, stream: Stream) -> List<u8> {
  claim if succeeds {
    any io.read(path, _) returned contents {
      path == output_path(folder, number, stream) and result == contents
    }
  }

  claim if succeeds and outcome is some(known) { result.size == known.capture(stream).bytes }

  output = io.read(output_path(folder, number, stream))
  if outcome is some(known) and known.capture(stream).bytes != output.size {
    fail error.other("run {number}'s {stream.name} has changed since it was recorded")
  }

  output
}

// There are no rules if there's no file, but a dangling link is an error.
pub fn read_rules(folder: Path) -> Rules {
  path: Path = "{folder}/rules.txt"
  if io.stat_no_follow(path) is none { return Rules {} }
  rules.parse(io.read(path)) catch rules.WrongLine(wrong) {
    fail error.other("rules.txt, line {wrong.number}: {wrong.mistake.message}")
  }
}

// A run that's being recorded.
pub type Recording { pub readonly run: Run, stdout: io.File, stderr: io.File }

// Gives the run the next number, even if others are starting at the same time.
pub fn begin(folder: Path, take command: List<Text>, started: Moment) -> Recording {
  io.make_folders(folder)
  _lock = io.lock("{folder}/")
  last = numbers(folder).last() else 0
  number = RunNumber.of(last.checked_add(1) else 0) else fail error.other("no run number is left")
  io.make_folders(run_folder(folder, number))
  stdout = io.open_to_write(output_path(folder, number, :stdout))
  stderr = io.open_to_write(output_path(folder, number, :stderr))
  run = Run { number, record: Record { command, started } }
  save_record(folder, run)
  Recording { run, stdout, stderr }
}

pub fn Recording.file(self, stream: Stream) -> read io.File {
  match stream {
    :stdout => @stdout
    :stderr => @stderr
  }
}

// The output is synced first, so that a power cut can't leave a reference with part of it.
pub fn Recording.finish(self, folder: Path, outcome: Outcome) -> Run {
  @stdout.sync()
  @stderr.sync()
  run = Run { ..@run, record: Record { ..@run.record, outcome } }
  save_record(folder, run)
  run
}

pub fn save_sheet(folder: Path, number: RunNumber, sheet: Str) {
  io.save("{run_folder(folder, number)}/sheet.txt", sheet)
}

// For a command that never started.
pub fn Recording.discard(self, folder: Path) { io.remove_tree(run_folder(folder, @run.number)) }

fn save_record(folder: Path, run: Run) {
  io.save(record_path(folder, run.number), "{json.pretty(json.encode(run.record))}\n")
}
