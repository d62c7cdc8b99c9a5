import sim
import system { FakeDisk }
import tasks
import ./record { Capture, Status, Stop }

with Fs, Disk, FileInfo, FileControl = FakeDisk.new()

fn record_run(output: Str, status: Status, stop: Stop? = none) -> Run {
  recording = begin("runs", ["test"], Moment.epoch())
  recording.file(:stdout).add(output)
  recording.file(:stderr).add(output)
  capture = Capture { bytes: output.size }
  outcome = Outcome { status, took: 1s, stdout: capture, stderr: capture, stop }
  recording.finish("runs", outcome)
}

fn references() -> List<Reference> { runs("runs").filter_map(run => run.as_reference()) }

test "only a run that exited with 0 by itself is a reference" {
  _ = record_run("a", :exited(1))
  good = record_run("b", :exited(0))
  _ = record_run("c", :killed(11))
  _ = record_run("d", :exited(0), Stop { cause: :timeout(1s), at: 1s })
  _ = begin("runs", ["unfinished"], Moment.epoch())
  expect runs("runs").map(run => run.number) == [1, 2, 3, 4, 5]
  expect runs("runs")[1] == good
  expect references().map(reference => reference.number) == [2]
}

test "runs that start together get different numbers" {
  io.make_folders("runs/007")
  io.make_folders("runs/9")
  taken = tasks.map_index(3, _ => record_run("a", :exited(0)).number)
  expect taken.sorted() == [10, 11, 12]
  expect references().size == 3
}

test "a damaged run is an error, and isn't passed over" {
  run = record_run("abc", :exited(0))
  io.save("runs/1/stdout", "ab")
  expect read_output("runs", 1, run.record.outcome, :stdout) fails error.Error { .. }
  io.save("runs/1/run.json", "\{")
  expect runs("runs") fails error.Error { .. }
}

test "whatever fails, a reference has all of its output" {
  io.make_folders("runs")
  simulate(() => sim.with_crashes(() => {
    _ = record_run("whole", :exited(0)) catch _ { return }
  }))

  Disk.restart(Sim.below(9))
  if not io.exists("runs") { return }
  for reference in references() {
    for stream in Stream.all {
      expect read_output("runs", reference.number, reference.outcome, stream) == "whole".bytes
    }
  }
}
