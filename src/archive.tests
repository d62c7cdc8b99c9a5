import file_details
import sim
import system { FakeDisk }
import tasks
import ./made_up { exited, record_run }
import ./record { Stop }

with Fs, Disk, FileInfo, FileControl = FakeDisk.new()

fn references() -> List<Reference> { runs("runs").filter_map(run => run.as_reference()) }

test "only a run that exited with 0 by itself is a reference" {
  _ = record_run(exited(1), "a")
  good = record_run(exited(0), "b")
  _ = record_run(Outcome { status: :killed(11), took: 1s }, "c")
  _ = record_run(
    Outcome { status: :exited(0), took: 1s, stop: Stop { cause: :timeout(1s), at: 1s } },
    "d",
  )
  _ = record_run(none, "")
  expect runs("runs").map(run => run.number) == [1, 2, 3, 4, 5]
  expect runs("runs")[1] == good
  expect references().map(reference => reference.number) == [2]
}

test "runs that start together get different numbers" {
  io.make_folders("runs/007")
  io.make_folders("runs/9")
  taken = tasks.map_index(3, _ => record_run(exited(0), "a", "a").number)
  expect taken.sorted() == [10, 11, 12]
  expect references().size == 3
}

test "a damaged run is an error, and isn't passed over" {
  run = record_run(exited(0), "abc")
  io.save("runs/1/stdout", "ab")
  expect read_output("runs", 1, run.record.outcome, :stdout) fails error.Error { .. }
  io.save("runs/1/run.json", "\{")
  expect runs("runs") fails error.Error { .. }
}

// What a number in the folder may name, and how that has to be treated.
table Entry           | is_reference: Bool | is_error: Bool {
  success             | true               | false
  link_to_success     | true               | false
  plain_file          | false              | false
  link_to_plain_file  | false              | false
  empty_folder        | false              | false
  damaged_record      | false              | true
  denied_record       | false              | true
  folder_as_record    | false              | true
  record_below_a_file | false              | true
}

// Gives the entry the next number.
fn add_entry(entry: Entry) {
  number = record_run(exited(0), "a").number
  place = run_folder("runs", number)
  saved = record_path("runs", number)
  match entry {
    :success | :link_to_success => {}
    :plain_file | :link_to_plain_file => {
      io.remove_tree(place)
      io.save(place, "minutes")
    }
    :empty_folder => {
      io.remove_tree(place)
      io.make_folders(place)
    }
    :damaged_record => io.save(saved, "\{")
    :denied_record => Fs.denied.push("runs/{number}/run.json")
    :folder_as_record => {
      io.remove(saved)
      io.make_folders(saved)
    }
    :record_below_a_file => {
      io.remove(saved)
      file_details.make_symlink("stdout/run.json", saved)
    }
  }

  if entry is :link_to_success | :link_to_plain_file {
    io.rename(place, "runs/aside-{number}")
    file_details.make_symlink_below(io.Folder.open_to_edit("runs"), "{number}", "aside-{number}")
  }
}

test "whatever is in the folder, every success is a reference, unless a run can't be read" {
  entries = [each(Entry.all), :success, each(Entry.all)]
  for entry in entries { add_entry(entry) }
  files = copy Fs.files
  if entries.any(entry => entry.is_error) {
    expect references() fails _
  } else {
    expect references().map(reference => Int(reference.number))
      == [1, 2, 3].filter(number => entries[number - 1].is_reference)
  }

  expect Fs.files == files
}

test "whatever fails, no success is left out unannounced" {
  for entry in [Entry.success, :plain_file, :link_to_success] { add_entry(entry) }
  simulate(() => {
    found = references() catch _ { return }
    expect found.map(reference => reference.number) == [1, 3]
  })
}

test "whatever fails, a reference has all of its output" {
  io.make_folders("runs")
  simulate(() => sim.with_crashes(() => {
    _ = record_run(exited(0), "whole", "whole") catch _ { return }
  }))

  Disk.restart(Sim.below(9))
  if not io.exists("runs") { return }
  for reference in references() {
    for stream in Stream.all {
      expect read_output("runs", reference.number, reference.outcome, stream) == "whole".bytes
    }
  }
}

test "rules that can't be read aren't taken for no rules" {
  expect read_rules("runs").all.is_empty()
  io.make_folders("runs")
  match each(0..3) {
    0 => io.make_folders("runs/rules.txt")
    1 => file_details.make_symlink("absent", "runs/rules.txt")
    else => {
      io.save("runs/rules.txt", "")
      Fs.denied.push("runs/rules.txt")
    }
  }

  expect read_rules("runs") fails io.Error { path: "runs/rules.txt", .. }
}

test "whatever fails, no rule is dropped unannounced" {
  io.make_folders("runs")
  io.save("runs/rules.txt", `watch "flow"`)
  simulate(() => {
    found = read_rules("runs") catch _ { return }
    expect found.all.size == 1
  })
}
