import system { FakeDisk }

fn machine() -> FakeDisk {
  var disk = FakeDisk.new()
  for (pid, name, state, parent, threads) in [
    (10, "watcher", "S", 1, 1),
    (11, "rig (v2) x", "S", 10, 1),
    (12, "probe", "D", 11, 1),
    (13, "orphan", "Z", 10, 1),
    (20, "stranger", "Z", 1, 3),
  ] {
    disk.files["/proc/{pid}/stat"] =
      copy "{pid} ({name}) {state} {parent}{" 0".repeat(15)} {threads} 0\n".bytes
  }

  disk.files["/proc/12/wchan"] = copy "io_schedule".bytes
  disk.files["/proc/vmstat"] = copy "pgfault 9\noom_kill 2\n".bytes
  disk
}

with Fs, Disk, FileInfo, FileControl = machine()

test "the command's processes are found, with its orphans and no strangers" {
  expect activities(11) == [
    Activity { pid: 11, name: "rig (v2) x", state: "S" },
    Activity { pid: 13, name: "orphan", state: "Z" },
    Activity { pid: 12, name: "probe", state: "D", waits_in: "io_schedule" },
  ]
  expect activities(99).is_empty()
}

test "a process has only exited once its threads have" {
  expect [11, 13, 20, 99].filter(pid => has_exited(pid)) == [13]
}

expect out_of_memory_kills() == some(2)
