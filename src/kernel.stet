// What Linux says in /proc about a run's processes. All of it is extra evidence, and a process may
// end while it's being read, so whatever can't be read is left out.
import io
import ./record { Activity }

data Stat { pid: Int, name: Text, state: Text, parent: Int, threads: Int }

// The name comes from here and not from cmdline, since reading that can block on a stuck process.
fn parse_stat(line: [u8]) -> Stat? {
  // The name may have spaces and parentheses of its own.
  (pid, some(rest)) = line.cut_bytes(" (") else return none
  (name, some(tail)) = rest.cut_last(')') else return none
  fields = tail.words().list()
  Stat {
    pid: try pid.to_int(),
    name: name.utf8_lossy(),
    state: (try fields.get(0)).utf8_lossy(),
    parent: try (try fields.get(1)).to_int(),
    threads: try (try fields.get(17)).to_int(),
  }
}

fn read_stat(pid: Int) -> Stat? {
  parse_stat(io.read("/proc/{pid}/stat") catch _ { return none })
}

// Whether the process has exited, and is only waiting to be collected.
pub fn has_exited(pid: Int) -> Bool {
  read_stat(pid) is some(stat) and stat.state == "Z" and stat.threads <= 1
}

// Returns what the command and everything that it started are doing, with parents first. Its
// orphans have been adopted by the process that started it, so the search begins there.
pub fn activities(command_pid: Int) -> List<Activity> {
  command = read_stat(command_pid) else return []
  names = io.list_names("/proc") catch _ { return [] }
  all = names.filter_map(name => read_stat(try name.to_int()))
  descendants(all, command.parent).map(stat => {
    Activity { pid: stat.pid, name: stat.name, state: stat.state, waits_in: waits_in(stat.pid) }
  })
}

fn descendants(all: [Stat], root: Int) -> List<Stat> {
  // A list that's read piece by piece can have a cycle, if an ID was reused meanwhile.
  var found = all.filter(stat => stat.parent == root and stat.pid != root), at = 0
  while at < found.size {
    parent = found[at].pid
    found.append(all.filter(stat => stat.parent == parent and stat.pid != root))
    at += 1
  }

  found
}

fn waits_in(pid: Int) -> Text? {
  name = io.read_text("/proc/{pid}/wchan") catch _ { return none }
  if name is "" | "0" { none } else { name }
}

// How many processes the kernel has killed for lack of memory, on the whole machine.
pub fn out_of_memory_kills() -> Int? {
  counters = io.read_text("/proc/vmstat") catch _ { return none }
  line = try counters.lines().first_where(counter => counter.starts_with("oom_kill "))
  line.trim_prefix("oom_kill ").to_int()
}
