// Passes a run's output on to the wrapper's own streams. It's copied from the recorded files, so a
// slow reader can't hold up the command, change its timing or delay its timeout.
import exec
import io
import net
import tasks
import unix
import ./record { Stream }

const chunk_bytes = 64 << 10

pub shared port Progress = Tally { add, finish, recorded, is_finished, changed }

// How many bytes of each stream have been recorded so far.
pub type Tally { bytes: [Size; 2], has_ended: Bool, notify: tasks.Notify }

pub fn Tally.new() -> Tally {
  Tally { bytes: [0, 0], has_ended: false, notify: tasks.Notify.new() }
}

pub fn Tally.add(edit self, stream: Stream, count: Size) {
  @bytes[Int(stream)] += count
  @notify.wake_all()
}

pub fn Tally.finish(edit self) {
  @has_ended = true
  @notify.wake_all()
}

pub fn Tally.recorded(self, stream: Stream) -> Size { @bytes[Int(stream)] }

pub fn Tally.is_finished(self) -> Bool { @has_ended }

pub fn Tally.changed(self) -> tasks.Notify { @notify }

// Returns once the run has finished and all of the stream has been passed on, or its reader has
// gone away. Returns any other failure, which mustn't end the run.
pub fn follow(path: Path, stream: Stream) -> io.Error? {
  match stream {
    :stdout => copy_recorded(path, stream, chunk => io.write_stdout(chunk))
    :stderr => {
      conn = if Exec.standard_stream(:error) is :ok(opened) { opened } else { none }
      copy_recorded(path, stream, chunk => write_stderr(conn, chunk))
    }
  }
}

// Without a connection, a write blocks the whole program until the reader accepts it.
fn write_stderr(conn: net.ConnId?, chunk: [u8]) {
  if conn is some(open) {
    if Net.write(open, chunk) is not :sent { fail io.Error { path: "", reason: :closed } }
  } else if Stderr.write(chunk) is :failed(reason) {
    fail io.Error { path: Stream.stderr.title, reason }
  }
}

fn copy_recorded(path: Path, stream: Stream, write: fn([u8]) fails io.Error) -> io.Error? {
  {
    file = io.open(path)
    var at = 0
    while Progress.changed()
        .wait_until(() => Progress.recorded(stream) > at or Progress.is_finished()) {
      count = min(Progress.recorded(stream) - at, chunk_bytes)
      if count == 0 { break }
      write(file.read_exact(at, count) else fail file.error(:changed))
      at += count
    }
  } catch e {
    return if e.reason is :closed { none } else { e }
  }

  none
}
