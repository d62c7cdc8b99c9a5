// Runs the command, records what it prints, and finds out how it ended.
import error
import exec
import io
import net
import sockets
import system
import tasks
import unix
import ./archive { Recording }
import ./echo { Progress }
import ./kernel
import ./record { Capture, Cause, Outcome, SignalNumber, Status, Stop, Stream, Usage }

// How long the processes that a command leaves behind get to finish, as a `tee` needs to.
pub const linger = 1s

// How often to see if the command has exited. A wait only ends once its leftovers have too.
const exit_check_interval = 100ms

// A signal that's repeated within this time is taken for the same request.
const repeat_window = 200ms

const chunk_bytes = 64 << 10

// Far more than a pipe or a terminal holds. It only matters if something is still writing.
const max_drained_bytes = 16 << 20

pub data Plan {
  program: Text,
  arguments: List<Text>,
  has_terminal: Bool,
  timeout: Duration,
  grace: Duration,
}

pub type NotStarted = not_found | not_runnable(system.FsError?)

// A command that has been started. `write_error` is set once some output couldn't be recorded.
pub type Supervisor {
  plan: Plan,
  child: exec.Child,
  started: MonotonicTime,
  taps: List<Tap>,
  earlier_memory_kills: Int?,
  stage: Stage = :running(0s),
  pub readonly interrupt: unix.SignalKind? = none,  // The first signal that the wrapper got.
  pub readonly write_error: io.Error? = none,
}

// A run goes through these in order, and may leave out any but the first.
type Stage =
  | running(last_checked: Duration)  // The command hasn't been seen to exit.
  | lingering(exit_seen: Duration)   // The command has exited, though its leftovers may not have.
  | stopping(Request)                // The grace period has begun.
  | killed(Request?)                 // SIGKILL has been sent, so there's no deadline left.

// The processes were told to stop. `had_exited` means that the command itself was already gone.
data Request { stop: Stop, had_exited: Bool }

fn Stage.request(self) -> Request? {
  match self {
    :running(_) | :lingering(_) => none
    :stopping(request) => request
    :killed(request) => request
  }
}

// Returns the stop that the run's ending is put down to. A command that had already failed keeps
// that ending. But a shutdown signals every process, so an exit with 0 may be its answer to that.
fn Stage.stop_behind(self, status: Status) -> Stop? {
  request = try @request()
  if request.had_exited and status is not :exited(0) { none } else { request.stop }
}

// The reading end of one of the command's streams.
type Tap { stream: Stream, conn: net.ConnId, is_open: Bool = true, capture: Capture = Capture {} }

pub fn start(plan: Plan) -> Supervisor {
  var options = exec.Start {
    // The command is a background job, so reading the user's terminal would suspend it.
    input: if Terminal.is_terminal(:input) { :discard } else { :inherit },
    output: :pipe,
    error: :pipe,
    passes_inherited_fds: true,
    // The tree kills leftovers this long after the command's exit, even in a grace period. So it's
    // only a backstop, which comes after the last moment at which `watch` could kill them.
    group: :tree(plan.grace + linger * 2),
  }

  // Most programs hold back their output unless it goes to a terminal, and lose it if they crash.
  // This isn't a controlling terminal, whose hangup would kill a `tee` with the last lines unsent.
  terminal = if plan.has_terminal { open_terminal() } else { none }
  if terminal is some((_, far_end)) { options.output = :conn(far_end) }

  earlier_memory_kills = kernel.out_of_memory_kills()
  started = Clock.monotonic()
  child = match exec.start(exec.any_program(plan.program, plan.arguments), options) {
    :started(child) => child
    :failed(:missing) => fail NotStarted.not_found
    :failed(reason) => fail NotStarted.not_runnable(reason)
    :not_runnable => fail NotStarted.not_runnable(none)
  }

  if terminal is some((_, far_end)) { Net.close(far_end) }
  output = terminal?.0 else Exec.stream(child, :output) else panic("the output is a pipe")
  errors = Exec.stream(child, :error) else panic("the error stream is a pipe")
  taps = [Tap { stream: :stdout, conn: output }, Tap { stream: :stderr, conn: errors }]
  Supervisor { plan, child, started, taps, earlier_memory_kills }
}

// Returns our end and the command's end of a new terminal that passes bytes on unchanged.
fn open_terminal() -> (net.ConnId, net.ConnId) {
  (rows, columns) = if Terminal.size(:output) is :ok(columns, rows) {
    (rows, columns)
  } else {
    (24, 80)
  }

  :ok(ours, theirs) = Exec.open_terminal(rows, columns) else fail no_terminal()
  :ok(usual) = Exec.modes(theirs) else fail no_terminal()
  var modes = copy usual
  modes.set([:opost], false)
  if Exec.set_modes(theirs, modes) is not :done { fail no_terminal() }
  (ours.into_id(), theirs.into_id())
}

fn no_terminal() -> error.Error { error.other("can't open a terminal, so try --no-terminal") }

// Returns when the command and everything that it started have ended. Any signal from the queue is
// passed on to the command.
pub fn Supervisor.watch(edit self, recording: Recording, signals: sockets.SignalQueue) -> Outcome {
  claim if succeeds and io.File.add failed _ { @write_error is not none }

  // A run during which the wrapper was signaled is never a success.
  claim if succeeds and sockets.SignalQueue.next returned some(_) { not result.is_success() }

  // A failure is only put down to a stop if the command was seen to be running then.
  claim if succeeds
      and (old @stage).request() is none
      and result.stop is not none
      and result.status is not :exited(0) {
    kernel.has_exited returned false
  }

  // With this on, a wait only reports the kind of pause that comes from using the terminal.
  Exec.defer_reaping(@child, true)
  while not Exec.has_ended(@child) {
    invariant if sockets.SignalQueue.next returned some(_) { @stage.request() is not none }
    invariant if (old @stage).request() is none and @stage.request()?.had_exited == some(false) {
      kernel.has_exited returned false
    }

    time_left = min(@time_left(), exit_check_interval)
    (_, waited, received) = tasks.race(
      () => wait_for_output(@taps),
      () => Exec.wait(@child),
      () => signals.next(time_left),
    )

    @record(recording, chunk_bytes)
    if received is some(signal) {
      @pass_on(recording, signal)
    } else if waited is :stopped(_) {
      @escalate(recording, :wanted_terminal, :term)
    } else if @time_left() > 0s {
      if @is_check_due() { @check_for_exit() }
    } else if @stage is :running(_) {
      @escalate(recording, :timeout(@plan.timeout), :term)
    } else {
      @kill()
    }
  }

  if signals.next(0s) is some(signal) { @pass_on(recording, signal) }
  took = @elapsed()
  @record(recording, max_drained_bytes)

  // These can only be read before the last wait.
  usage = @usage()
  left_processes = Exec.killed_leftovers(@child)
  Exec.defer_reaping(@child, false)
  status = status_of(exec.wait_for_end(@child))
  Outcome {
    status,
    took,
    stdout: @taps[0].capture,
    stderr: @taps[1].capture,
    stop: @stage.stop_behind(status),
    usage,
    left_processes,
    machine_ran_out_of_memory: @earlier_memory_kills is some(before)
      and kernel.out_of_memory_kills() is some(after)
      and after > before,
  }
}

// Until this stage's deadline.
fn Supervisor.time_left(self) -> Duration {
  match @stage {
    :running(_) => @plan.timeout - @elapsed()
    :lingering(exit_seen) => linger - (@elapsed() - exit_seen)
    :stopping(request) => @plan.grace - (@elapsed() - request.stop.at)
    :killed(_) => forever
  }
}

fn Supervisor.is_check_due(self) -> Bool {
  @stage is :running(last_checked) and @elapsed() - last_checked >= exit_check_interval
}

fn Supervisor.check_for_exit(edit self) {
  if @stage is not :running(_) { return }
  now = @elapsed()
  has_exited = Exec.has_ended(@child) or kernel.has_exited(Exec.pid(@child))
  @stage = if has_exited { :lingering(now) } else { :running(now) }
}

fn Supervisor.pass_on(edit self, recording: Recording, signal: unix.SignalKind) {
  @interrupt = @interrupt else signal
  @escalate(recording, :signal(signal.number), signal)
}

// Tells the command to stop. If it has exited, only a signal that the wrapper got is passed on, to
// its leftovers. If it has been told already, it's killed for a Ctrl-C or for wanting the terminal,
// and any other signal changes nothing.
fn Supervisor.escalate(edit self, recording: Recording, cause: Cause, signal: unix.SignalKind) {
  now = @elapsed()
  if @stage.request() is some(earlier) {
    // Only a second Ctrl-C cuts the grace period short. Terminals, timeout(1) and sudo may all
    // deliver one request twice.
    is_insistent = signal is :int and now - earlier.stop.at >= repeat_window
    if cause is not :signal(_) or is_insistent { @kill() }
    return
  }

  @check_for_exit()
  had_exited = @stage is not :running(_)
  if had_exited and cause is not :signal(_) { return }
  stop = Stop { cause, at: now, processes: kernel.activities(Exec.pid(@child)) }
  request = Request { stop, had_exited }
  @stage = if @stage is :killed(_) { :killed(request) } else { :stopping(request) }

  // What it prints from here on is its reaction to being stopped, and no evidence of why it hung.
  @record(recording, max_drained_bytes)
  for edit tap in @taps { tap.capture.bytes_before_stop = tap.capture.bytes }
  @send(signal)
  @send(:cont)  // A paused process can't act on a signal.
}

fn Supervisor.kill(edit self) {
  if Exec.has_ended(@child) { return }
  var request = @stage.request()
  if edit request is some(made) { made.stop.was_forced = true }
  @stage = :killed(request)
  @send(:kill)
}

// This only fails if the command has just ended, or has become another user, whom no retry reaches.
fn Supervisor.send(self, signal: unix.SignalKind) { _ = Exec.signal(@child, signal, true) }

fn wait_for_output(taps: [Tap]) {
  targets = taps.filter(tap => tap.is_open).map(tap => exec.Awaited.readable(tap.conn))
  if targets.is_empty() {
    _ = tasks.sleep(forever)
  } else if Exec.wait_for_any(targets) is :unknown {
    _ = tasks.sleep(10ms)
  }
}

// Records what has arrived on each stream, up to about `max_bytes`. After a failure to write, it
// still reads, since a full disk is no reason to block a test halfway through.
fn Supervisor.record(edit self, recording: Recording, max_bytes: Size) {
  claim if old @write_error is not none or io.File.add failed _ { @write_error is not none }

  now = @elapsed()
  for edit tap in @taps {
    chunk = tap.read(max_bytes)
    if chunk.is_empty() or @write_error is not none { continue }
    recording.file(tap.stream).add(chunk) catch e {
      @write_error = e
      continue
    }

    tap.capture.bytes += chunk.size
    tap.capture.last_write = now
    Progress.add(tap.stream, chunk.size)
  }
}

fn Tap.read(edit self, max_bytes: Size) -> List<u8> {
  var chunk = List<u8>()
  while @is_open and chunk.size < max_bytes {
    match Net.read_some(@conn, edit chunk, chunk_bytes) {
      :ok(0) => break
      :ok(_) => {}
      :closed | :broken => @is_open = false
    }
  }

  chunk
}

fn Supervisor.elapsed(self) -> Duration { Duration.from_ms((Clock.monotonic() - @started).ms()) }

fn Supervisor.usage(self) -> Usage? {
  :ok(user, system_time, peak_memory) = Exec.resource_usage(@child) else return none
  Usage {
    user: Duration.from_ms(user / 1000),
    system: Duration.from_ms(system_time / 1000),
    peak_memory,
  }
}

fn status_of(ended: exec.StopResult) -> Status {
  match ended {
    :exited(code) => :exited(u8(code))
    :killed(signal) => :killed(SignalNumber(signal))
    :gone | :timed_out => fail error.other("the command's exit status was lost")
  }
}
