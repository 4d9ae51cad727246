// The formatting helpers. Each is one run of the operator's program, which reads a packet's marked
// text and prints the formatted packet.
import children
import cli
import exec
import system
import tasks
import ./holding { PacketNumber }

pub data Formatter { program: cli.Setting, helpers: Int, time_limit: Duration }

pub type Outcome = formatted(List<u8>) | failed(LogLine)

pub type Helpers {
  formatter: Formatter,
  running: children.Children<PacketNumber>,
  // What each helper has printed so far. One that's being stopped is here until it has exited.
  output: Map<PacketNumber, List<u8>> = Map(),
  finished: List<(PacketNumber, Outcome)> = [],
}

pub fn Helpers.new(formatter: Formatter) -> Helpers {
  Helpers { formatter, running: children.Children<PacketNumber>.new(system.no_limit) }
}

pub fn Helpers.free(self) -> Int { @formatter.helpers - @output.size }
pub fn Helpers.is_idle(self) -> Bool { @output.is_empty() }

pub fn Helpers.start(edit self, packet: PacketNumber, text: Str) {
  options = exec.Start {
    input: :pipe,
    output: :pipe,
    error: :inherit,
    group: :tree(0s),  // It may be a script, and stopping it has to stop what it started.
    input_permit: exec.any_input(),
  }

  started = exec.start("{@formatter.program.setting()}", options)
  if not @running.add(packet, started, @formatter.time_limit) {
    panic("a packet is made only once")
  }

  @output[packet] = []

  // If the helper didn't start, or doesn't read, its exit says so.
  _ = @running.send(packet, text)
  @running.close(packet)
}

// The helper is still reported as finished, once it has exited.
pub fn Helpers.stop(edit self, packet: PacketNumber) { @running.stop(packet) }

pub fn Helpers.stop_all(edit self) { @running.stop_all() }

// Returns when a helper has finished, or the task is canceled, which loses nothing. Even then it
// serves the helpers once, so that steady input can't starve them.
pub fn Helpers.wait(edit self) {
  loop {
    @running.wait()
    while @running.next() is some(event) {
      match event {
        :output(packet, bytes) => @output[packet].extend(bytes)
        :exited(packet, result) => {
          pages = @output.swap_remove(packet) else panic("a helper exits only once")
          @finished.push((packet, outcome(result, pages)))
        }
        :error(_, _) | :writable(_) => {}
      }
    }

    if not @finished.is_empty() or tasks.is_canceled() { return }
  }
}

pub fn Helpers.take_finished(edit self) -> List<(PacketNumber, Outcome)> {
  replace(edit @finished, [])
}

fn outcome(result: exec.RunResult, take pages: List<u8>) -> Outcome {
  match result.status {
    :exited(0) if not result.complete => :failed("left its output unfinished")
    :exited(0) if pages.is_empty() => :failed("printed nothing")
    :exited(0) => :formatted(pages)
    :exited(code) => :failed("exited with {code}")
    :killed(signal) => :failed("was killed by signal {signal}")
    :timed_out => :failed("took too long")
    :needs_terminal => :failed("needed the terminal")
    :too_large | :canceled => :failed("was stopped")
    :not_runnable => :failed("isn't a program")
    :failed(cause) => :failed("didn't start: {cause}")
  }
}
