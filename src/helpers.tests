import exec { FakeExec, FakeStreams, Script, Scripts }
import net

with Exec, Scripts = FakeExec.new(), Net = FakeStreams.new()

data Arguments { formatter: cli.Setting }
Arguments is cli.Cli

fn two_helpers() -> Helpers {
  with Env = system.FakeEnv { vars: Map(), arguments: ["--formatter", "format"] } {
    arguments = cli.read<Arguments>("test") catch _ { panic("the arguments are valid") }
    Helpers.new(Formatter { program: arguments.formatter, helpers: 2, time_limit: 1m })
  }
}

fn next_finished(edit helpers: Helpers) -> List<(PacketNumber, Outcome)> {
  helpers.wait()
  helpers.take_finished()
}

test "helpers work side by side, and one that's stopped makes room" {
  steps: List<exec.ScriptStep> = [:read_to_end, :stdout("P"), :sleep(20s), :stdout("DF")]
  Exec.register("format", Script { steps })
  var helpers = two_helpers()
  helpers.start(1, "first")
  helpers.start(2, "second")
  expect helpers.free() == 0
  helpers.stop(1)
  expect next_finished(edit helpers) == [(1, :failed("was stopped"))] and helpers.free() == 1
  expect next_finished(edit helpers) == [(2, :formatted(copy "PDF".bytes))] and helpers.is_idle()
  expect Exec.stdin_of(1) == "second"
}

fn outcome_of(script: Script) -> Outcome {
  Exec.register_once("format", script)
  var helpers = two_helpers()
  helpers.start(1, "text")
  copy next_finished(edit helpers)[0].1
}

test "a helper that fails says why" {
  expect outcome_of(Script { steps: [:stdout("half")], code: 3 }) == :failed("exited with 3")
  expect outcome_of(Script { steps: [:read_to_end] }) == :failed("printed nothing")
  expect outcome_of(Script { steps: [:sleep(1h)] }) == :failed("took too long")
  expect outcome_of(Script { runnable: false }) == :failed("isn't a program")
}

test "output that may be cut short isn't taken for a packet" {
  result = exec.RunResult { status: :exited(0), complete: false }
  expect outcome(result, copy "half".bytes) == :failed("left its output unfinished")
}
