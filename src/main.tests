// Runs the real main on a simulated machine, whose clock starts at 09:00 UTC on 2027-03-01. The
// tests that do so are in end_to_end/, with a file for each subject.
import exec { Script }
import json
import server/scenarios { HostProcess, read_file, wait }

with scenarios

pub fn command_for(folder: Str) -> Text { "--folder {folder} --formatter format --extension pdf" }

pub const command = command_for("ep")
pub const one_helper = command + " --helpers 1"

pub fn on_set(scene: fn()) {
  use_formatter(takes: 20s)
  scenarios.run(main, autostart: false, scene)
}

fn read_and_wait(time: Duration) -> List<exec.ScriptStep> {
  if time > 0s { [:read_to_end, :sleep(time)] } else { [:read_to_end] }
}

// This formatter prints "PDF", whatever it's given. `Exec.stdin_of` has the text of each run.
pub fn use_formatter(takes: Duration) {
  Exec.register("format", Script { steps: read_and_wait(takes) + [:stdout("PDF")] })
}

// With this one, each packet's file has its plain text, so that a test can read it.
pub fn use_failing_formatter(takes: Duration = 0s) {
  Exec.register("format", Script { steps: read_and_wait(takes), code: 1 })
}

// The numbers of the packets that have gone out.
pub fn sent(worker: HostProcess) -> List<Int> {
  worker.stdout().lines().filter_map(line => {
    (json.parse(line) catch _ { panic("the output isn't JSON") }).at("packet").as_int()
  })
}

// The people whom packets have gone to, in order.
pub fn readers(worker: HostProcess) -> List<Text> {
  worker.stdout().lines().filter_map(line => copy line.cut_text(`"person":"`).1?.cut('"').0)
}

// Expects the packets that have gone out to change from `before` to `after`, `time` from now.
pub fn expect_sent_in(time: Duration, worker: HostProcess, before: [Int], after: [Int]) {
  wait(time - 1s)
  expect sent(worker) == before
  wait(2s)
  expect sent(worker) == after
}

pub fn outdated_list() -> Text { read_file("ep/outdated.txt") else panic("there's no list") }

// Every file on the machine, with its contents.
pub fn all_files() -> Map<Text, List<u8>> {
  scenarios.main_host().edit_disk(disk => copy disk.files)
}
