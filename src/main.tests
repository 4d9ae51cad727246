// These tests run the real main on a simulated machine, whose clock starts at 09:00 UTC on
// 2027-03-01. Its formatter takes 20 seconds.
import exec { Script }
import json
import sim
import server/scenarios { CommandResult, HostProcess, read_file, run_command, start_command, wait }
import ./end_to_end/lines {
  baris, confirm, crew, draft, elif, far_ahead, first_draft, long_past, lost, packet_line, person,
  reshoot, saved_line, schedule, shoots_soon, shot,
}

with scenarios

pub fn command_for(folder: Str) -> Text { "--folder {folder} --formatter format --extension pdf" }

pub const command = command_for("ep")
pub const one_helper = command + " --helpers 1"

pub fn on_set(scene: fn()) {
  use_formatter(takes: 20s)
  scenarios.run(main, autostart: false, scene)
}

fn read_and_wait(time: Duration) -> List<exec.ScriptStep> {
  if time > 0s { [:read_to_end, :sleep(time)] } else { [:read_to_end] }
}

// This formatter prints "PDF", whatever it's given. `Exec.stdin_of` has the text of each run.
pub fn use_formatter(takes: Duration) {
  Exec.register("format", Script { steps: read_and_wait(takes) + [:stdout("PDF")] })
}

// With this one, each packet's file has its plain text, so that a test can read it.
pub fn use_failing_formatter(takes: Duration = 0s) {
  Exec.register("format", Script { steps: read_and_wait(takes), code: 1 })
}

// The numbers of the packets that have gone out.
pub fn sent(worker: HostProcess) -> List<Int> {
  worker.stdout().lines().filter_map(line => {
    (json.parse(line) catch _ { panic("the output isn't JSON") }).at("packet").as_int()
  })
}

// The people whom packets have gone to, in order.
pub fn readers(worker: HostProcess) -> List<Text> {
  worker.stdout().lines().filter_map(line => copy line.cut_text(`"person":"`).1?.cut('"').0)
}

// Expects the packets that have gone out to change from `before` to `after`, `time` from now.
pub fn expect_sent_in(time: Duration, worker: HostProcess, before: [Int], after: [Int]) {
  wait(time - 1s)
  expect sent(worker) == before
  wait(2s)
  expect sent(worker) == after
}

pub fn outdated_list() -> Text { read_file("ep/outdated.txt") else panic("there's no list") }

// Every file on the machine, with its contents.
pub fn all_files() -> Map<Text, List<u8>> {
  scenarios.main_host().edit_disk(disk => copy disk.files)
}

test "a shot scene goes out only as a cut, until it's reshot, with a new run at each step" {
  on_set(() => {
    morning = elif
      + baris
      + schedule("7", long_past)
      + schedule("8", long_past + 24h)
      + draft("6", 1, [("DEFNE", "Günaydın."), ("GARSON", "Çay?")])
      + shot("6", 1)
      + draft("7", 1, [("ÖMER", "Okudun mu?"), ("DEFNE", "Hayır.")])
      + draft("8", 1, [("DEFNE", "Gitti.")])
    expect run_command(one_helper, input: morning) == CommandResult {
      stdout: saved_line(8)
        + packet_line(1, "Elif", ["7", "8"], rush: true)
        + packet_line(2, "Barış", ["7"], rush: true),
    }

    expect run_command(one_helper, input: shot("7", 1)) == CommandResult { stdout: saved_line(1) }
    expect run_command("{one_helper} --rush-resend 1ms")
      == CommandResult { stdout: packet_line(3, "Elif", ["8"], rush: true) }

    evening = confirm("Elif", 1)
      + confirm("Elif", 3)
      + person("Can", follows: ["props"])
      + draft("7", 2, [("DEFNE", "Okumayacağım.")])
    expect run_command(one_helper, input: evening) == CommandResult {
      stdout: saved_line(4)
        + packet_line(4, "Can", ["8"], rush: true)
        + packet_line(5, "Barış", ["7"]),
    }

    expect Exec.stdin_of(4).contains("\nCUT: ")
    expect outdated_list() == """
      NEEDED BY             SCENE  PERSON  CONFIRMED  NEEDS       STATUS
      Tue 2020-01-07 14:00  8      Can     nothing    draft 1     packet 4 not confirmed
      shot                  7      Barış   nothing    cut notice  packet 5 not confirmed

      Scene 7: shot from draft 1, but the latest is draft 2

      """

    next_day = confirm("Can", 4) + confirm("Barış", 5) + reshoot("7", far_ahead)
    expect run_command(one_helper, input: next_day) == CommandResult {
      stdout: saved_line(3) + packet_line(6, "Elif", ["7"]) + packet_line(7, "Can", ["7"]),
    }

    expect Exec.stdin_of(5).contains("Marked against draft 1")
    expect Exec.stdin_of(6).contains("All new")
  })
}

test "helpers that finish just as their scene is shot send only the other scenes" {
  on_set(() => {
    worker = start_command(command)
    scenes = ["7", "8"].map(name => draft(name, 1, []) + schedule(name, long_past))
    worker.type_text(crew(3) + scenes.join(""))
    simulate(only: [], () => {
      wait(20s)
      expect Exec.calls.size == 3
      worker.type_text(shot("7", 1))
      wait(1m)
    })

    expect sent(worker).sorted() == [4, 5, 6] and worker.stdout().count(`"scenes":["8"]`) == 3
  })
}

test "lost pages are sent again, and listed until they're confirmed, with a new run at each step" {
  on_set(() => {
    morning = elif
      + baris
      + schedule("7", long_past)
      + schedule("8", far_ahead)
      + draft("7", 1, [("ÖMER", "Okudun mu?"), ("DEFNE", "Hayır.")])
      + draft("8", 1, [("DEFNE", "Gitti.")])
    expect run_command(one_helper, input: morning) == CommandResult {
      stdout: saved_line(6)
        + packet_line(1, "Elif", ["7"], rush: true)
        + packet_line(2, "Barış", ["7"], rush: true)
        + packet_line(3, "Elif", ["8"]),
    }

    expect run_command(one_helper, input: confirm("Elif", 1) + confirm("Elif", 3) + lost("Elif"))
      == CommandResult {
        stdout: saved_line(3)
          + packet_line(4, "Elif", ["7"], rush: true)
          + packet_line(5, "Elif", ["8"]),
      }

    expect run_command(one_helper, input: lost("Barış") + confirm("Barış", 2))
      == CommandResult { stdout: saved_line(2) + packet_line(6, "Barış", ["7"], rush: true) }

    noon = confirm("Elif", 4) + confirm("Elif", 5) + person("Can", plays: ["Nihan"]) + lost("Can")
    expect run_command(one_helper, input: noon) == CommandResult { stdout: saved_line(4) }
    expect outdated_list() == """
      NEEDED BY             SCENE  PERSON  CONFIRMED  NEEDS       STATUS
      Mon 2020-01-06 14:00  7      Barış   draft 1    fresh copy  packet 6 not confirmed

      """

    expect run_command(one_helper, input: lost("Zeynep") + `{"type":"lost"}`) == CommandResult {
      exit_code: 1,
      stdout: saved_line(2),
      stderr: "line 1: no person line has named this person\nline 2: \"person\": is needed\n",
    }

    expect run_command(one_helper, input: draft("8", 2, [("DEFNE", "Dönmeyecek.")]))
      == CommandResult { stdout: saved_line(1) + packet_line(7, "Elif", ["8"]) }
    expect run_command(one_helper, input: lost("Barış"))
      == CommandResult { stdout: saved_line(1) + packet_line(8, "Barış", ["7"], rush: true) }
    expect run_command(one_helper, input: confirm("Elif", 7) + confirm("Barış", 8))
      == CommandResult { stdout: saved_line(2) }
    expect outdated_list() == "Everybody has confirmed their pages.\n"

    expect Exec.stdin_of(6).contains("\nSCENE 8, draft 2\nMarked against draft 1, ")
    for packet in [4, 5, 6, 8] {
      text = Exec.stdin_of(packet - 1)
      expect text.contains(", draft 1\nFresh copy: this replaces the pages that you lost.\n")
      expect text.contains("\n    DEFNE: ")
        and not text.contains("\n+")
        and not text.contains("\n-")
    }
  })
}

test "helpers that finish just as one reader's pages are lost send that reader only a copy" {
  on_set(() => {
    _ = run_command(command, input: crew(3) + draft("7", 1, []))
    worker = start_command(command)
    worker.type_text(shoots_soon)
    simulate(only: [], () => {
      wait(20s)
      expect Exec.calls.size == 6
      worker.type_text(lost("2"))
      wait(1m)
    })

    expect sent(worker).sorted() == [4, 6, 7]
    expect Exec.stdin_of(6).starts_with("PACKET 7 for 2\n")
    expect Exec.stdin_of(6).contains("\nFresh copy: ")
  })
}

test "whatever fails, a loss that was reported as saved brings a copy" {
  on_set(() => {
    use_failing_formatter()
    _ = run_command(command, input: elif + first_draft)
    first = simulate(() => run_command(command, input: confirm("Elif", 1) + lost("Elif")))
    second = run_command(command)
    expect second.exit_code == 0
    if first.stdout.contains(saved_line(2)) {
      row = outdated_list().cut_text("fresh copy  packet ").1 else panic("no copy is listed")
      number = row.cut(' ').0
      expect (first.stdout + second.stdout).contains(`"packet":` + "{number},")
      expect read_file("ep/packets/{number}.txt") is some(text) and text.contains("Fresh copy: ")
    }
  })
}

const shoot_day = far_ahead + 72h  // This is 14:00 on 2040-01-09 in Istanbul.

// Elif confirms scenes 7 and 8, and loses them after scene 7 is rewritten and moved to 09:00.
fn lose_changed_pages() {
  first = elif
    + schedule("7", shoot_day)
    + draft("7", 1, [("DEFNE", "Evet.")])
    + draft("8", 1, [("DEFNE", "Gitti.")])
  expect run_command(one_helper, input: first)
    == CommandResult { stdout: saved_line(4) + packet_line(1, "Elif", ["7", "8"]) }

  second = confirm("Elif", 1)
    + draft("7", 2, [("DEFNE", "Hayır.")])
    + schedule("7", shoot_day - 5h)
    + lost("Elif")
  expect run_command(one_helper, input: second)
    == CommandResult { stdout: saved_line(4) + packet_line(2, "Elif", ["7", "8"]) }
}

test "a fresh copy marks what has changed since its reader confirmed it, and is otherwise clean" {
  on_set(() => {
    lose_changed_pages()
    expect Exec.stdin_of(1).cut_text("\n\n").1 == """
      SCENE 7, draft 2
      Fresh copy: this replaces the pages that you lost.
      Marked against draft 1, which you confirmed.
        Setting
          INT. YALI - NIGHT
        Shoots
      -   Mon 2040-01-09 14:00
      +   Mon 2040-01-09 09:00
        You play
          Defne
        Speeches
      -   DEFNE: Evet.
      +   DEFNE: Hayır.

      SCENE 8, draft 1
      Fresh copy: this replaces the pages that you lost.
        Setting
          INT. YALI - NIGHT
        Shoots
          not scheduled
        You play
          Defne
        Speeches
          DEFNE: Gitti.

      """

    expect outdated_list() == """
      NEEDED BY             SCENE  PERSON  CONFIRMED  NEEDS                 STATUS
      Mon 2040-01-09 09:00  7      Elif    draft 1    fresh copy, new time  packet 2 not confirmed
      not scheduled         8      Elif    draft 1    fresh copy            packet 2 not confirmed

      """
  })
}

test "a reshoot's time is kept and sent when its lines are fed again after a crash" {
  on_set(() => {
    lose_changed_pages()
    _ = run_command(command, input: confirm("Elif", 2) + shot("7", 2))
    lines = schedule("7", shoot_day - 5h) + reshoot("7", shoot_day + 67h)
    first = start_command(command)
    first.close_output()
    first.type_text(lines)
    expect first.wait_for_exit(1s) == 3 and first.stdout() == ""

    second = run_command(command, input: lines)
    expect second.exit_code == 0 and second.stdout.contains(`"person":"Elif"`)
    expect Exec.stdin_of(Exec.calls.size - 1).contains("\n+   Thu 2040-01-12 09:00\n")
    expect outdated_list().contains("draft 2, new time")
  })
}

test "a reshoot of a scene that's already reopened sets its time" {
  on_set(() => {
    lose_changed_pages()
    lines = schedule("7", shoot_day - 5h) + reshoot("7", shoot_day + 67h)
    expect run_command(one_helper, input: confirm("Elif", 2) + shot("7", 2) + lines + lines)
      == CommandResult { stdout: saved_line(6) + packet_line(3, "Elif", ["7"]) }
    expect Exec.stdin_of(2).contains("\n-   Mon 2040-01-09 09:00\n+   Thu 2040-01-12 09:00\n")
  })
}

test "a scene that's put off after a mistaken shot line is undone is still rushed" {
  on_set(() => {
    shoots_at = Clock.now() + 20m
    _ = run_command(
      command,
      input: elif + schedule("7", shoots_at) + draft("7", 1, [("DEFNE", "Evet.")]),
    )
    worker = start_command(command)
    worker.type_text(confirm("Elif", 1) + shot("7", 1) + reshoot("7", shoots_at))
    wait(1s)
    worker.type_text(schedule("7", shoots_at + 168h))
    wait(30s)
    expect worker.stdout().ends_with(packet_line(2, "Elif", ["7"], rush: true))
  })
}

test "a late scene that's shot, reopened and put off is rushed, even if the lines are fed again" {
  on_set(() => {
    first = elif + schedule("7", long_past) + draft("7", 1, [("DEFNE", "Evet.")])
    expect run_command(one_helper, input: first)
      == CommandResult { stdout: saved_line(3) + packet_line(1, "Elif", ["7"], rush: true) }

    lines =
      confirm("Elif", 1) + shot("7", 1) + reshoot("7", long_past) + schedule("7", far_ahead + 168h)
    times = each(1, 2)
    expect run_command(one_helper, input: lines.repeat(times))
      == CommandResult { stdout: saved_line(4 * times) + packet_line(2, "Elif", ["7"], rush: true) }
  })
}
