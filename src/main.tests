// These tests run the real main on a simulated machine, whose clock starts at 09:00 UTC on
// 2027-03-01. Its formatter takes 20 seconds.
import exec { Script }
import json
import sim
import server/scenarios {
  CommandResult, HostProcess, read_file, remove_file, run_command, start_command, wait,
}
import ./production { Production, Step, Version }
import ./end_to_end/lines {
  baris, confirm, crew, draft, draft_without_defne, elif, far_ahead, first_draft, long_past, lost,
  packet_line, person, reshoot, saved_line, schedule, shoots_soon, shot,
}

with scenarios

pub fn command_for(folder: Str) -> Text { "--folder {folder} --formatter format --extension pdf" }

pub const command = command_for("ep")
pub const one_helper = command + " --helpers 1"

pub fn on_set(scene: fn()) {
  use_formatter(takes: 20s)
  scenarios.run(main, autostart: false, scene)
}

fn read_and_wait(time: Duration) -> List<exec.ScriptStep> {
  if time > 0s { [:read_to_end, :sleep(time)] } else { [:read_to_end] }
}

// This formatter prints "PDF", whatever it's given. `Exec.stdin_of` has the text of each run.
pub fn use_formatter(takes: Duration) {
  Exec.register("format", Script { steps: read_and_wait(takes) + [:stdout("PDF")] })
}

// With this one, each packet's file has its plain text, so that a test can read it.
pub fn use_failing_formatter(takes: Duration = 0s) {
  Exec.register("format", Script { steps: read_and_wait(takes), code: 1 })
}

// The numbers of the packets that have gone out.
pub fn sent(worker: HostProcess) -> List<Int> {
  worker.stdout().lines().filter_map(line => {
    (json.parse(line) catch _ { panic("the output isn't JSON") }).at("packet").as_int()
  })
}

// The people whom packets have gone to, in order.
pub fn readers(worker: HostProcess) -> List<Text> {
  worker.stdout().lines().filter_map(line => copy line.cut_text(`"person":"`).1?.cut('"').0)
}

// Expects the packets that have gone out to change from `before` to `after`, `time` from now.
pub fn expect_sent_in(time: Duration, worker: HostProcess, before: [Int], after: [Int]) {
  wait(time - 1s)
  expect sent(worker) == before
  wait(2s)
  expect sent(worker) == after
}

pub fn outdated_list() -> Text { read_file("ep/outdated.txt") else panic("there's no list") }

// Every file on the machine, with its contents.
pub fn all_files() -> Map<Text, List<u8>> {
  scenarios.main_host().edit_disk(disk => copy disk.files)
}

fn play_day(steps: [Step]) {
  on_set(() => {
    use_failing_formatter(takes: 20s)
    var day = Production.start(command)
    for step in steps { day.take_step(step) }
    day.wrap()
  })
}

type Steps = List<Step> where it.size <= 30

test "on generated days, every file and the list are right, and nothing is late" (steps: Steps) {
  set_time_limit(120s)
  play_day(steps)
}

// Generated days seldom take one scene through all of this.
test "a scene is shot, recast, rewritten, reopened and put off, with a restart at any point" {
  both = Version { has_defne: true, has_omer: true, is_angry: false, has_gun: false }
  var steps: List<Step> = [
    :write(:yali, both),
    :schedule(:yali, 1),
    :pass_minutes(40),
    :confirm(0),
    :shoot(:yali, is_latest: true),
    :undo_shot(:yali),
    :schedule(:yali, 4),
    :shoot(:yali, is_latest: true),
    :swap_roles,
    :pass_minutes(160),
    :write(:yali, Version { ..both, has_omer: false, has_gun: true }),
    :pass_minutes(40),
    :confirm(1),
    :reshoot(:yali, 5),
    :pass_minutes(40),
    :schedule(:yali, 8),
    :pass_minutes(120),
  ]

  steps.insert(each(0..=steps.size), :restart(is_killed: true))
  play_day(steps)
}

test "pages are lost at any point as a scene is put off, recast, shot and reopened" {
  both = Version { has_defne: true, has_omer: true, is_angry: false, has_gun: false }
  var steps: List<Step> = [
    :write(:yali, both),
    :schedule(:yali, 1),
    :pass_minutes(40),
    :confirm(0),
    :schedule(:yali, 8),
    :write(:pier, none),
    :pass_minutes(40),
    :shoot(:yali, is_latest: true),
    :swap_roles,
    :pass_minutes(160),
    :lose(:elif),
    :confirm(3),
    :restart(is_killed: true),
    :reshoot(:yali, 2),
    :pass_minutes(40),
  ]

  steps.insert(each(0..=steps.size), :lose(each(:elif, :can)))
  play_day(steps)
}

test "an actor who also follows the props is told when their character is cut" {
  on_set(() => {
    with_props = person("Elif", plays: ["Defne"], follows: ["props"])
    _ = run_command(command, input: with_props + first_draft)
    _ = run_command(command, input: draft_without_defne)
    expect Exec.stdin_of(1).contains("ROLE CUT: you no longer play Defne in this scene.\n")
  })
}

test "an actor whose speech becomes a voice-over gets the marked page" {
  on_set(() => {
    set_up = baris + schedule("7", Clock.now() + 24h)
    expect run_command(command, input: set_up + draft("7", 1, [("ÖMER", "Alo?")]))
      == CommandResult { stdout: saved_line(3) + packet_line(1, "Barış", ["7"]) }

    second = confirm("Barış", 1) + draft("7", 2, [("ÖMER (DIŞ SES)", "Alo?")])
    expect run_command(command, input: second)
      == CommandResult { stdout: saved_line(2) + packet_line(2, "Barış", ["7"]) }
    expect not Exec.stdin_of(1).contains("CUT")
    expect Exec.stdin_of(1).contains("-   ÖMER: Alo?\n+   ÖMER (DIŞ SES): Alo?\n")

    third = confirm("Barış", 2) + draft("7", 3, [("ÖMER(DIŞ SES)", "Defne, sen misin?")])
    expect run_command(command, input: third)
      == CommandResult { stdout: saved_line(2) + packet_line(3, "Barış", ["7"]) }
  })
}

test "a role with a note of its own gets only the scenes that have that note" {
  on_set(() => {
    as_child = draft("8", 1, [], cast: ["DEFNE (ÇOCUK) (DIŞ SES)"])
    input = person("Ada", plays: ["Defne (çocuk)"])
      + draft("7", 1, [("DEFNE (DIŞ SES)", "O yaz.")])
      + as_child
    expect run_command(command, input)
      == CommandResult { stdout: saved_line(3) + packet_line(1, "Ada", ["8"]) }
  })
}

test "the list names each speaker whom nobody plays, until somebody does" {
  on_set(() => {
    company = person("Ali", plays: ["Kâmil"])
      + person("Barış", plays: ["Omer"])
      + person("Ada", plays: ["Defne (çocuk)"])
    speeches = [("ÖMER", "Okudun mu?"), ("DEFNE", "Hayır."), ("ÖMER", "Oku."), ("KAMİL", "Yeter.")]
    scene = draft("7", 1, speeches, cast: ["KAMİL", "GARSON"])
    expect run_command(command, input: company + scene)
      == CommandResult { stdout: saved_line(4) + packet_line(1, "Ali", ["7"]) }
    unplayed = "\nScene 7: nobody plays ÖMER\nScene 7: nobody plays DEFNE\n"
    expect outdated_list() == """
      NEEDED BY      SCENE  PERSON  CONFIRMED  NEEDS    STATUS
      not scheduled  7      Ali     nothing    draft 1  packet 1 not confirmed
      {unplayed}
      """

    _ = run_command(command, input: confirm("Ali", 1))
    expect outdated_list() == "Everybody has confirmed their pages.\n{unplayed}"
    _ = run_command(command, input: baris)
    expect outdated_list().ends_with("not confirmed\n\nScene 7: nobody plays DEFNE\n")
  })
}

test "a cut notice whose file is gone is made again when its resend is due" {
  on_set(() => {
    _ = run_command(command, input: elif + shoots_soon + first_draft)
    worker = start_command(command)
    worker.type_text(confirm("Elif", 1) + draft_without_defne)
    wait(1m)
    remove_file("ep/packets/2.pdf")
    if each(false, true) {
      remove_file("ep/packets/1.pdf")
      scenarios.main_host().run_function(() => io.remove("ep/packets"))
    }

    expect_sent_in(9m + 40s, worker, [2], [2, 3])
    expect worker.stdout().ends_with(packet_line(3, "Elif", ["7"], rush: true))
    expect read_file("ep/packets/3.pdf") == "PDF" and Exec.stdin_of(2).contains("CUT: ")
    expect_sent_in(10m - 1s, worker, [2, 3], [2, 3, 3])

    // Either number will do.
    worker.type_text(confirm("Elif", each(2, 3)))
    wait(1h)
    expect sent(worker) == [2, 3, 3] and worker.stderr() == ""
    expect outdated_list().starts_with("Everybody")
  })
}

test "a shot scene goes out only as a cut, until it's reshot, with a new run at each step" {
  on_set(() => {
    morning = elif
      + baris
      + schedule("7", long_past)
      + schedule("8", long_past + 24h)
      + draft("6", 1, [("DEFNE", "Günaydın."), ("GARSON", "Çay?")])
      + shot("6", 1)
      + draft("7", 1, [("ÖMER", "Okudun mu?"), ("DEFNE", "Hayır.")])
      + draft("8", 1, [("DEFNE", "Gitti.")])
    expect run_command(one_helper, input: morning) == CommandResult {
      stdout: saved_line(8)
        + packet_line(1, "Elif", ["7", "8"], rush: true)
        + packet_line(2, "Barış", ["7"], rush: true),
    }

    expect run_command(one_helper, input: shot("7", 1)) == CommandResult { stdout: saved_line(1) }
    expect run_command("{one_helper} --rush-resend 1ms")
      == CommandResult { stdout: packet_line(3, "Elif", ["8"], rush: true) }

    evening = confirm("Elif", 1)
      + confirm("Elif", 3)
      + person("Can", follows: ["props"])
      + draft("7", 2, [("DEFNE", "Okumayacağım.")])
    expect run_command(one_helper, input: evening) == CommandResult {
      stdout: saved_line(4)
        + packet_line(4, "Can", ["8"], rush: true)
        + packet_line(5, "Barış", ["7"]),
    }

    expect Exec.stdin_of(4).contains("\nCUT: ")
    expect outdated_list() == """
      NEEDED BY             SCENE  PERSON  CONFIRMED  NEEDS       STATUS
      Tue 2020-01-07 14:00  8      Can     nothing    draft 1     packet 4 not confirmed
      shot                  7      Barış   nothing    cut notice  packet 5 not confirmed

      Scene 7: shot from draft 1, but the latest is draft 2

      """

    next_day = confirm("Can", 4) + confirm("Barış", 5) + reshoot("7", far_ahead)
    expect run_command(one_helper, input: next_day) == CommandResult {
      stdout: saved_line(3) + packet_line(6, "Elif", ["7"]) + packet_line(7, "Can", ["7"]),
    }

    expect Exec.stdin_of(5).contains("Marked against draft 1")
    expect Exec.stdin_of(6).contains("All new")
  })
}

test "helpers that finish just as their scene is shot send only the other scenes" {
  on_set(() => {
    worker = start_command(command)
    scenes = ["7", "8"].map(name => draft(name, 1, []) + schedule(name, long_past))
    worker.type_text(crew(3) + scenes.join(""))
    simulate(only: [], () => {
      wait(20s)
      expect Exec.calls.size == 3
      worker.type_text(shot("7", 1))
      wait(1m)
    })

    expect sent(worker).sorted() == [4, 5, 6] and worker.stdout().count(`"scenes":["8"]`) == 3
  })
}

test "lost pages are sent again, and listed until they're confirmed, with a new run at each step" {
  on_set(() => {
    morning = elif
      + baris
      + schedule("7", long_past)
      + schedule("8", far_ahead)
      + draft("7", 1, [("ÖMER", "Okudun mu?"), ("DEFNE", "Hayır.")])
      + draft("8", 1, [("DEFNE", "Gitti.")])
    expect run_command(one_helper, input: morning) == CommandResult {
      stdout: saved_line(6)
        + packet_line(1, "Elif", ["7"], rush: true)
        + packet_line(2, "Barış", ["7"], rush: true)
        + packet_line(3, "Elif", ["8"]),
    }

    expect run_command(one_helper, input: confirm("Elif", 1) + confirm("Elif", 3) + lost("Elif"))
      == CommandResult {
        stdout: saved_line(3)
          + packet_line(4, "Elif", ["7"], rush: true)
          + packet_line(5, "Elif", ["8"]),
      }

    expect run_command(one_helper, input: lost("Barış") + confirm("Barış", 2))
      == CommandResult { stdout: saved_line(2) + packet_line(6, "Barış", ["7"], rush: true) }

    noon = confirm("Elif", 4) + confirm("Elif", 5) + person("Can", plays: ["Nihan"]) + lost("Can")
    expect run_command(one_helper, input: noon) == CommandResult { stdout: saved_line(4) }
    expect outdated_list() == """
      NEEDED BY             SCENE  PERSON  CONFIRMED  NEEDS       STATUS
      Mon 2020-01-06 14:00  7      Barış   draft 1    fresh copy  packet 6 not confirmed

      """

    expect run_command(one_helper, input: lost("Zeynep") + `{"type":"lost"}`) == CommandResult {
      exit_code: 1,
      stdout: saved_line(2),
      stderr: "line 1: no person line has named this person\nline 2: \"person\": is needed\n",
    }

    expect run_command(one_helper, input: draft("8", 2, [("DEFNE", "Dönmeyecek.")]))
      == CommandResult { stdout: saved_line(1) + packet_line(7, "Elif", ["8"]) }
    expect run_command(one_helper, input: lost("Barış"))
      == CommandResult { stdout: saved_line(1) + packet_line(8, "Barış", ["7"], rush: true) }
    expect run_command(one_helper, input: confirm("Elif", 7) + confirm("Barış", 8))
      == CommandResult { stdout: saved_line(2) }
    expect outdated_list() == "Everybody has confirmed their pages.\n"

    expect Exec.stdin_of(6).contains("\nSCENE 8, draft 2\nMarked against draft 1, ")
    for packet in [4, 5, 6, 8] {
      text = Exec.stdin_of(packet - 1)
      expect text.contains(", draft 1\nFresh copy: this replaces the pages that you lost.\n")
      expect text.contains("\n    DEFNE: ")
        and not text.contains("\n+")
        and not text.contains("\n-")
    }
  })
}

test "helpers that finish just as one reader's pages are lost send that reader only a copy" {
  on_set(() => {
    _ = run_command(command, input: crew(3) + draft("7", 1, []))
    worker = start_command(command)
    worker.type_text(shoots_soon)
    simulate(only: [], () => {
      wait(20s)
      expect Exec.calls.size == 6
      worker.type_text(lost("2"))
      wait(1m)
    })

    expect sent(worker).sorted() == [4, 6, 7]
    expect Exec.stdin_of(6).starts_with("PACKET 7 for 2\n")
    expect Exec.stdin_of(6).contains("\nFresh copy: ")
  })
}

test "whatever fails, a loss that was reported as saved brings a copy" {
  on_set(() => {
    use_failing_formatter()
    _ = run_command(command, input: elif + first_draft)
    first = simulate(() => run_command(command, input: confirm("Elif", 1) + lost("Elif")))
    second = run_command(command)
    expect second.exit_code == 0
    if first.stdout.contains(saved_line(2)) {
      row = outdated_list().cut_text("fresh copy  packet ").1 else panic("no copy is listed")
      number = row.cut(' ').0
      expect (first.stdout + second.stdout).contains(`"packet":` + "{number},")
      expect read_file("ep/packets/{number}.txt") is some(text) and text.contains("Fresh copy: ")
    }
  })
}

const shoot_day = far_ahead + 72h  // This is 14:00 on 2040-01-09 in Istanbul.

// Elif confirms scenes 7 and 8, and loses them after scene 7 is rewritten and moved to 09:00.
fn lose_changed_pages() {
  first = elif
    + schedule("7", shoot_day)
    + draft("7", 1, [("DEFNE", "Evet.")])
    + draft("8", 1, [("DEFNE", "Gitti.")])
  expect run_command(one_helper, input: first)
    == CommandResult { stdout: saved_line(4) + packet_line(1, "Elif", ["7", "8"]) }

  second = confirm("Elif", 1)
    + draft("7", 2, [("DEFNE", "Hayır.")])
    + schedule("7", shoot_day - 5h)
    + lost("Elif")
  expect run_command(one_helper, input: second)
    == CommandResult { stdout: saved_line(4) + packet_line(2, "Elif", ["7", "8"]) }
}

test "a fresh copy marks what has changed since its reader confirmed it, and is otherwise clean" {
  on_set(() => {
    lose_changed_pages()
    expect Exec.stdin_of(1).cut_text("\n\n").1 == """
      SCENE 7, draft 2
      Fresh copy: this replaces the pages that you lost.
      Marked against draft 1, which you confirmed.
        Setting
          INT. YALI - NIGHT
        Shoots
      -   Mon 2040-01-09 14:00
      +   Mon 2040-01-09 09:00
        You play
          Defne
        Speeches
      -   DEFNE: Evet.
      +   DEFNE: Hayır.

      SCENE 8, draft 1
      Fresh copy: this replaces the pages that you lost.
        Setting
          INT. YALI - NIGHT
        Shoots
          not scheduled
        You play
          Defne
        Speeches
          DEFNE: Gitti.

      """

    expect outdated_list() == """
      NEEDED BY             SCENE  PERSON  CONFIRMED  NEEDS                 STATUS
      Mon 2040-01-09 09:00  7      Elif    draft 1    fresh copy, new time  packet 2 not confirmed
      not scheduled         8      Elif    draft 1    fresh copy            packet 2 not confirmed

      """
  })
}

// Lets the time pass, and takes each packet's file away soon after it's announced.
fn pass_packets_on(worker: HostProcess, seconds: Int) {
  for _ in 0..seconds {
    wait(1s)
    for packet in sent(worker) {
      file = "ep/packets/{packet}.pdf"
      if read_file(file) is not none { remove_file(file) }
    }
  }
}

test "a cut is told, and the worker exits, though packets are moved away as they're announced" {
  on_set(() => {
    use_formatter(takes: 1s)
    company = crew(12, follows: "speeches") + elif
    scene = schedule("7", Clock.now() + 2h) + first_draft
    _ = run_command(command, input: company + scene)
    crew_names = List.filled_by(12, n => "{n + 1}")
    confirmations = List.filled_by(12, n => confirm(crew_names[n], n + 1))
    expect run_command(command, input: confirmations.join("") + confirm("Elif", 13)).exit_code == 0

    worker = start_command("{command} --rush-resend 3s")
    worker.type_text(draft_without_defne)
    worker.close_input()
    pass_packets_on(worker, seconds: 6)
    expect readers(worker).sorted() == (crew_names + ["Elif"]).sorted()
    expect Exec.stdin_of(25).contains("\nCUT: ") and worker.wait_for_exit(1s) == 0
  })
}

type CrowdSize = Int where 1 <= it <= 9
type Few = Int where 1 <= it <= 3
type Seconds = Int where 0 <= it <= 9

// Extras who never confirm scene 7, with helpers that take a second and may not keep up with them.
data Crowd { size: CrowdSize, helpers: Few, resend_seconds: Few, is_rushed: Bool }

// How long the helpers take to make one packet for each, with a second to spare.
fn Crowd.round_seconds(self) -> Int { @size.ceil_div(@helpers) + 1 }

fn Crowd.start(self) -> HostProcess {
  use_formatter(takes: 1s)
  resends = "--resend {@resend_seconds}s --rush-resend {@resend_seconds}s"
  worker = start_command("{command} --gather 0s --helpers {@helpers} {resends}")
  extras = List.filled_by(@size, n => person("extra {n}", plays: ["Garson"])).join("")
  shoots_at = Clock.now() + (if @is_rushed { 1h } else { 24h })
  worker.type_text(extras + schedule("7", shoots_at) + draft("7", 1, [("GARSON", "Çay?")]))
  worker
}

test "however many repeats there are, a cut is told, and the worker exits when its input ends" (
  crowd: Crowd,
  head_start: Seconds,
  shoots_in: production.Hours,
  is_shot: Bool,
  is_last_line: Bool,
) {
  set_time_limit(120s)
  on_set(() => {
    scene = schedule("8", Clock.now() + 1h * shoots_in) + draft("8", 1, [("DEFNE", "Git.")])
    _ = run_command(command, input: elif + scene)
    _ = run_command(command, input: confirm("Elif", 1) + (if is_shot { shot("8", 1) } else { "" }))
    worker = crowd.start()
    pass_packets_on(worker, head_start)

    // She may wait for the others' first packets, and for one repeat of each, but no longer.
    worker.type_text(draft("8", 2, []))
    if is_last_line { worker.close_input() }
    pass_packets_on(worker, 2 * crowd.round_seconds() + 1)
    expect readers(worker).has("Elif") and Set.of(readers(worker)).size == crowd.size + 1

    // Only the packets that the helpers have begun are still to come.
    if not is_last_line { worker.close_input() }
    pass_packets_on(worker, seconds: 2)
    expect worker.wait_for_exit(0s) == 0
  })
}

test "however many repeats there are, everybody who hasn't confirmed gets them" (crowd: Crowd) {
  set_time_limit(120s)
  on_set(() => {
    worker = crowd.start()
    pass_packets_on(worker, 2 * crowd.round_seconds() + crowd.resend_seconds)
    names = readers(worker)
    for n in 0..crowd.size { expect names.count(name => name == "extra {n}") >= 2 }
  })
}

test "a reshoot's time is kept and sent when its lines are fed again after a crash" {
  on_set(() => {
    lose_changed_pages()
    _ = run_command(command, input: confirm("Elif", 2) + shot("7", 2))
    lines = schedule("7", shoot_day - 5h) + reshoot("7", shoot_day + 67h)
    first = start_command(command)
    first.close_output()
    first.type_text(lines)
    expect first.wait_for_exit(1s) == 3 and first.stdout() == ""

    second = run_command(command, input: lines)
    expect second.exit_code == 0 and second.stdout.contains(`"person":"Elif"`)
    expect Exec.stdin_of(Exec.calls.size - 1).contains("\n+   Thu 2040-01-12 09:00\n")
    expect outdated_list().contains("draft 2, new time")
  })
}

test "a reshoot of a scene that's already reopened sets its time" {
  on_set(() => {
    lose_changed_pages()
    lines = schedule("7", shoot_day - 5h) + reshoot("7", shoot_day + 67h)
    expect run_command(one_helper, input: confirm("Elif", 2) + shot("7", 2) + lines + lines)
      == CommandResult { stdout: saved_line(6) + packet_line(3, "Elif", ["7"]) }
    expect Exec.stdin_of(2).contains("\n-   Mon 2040-01-09 09:00\n+   Thu 2040-01-12 09:00\n")
  })
}

test "a scene that's put off after a mistaken shot line is undone is still rushed" {
  on_set(() => {
    shoots_at = Clock.now() + 20m
    _ = run_command(
      command,
      input: elif + schedule("7", shoots_at) + draft("7", 1, [("DEFNE", "Evet.")]),
    )
    worker = start_command(command)
    worker.type_text(confirm("Elif", 1) + shot("7", 1) + reshoot("7", shoots_at))
    wait(1s)
    worker.type_text(schedule("7", shoots_at + 168h))
    wait(30s)
    expect worker.stdout().ends_with(packet_line(2, "Elif", ["7"], rush: true))
  })
}

test "a late scene that's shot, reopened and put off is rushed, even if the lines are fed again" {
  on_set(() => {
    first = elif + schedule("7", long_past) + draft("7", 1, [("DEFNE", "Evet.")])
    expect run_command(one_helper, input: first)
      == CommandResult { stdout: saved_line(3) + packet_line(1, "Elif", ["7"], rush: true) }

    lines =
      confirm("Elif", 1) + shot("7", 1) + reshoot("7", long_past) + schedule("7", far_ahead + 168h)
    times = each(1, 2)
    expect run_command(one_helper, input: lines.repeat(times))
      == CommandResult { stdout: saved_line(4 * times) + packet_line(2, "Elif", ["7"], rush: true) }
  })
}

test "a name that's retyped with another apostrophe, a hidden character or no space cuts nobody" {
  on_set(() => {
    company =
      person("Elif", plays: ["Ali'nin annesi"]) + baris + person("Su", plays: ["Defne (çocuk)"])
    speakers: List<Text> = [
      "ALİ´NİN ANNESİ",
      "ALİ`NİN ANNESİ",
      "ALİ＇NİN ANNESİ",
      "ÖMER\u{200b}",
      "\u{feff}Ö\u{ad}MER\u{200e} (DIŞ SES)",
      "DEFNE(ÇOCUK)",
      "DEFNE",
    ]

    scenes = List.filled_by(7, n => draft("{n + 1}", 1, [(speakers[n], "Gel.")]))
    expect run_command(one_helper, input: company + scenes.join("")) == CommandResult {
      stdout: saved_line(10)
        + packet_line(1, "Elif", ["1", "2", "3"])
        + packet_line(2, "Barış", ["4", "5"])
        + packet_line(3, "Su", ["6"]),
    }

    expect outdated_list().cut_text("\n\n").1 == "Scene 7: nobody plays DEFNE\n"
    pages = Exec.stdin_of(0) + Exec.stdin_of(1) + Exec.stdin_of(2)
    for speaker in speakers[..6] { expect pages.contains("\n+   {speaker}: Gel.\n") }

    expect run_command(one_helper, input: reshoot("1", long_past)) == CommandResult {
      exit_code: 1,
      stdout: saved_line(1),
      stderr: "line 1: the scene isn't shot\n",
    }
  })
}
