// The new packets that stand in for resends when files are moved away.
import io
import server/scenarios { HostProcess, read_file, remove_file, run_command, start_command, wait }
import ../main { command, expect_sent_in, on_set, outdated_list, readers, sent, use_formatter }
import ../production { Hours }
import ./lines {
  confirm, crew, draft, draft_without_defne, elif, first_draft, packet_line, person, schedule,
  shoots_soon, shot,
}

with scenarios

test "a cut notice whose file is gone is made again when its resend is due" {
  on_set(() => {
    _ = run_command(command, input: elif + shoots_soon + first_draft)
    worker = start_command(command)
    worker.type_text(confirm("Elif", 1) + draft_without_defne)
    wait(1m)
    remove_file("ep/packets/2.pdf")
    if each(false, true) {
      remove_file("ep/packets/1.pdf")
      scenarios.main_host().run_function(() => io.remove("ep/packets"))
    }

    expect_sent_in(9m + 40s, worker, [2], [2, 3])
    expect worker.stdout().ends_with(packet_line(3, "Elif", ["7"], rush: true))
    expect read_file("ep/packets/3.pdf") == "PDF" and Exec.stdin_of(2).contains("CUT: ")
    expect_sent_in(10m - 1s, worker, [2, 3], [2, 3, 3])

    // Either number will do.
    worker.type_text(confirm("Elif", each(2, 3)))
    wait(1h)
    expect sent(worker) == [2, 3, 3] and worker.stderr() == ""
    expect outdated_list().starts_with("Everybody")
  })
}

// Lets the time pass, and takes each packet's file away soon after it's announced.
fn pass_packets_on(worker: HostProcess, seconds: Int) {
  for _ in 0..seconds {
    wait(1s)
    for packet in sent(worker) {
      file = "ep/packets/{packet}.pdf"
      if read_file(file) is not none { remove_file(file) }
    }
  }
}

test "a cut is told, and the worker exits, though packets are moved away as they're announced" {
  on_set(() => {
    use_formatter(takes: 1s)
    company = crew(12, follows: "speeches") + elif
    scene = schedule("7", Clock.now() + 2h) + first_draft
    _ = run_command(command, input: company + scene)
    crew_names = List.filled_by(12, n => "{n + 1}")
    confirmations = List.filled_by(12, n => confirm(crew_names[n], n + 1))
    expect run_command(command, input: confirmations.join("") + confirm("Elif", 13)).exit_code == 0

    worker = start_command("{command} --rush-resend 3s")
    worker.type_text(draft_without_defne)
    worker.close_input()
    pass_packets_on(worker, seconds: 6)
    expect readers(worker).sorted() == (crew_names + ["Elif"]).sorted()
    expect Exec.stdin_of(25).contains("\nCUT: ") and worker.wait_for_exit(1s) == 0
  })
}

type CrowdSize = Int where 1 <= it <= 9
type Few = Int where 1 <= it <= 3
type Seconds = Int where 0 <= it <= 9

// Extras who never confirm scene 7, with helpers that take a second and may not keep up with them.
data Crowd { size: CrowdSize, helpers: Few, resend_seconds: Few, is_rushed: Bool }

// How long the helpers take to make one packet for each, with a second to spare.
fn Crowd.round_seconds(self) -> Int { @size.ceil_div(@helpers) + 1 }

fn Crowd.start(self) -> HostProcess {
  use_formatter(takes: 1s)
  resends = "--resend {@resend_seconds}s --rush-resend {@resend_seconds}s"
  worker = start_command("{command} --gather 0s --helpers {@helpers} {resends}")
  extras = List.filled_by(@size, n => person("extra {n}", plays: ["Garson"])).join("")
  shoots_at = Clock.now() + (if @is_rushed { 1h } else { 24h })
  worker.type_text(extras + schedule("7", shoots_at) + draft("7", 1, [("GARSON", "Çay?")]))
  worker
}

test "however many repeats there are, a cut is told, and the worker exits when its input ends" (
  crowd: Crowd,
  head_start: Seconds,
  shoots_in: Hours,
  is_shot: Bool,
  is_last_line: Bool,
) {
  set_time_limit(120s)
  on_set(() => {
    scene = schedule("8", Clock.now() + 1h * shoots_in) + draft("8", 1, [("DEFNE", "Git.")])
    _ = run_command(command, input: elif + scene)
    _ = run_command(command, input: confirm("Elif", 1) + (if is_shot { shot("8", 1) } else { "" }))
    worker = crowd.start()
    pass_packets_on(worker, head_start)

    // She may wait for the others' first packets, and for one repeat of each, but no longer.
    worker.type_text(draft("8", 2, []))
    if is_last_line { worker.close_input() }
    pass_packets_on(worker, 2 * crowd.round_seconds() + 1)
    expect readers(worker).has("Elif") and Set.of(readers(worker)).size == crowd.size + 1

    // Only the packets that the helpers have begun are still to come.
    if not is_last_line { worker.close_input() }
    pass_packets_on(worker, seconds: 2)
    expect worker.wait_for_exit(0s) == 0
  })
}

test "however many repeats there are, everybody who hasn't confirmed gets them" (crowd: Crowd) {
  set_time_limit(120s)
  on_set(() => {
    worker = crowd.start()
    pass_packets_on(worker, 2 * crowd.round_seconds() + crowd.resend_seconds)
    names = readers(worker)
    for n in 0..crowd.size { expect names.count(name => name == "extra {n}") >= 2 }
  })
}
