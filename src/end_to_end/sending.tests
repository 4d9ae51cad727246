// A packet's way from a rewrite to its confirmation, and what overtakes it.
import sim
import server/scenarios { read_file, start_command, wait }
import ../main { command, on_set, outdated_list, sent, use_formatter }
import ./lines {
  confirm, crew, draft, draft_without_defne, elif, first_draft, packet_line, saved_line, schedule,
  second_draft, shoots_soon,
}

with scenarios

test "a rewrite is formatted, sent, resent, and listed until it's confirmed" {
  on_set(() => {
    worker = start_command(command)
    worker.type_text(elif + shoots_soon + first_draft)
    wait(10s)
    expect sent(worker) == [] and outdated_list().contains("not sent yet")
    wait(20s)
    expect worker.stdout().lines().last()
      == `{"type":"packet","packet":1,"person":"Elif","file":"packets/1.pdf","scenes":["7"],"rush":true,"resend":false}`
    expect read_file("ep/packets/1.pdf") == "PDF"
    wait(11m)
    expect sent(worker) == [1, 1] and outdated_list().contains("packet 1 not confirmed")
    worker.type_text(confirm("Elif", 1))
    wait(1h)
    expect sent(worker) == [1, 1] and outdated_list() == "Everybody has confirmed their pages.\n"
  })
}

test "distant changes are gathered, until the input ends" {
  on_set(() => {
    worker = start_command(command)
    worker.type_text(elif + first_draft)
    wait(29m)
    expect sent(worker) == []
    wait(2m)
    worker.type_text(draft_without_defne.trim())
    worker.close_input()
    expect worker.wait_for_exit(1m) == 0 and sent(worker) == [1, 2]
    expect Exec.stdin_of(1).contains("CUT: ")
  })
}

test "a packet is a rush as soon as any one of its scenes is" {
  on_set(() => {
    worker = start_command("{command} --gather 0s")
    scenes = ["7", "8", "9"].map(name => draft(name, 1, [("DEFNE", "No.")]))
    worker.type_text(elif + scenes.join("") + schedule(each("7", "8", "9"), Clock.now() + 4h))
    wait(61m)
    expect worker.stdout()
      == saved_line(5)
        + packet_line(1, "Elif", ["7", "8", "9"])
        + packet_line(1, "Elif", ["7", "8", "9"], rush: true, resend: true)
  })
}

test "somebody who confirms the right pages is left alone, though they were sent them twice" {
  on_set(() => {
    worker = start_command(command)
    worker.type_text(crew(1) + shoots_soon + first_draft)
    wait(1m)

    // The props don't change, but packet 1 can't be resent with an old draft's number.
    worker.type_text(second_draft)
    wait(11m)
    worker.type_text(confirm("1", 1))
    wait(1h)
    expect sent(worker) == [1, 2]
    expect outdated_list()
      == "Everybody has confirmed their pages.\n\nScene 7: nobody plays DEFNE\n"
  })
}

test "a packet that's overtaken during formatting is never sent or saved" {
  on_set(() => {
    worker = start_command(command)
    worker.type_text(elif + shoots_soon + first_draft)
    wait(19s)
    worker.type_text(second_draft)
    wait(1m)
    expect sent(worker) == [2] and read_file("ep/packets/1.pdf") is none
    expect Exec.stdin_of(1).contains("+   DEFNE: Yes.") and not Exec.signals.is_empty()
  })
}

test "helpers that finish just as a new draft arrives send nothing" {
  on_set(() => {
    worker = start_command(command)
    worker.type_text(crew(4) + elif + shoots_soon + first_draft)
    simulate(only: [], () => {
      wait(20s)
      expect Exec.calls.size == 3
      worker.type_text(second_draft)
      wait(1m)
    })

    expect sent(worker).sorted() == [4, 5, 6, 7, 8]
  })
}

test "a draft that's queued behind a lot of other input still overtakes its packet" {
  on_set(() => {
    worker = start_command(command)
    worker.type_text(elif + shoots_soon + first_draft)
    simulate(only: [], () => {
      wait(20s)
      worker.type_text((" ".repeat(50_000) + "\n").repeat(4) + second_draft)
      wait(1m)
    })

    expect sent(worker) == [2]
  })
}

test "input that never falls silent doesn't hold up a packet" {
  on_set(() => {
    use_formatter(takes: 0s)
    worker = start_command(command)
    worker.type_text(elif + shoots_soon + first_draft)
    for _ in 0..1000 {
      worker.type_text(shoots_soon)
      wait(5ms)
    }

    expect sent(worker) == [1]
  })
}
