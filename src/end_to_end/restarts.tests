// What the next run remembers and announces after a crash, a signal or a fault.
import sim
import server/scenarios {
  CommandResult, read_file, remove_file, run_command, start_command, wait, write_file,
}
import ../main {
  all_files, command, expect_sent_in, on_set, outdated_list, sent, use_failing_formatter,
}
import ./lines {
  confirm, crew, draft_without_defne, elif, first_draft, packet_line, saved_line, second_draft,
  shoots_soon,
}

with scenarios

test "a restart remembers what was confirmed, and sends what was being gathered" {
  on_set(() => {
    _ = run_command(command, input: elif + first_draft)
    first = start_command(command)
    first.type_text(confirm("Elif", 1) + second_draft)
    wait(1s)
    expect first.stdout() == saved_line(2)
    first.signal(each(:kill, :term))
    wait(1s)

    second = start_command(command)
    wait(30s)
    expect sent(second) == [2]
    expect Exec.stdin_of(1).contains("-   DEFNE: No.\n+   DEFNE: Yes.\n")
  })
}

test "a run with no news still brings the list up to date" {
  on_set(() => {
    _ = run_command(command, input: elif + first_draft)
    list = outdated_list()
    write_file("ep/outdated.txt", "Everybody has confirmed their pages.\n")
    expect run_command(command) == CommandResult {}
    expect outdated_list() == list and list.contains("packet 1 not confirmed")
  })
}

test "a run that's stopped by a signal leaves nothing to announce again" {
  on_set(() => {
    first = start_command(command)
    first.type_text(elif + shoots_soon + first_draft)
    wait(1m)
    first.signal(:term)
    wait(1s)
    expect sent(first) == [1] and run_command(command) == CommandResult {}
  })
}

test "a packet that nobody was listening for is resent by the next run" {
  on_set(() => {
    first = start_command(command)
    first.type_text(elif + shoots_soon + first_draft)
    wait(1s)
    first.close_output()
    expect first.wait_for_exit(1m) == 3

    second = start_command(command)
    wait(1s)
    expect sent(second) == [1]
    expect_sent_in(10m - 1s, second, [1], [1, 1])
  })
}

test "a resend that nobody was listening for is made by the next run" {
  on_set(() => {
    first = start_command(command)
    first.type_text(elif + shoots_soon + first_draft)
    wait(1m)
    first.close_output()
    expect first.wait_for_exit(10m) == 3 and run_command(command).stdout.contains(`"packet":1`)
  })
}

test "a cut notice that nobody was listening for goes out before the next run exits" {
  on_set(() => {
    _ = run_command(command, input: elif + shoots_soon + first_draft)
    first = start_command(command)
    first.type_text(confirm("Elif", 1) + draft_without_defne)
    wait(1s)
    first.close_output()
    expect first.wait_for_exit(1m) == 3

    expect run_command(command).stdout.contains(`"packet":2`)
    expect run_command(command) == CommandResult {}
  })
}

test "a packet that may not have been announced is made again if its file is gone" {
  on_set(() => {
    first = start_command(command)
    first.type_text(elif + shoots_soon + first_draft)
    wait(1s)
    first.close_output()
    expect first.wait_for_exit(1m) == 3
    remove_file("ep/packets/1.pdf")
    expect run_command(command).stdout == packet_line(2, "Elif", ["7"], rush: true)
  })
}

test "whatever fails, an actor who was sent a scene hears that they're cut" {
  on_set(() => {
    use_failing_formatter()
    first = simulate(() => run_command(command, input: elif + first_draft))
    second = run_command(command, input: draft_without_defne)
    expect second.exit_code == 0
    if first.stdout.contains(`"packet":1`) {
      expect second.stdout.contains(`"packet":2`)
      expect read_file("ep/packets/1.txt") is some(pages) and pages.contains("DEFNE: No.")
      expect read_file("ep/packets/2.txt") is some(notice) and notice.contains("CUT: ")
    }
  })
}

test "whatever fails, a confirmation that was reported as saved is kept" {
  on_set(() => {
    _ = run_command(command, input: elif + first_draft)
    result = simulate(() => run_command(command, input: confirm("Elif", 1)))
    expect run_command(command).exit_code == 0
    if result.stdout.contains("saved") { expect outdated_list().starts_with("Everybody") }
  })
}

test "whatever fails as it starts, the worker doesn't forget what was confirmed" {
  on_set(() => {
    use_failing_formatter()
    _ = run_command(command, input: elif + first_draft)
    _ = run_command(command, input: confirm("Elif", 1))
    _ = simulate(() => run_command(command, input: elif))
    expect run_command(command, input: second_draft).exit_code == 0
    expect read_file("ep/packets/2.txt") is some(pages)
      and pages.contains("-   DEFNE: No.\n+   DEFNE: Yes.\n")
  })
}

test "whatever fails, the next run announces every packet that the list says was sent" {
  is_rewritten = each(false, true)
  on_set(() => {
    _ = run_command(command, input: crew(2) + elif)
    first = simulate(() => run_command(command, input: first_draft))

    // The crew's pages don't change, but their packets can't be resent as they are.
    second = run_command(command, input: if is_rewritten { second_draft } else { "" })
    expect second.exit_code == 0
    for row in outdated_list().lines()[1..] {
      number = row.cut_text("packet ").1?.cut(' ').0 else panic("something owed wasn't sent")
      expect (first.stdout + second.stdout).contains(`"packet":` + "{number},")
    }
  })
}

test "whatever fails in a new folder, the next run takes it, and keeps what was announced" {
  on_set(() => {
    use_failing_formatter()
    input = elif + first_draft
    stdout = simulate(() => run_command(command, input).stdout + run_command(command).stdout)
    before = all_files()
    last = run_command(command, input: elif + second_draft)
    expect last.exit_code == 0 and last.stdout.contains(`"resend":false`)
    for number in 1..=2 {
      file = "ep/packets/{number}.txt"
      if stdout.contains(`"packet":` + "{number},") { expect all_files()[file] == before[file] }
    }
  })
}
