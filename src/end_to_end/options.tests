// What each option does, and what happens when the formatter fails.
import exec { Script }
import server/scenarios { read_file, run_command, start_command, wait }
import ../main { command, expect_sent_in, on_set, sent, use_formatter }
import ./lines { crew, elif, first_draft, schedule, shoots_soon }

with scenarios

test "bad options are refused" {
  on_set(() => {
    for option in ["--helpers 0", "--resend 0s", "--extension ../x"] {
      expect run_command("--folder ep --formatter format {option}").exit_code == 2
    }
  })
}

test "each timing is kept to the second, whether it's given or left at its default" {
  (options, gather, resend, rush, rush_resend) = each(
    ("", 30m, 2h, 3h, 10m),
    ("--gather 7m --resend 50m --rush 5h --rush-resend 3m", 7m, 50m, 5h, 3m),
  )

  on_set(() => {
    worker = start_command("{command} {options}")

    // It's rushed from half an hour after its first resend.
    shoots_at = Clock.now() + gather + 20s + resend + 30m + rush
    worker.type_text(elif + schedule("7", shoots_at) + first_draft)
    expect_sent_in(gather + 20s, worker, [], [1])
    expect_sent_in(resend - 1s, worker, [1], [1, 1])
    expect_sent_in(30m - 1s, worker, [1, 1], [1, 1, 1])
    expect_sent_in(rush_resend - 1s, worker, [1, 1, 1], [1, 1, 1, 1])
  })
}

test "as many formatters run at once as --helpers says" {
  (options, helpers) = each(("", 3), ("--helpers 1", 1), ("--helpers 5", 5))
  on_set(() => {
    worker = start_command("{command} {options}")
    worker.type_text(crew(10) + shoots_soon + first_draft)
    wait(30s)
    expect sent(worker).size == helpers and Exec.calls.size == 2 * helpers
  })
}

test "a formatter is stopped when its time is up, and the packet goes as plain text" {
  (options, timeout) = each(("", 2m), ("--timeout 15s", 15s), ("--timeout 9m", 9m))
  on_set(() => {
    use_formatter(takes: 1h)
    worker = start_command("{command} {options}")
    worker.type_text(elif + shoots_soon + first_draft)
    expect_sent_in(timeout, worker, [], [1])
    expect worker.stderr() == "packet 1 goes as plain text, because the formatter took too long\n"
    expect read_file("ep/packets/1.txt") == Exec.stdin_of(0)
  })
}

test "if the formatter fails, the packet goes as plain text" {
  on_set(() => {
    Exec.register("format", Script { steps: [:stdout("half")], code: 9 })
    result = run_command(command, input: elif + first_draft)
    expect result.exit_code == 0 and result.stdout.contains(`"file":"packets/1.txt"`)
    expect result.stderr == "packet 1 goes as plain text, because the formatter exited with 9\n"
    expect read_file("ep/packets/1.txt") is some(text) and text.contains("+   DEFNE: No.")
  })
}
