// Scenes that are shot, and then reopened by a `reshoot` line.
import sim
import server/scenarios { CommandResult, run_command, start_command, wait }
import ../main { command, on_set, one_helper, outdated_list, sent }
import ./lines {
  baris, confirm, crew, draft, elif, far_ahead, long_past, packet_line, person, reshoot, saved_line,
  schedule, shot,
}
import ./lost_pages { lose_changed_pages, shoot_day }

with scenarios

test "a shot scene goes out only as a cut, until it's reshot, with a new run at each step" {
  on_set(() => {
    morning = elif
      + baris
      + schedule("7", long_past)
      + schedule("8", long_past + 24h)
      + draft("6", 1, [("DEFNE", "Günaydın."), ("GARSON", "Çay?")])
      + shot("6", 1)
      + draft("7", 1, [("ÖMER", "Okudun mu?"), ("DEFNE", "Hayır.")])
      + draft("8", 1, [("DEFNE", "Gitti.")])
    expect run_command(one_helper, input: morning) == CommandResult {
      stdout: saved_line(8)
        + packet_line(1, "Elif", ["7", "8"], rush: true)
        + packet_line(2, "Barış", ["7"], rush: true),
    }

    expect run_command(one_helper, input: shot("7", 1)) == CommandResult { stdout: saved_line(1) }
    expect run_command("{one_helper} --rush-resend 1ms")
      == CommandResult { stdout: packet_line(3, "Elif", ["8"], rush: true) }

    evening = confirm("Elif", 1)
      + confirm("Elif", 3)
      + person("Can", follows: ["props"])
      + draft("7", 2, [("DEFNE", "Okumayacağım.")])
    expect run_command(one_helper, input: evening) == CommandResult {
      stdout: saved_line(4)
        + packet_line(4, "Can", ["8"], rush: true)
        + packet_line(5, "Barış", ["7"]),
    }

    expect Exec.stdin_of(4).contains("\nCUT: ")
    expect outdated_list() == """
      NEEDED BY             SCENE  PERSON  CONFIRMED  NEEDS       STATUS
      Tue 2020-01-07 14:00  8      Can     nothing    draft 1     packet 4 not confirmed
      shot                  7      Barış   nothing    cut notice  packet 5 not confirmed

      Scene 7: shot from draft 1, but the latest is draft 2

      """

    next_day = confirm("Can", 4) + confirm("Barış", 5) + reshoot("7", far_ahead)
    expect run_command(one_helper, input: next_day) == CommandResult {
      stdout: saved_line(3) + packet_line(6, "Elif", ["7"]) + packet_line(7, "Can", ["7"]),
    }

    expect Exec.stdin_of(5).contains("Marked against draft 1")
    expect Exec.stdin_of(6).contains("All new")
  })
}

test "helpers that finish just as their scene is shot send only the other scenes" {
  on_set(() => {
    worker = start_command(command)
    scenes = ["7", "8"].map(name => draft(name, 1, []) + schedule(name, long_past))
    worker.type_text(crew(3) + scenes.join(""))
    simulate(only: [], () => {
      wait(20s)
      expect Exec.calls.size == 3
      worker.type_text(shot("7", 1))
      wait(1m)
    })

    expect sent(worker).sorted() == [4, 5, 6] and worker.stdout().count(`"scenes":["8"]`) == 3
  })
}

test "a reshoot of a scene that's already reopened sets its time" {
  on_set(() => {
    lose_changed_pages()
    lines = schedule("7", shoot_day - 5h) + reshoot("7", shoot_day + 67h)
    expect run_command(one_helper, input: confirm("Elif", 2) + shot("7", 2) + lines + lines)
      == CommandResult { stdout: saved_line(6) + packet_line(3, "Elif", ["7"]) }
    expect Exec.stdin_of(2).contains("\n-   Mon 2040-01-09 09:00\n+   Thu 2040-01-12 09:00\n")
  })
}

test "a reshoot's time is kept and sent when its lines are fed again after a crash" {
  on_set(() => {
    lose_changed_pages()
    _ = run_command(command, input: confirm("Elif", 2) + shot("7", 2))
    lines = schedule("7", shoot_day - 5h) + reshoot("7", shoot_day + 67h)
    first = start_command(command)
    first.close_output()
    first.type_text(lines)
    expect first.wait_for_exit(1s) == 3 and first.stdout() == ""

    second = run_command(command, input: lines)
    expect second.exit_code == 0 and second.stdout.contains(`"person":"Elif"`)
    expect Exec.stdin_of(Exec.calls.size - 1).contains("\n+   Thu 2040-01-12 09:00\n")
    expect outdated_list().contains("draft 2, new time")
  })
}

test "a scene that's put off after a mistaken shot line is undone is still rushed" {
  on_set(() => {
    shoots_at = Clock.now() + 20m
    _ = run_command(
      command,
      input: elif + schedule("7", shoots_at) + draft("7", 1, [("DEFNE", "Evet.")]),
    )
    worker = start_command(command)
    worker.type_text(confirm("Elif", 1) + shot("7", 1) + reshoot("7", shoots_at))
    wait(1s)
    worker.type_text(schedule("7", shoots_at + 168h))
    wait(30s)
    expect worker.stdout().ends_with(packet_line(2, "Elif", ["7"], rush: true))
  })
}

test "a late scene that's shot, reopened and put off is rushed, even if the lines are fed again" {
  on_set(() => {
    first = elif + schedule("7", long_past) + draft("7", 1, [("DEFNE", "Evet.")])
    expect run_command(one_helper, input: first)
      == CommandResult { stdout: saved_line(3) + packet_line(1, "Elif", ["7"], rush: true) }

    lines =
      confirm("Elif", 1) + shot("7", 1) + reshoot("7", long_past) + schedule("7", far_ahead + 168h)
    times = each(1, 2)
    expect run_command(one_helper, input: lines.repeat(times))
      == CommandResult { stdout: saved_line(4 * times) + packet_line(2, "Elif", ["7"], rush: true) }
  })
}
