// Lines that are refused.
import server/scenarios { CommandResult, run_command }
import ../main { command, on_set, one_helper, outdated_list }
import ./lines {
  confirm, draft, elif, far_ahead, first_draft, long_past, packet_line, reshoot, saved_line,
  schedule, shoots_soon, shot,
}

with scenarios

test "bad lines are reported, and the others still count" {
  on_set(() => {
    result = run_command(command, input: "\{\n\n" + confirm("Elif", 4) + elif + first_draft)
    expect result.exit_code == 1 and result.stdout.contains(`"packet":1`)
    expect result.stderr.lines() is [first, "line 3: this person wasn't sent that packet"]
      and first.starts_with("line 1: ")
  })
}

test "a schedule line with no time is refused, and only null takes a scene off" {
  on_set(() => {
    (no_time, null_time) =
      (`{"type":"schedule","scene":"7"}`, `{"type":"schedule","scene":"7","at":null}`)
    expect run_command(command, input: "{null_time}\n{no_time}\n") == CommandResult {
      exit_code: 1,
      stdout: saved_line(2),
      stderr: "line 2: \"at\": is needed\n",
    }

    _ = run_command(command, input: elif + shoots_soon + first_draft)
    list = outdated_list()
    expect run_command(command, input: no_time).exit_code == 1 and outdated_list() == list
    expect run_command(command, input: null_time).exit_code == 0
    expect Exec.stdin_of(1).contains("+   not scheduled\n")
  })
}

test "wrong shot, reshoot and schedule lines are refused, and a mistaken shot line is undone" {
  on_set(() => {
    wrong = elif
      + draft("7", 2, [("DEFNE", "Hayır.")])
      + shot("7", 3)
      + shot("9", 1)
      + "\{\"type\":\"shot\",\"scene\":\"7\"}\n"
      + reshoot("7", long_past)
    expect run_command(one_helper, input: wrong) == CommandResult {
      exit_code: 1,
      stdout: saved_line(6) + packet_line(1, "Elif", ["7"]),
      stderr: """
        line 3: the scene has no draft with this number or a later one
        line 4: the scene has no draft with this number or a later one
        line 5: "draft": is needed
        line 6: the scene isn't shot

        """,
    }

    moved = shot("7", 1) + schedule("7", none) + schedule("7", far_ahead)
    expect run_command(one_helper, input: moved) == CommandResult {
      exit_code: 1,
      stdout: saved_line(3),
      stderr: "line 3: the scene is shot, so only a reshoot can change its time\n",
    }

    undone = shot("7", 2) + shot("7", 2) + reshoot("7", none)
    expect run_command(one_helper, input: undone) == CommandResult { stdout: saved_line(3) }
    expect outdated_list() == """
      NEEDED BY      SCENE  PERSON  CONFIRMED  NEEDS    STATUS
      not scheduled  7      Elif    nothing    draft 2  packet 1 not confirmed

      """
  })
}
