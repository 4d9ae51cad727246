// The fresh copies that follow a `lost` line.
import sim
import server/scenarios { CommandResult, read_file, run_command, start_command, wait }
import ../main { command, on_set, one_helper, outdated_list, sent, use_failing_formatter }
import ./lines {
  baris, confirm, crew, draft, elif, far_ahead, first_draft, long_past, lost, packet_line, person,
  saved_line, schedule, shoots_soon,
}

with scenarios

test "lost pages are sent again, and listed until they're confirmed, with a new run at each step" {
  on_set(() => {
    morning = elif
      + baris
      + schedule("7", long_past)
      + schedule("8", far_ahead)
      + draft("7", 1, [("ÖMER", "Okudun mu?"), ("DEFNE", "Hayır.")])
      + draft("8", 1, [("DEFNE", "Gitti.")])
    expect run_command(one_helper, input: morning) == CommandResult {
      stdout: saved_line(6)
        + packet_line(1, "Elif", ["7"], rush: true)
        + packet_line(2, "Barış", ["7"], rush: true)
        + packet_line(3, "Elif", ["8"]),
    }

    expect run_command(one_helper, input: confirm("Elif", 1) + confirm("Elif", 3) + lost("Elif"))
      == CommandResult {
        stdout: saved_line(3)
          + packet_line(4, "Elif", ["7"], rush: true)
          + packet_line(5, "Elif", ["8"]),
      }

    expect run_command(one_helper, input: lost("Barış") + confirm("Barış", 2))
      == CommandResult { stdout: saved_line(2) + packet_line(6, "Barış", ["7"], rush: true) }

    noon = confirm("Elif", 4) + confirm("Elif", 5) + person("Can", plays: ["Nihan"]) + lost("Can")
    expect run_command(one_helper, input: noon) == CommandResult { stdout: saved_line(4) }
    expect outdated_list() == """
      NEEDED BY             SCENE  PERSON  CONFIRMED  NEEDS       STATUS
      Mon 2020-01-06 14:00  7      Barış   draft 1    fresh copy  packet 6 not confirmed

      """

    expect run_command(one_helper, input: lost("Zeynep") + `{"type":"lost"}`) == CommandResult {
      exit_code: 1,
      stdout: saved_line(2),
      stderr: "line 1: no person line has named this person\nline 2: \"person\": is needed\n",
    }

    expect run_command(one_helper, input: draft("8", 2, [("DEFNE", "Dönmeyecek.")]))
      == CommandResult { stdout: saved_line(1) + packet_line(7, "Elif", ["8"]) }
    expect run_command(one_helper, input: lost("Barış"))
      == CommandResult { stdout: saved_line(1) + packet_line(8, "Barış", ["7"], rush: true) }
    expect run_command(one_helper, input: confirm("Elif", 7) + confirm("Barış", 8))
      == CommandResult { stdout: saved_line(2) }
    expect outdated_list() == "Everybody has confirmed their pages.\n"

    expect Exec.stdin_of(6).contains("\nSCENE 8, draft 2\nMarked against draft 1, ")
    for packet in [4, 5, 6, 8] {
      text = Exec.stdin_of(packet - 1)
      expect text.contains(", draft 1\nFresh copy: this replaces the pages that you lost.\n")
      expect text.contains("\n    DEFNE: ")
        and not text.contains("\n+")
        and not text.contains("\n-")
    }
  })
}

test "helpers that finish just as one reader's pages are lost send that reader only a copy" {
  on_set(() => {
    _ = run_command(command, input: crew(3) + draft("7", 1, []))
    worker = start_command(command)
    worker.type_text(shoots_soon)
    simulate(only: [], () => {
      wait(20s)
      expect Exec.calls.size == 6
      worker.type_text(lost("2"))
      wait(1m)
    })

    expect sent(worker).sorted() == [4, 6, 7]
    expect Exec.stdin_of(6).starts_with("PACKET 7 for 2\n")
    expect Exec.stdin_of(6).contains("\nFresh copy: ")
  })
}

test "whatever fails, a loss that was reported as saved brings a copy" {
  on_set(() => {
    use_failing_formatter()
    _ = run_command(command, input: elif + first_draft)
    first = simulate(() => run_command(command, input: confirm("Elif", 1) + lost("Elif")))
    second = run_command(command)
    expect second.exit_code == 0
    if first.stdout.contains(saved_line(2)) {
      row = outdated_list().cut_text("fresh copy  packet ").1 else panic("no copy is listed")
      number = row.cut(' ').0
      expect (first.stdout + second.stdout).contains(`"packet":` + "{number},")
      expect read_file("ep/packets/{number}.txt") is some(text) and text.contains("Fresh copy: ")
    }
  })
}

pub const shoot_day = far_ahead + 72h  // This is 14:00 on 2040-01-09 in Istanbul.

// Elif confirms scenes 7 and 8, and loses them after scene 7 is rewritten and moved to 09:00.
pub fn lose_changed_pages() {
  first = elif
    + schedule("7", shoot_day)
    + draft("7", 1, [("DEFNE", "Evet.")])
    + draft("8", 1, [("DEFNE", "Gitti.")])
  expect run_command(one_helper, input: first)
    == CommandResult { stdout: saved_line(4) + packet_line(1, "Elif", ["7", "8"]) }

  second = confirm("Elif", 1)
    + draft("7", 2, [("DEFNE", "Hayır.")])
    + schedule("7", shoot_day - 5h)
    + lost("Elif")
  expect run_command(one_helper, input: second)
    == CommandResult { stdout: saved_line(4) + packet_line(2, "Elif", ["7", "8"]) }
}

test "a fresh copy marks what has changed since its reader confirmed it, and is otherwise clean" {
  on_set(() => {
    lose_changed_pages()
    expect Exec.stdin_of(1).cut_text("\n\n").1 == """
      SCENE 7, draft 2
      Fresh copy: this replaces the pages that you lost.
      Marked against draft 1, which you confirmed.
        Setting
          INT. YALI - NIGHT
        Shoots
      -   Mon 2040-01-09 14:00
      +   Mon 2040-01-09 09:00
        You play
          Defne
        Speeches
      -   DEFNE: Evet.
      +   DEFNE: Hayır.

      SCENE 8, draft 1
      Fresh copy: this replaces the pages that you lost.
        Setting
          INT. YALI - NIGHT
        Shoots
          not scheduled
        You play
          Defne
        Speeches
          DEFNE: Gitti.

      """

    expect outdated_list() == """
      NEEDED BY             SCENE  PERSON  CONFIRMED  NEEDS                 STATUS
      Mon 2040-01-09 09:00  7      Elif    draft 1    fresh copy, new time  packet 2 not confirmed
      not scheduled         8      Elif    draft 1    fresh copy            packet 2 not confirmed

      """
  })
}
