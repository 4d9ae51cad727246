// Who hears of each kind of rewrite, and what their packets say.
import server/scenarios { CommandResult, read_file, run_command }
import ../main { command, on_set, one_helper, outdated_list, use_failing_formatter }
import ./lines { confirm, draft, elif, omit, packet_line, person, saved_line }

with scenarios

// A draft of scene 7, in which Defne answers Ömer.
fn answer(number: Int, text: Str) -> Text {
  draft("7", number, [("ÖMER", "Okudun mu?"), ("DEFNE", text)], cast: ["ÖMER", "DEFNE"])
}

const without_omer = draft("7", 4, [("DEFNE", "Hayır.")], cast: ["DEFNE"])
const company: List<Text> = ["Elif", "Barış", "Can", "Su"]

// The company has one packet each, with numbers from `first` on.
fn packets_for_all(first: Int, scenes: List<Text>) -> Text {
  List.filled_by(company.size, n => packet_line(first + n, company[n], scenes)).join("")
}

fn all_confirm(first: Int) -> Text {
  List.filled_by(company.size, n => confirm(company[n], first + n)).join("")
}

fn text_of(packet: Int) -> Text { Exec.stdin_of(packet - 1) }

test "a speech is changed and changed back, a scene and a role are cut, and old drafts are refused" {
  on_set(() => {
    first = elif
      + person("Barış", plays: ["Ömer"], follows: ["props"])
      + person("Can", follows: ["cast"])
      + person("Su", follows: ["speeches"])
      + answer(1, "Hayır.")
      + draft("8", 1, [("DEFNE", "Gitti.")], cast: ["DEFNE"])
    expect run_command(one_helper, input: first)
      == CommandResult { stdout: saved_line(6) + packets_for_all(1, ["7", "8"]) }

    expect run_command(one_helper, input: all_confirm(1) + answer(2, "Evet.")) == CommandResult {
      stdout: saved_line(5)
        + packet_line(5, "Elif", ["7"])
        + packet_line(6, "Barış", ["7"])
        + packet_line(7, "Su", ["7"]),
    }

    expect run_command(one_helper, input: answer(3, "Hayır.") + omit("8", 2)) == CommandResult {
      stdout: saved_line(2)
        + packet_line(8, "Elif", ["7", "8"])
        + packet_line(9, "Barış", ["7", "8"])
        + packet_line(10, "Can", ["8"])
        + packet_line(11, "Su", ["7", "8"]),
    }

    expect text_of(8).contains("\nSCENE 7, draft 3\nBack to draft 1, ")
    expect text_of(8).contains("\nSCENE 8, draft 2\nCUT: ")

    expect run_command(one_helper, input: all_confirm(8) + without_omer + person("Su"))
      == CommandResult { stdout: saved_line(6) + packets_for_all(12, ["7"]) }
    expect text_of(13).contains("\nROLE CUT: ") and text_of(15).contains("\nCUT: ")

    misspelt = `{"type":"person","name":"Elif","play":["Defne"]}`
    stale = answer(3, "Hayır.") + answer(4, "Evet.") + confirm("Elif", 13) + misspelt
    last = run_command(one_helper, input: without_omer + stale)
    expect last.exit_code == 1 and last.stdout == saved_line(5)
    expect last.stderr.lines().map(line => line.cut(':').0)
      == ["line 2", "line 3", "line 4", "line 5"]
  })
}

test "a page prints a speaker's left-to-right mark as written, and the list shows it up" {
  on_set(() => {
    use_failing_formatter()
    scene = draft("7", 1, [("\u{200e}ÖMER", "Okudun mu?"), ("DEFNE", "Hayır.")])
    result = run_command(command, input: elif + scene)
    expect result.exit_code == 0 and result.stderr.contains("plain text")
    expect read_file("ep/packets/1.txt") is some(page)
      and page.contains("\n+   \u{200e}ÖMER: Okudun mu?\n")
    expect outdated_list().ends_with("\nScene 7: nobody plays \u{fffd}ÖMER\n")
  })
}
