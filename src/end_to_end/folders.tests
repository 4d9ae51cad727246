// A folder that's in use, has lost its saved state, or is moved while the worker runs.
import file_details
import io
import json
import server/scenarios {
  CommandResult, read_file, remove_file, run_command, start_command, wait, write_file,
}
import ../main {
  all_files, command, command_for, on_set, outdated_list, sent, use_failing_formatter,
}
import ./lines {
  baris, crew, draft, elif, first_draft, packet_line, saved_line, second_draft, shoots_soon,
}

with scenarios

test "a second worker, or a damaged board, stops the run and changes nothing" {
  on_set(() => {
    first = start_command(command)
    wait(1s)
    expect run_command(command, input: elif)
      == CommandResult { exit_code: 3, stderr: "sides: another worker is using the folder\n" }
    first.close_input()
    expect first.wait_for_exit(1s) == 0

    write_file("ep/board", "junk")
    expect run_command(command, input: elif).exit_code == 3 and read_file("ep/board") == "junk"
  })
}

test "packets with no saved state stop the run, which changes nothing" {
  on_set(() => {
    if each(true, false) {
      _ = run_command(command, input: elif + first_draft)
      remove_file("ep/board")
    } else {
      write_file("ep/packets/1.txt", "PACKET 1 for Elif\n")
    }

    before = all_files()
    result = run_command(command, input: baris + draft("7", 1, [("ÖMER", "Alo?")]))
    expect result.exit_code == 3 and result.stdout == "" and result.stderr.contains(`"board"`)
    expect all_files() == before
  })
}

test "a folder with neither packets nor saved state starts afresh" {
  on_set(() => {
    write_file(each("ep/call-sheet.txt", "ep/packets/.DS_Store", "ep/packets/notes.txt"), "Day 1\n")
    expect run_command(command, input: baris + draft("7", 1, [("ÖMER", "Alo?")]))
      == CommandResult { stdout: saved_line(2) + packet_line(1, "Barış", ["7"]) }
  })
}

test "an older board that's put back carries on after the last packet" {
  on_set(() => {
    _ = run_command(command, input: elif)
    older = scenarios.read_file_bytes("ep/board") else panic("there's no board")
    _ = run_command(command, input: crew(9) + first_draft)
    write_file("ep/board", older)
    expect run_command(command, input: second_draft)
      == CommandResult { stdout: saved_line(1) + packet_line(11, "Elif", ["7"]) }
  })
}

type Chore = rewrite | delete_board | back_up_board | restore_board
type Chores = List<Chore> where it.size <= 12

test "whatever is done to the board, no announced packet is written over" (chores: Chores) {
  on_set(() => {
    use_failing_formatter()
    var announced = Map<Text, List<u8>>(), backup: List<u8>? = none
    for at, chore in chores {
      match chore {
        :rewrite => {
          is_lost = not announced.is_empty() and not all_files().has("ep/board")
          result = run_command(command, input: elif + draft("7", at + 1, [("DEFNE", "Take {at}.")]))
          expect result.exit_code == if is_lost { 3 } else { 0 }
          files = result.stdout.lines().filter_map(line => {
            notice = json.parse(line) catch _ { panic("the output isn't JSON") }
            copy notice.at("file").as_text()
          })

          expect files.is_empty() == is_lost
          for file in files {
            _ = announced.get_or_insert("ep/{file}", all_files()["ep/{file}"])
          }
        }
        :delete_board => if all_files().has("ep/board") { remove_file("ep/board") }
        :back_up_board => backup = scenarios.read_file_bytes("ep/board")
        :restore_board => if backup is some(saved) { write_file("ep/board", saved) }
      }

      expect announced.all((file, pages) => all_files().get(file) == pages)
    }
  })
}

test "a worker whose folder is renamed leaves the next episode alone, whose cuts are then told" {
  on_set(() => {
    first = start_command(command)
    first.type_text(elif + shoots_soon + first_draft)
    wait(1m)
    scenarios.main_host().run_function(() => io.rename("ep", "ep12"))
    next_episode = baris + draft("7", 1, [("ÖMER", "Alo?")])
    expect run_command(command, input: next_episode)
      == CommandResult { stdout: saved_line(2) + packet_line(1, "Barış", ["7"]) }
    list = outdated_list()
    wait(10m)
    expect outdated_list() == list
    expect first.wait_for_exit(1s) == 3 and sent(first) == [1]
    expect first.stderr() == "sides: the folder has been moved or replaced\n"
    expect run_command(command, input: draft("7", 2, [("GARSON", "Çay?")]))
      == CommandResult { stdout: saved_line(1) + packet_line(2, "Barış", ["7"]) }
    expect Exec.stdin_of(Exec.calls.size - 1).contains("\nCUT: ")
  })
}

// Gives the name "ep" to the folder "next".
fn replace_folder(is_link: Bool) {
  scenarios.main_host().run_function(() => {
    if is_link {
      io.remove("ep")
      file_details.make_symlink("next", "ep")
    } else {
      io.rename("ep", "this")
      io.rename("next", "ep")
    }
  })
}

test "whenever a folder is replaced, the other is untouched, and its own episode can carry on" {
  is_link = each(false, true)
  head_start = each(10s, 1m)  // Its packet is being formatted, or is waiting to be confirmed.
  next = each("nothing", "a line", "the end of the input", "a signal")
  on_set(() => {
    _ = run_command(command_for("next"), input: crew(1) + draft("7", 1, [("ÖMER", "Alo?")]))
    if is_link {
      _ = run_command(command_for("this"))
      scenarios.main_host().run_function(() => file_details.make_symlink("this", "ep"))
    }

    worker = start_command(command)
    worker.type_text(elif + shoots_soon + first_draft)
    wait(head_start)
    replace_folder(is_link)
    others = all_files().filter((name, _) => not name.starts_with("this/"))
    output = worker.stdout()
    match next {
      "a line" => worker.type_text(second_draft)
      "the end of the input" => worker.close_input()
      "a signal" => worker.signal(:term)
      else => {}
    }

    expect worker.wait_for_exit(11m) == if next == "a signal" { 143 } else { 3 }
    expect worker.stdout() == output
    expect all_files().filter((name, _) => not name.starts_with("this/")) == others
    last = run_command(command_for("this"), input: second_draft)
    expect last.exit_code == 0 and last.stdout.contains(`"person":"Elif"`)
  })
}
