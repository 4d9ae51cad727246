// Which actor a speaker's name stands for, and what's said of roles that are cut or unplayed.
import server/scenarios { CommandResult, run_command }
import ../main { command, on_set, one_helper, outdated_list }
import ./lines {
  baris, confirm, draft, draft_without_defne, first_draft, long_past, packet_line, person, reshoot,
  saved_line, schedule,
}

with scenarios

test "an actor whose speech becomes a voice-over gets the marked page" {
  on_set(() => {
    set_up = baris + schedule("7", Clock.now() + 24h)
    expect run_command(command, input: set_up + draft("7", 1, [("ÖMER", "Alo?")]))
      == CommandResult { stdout: saved_line(3) + packet_line(1, "Barış", ["7"]) }

    second = confirm("Barış", 1) + draft("7", 2, [("ÖMER (DIŞ SES)", "Alo?")])
    expect run_command(command, input: second)
      == CommandResult { stdout: saved_line(2) + packet_line(2, "Barış", ["7"]) }
    expect not Exec.stdin_of(1).contains("CUT")
    expect Exec.stdin_of(1).contains("-   ÖMER: Alo?\n+   ÖMER (DIŞ SES): Alo?\n")

    third = confirm("Barış", 2) + draft("7", 3, [("ÖMER(DIŞ SES)", "Defne, sen misin?")])
    expect run_command(command, input: third)
      == CommandResult { stdout: saved_line(2) + packet_line(3, "Barış", ["7"]) }
  })
}

test "a role with a note of its own gets only the scenes that have that note" {
  on_set(() => {
    as_child = draft("8", 1, [], cast: ["DEFNE (ÇOCUK) (DIŞ SES)"])
    input = person("Ada", plays: ["Defne (çocuk)"])
      + draft("7", 1, [("DEFNE (DIŞ SES)", "O yaz.")])
      + as_child
    expect run_command(command, input)
      == CommandResult { stdout: saved_line(3) + packet_line(1, "Ada", ["8"]) }
  })
}

test "a name that's retyped with another apostrophe, a hidden character or no space cuts nobody" {
  on_set(() => {
    company =
      person("Elif", plays: ["Ali'nin annesi"]) + baris + person("Su", plays: ["Defne (çocuk)"])
    speakers: List<Text> = [
      "ALİ´NİN ANNESİ",
      "ALİ`NİN ANNESİ",
      "ALİ＇NİN ANNESİ",
      "ÖMER\u{200b}",
      "\u{feff}Ö\u{ad}MER\u{200e} (DIŞ SES)",
      "DEFNE(ÇOCUK)",
      "DEFNE",
    ]

    scenes = List.filled_by(7, n => draft("{n + 1}", 1, [(speakers[n], "Gel.")]))
    expect run_command(one_helper, input: company + scenes.join("")) == CommandResult {
      stdout: saved_line(10)
        + packet_line(1, "Elif", ["1", "2", "3"])
        + packet_line(2, "Barış", ["4", "5"])
        + packet_line(3, "Su", ["6"]),
    }

    expect outdated_list().cut_text("\n\n").1 == "Scene 7: nobody plays DEFNE\n"
    pages = Exec.stdin_of(0) + Exec.stdin_of(1) + Exec.stdin_of(2)
    for speaker in speakers[..6] { expect pages.contains("\n+   {speaker}: Gel.\n") }

    expect run_command(one_helper, input: reshoot("1", long_past)) == CommandResult {
      exit_code: 1,
      stdout: saved_line(1),
      stderr: "line 1: the scene isn't shot\n",
    }
  })
}

test "an actor who also follows the props is told when their character is cut" {
  on_set(() => {
    with_props = person("Elif", plays: ["Defne"], follows: ["props"])
    _ = run_command(command, input: with_props + first_draft)
    _ = run_command(command, input: draft_without_defne)
    expect Exec.stdin_of(1).contains("ROLE CUT: you no longer play Defne in this scene.\n")
  })
}

test "the list names each speaker whom nobody plays, until somebody does" {
  on_set(() => {
    company = person("Ali", plays: ["Kâmil"])
      + person("Barış", plays: ["Omer"])
      + person("Ada", plays: ["Defne (çocuk)"])
    speeches = [("ÖMER", "Okudun mu?"), ("DEFNE", "Hayır."), ("ÖMER", "Oku."), ("KAMİL", "Yeter.")]
    scene = draft("7", 1, speeches, cast: ["KAMİL", "GARSON"])
    expect run_command(command, input: company + scene)
      == CommandResult { stdout: saved_line(4) + packet_line(1, "Ali", ["7"]) }
    unplayed = "\nScene 7: nobody plays ÖMER\nScene 7: nobody plays DEFNE\n"
    expect outdated_list() == """
      NEEDED BY      SCENE  PERSON  CONFIRMED  NEEDS    STATUS
      not scheduled  7      Ali     nothing    draft 1  packet 1 not confirmed
      {unplayed}
      """

    _ = run_command(command, input: confirm("Ali", 1))
    expect outdated_list() == "Everybody has confirmed their pages.\n{unplayed}"
    _ = run_command(command, input: baris)
    expect outdated_list().ends_with("not confirmed\n\nScene 7: nobody plays DEFNE\n")
  })
}
