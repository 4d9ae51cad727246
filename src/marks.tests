import time
import ./samples { defne_says }
import ./script { Content }

fn page(draft: Int, content: Content) -> Page {
  Page { draft, shoots_at: time.parse("2027-03-02T06:00:00Z"), roles: ["Defne"], content }
}

test "a packet marks each kind of change" {
  rewritten = Content {
    ..defne_says("Yes.\n- Or no."),
    cast: ["DEFNE", "NERİMAN", "ÖMER"],
    props: [],
  }

  sheets: List<Sheet> = [
    Sheet { scene: "7", draft: 4, against: page(1, defne_says("No.")), page: page(4, rewritten) },
    Sheet { scene: "9", draft: 2, against: none, page: none },
  ]

  expect packet_text(Packet { number: 12, person: "Elif", sheets }) == """
    PACKET 12 for Elif
    These pages replace any others that you have of the same scenes. Please confirm them.
    A line with + is new, and one with - is gone.

    SCENE 7, draft 4
    Marked against draft 1, which you confirmed.
      Setting
        INT. YALI - NIGHT
      Shoots
        Tue 2027-03-02 09:00
      You play
        Defne
      Cast
        DEFNE
    +   NERİMAN
        ÖMER
      Props
    -   letter
      Speeches
        ÖMER: Well?
    -   DEFNE: No.
    +   DEFNE: Yes.
    +   - Or no.

    SCENE 9, draft 2
    CUT: this scene no longer needs you. Throw away your pages of it.

    """
}

test "a sheet says when it's all new, and when a change was taken back" {
  sheet = Sheet { scene: "7", draft: 3, against: none, page: page(3, defne_says("No.")) }
  expect sheet_text(sheet).contains("All new") and sheet_text(sheet).contains("+   DEFNE: No.")
  taken_back = sheet_text(Sheet { ..sheet, against: page(1, defne_says("No.")) })
  expect taken_back.contains("Back to draft 1") and not taken_back.contains("\n+")
}

table Word | text: Str {
  yes      | "evet"
  no       | "hayır"
  dash     | "- belki"
}

test "both versions can be read back from the marks" (before: List<Word>, after: List<Word>) {
  old_items = before.map(word => copy word.text)
  new_items = after.map(word => copy word.text)
  text = marked_items(old_items, new_items)
  expect text.lines().filter(line => line[0] != '+').map(line => copy line[4..]) == old_items
  expect text.lines().filter(line => line[0] != '-').map(line => copy line[4..]) == new_items
}

test "any time that can be read can be written" {
  for text in ["0000-01-01T00:00:00Z", "9999-12-31T23:59:59Z"] {
    expect shooting_time(time.parse(text)) != "not scheduled"
  }
}
