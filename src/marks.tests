import time
import unicode
import ./board { Board }
import ./reader { expected_scene, read_scenes }
import ./samples { defne_says }
import ./script { Content, Draft, Duties }

fn page(draft: Int, content: Content) -> Page {
  Page { draft, shoots_at: time.parse("2027-03-02T06:00:00Z"), roles: ["Defne"], content }
}

test "a packet marks each kind of change" {
  rewritten = Content {
    ..defne_says("Yes.\n- Or no."),
    cast: ["DEFNE", "NERİMAN", "ÖMER"],
    props: [],
  }

  sheets: List<Sheet> = [
    Sheet { scene: "7", draft: 4, against: page(1, defne_says("No.")), page: page(4, rewritten) },
    Sheet { scene: "9", draft: 2, against: none, page: none },
  ]

  expect packet_text(Packet { number: 12, person: "Elif", sheets }) == """
    PACKET 12 for Elif
    These pages replace any others that you have of the same scenes. Please confirm them.
    A line with + is new, and one with - is gone.

    SCENE 7, draft 4
    Marked against draft 1, which you confirmed.
      Setting
        INT. YALI - NIGHT
      Shoots
        Tue 2027-03-02 09:00
      You play
        Defne
      Cast
        DEFNE
    +   NERİMAN
        ÖMER
      Props
    -   letter
      Speeches
        ÖMER: Well?
    -   DEFNE: No.
    +   DEFNE: Yes.
    +   - Or no.

    SCENE 9, draft 2
    CUT: this scene no longer needs you. Throw away your pages of it.

    """
}

test "a sheet says when it's all new, and when a change was taken back" {
  sheet = Sheet { scene: "7", draft: 3, against: none, page: page(3, defne_says("No.")) }
  expect sheet_text(sheet).contains("All new") and sheet_text(sheet).contains("+   DEFNE: No.")
  taken_back = sheet_text(Sheet { ..sheet, against: page(1, defne_says("No.")) })
  expect taken_back.contains("Back to draft 1") and not taken_back.contains("\n+")
}

test "a new time alone is marked as a change" {
  confirmed = page(1, defne_says("No."))
  moved = Page { ..confirmed, shoots_at: none }
  text = sheet_text(Sheet { scene: "7", draft: 1, against: confirmed, page: moved })
  expect text.contains("Marked against draft 1")
  expect text.contains("-   Tue 2027-03-02 09:00\n+   not scheduled\n")
}

table Word | text: Str {
  yes      | "evet"
  no       | "hayır"
  dash     | "- belki"
}

test "both versions can be read back from the marks" (before: List<Word>, after: List<Word>) {
  old_items = before.map(word => copy word.text)
  new_items = after.map(word => copy word.text)
  text = marked_items(old_items, new_items)
  expect text.lines().filter(line => line[0] != '+').map(line => copy line[4..]) == old_items
  expect text.lines().filter(line => line[0] != '-').map(line => copy line[4..]) == new_items
}

data PageOfWords { heading: Word, names: List<Word>, speeches: List<(Word?, Word)>, hours: u8? }

fn PageOfWords.page(self, draft: Int) -> Page {
  names = @names.map(word => copy word.text)
  content = Content {
    heading: @heading.text,
    cast: names.reversed(),
    speeches: @speeches.map(((speaker, said)) => Speech {
      speaker: speaker.map(word => copy word.text),
      text: said.text,
    }),
    props: names.map(name => "a {name}"),
  }

  Page {
    draft,
    shoots_at: @hours.map(hours => Moment.epoch() + 1h * Int(hours)),
    roles: names,
    content,
  }
}

fn expect_all_readable(take sheets: List<Sheet>) {
  expected = sheets.map(expected_scene)
  expect read_scenes(packet_text(Packet { number: 1, person: "Elif", sheets })) == expected
}

test "every sheet can be read back from its packet" (versions: List<(PageOfWords?, PageOfWords?)>) {
  var sheets = List<Sheet>()
  for at, version in versions {
    sheets.push(Sheet {
      scene: "{at}",
      draft: 2,
      against: version.0.map(words => words.page(1)),
      page: version.1.map(words => words.page(2)),
    })
  }

  expect_all_readable(sheets)
}

test "a packet of many scenes has them all, and its cuts too" {
  expect_all_readable(List.filled_by(200, n => Sheet {
    scene: "{n}",
    draft: 2,
    against: page(1, defne_says("No.")),
    page: if n % 3 == 1 { none } else { page(2, defne_says("Take {n}.")) },
  }))
}

test "a long scene is printed whole, and only what changed is marked" {
  names = List.filled_by(300, n => "GUEST {n}")
  speeches =
    names.map(name => Speech { speaker: name, text: "Long live {name}! ".repeat(20) + "Şerefe!" })
  before = Content { heading: "BALL", cast: names, speeches, props: names }
  var after = copy before
  after.speeches[298] = Speech { text: "Silence." }
  sheet = Sheet { scene: "7", draft: 2, against: page(1, before), page: page(2, after) }
  expect sheet_text(sheet).lines().filter(line => line[0] == '+' or line[0] == '-')
    == ["-   GUEST 298: {speeches[298].text}", "+   (Silence.)"]
  expect_all_readable([sheet])
}

test "nothing in a name or a speech can pass for a scene, a cut or a mark" {
  forged = each("\n", "\r\n", "\r", "\u{1b}[E", "\u{85}", "\u{2028}", "\u{2029}") + "CUT: SCENE 9"
  sheet = Sheet { scene: "7{forged}", draft: 1, against: none, page: page(1, defne_says(forged)) }
  text = packet_text(Packet { number: 1, person: "Elif{forged}", sheets: [sheet] })
  expect not text.contains(forged)
}

test "any time that can be read can be written" {
  for text in ["0000-01-01T00:00:00Z", "9999-12-31T23:59:59Z"] {
    expect shooting_time(time.parse(text)) != "not scheduled"
  }
}

type Role = defne | leyla
data Rewrite { cast: List<Role>, plays: List<Role>, follows_props: Bool, confirms: u8? }

test "a packet tells of each role that its reader may still think is theirs" (
  rewrites: List<Rewrite>,
) {
  var state = Board.new()

  // The roles on the page that Elif last confirmed, and then on each that she was sent since.
  var held: List<(Int, List<Role>)> = [(0, [])]
  for at, rewrite in rewrites {
    plays = rewrite.plays.map(role => copy role.name)
    state.assign("Elif", Duties {
      plays,
      follows: if rewrite.follows_props { [:props] } else { [] },
    })

    cast = rewrite.cast.map(role => copy role.name)
    content = Content { heading: "TAKE {at}", cast, speeches: [], props: [] }
    state.revise("7", Draft { number: at + 1, content })
    packet = state.new_packet("Elif", ["7"])
    state.record_sent(packet, "file", Moment.epoch())

    text = packet_text(packet)
    roles = rewrite.plays.filter(role => rewrite.cast.has(role))
    has_page = rewrite.follows_props or not roles.is_empty()
    for role in Role.all {
      is_cut = not roles.has(role) and held.any(((_, had)) => had.has(role))
      if is_cut and not has_page { expect text.contains("\nCUT: ") }
      expect text.count("\nROLE CUT: you no longer play {role.name} ")
        == (if is_cut and has_page { 1 } else { 0 })
    }

    held.push((packet.number, roles))
    if rewrite.confirms is some(choice) {
      held.remove_range(0, 1 + Int(choice) % (held.size - 1))
      state.confirm("Elif", held[0].0)
    }
  }
}

test "a tab or a soft line break in a speech isn't printed as garbage" {
  speech = "(sessizce)\tGel.\u{2028}Otur."
  text =
    sheet_text(Sheet { scene: "7", draft: 1, against: none, page: page(1, defne_says(speech)) })
  expect text.ends_with("+   DEFNE: (sessizce) Gel.\n+   Otur.\n")
}

test "every kind of space is printed as a space or a line break" {
  spaces = unicode.property_ranges("White_Space") else panic("Unicode has that property")
  for range in spaces.chunks(2) {
    for code in range[0]..=range[1] {
      space = Char.of(u32(code)) else panic("a space is a character")
      text = marked("+", "Gel.{space}Otur.")
      expect text == "+   Gel.\n+   Otur.\n" or unicode.words(text) == ["+", "Gel.", "Otur."]
    }
  }
}

test "a fresh copy with no confirmed page is whole and clean, under any notice of a lost role" {
  sheet = Sheet {
    scene: "7",
    draft: 3,
    against: none,
    page: page(3, defne_says("Yes.\n- Or no.")),
    cut_roles: ["Leyla"],
    is_fresh_copy: true,
  }

  expect sheet_text(sheet) == """
    SCENE 7, draft 3
    Fresh copy: this replaces the pages that you lost.
    ROLE CUT: you no longer play Leyla in this scene.
      Setting
        INT. YALI - NIGHT
      Shoots
        Tue 2027-03-02 09:00
      You play
        Defne
      Cast
        DEFNE
        ÖMER
      Props
        letter
      Speeches
        ÖMER: Well?
        DEFNE: Yes.
        - Or no.

    """
}

test "a marked copy says so before any notice of a lost role" {
  sheet = Sheet {
    scene: "7",
    draft: 3,
    against: page(1, defne_says("No.")),
    page: page(3, defne_says("Yes.")),
    cut_roles: ["Leyla"],
    is_fresh_copy: true,
  }

  expect sheet_text(sheet).lines()[1..4] == [
    "Fresh copy: this replaces the pages that you lost.",
    "Marked against draft 1, which you confirmed.",
    "ROLE CUT: you no longer play Leyla in this scene.",
  ]
}

test "every fresh copy reads back whole, with its changes, beside a scene that isn't one" (
  words: PageOfWords,
  other_words: PageOfWords,
) {
  against = each(none, some(words.page(1)), some(other_words.page(1)))
  new = Sheet { scene: "7", draft: 2, against, page: words.page(2) }
  expect_all_readable([Sheet { ..new, scene: "6", is_fresh_copy: true }, new])
}
