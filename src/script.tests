import ./samples { actor, defne_says, props_master, without_defne }

fn scene_of(content: Content?, number: DraftNumber = 1) -> Scene {
  Scene { draft: Draft { number, content } }
}

// Whether the person is affected when `defne_says("No.")` is rewritten as `content`.
fn affects(content: Content?, duties: Duties) -> Bool {
  before = scene_of(defne_says("No.")).page_for(duties)
  not reads_the_same(before, scene_of(content, 2).page_for(duties))
}

const wardrobe = Duties { follows: [:cast] }
const sound = Duties { follows: [:speeches] }
const other_actor = Duties { plays: ["Neriman"] }

fn affected_by(content: Content?) -> List<Duties> {
  everybody: List<Duties> = [actor, other_actor, wardrobe, sound, props_master]
  everybody.filter(duties => affects(content, duties))
}

test "a change affects those who act in the scene, or follow that part" {
  same = defne_says("No.")
  expect affected_by(same).is_empty()
  expect affected_by(defne_says("Yes.")) == [actor, sound]
  expect affected_by(Content { ..same, props: ["ring"] }) == [props_master]
  expect affected_by(Content { ..same, cast: same.cast + ["NERİMAN"] })
    == [actor, other_actor, wardrobe]
  expect affected_by(Content { ..same, heading: "EXT. PIER" })
    == [actor, wardrobe, sound, props_master]
  expect affected_by(none) == [actor, wardrobe, sound, props_master]
}

test "a new shooting time changes the page" {
  scene = scene_of(defne_says("No."))
  moved = Scene { ..scene, shoots_at: Moment.epoch() }
  expect not reads_the_same(scene.page_for(actor), moved.page_for(actor))
}

test "an actor has a page if their character is listed or speaks" {
  expect scene_of(without_defne()).page_for(actor) is none
  expect scene_of(Content { ..defne_says("No."), cast: [] }).page_for(actor) is not none
  expect scene_of(Content { ..defne_says("No."), speeches: [] }).page_for(actor) is not none
}

test "a scene that's only scheduled has no pages" {
  expect Scene { shoots_at: Moment.epoch() }.page_for(props_master) is none
}

test "Turkish names match whatever their case" {
  expect character_key("IŞIK") == character_key("Işık")
  expect character_key("İPEK") == character_key("ipek")
  expect character_key("ÖMER") == character_key("O\u{308}mer")
  expect character_key("ÖMER") != character_key("Omer")
}

test "somebody with several duties gets the parts for all of them" {
  whole = defne_says("No.")
  page = scene_of(whole).page_for(Duties { plays: ["Neriman", "Ömer", "Defne"], follows: [:props] })
  expect page == Page { draft: 1, shoots_at: none, roles: ["Ömer", "Defne"], content: whole }
}

test "an actor has their page however their character's name was typed" {
  (written, typed) = each(
    ("NERİMAN", "Neri\u{307}man"),  // Python and JavaScript lower the case of İ like this.
    ("DEFNE'NİN ANNESİ", "Defne’nin Annesi"),
    ("AYŞE HANIM", "Ayşe  Hanım"),
    ("AYŞE HANIM", "Ayşe\u{a0}Hanım"),
    ("KAMİL", "Kâmil"),
  )

  scene = scene_of(Content { ..without_defne(), cast: [written] })
  expect scene.page_for(Duties { plays: [typed] }) is not none
}

// Each is one sign of a name, with ways in which it gets typed.
table Sign   | spellings: Str {
  a          | "a|A|â|Â|a\u{302}|A\u{302}"
  i          | "i|ı|I|İ|i\u{307}|I\u{307}|î|Î|i\u{302}|I\u{302}|ı\u{302}|İ\u{302}"
  u          | "u|U|û|Û|u\u{302}|U\u{302}"
  u_umlaut   | "ü|Ü|u\u{308}|U\u{308}"
  s          | "s|S"
  s_cedilla  | "ş|Ş|s\u{327}|S\u{327}"
  o          | "o|O"
  o_umlaut   | "ö|Ö|o\u{308}|O\u{308}"
  o_hat      | "ô|Ô|o\u{302}|O\u{302}"
  apostrophe | "'|’|‘|ʼ|´|`|＇"
  note       | "K(K)|K (K)|K  (K)|K\u{a0}(K)|K \u{200b} (K)"
  gap        | "A A|A  A|A\u{a0}A|A\tA|A \u{202f}A"
}

fn spell(signs: [(Sign, u8)]) -> Text {
  signs
    .map(((sign, choice)) => {
      ways = sign.spellings.split('|').list()
      copy ways[Int(choice) % ways.size]
    })
    .join("")
}

test "names match just if they have the same signs, however each is typed" (
  signs: List<(Sign, u8, u8)>,
  last: (Sign, u8),
  other_last: (Sign, u8),
) {
  written = spell(signs.map(((sign, choice, _)) => (sign, choice)) + [last])
  typed = spell(signs.map(((sign, _, choice)) => (sign, choice)) + [other_last])
  scene = scene_of(Content { heading: "PIER", cast: [written], speeches: [], props: [] })
  expect (scene.page_for(Duties { plays: [typed] }) is not none) == (last.0 == other_last.0)
}

fn is_cast(written: Str, role: Str, is_speaker: Bool) -> Bool {
  cast: List<Text> = if is_speaker { [] } else { [written] }
  speeches: List<Speech> = if is_speaker { [Speech { speaker: written, text: "Alo?" }] } else { [] }
  scene = scene_of(Content { heading: "PIER", cast, speeches, props: [] })
  scene.page_for(Duties { plays: [role] }) is not none
}

test "no note in brackets after a character's name cuts its actor" (
  name: Text,
  note: Text,
  is_speaker: Bool,
) {
  gap = each("", " ", "  ", "\u{a0}")
  expect is_cast("K{name}{gap}({note})", "K{name}", is_speaker)
}

table Piece | text: Str {
  letter    | "Ö"
  space     | " "
  open      | "("
  close     | ")"
}

test "a name is a part for just the roles that are all of it, or all before a bracket" (
  pieces: List<Piece>,
  is_speaker: Bool,
) {
  written = "K" + pieces.map(piece => piece.text).join("")
  for kept in 0..=pieces.size {
    role = "K" + pieces[..kept].map(piece => piece.text).join("")
    next = pieces[kept..].first_where(piece => piece is not :space)
    expect is_cast(written, role, is_speaker) == (next is none or next == :open)

    // A role isn't shortened.
    expect is_cast(role, written, is_speaker) == (next is none)
  }
}

test "no invisible character, anywhere in a name or a role, cuts its actor or loses their role" {
  ranges = unicode.property_ranges(each("Cf", "Default_Ignorable_Code_Point"))
    else panic("Unicode has that property")

  // These have an accent that's apart from its letter, and a space on each side of a word.
  name = each("DEFNE", "O\u{308}MER'I\u{307}N (A) B")
  for range in ranges.chunks(2) {
    for code in range[0]..=min(range[1], range[0] + 127) {
      hidden = Char.of(u32(code)) else panic("it's a character")
      for at in unicode.char_indices(name).map(found => found.0) + [name.size] {
        retyped = "{name[..at]}{hidden}{name[at..]}"
        expect is_cast(retyped, name, is_speaker: true)
          and is_cast(name, retyped, is_speaker: false)
        page = Page { draft: 1, shoots_at: none, roles: [retyped], content: without_defne() }
        expect page.has_role(name)
      }
    }
  }
}
