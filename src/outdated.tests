import ./samples { actor, defne_says, props_master, without_defne }
import ./script { Content, Draft, Duties, Speech }

test "the list has everybody who isn't settled, and the soonest scene first" {
  var state = Board.new()
  state.assign("Elif", actor)
  state.assign("Barış", props_master)
  expect report(state) == "Everybody has confirmed their pages.\n"

  for scene in ["7", "9"] {
    state.revise(scene, Draft { number: 1, content: defne_says("No.") })
  }

  state.schedule("9", Moment.epoch())
  state.record_sent(state.new_packet("Elif", ["7", "9"]), "file", Moment.epoch())
  state.record_sent(state.new_packet("Barış", ["9"]), "file", Moment.epoch())
  state.confirm("Elif", 1)
  state.revise("9", Draft { number: 2, content: without_defne() })
  expect report(state) == """
    NEEDED BY             SCENE  PERSON  CONFIRMED  NEEDS       STATUS
    Thu 1970-01-01 03:00  9      Barış   nothing    draft 2     packet 2 not confirmed
    Thu 1970-01-01 03:00  9      Elif    draft 1    cut notice  not sent yet
    not scheduled         7      Barış   nothing    draft 1     not sent yet

    Scene 7: nobody plays ÖMER
    Scene 9: nobody plays ÖMER

    """

  state.schedule("7", Moment.epoch())
  expect report(state).contains("7      Elif    draft 1    draft 1, new time  not sent yet")
}

test "a long list has a line for every person and scene, by time, scene and name" {
  var state = Board.new()
  people = List.filled_by(20, n => "crew{n.zero_pad(2)}")
  for person in people.reversed() { state.assign(person, props_master) }
  for scene in 100..130 {
    state.revise("{scene}", Draft { number: 1, content: defne_says("No.") })
    if scene >= 110 {
      state.schedule("{scene}", Moment.epoch() + 1h * (12 - scene / 10))
    }
  }

  var expected = List<Text>()
  for first in [120, 110, 100] {
    for scene in first..first + 10 { expected += people.map(person => "{scene} {person}") }
  }

  list = report(state)
  listed =
    list.cut_text("\n\n").0.lines()[1..].map(line => line[22..].words().list()[..2].join(" "))
  expect listed == expected
}

test "a scene that's put off is listed by the time on the person's pages" {
  var state = Board.new()
  state.assign("Elif", actor)
  for scene in ["7", "9"] {
    state.revise(scene, Draft { number: 1, content: defne_says("No.") })
  }

  state.schedule("7", Moment.epoch() + 1h)
  state.schedule("9", Moment.epoch())
  state.record_sent(state.new_packet("Elif", ["9"]), "file", Moment.epoch())
  state.schedule("9", Moment.epoch() + 24h)
  expect report(state).lines()[1].starts_with("Thu 1970-01-01 03:00  9 ")
}

test "a shot scene has rows only for its cuts, which come last, by scene and then person" {
  var state = Board.new()
  state.assign("Elif", Duties { ..actor, follows: [:props] })
  state.assign("Ada", actor)
  state.assign("Barış", Duties { plays: ["Ömer"] })
  for hours, scene in ["7", "10"] {
    state.revise(scene, Draft { number: 1, content: defne_says("No.") })
    state.schedule(scene, Moment.epoch() + 1h * hours)
    for person in ["Elif", "Ada"] {
      state.record_sent(state.new_packet(person, [scene]), "file", Moment.epoch())
    }

    state.revise(scene, Draft { number: 2, content: without_defne() })
    state.mark_shot(scene, 2)
  }

  state.record_sent(state.new_packet("Ada", ["7"]), "file", Moment.epoch())
  state.revise("9", Draft { number: 1, content: without_defne() })
  expect report(state) == """
    NEEDED BY      SCENE  PERSON  CONFIRMED  NEEDS       STATUS
    not scheduled  9      Barış   nothing    draft 1     not sent yet
    not scheduled  9      Elif    nothing    draft 1     not sent yet
    shot           10     Ada     nothing    cut notice  not sent yet
    shot           10     Elif    nothing    draft 2     not sent yet
    shot           7      Ada     nothing    cut notice  packet 5 not confirmed
    shot           7      Elif    nothing    draft 2     not sent yet

    """
}

// These are in the order of the table's ties.
table Place | scene: Str {
  ten       | "10"
  seven     | "7"
  seven_a   | "7A"
}

table Role | typed: Str {
  omer     | "Ömer"
  misspelt | "Omer"
  defne    | "Defne"
  child    | "Defne (çocuk)"
}

table Speaker | written: Str     | roles: List<Role> {
  omer        | "ÖMER"           | [:omer]
  lower_case  | "Ömer"           | [:omer]
  voice_over  | "ÖMER (DIŞ SES)" | [:omer]
  defne       | "DEFNE"          | [:defne]
  child       | "DEFNE (ÇOCUK)"  | [:defne, :child]
}

type Change = write(Place, List<Speaker?>) | omit(Place) | cast(is_elif: Bool, List<Role>)

fn content_with(speakers: [Speaker?]) -> Content {
  speeches = speakers.map(speaker => Speech { speaker: copy speaker?.written, text: "Alo?" })
  Content { heading: "PIER", cast: ["GARSON"], speeches, props: [] }
}

test "each speaker has an actor who gets the scene, or else is listed" (changes: List<Change>) {
  var state = Board.new(), speakers = Map<Place, List<Speaker?>>(), roles = Map<Text, List<Role>>()
  state.assign("Sound", Duties { follows: [:speeches] })
  for at, change in changes {
    match change {
      :write(place, speaking) => {
        state.revise(place.scene, Draft { number: at + 1, content: content_with(speaking) })
        speakers[place] = speaking
      }
      :omit(place) => {
        state.revise(place.scene, Draft { number: at + 1, content: none })
        speakers[place] = []
      }
      :cast(is_elif, played) => {
        person = if is_elif { "Elif" } else { "Barış" }
        state.assign(person, Duties { plays: played.map(role => copy role.typed) })
        roles[person] = played
      }
    }
  }

  var expected = List<Text>()
  for place in Place.all {
    for speaking in speakers.get(place) else [] {
      speaker = speaking else continue
      actors = roles.keys().filter(name => roles[name].any(role => speaker.roles.has(role)))
      expect actors.all(person => state.wanted(Slot { person, scene: place.scene }) is not none)
      if actors.is_empty() {
        expected.push_unique("Scene {place.scene}: nobody plays {speaker.written}\n")
      }
    }
  }

  list = report(state)
  expect list.cut_text("\n\n").1 == if expected.is_empty() { none } else { expected.join("") }
}

test "a line break in a name can't add a line to the list" {
  var state = Board.new()
  speeches: List<Speech> = [Speech { speaker: "ALİ\nCAN", text: "Alo?" }]
  state.revise("7\n", Draft { number: 1, content: Content { ..content_with([]), speeches } })
  expect report(state) == all_clear + "\nScene 7\u{fffd}: nobody plays ALİ\u{fffd}CAN\n"
  state.mark_shot("7\n", 1)
  state.revise("7\n", Draft { number: 2, content: none })
  expect report(state)
    == all_clear + "\nScene 7\u{fffd}: shot from draft 1, but the latest is draft 2\n"
}

test "late rewrites are named by scene, before the unplayed speakers of scenes that aren't shot" {
  var state = Board.new()
  for scene in ["7", "8", "10", "1"] {
    state.revise(scene, Draft { number: 2, content: without_defne() })
  }

  for scene in ["7", "8", "10"] { state.mark_shot(scene, 2) }
  expect report(state) == all_clear + "\nScene 1: nobody plays ÖMER\n"

  state.revise("7", Draft { number: 5, content: none })
  state.mark_shot("10", 1)
  expect report(state) == """
    Everybody has confirmed their pages.

    Scene 10: shot from draft 1, but the latest is draft 2
    Scene 7: shot from draft 2, but the latest is draft 5
    Scene 1: nobody plays ÖMER

    """

  for (scene, filmed) in [("7", 5), ("10", 2), ("1", 2)] { state.mark_shot(scene, filmed) }
  expect report(state) == all_clear
}

test "a lost page is listed as a fresh copy until a later packet is confirmed, and a cut as a cut" {
  var state = Board.new()
  state.assign("Can", props_master)
  for scene in ["6", "7", "8"] {
    state.revise(scene, Draft { number: 1, content: content_with([]) })
  }

  state.record_sent(state.new_packet("Can", ["6", "7", "8"]), "file", Moment.epoch())
  state.lose_pages("Can")
  state.confirm("Can", 1)
  state.mark_shot("6", 1)
  state.schedule("7", Moment.epoch())
  state.revise("8", Draft { number: 2, content: none })
  state.revise("9", Draft { number: 1, content: content_with([]) })
  expect report(state) == """
    NEEDED BY             SCENE  PERSON  CONFIRMED  NEEDS                 STATUS
    Thu 1970-01-01 03:00  7      Can     draft 1    fresh copy, new time  not sent yet
    not scheduled         8      Can     draft 1    cut notice            not sent yet
    not scheduled         9      Can     nothing    draft 1               not sent yet

    """

  state.record_sent(state.new_packet("Can", ["7", "8", "9"]), "file", Moment.epoch())
  expect report(state)
    .contains("7      Can     draft 1    fresh copy, new time  packet 2 not confirmed")
  state.confirm("Can", 2)
  expect report(state) == all_clear
}
