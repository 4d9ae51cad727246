// Sample scenes and people for the tests.
import ./script { Content, Duties, Speech }

pub const actor = Duties { plays: ["Defne"] }
pub const props_master = Duties { follows: [:props] }

// A scene in which Defne has one speech.
pub fn defne_says(text: Str) -> Content {
  Content {
    heading: "INT. YALI - NIGHT",
    cast: ["DEFNE", "ÖMER"],
    speeches: [Speech { speaker: "ÖMER", text: "Well?" }, Speech { speaker: "DEFNE", text }],
    props: ["letter"],
  }
}

pub fn without_defne() -> Content {
  Content {
    ..defne_says(""),
    cast: ["ÖMER"],
    speeches: [Speech { speaker: "ÖMER", text: "Well?" }],
  }
}
