// The lines that stream in, each of which is one JSON object.
import json { Json }
import unicode
import ./board { Board, Slot }
import ./holding { PacketNumber }
import ./script { Content, Draft, DraftNumber, Duties, Part }

type Name = Text where not unicode.trim(it).is_empty(), "can't be blank"

pub type Event =
  | draft(NewDraft)
  | omit(Omission)
  | schedule(NewTime)
  | shot(Filming)
  | reshoot(NewTime)
  | person(Assignment)
  | confirm(Confirmation)
  | lost(Loss)

// A draft is the whole scene. No list has a default, since leaving one out would cut people.
pub data NewDraft {
  scene: Name,
  draft: DraftNumber,
  heading: Text,
  cast: List<Name>,
  speeches: List<NewSpeech>,
  props: List<Name>,
}

pub data NewSpeech { speaker: Name? = none, text: Text }
pub data Omission { scene: Name, draft: DraftNumber }
pub data NewTime { scene: Name, at: TimeOrNull }
pub data Filming { scene: Name, draft: DraftNumber }
pub data Assignment { name: Name, plays: List<Name> = [], follows: List<Part> = [] }
pub data Confirmation { person: Name, packet: PacketNumber }
pub data Loss { person: Name }

// A field of type `Moment?` could be left out. One of this type may be null, but has to be there.
pub data TimeOrNull { moment: Moment? }

TimeOrNull is StandIn {
  fn stand_in(self) -> Moment? { @moment }
  fn from_stand_in(take moment: Moment?) -> TimeOrNull? { TimeOrNull { moment } }
}

Event is Json { tag = :member("type") }

// An unknown field is refused, so that a misspelled one can't pass for a missing one.
pub fn parse(line: [u8]) -> Event { json.decode_strict<Event>(line) }

// Editors differ in how they encode a letter such as ş, and that isn't a rewrite.
fn tidy(text: Str) -> Text { unicode.nfc(unicode.trim(text)) }

// Nor is a new order of the cast or the props.
fn tidy_names(names: [Name]) -> List<Text> { names.map(name => tidy(name)).sorted() }

fn NewDraft.content(self) -> Content {
  Content {
    heading: tidy(@heading),
    cast: tidy_names(@cast),
    speeches: @speeches.map(speech => script.Speech {
      speaker: speech.speaker.map(name => tidy(name)),
      text: tidy(speech.text),
    }),
    props: tidy_names(@props),
  }
}

pub fn Event.apply_to(self, edit board: Board) {
  // Every kind of line reaches the scene or the person that its tidied name stands for.
  claim match self {
    :draft(new) => if succeeds {
      board.scenes.get(tidy(new.scene))?.draft
        == Draft { number: new.draft, content: new.content() }
    }
    :omit(omitted) => if succeeds {
      board.scenes.get(tidy(omitted.scene))?.draft == Draft { number: omitted.draft, content: none }
    }
    :schedule(new) => if succeeds {
      board.scenes.get(tidy(new.scene)) is some(scene) and scene.shoots_at == new.at.moment
    } else {
      board.is_shot(tidy(new.scene)) and board.scenes[tidy(new.scene)].shoots_at != new.at.moment
    }
    :shot(shot) => if succeeds {
      board.scenes.get(tidy(shot.scene))?.filmed == shot.draft
    } else {
      (board.scenes.get(tidy(shot.scene))?.draft?.number else 0) < shot.draft
    }
    :reshoot(new) => if succeeds {
      board.scenes.get(tidy(new.scene)) is some(scene)
        and scene.filmed is none
        and scene.shoots_at == new.at.moment
    } else {
      not board.was_ever_shot(tidy(new.scene))
    }
    :person(new) => succeeds
      and board.people.get(tidy(new.name))
        == Duties { plays: tidy_names(new.plays), follows: new.follows }
    :confirm(confirmed) =>
      succeeds == ((old board).dispatches.get(confirmed.packet)?.person == tidy(confirmed.person))
    :lost(loss) => succeeds == (old board).people.has(tidy(loss.person)) and every slot: Slot {
      if succeeds and slot.person == tidy(loss.person) {
        board.holding(slot).is_after_losing((old board).holding(slot))
      }
    }
  }

  claim if fails { identical(board, old board) }

  match self {
    :draft(new) =>
      board.revise(tidy(new.scene), Draft { number: new.draft, content: new.content() })
    :omit(omitted) =>
      board.revise(tidy(omitted.scene), Draft { number: omitted.draft, content: none })
    :schedule(new) => board.schedule(tidy(new.scene), new.at.moment)
    :shot(shot) => board.mark_shot(tidy(shot.scene), shot.draft)
    :reshoot(new) => board.reshoot(tidy(new.scene), new.at.moment)
    :person(new) =>
      board.assign(tidy(new.name), Duties { plays: tidy_names(new.plays), follows: new.follows })
    :confirm(confirmed) => board.confirm(tidy(confirmed.person), confirmed.packet)
    :lost(loss) => board.lose_pages(tidy(loss.person))
  }
}
