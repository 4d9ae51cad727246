// The assistants' list of who holds outdated pages, of the scenes that have a newer draft than was
// shot, and of the speakers whom nobody plays.
import unicode
import ./board { Board, Slot }
import ./holding { Holding }
import ./marks { shooting_time }
import ./printing
import ./script { Page, Scene, is_played_as }
import ./times { soonest_first }

fn confirmed_text(confirmed: Page?) -> Text {
  if confirmed is some(page) { "draft {page.draft}" } else { "nothing" }
}

fn needs_text(held: Holding, wanted: Page?) -> Text {
  page = wanted else return "cut notice"
  needs: Text = if held.is_lost { "fresh copy" } else { "draft {page.draft}" }
  has_moved = held.confirmed is some(confirmed) and confirmed.shoots_at != page.shoots_at
  if has_moved { "{needs}, new time" } else { needs }
}

fn row(board: Board, slot: Slot) -> List<Text> {
  proved require board.standing(slot) is not :settled
  claim result is [_, scene, person, ..] and scene == slot.scene and person == slot.person
  claim if board.holding(slot).is_lost and board.wanted(slot) is some(page) {
    result is [_, _, _, _, needs, _]
      and if board.holding(slot).confirmed is some(had) and had.shoots_at != page.shoots_at {
        needs == "fresh copy, new time"
      } else {
        needs == "fresh copy"
      }
  }

  status = match board.standing(slot) {
    :owed => "not sent yet"
    :unconfirmed(packet) => "packet {packet} not confirmed"
    :settled => panic("a settled slot isn't open")
  }

  [
    if board.is_shot(slot.scene) { "shot" } else { shooting_time(board.needed_at(slot)) },
    slot.scene,
    slot.person,
    confirmed_text(board.holding(slot).confirmed),
    needs_text(board.holding(slot), board.wanted(slot)),
    status,
  ]
}

// The heading, and a row for each person and scene, with the most pressing first and shot scenes
// last.
fn rows(board: Board, take slots: List<Slot>) -> List<List<Text>> {
  proved require every slot in slots { board.standing(slot) is not :settled }
  claim result.size == (old slots).size + 1
  claim every slot in old slots { result.has(row(board, slot)) }

  slots.sort_by(slot => {
    (
      board.is_shot(slot.scene),
      soonest_first(board.needed_at(slot)),
      slot.scene[..],
      slot.person[..],
    )
  })

  header: List<Text> = ["NEEDED BY", "SCENE", "PERSON", "CONFIRMED", "NEEDS", "STATUS"]
  [header] + slots.map(slot => row(board, slot))
}

const all_clear = "Everybody has confirmed their pages.\n"

fn table_of(board: Board) -> Text {
  claim result
    == if board.open_slots().is_empty() {
      all_clear
    } else {
      unicode.format_table(rows(board, board.open_slots()), [])
    }

  slots = board.open_slots()
  if slots.is_empty() { all_clear } else { unicode.format_table(rows(board, slots), []) }
}

fn late_rewrite_line(scene: Str, filmed: Int, latest: Int) -> Text {
  line = "Scene {scene}: shot from draft {filmed}, but the latest is draft {latest}"
  printing.label(line) + "\n"
}

// The shot scenes whose latest draft is newer than the one filmed, by name, with those two numbers.
fn late_rewrites(board: Board) -> List<(Text, Int, Int)> {
  claim every name, scene in board.scenes {
    if scene.filmed is some(filmed) and scene.draft is some(latest) and latest.number > filmed {
      result.has((name, filmed, latest.number))
    }
  }

  claim every (name, filmed, latest) in result {
    board.scenes.get(name)?.filmed == filmed
      and board.scenes.get(name)?.draft?.number == latest
      and latest > filmed
  }

  board.scenes.keys().sorted().filter_map(name => late_rewrite_of(name, board.scenes[name]))
}

fn late_rewrite_of(name: Text, scene: Scene) -> (Text, Int, Int)? {
  filmed: Int = try scene.filmed
  latest: Int = try scene.draft?.number
  if latest > filmed { (name, filmed, latest) } else { none }
}

fn unplayed_line(scene: Str, speaker: Str) -> Text {
  printing.label("Scene {scene}: nobody plays {speaker}") + "\n"
}

// The scenes and their speakers whom nobody plays, by scene and then by first speech.
fn unplayed(board: Board) -> List<(Text, Text)> {
  // Every speaker in the latest draft of a scene that isn't shot is here, unless somebody plays
  // them. That person then has a page of the scene, by `script.speaker_has_page`.
  claim every name, scene in board.scenes {
    if scene.filmed is none and scene.draft?.content is some(content) {
      every speech in content.speeches {
        if speech.speaker is some(speaker) {
          result.has((name, speaker)) or any _, duties in board.people {
            any role in duties.plays { is_played_as(speaker, role) }
          }
        }
      }
    }
  }

  roles = board.people.values().flat_map(duties => copy duties.plays)
  prove every role in roles {
    any _, duties in board.people { duties.plays.has(role) }
  }

  names = board.scenes.keys().sorted()
  found = names.flat_map(name => unplayed_in(name, board.scenes[name], roles))
  prove every name, scene in board.scenes {
    names.has(name) and every line in unplayed_in(name, scene, roles) { found.has(line) }
  }

  found
}

fn unplayed_in(name: Text, scene: Scene, roles: [Text]) -> List<(Text, Text)> {
  claim if scene.filmed is none and scene.draft?.content is some(content) {
    every speech in content.speeches {
      if speech.speaker is some(speaker) {
        result.has((name, speaker)) or any role in roles { is_played_as(speaker, role) }
      }
    }
  }

  if scene.filmed is not none { return [] }
  content = scene.draft?.content else return []
  content.unplayed_speakers(roles).map(speaker => (name, speaker))
}

pub fn report(board: Board) -> Text {
  claim result.starts_with(table_of(board))
  claim if late_rewrites(board).is_empty() and unplayed(board).is_empty() {
    result == table_of(board)
  }

  claim every (scene, filmed, latest) in late_rewrites(board) {
    result.contains(late_rewrite_line(scene, filmed, latest))
  }

  claim every (scene, speaker) in unplayed(board) { result.contains(unplayed_line(scene, speaker)) }

  late =
    late_rewrites(board).map(((scene, filmed, latest)) => late_rewrite_line(scene, filmed, latest))
  lines = late + unplayed(board).map(((scene, speaker)) => unplayed_line(scene, speaker))
  if lines.is_empty() { table_of(board) } else { "{table_of(board)}\n{lines.join("")}" }
}
