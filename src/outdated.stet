// The assistants' list of who holds outdated pages, of the scenes that have a newer draft than was
// shot, and of the speakers whom nobody plays.
import unicode
import ./board { Board, Slot }
import ./holding { Holding }
import ./marks { shooting_time }
import ./printing
import ./script { Page, Scene, is_played_as }
import ./times { soonest_first }

data Row { needed_by: Text, scene: Text, person: Text, confirmed: Text, needs: Text, status: Text }

const header = Row {
  needed_by: "NEEDED BY",
  scene: "SCENE",
  person: "PERSON",
  confirmed: "CONFIRMED",
  needs: "NEEDS",
  status: "STATUS",
}

fn cells(take row: Row) -> List<Text> {
  claim result is [_, scene, person, _, needs, _]
    and scene == (old row).scene
    and person == (old row).person
    and needs == (old row).needs

  Row { needed_by, scene, person, confirmed, needs, status } = take row
  [needed_by, scene, person, confirmed, needs, status]
}

fn confirmed_text(confirmed: Page?) -> Text {
  if confirmed is some(page) { "draft {page.draft}" } else { "nothing" }
}

fn needs_text(held: Holding, wanted: Page?) -> Text {
  page = wanted else return "cut notice"
  needs: Text = if held.needs_copy(wanted) { "fresh copy" } else { "draft {page.draft}" }
  has_moved = held.confirmed is some(confirmed) and confirmed.shoots_at != page.shoots_at
  if has_moved { "{needs}, new time" } else { needs }
}

fn row(board: Board, slot: Slot) -> Row {
  proved require board.standing(slot) is not :settled
  claim result.scene == slot.scene and result.person == slot.person
  claim if board.holding(slot).is_lost and board.wanted(slot) is some(page) {
    if board.holding(slot).confirmed is some(had) and had.shoots_at != page.shoots_at {
      result.needs == "fresh copy, new time"
    } else {
      result.needs == "fresh copy"
    }
  }

  status = match board.standing(slot) {
    :owed => "not sent yet"
    :unconfirmed(packet) => "packet {packet} not confirmed"
    :settled => panic("a settled slot isn't open")
  }

  Row {
    needed_by: if board.is_shot(slot.scene) {
      "shot"
    } else {
      shooting_time(board.needed_at(slot))
    },
    scene: slot.scene,
    person: slot.person,
    confirmed: confirmed_text(board.holding(slot).confirmed),
    needs: needs_text(board.holding(slot), board.wanted(slot)),
    status,
  }
}

// The cells of the header, and of a row for each person and scene, with the most pressing first and
// shot scenes last.
fn rows(board: Board, take slots: List<Slot>) -> List<List<Text>> {
  proved require every slot in slots { board.standing(slot) is not :settled }
  claim result.size == (old slots).size + 1
  claim every slot in old slots { result.has(cells(row(board, slot))) }

  slots.sort_by(slot => {
    (
      board.is_shot(slot.scene),
      soonest_first(board.needed_at(slot)),
      slot.scene[..],
      slot.person[..],
    )
  })

  [cells(header)] + slots.map(slot => cells(row(board, slot)))
}

const all_clear = "Everybody has confirmed their pages.\n"

fn table_of(board: Board) -> Text {
  claim result
    == if board.open_slots().is_empty() {
      all_clear
    } else {
      unicode.format_table(rows(board, board.open_slots()), [])
    }

  slots = board.open_slots()
  if slots.is_empty() { all_clear } else { unicode.format_table(rows(board, slots), []) }
}

// A shot scene whose latest draft is newer than the one filmed.
data LateRewrite { scene: Text, filmed: Int, latest: Int }

fn LateRewrite.line(self) -> Text {
  printing.label("Scene {@scene}: shot from draft {@filmed}, but the latest is draft {@latest}")
    + "\n"
}

// These are in order of scene name.
fn late_rewrites(board: Board) -> List<LateRewrite> {
  claim every name, scene in board.scenes {
    if scene.filmed is some(filmed) and scene.draft is some(latest) and latest.number > filmed {
      result.has(LateRewrite { scene: name, filmed, latest: latest.number })
    }
  }

  claim every late in result {
    board.scenes.get(late.scene)?.filmed == late.filmed
      and board.scenes.get(late.scene)?.draft?.number == late.latest
      and late.latest > late.filmed
  }

  board.scenes.keys().sorted().filter_map(name => late_rewrite_of(name, board.scenes[name]))
}

fn late_rewrite_of(name: Text, scene: Scene) -> LateRewrite? {
  filmed = try scene.filmed
  latest = try scene.draft?.number
  if latest > filmed { LateRewrite { scene: name, filmed, latest } } else { none }
}

// A speaker whom nobody plays.
data Unplayed { scene: Text, speaker: Text }

fn Unplayed.line(self) -> Text {
  printing.label("Scene {@scene}: nobody plays {@speaker}") + "\n"
}

// These are in order of scene name, and then of first speech.
fn unplayed(board: Board) -> List<Unplayed> {
  // Every speaker in the latest draft of a scene that isn't shot is here, unless somebody plays
  // them. That person then has a page of the scene, by `script.speaker_has_page`.
  claim every name, scene in board.scenes {
    if scene.filmed is none and scene.draft?.content is some(content) {
      every speech in content.speeches {
        if speech.speaker is some(speaker) {
          result.has(Unplayed { scene: name, speaker }) or any _, duties in board.people {
            any role in duties.plays { is_played_as(speaker, role) }
          }
        }
      }
    }
  }

  roles = board.people.values().flat_map(duties => copy duties.plays)
  prove every role in roles {
    any _, duties in board.people { duties.plays.has(role) }
  }

  names = board.scenes.keys().sorted()
  found = names.flat_map(name => unplayed_in(name, board.scenes[name], roles))
  prove every name, scene in board.scenes {
    names.has(name) and every line in unplayed_in(name, scene, roles) { found.has(line) }
  }

  found
}

fn unplayed_in(name: Text, scene: Scene, roles: [Text]) -> List<Unplayed> {
  claim if scene.filmed is none and scene.draft?.content is some(content) {
    every speech in content.speeches {
      if speech.speaker is some(speaker) {
        result.has(Unplayed { scene: name, speaker })
          or any role in roles { is_played_as(speaker, role) }
      }
    }
  }

  if scene.filmed is not none { return [] }
  content = scene.draft?.content else return []
  content.unplayed_speakers(roles).map(speaker => Unplayed { scene: name, speaker })
}

pub fn report(board: Board) -> Text {
  claim result.starts_with(table_of(board))
  claim if late_rewrites(board).is_empty() and unplayed(board).is_empty() {
    result == table_of(board)
  }

  claim every late in late_rewrites(board) { result.contains(late.line()) }
  claim every speaker in unplayed(board) { result.contains(speaker.line()) }

  late_lines = late_rewrites(board).map(late => late.line())
  lines = late_lines + unplayed(board).map(speaker => speaker.line())
  if lines.is_empty() { table_of(board) } else { "{table_of(board)}\n{lines.join("")}" }
}
