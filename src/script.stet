// Scenes, people, and the page that each person should have of each scene.
import bytes { Bytes }
import unicode

// A speech with no speaker is a stage direction.
pub data Speech { speaker: Text? = none, text: Text }

pub data Content { heading: Text, cast: List<Text>, speeches: List<Speech>, props: List<Text> }

pub type DraftNumber = Int where it >= 1

// A draft with no content omits the scene from the episode.
pub data Draft { number: DraftNumber, content: Content? }

// A scene can be scheduled before it's written, and written before it's scheduled. A reshoot line
// that reopens it for a new time is a rebooking, and one that keeps its time is an undoing.
pub data Scene {
  draft: Draft? = none,
  shoots_at: Moment? = none,
  filmed: DraftNumber? = none,    // While the scene is shot, the draft that it was shot from.
  rebookings: Int = 0,            // Times on pages from before the last of these don't count.
  undone_at: List<Moment?> = [],  // The scene's time at each undoing since the last rebooking.
}

// Folders keep the count under its first name, here and in holding.stet.
pub Scene is Bytes { rebookings as "reshoots" }

pub type Part = cast | speeches | props

// An actor `plays` characters, and a crew member `follows` some parts of every scene.
pub data Duties { plays: List<Text> = [], follows: List<Part> = [] }

// One person's view of a scene. It leaves out the parts that don't concern them, so that a change
// to those can't make it outdated. `roles` are the characters that they play in it.
pub data Page { draft: DraftNumber, shoots_at: Moment?, roles: List<Text>, content: Content }

fn is_invisible(sign: Char) -> Bool {
  Int(sign) > 127 and (unicode.category(sign) is :format or unicode.is_default_ignorable(sign))
}

// The name with plain spaces and apostrophes, nothing invisible, and no space before a "(".
fn plain_name(name: Str) -> Text {
  var plain = "", has_gap = false
  plain.reserve(name.size)
  for sign in name.chars {
    if sign.is_space() {
      has_gap = true
    } else if not is_invisible(sign) {
      if has_gap and sign != '(' and not plain.is_empty() { plain.push(' ') }
      plain.push_char(if sign is '’' | '‘' | 'ʼ' | '´' | '`' | '＇' { '\'' } else { sign })
      has_gap = false
    }
  }

  plain
}

// Scripts write characters in capitals, and keyboards disagree on which i goes with which I. Taking
// all four for one letter may send an actor a spare scene, but never loses one. The same goes for
// the apostrophes and spaces that editors put in, and for Turkish's optional circumflex.
fn character_key(name: Str) -> Text {
  key = unicode.name_key(plain_name(name))
  if key.is_ascii() { return key }

  // In a key, İ is an i and a dot, and a circumflex on İ or ı is a separate mark.
  one_i = key.replace("i\u{307}", "i").replace("ı", "i").replace("i\u{302}", "i")
  one_i.replace("â", "a").replace("î", "i").replace("û", "u")
}

// A name in a script also counts as the text before any "(" in it. A role is never shortened.
fn is_part_for(name_key: Str, role_key: Str) -> Bool {
  rest = name_key.strip_prefix(role_key) else return false
  rest.is_empty() or rest.starts_with("(")
}

pub spec fn is_played_as(name: Str, role: Str) -> Bool {
  is_part_for(character_key(name), character_key(role))
}

pub fn Page.has_role(self, character: Str) -> Bool {
  // A key is slow to make, and the spelling is nearly always the same.
  @roles.has(character) or @roles.any(role => character_key(role) == character_key(character))
}

spec fn Content.lists_or_speaks(self, character: Str) -> Bool {
  (any name in @cast { is_played_as(name, character) }) or any speech in @speeches {
    speech.speaker is some(name) and is_played_as(name, character)
  }
}

// Each spelling comes once, in order of first speech. A key is slow to make, and most speeches
// repeat a name.
fn Content.speakers(self) -> Set<Str> {
  claim every speech in @speeches {
    if speech.speaker is some(name) { result.has(name) }
  }

  claim every name in result {
    any speech in @speeches { speech.speaker is some(speaker) and speaker == name }
  }

  var names = Set<Str>()
  names.reserve(8)  // This runs for every actor and scene, and few scenes have more speakers.
  for speech in @speeches {
    if speech.speaker is some(name) { names.add(name) }
  }

  names
}

// A character who speaks is in the scene, even if the cast list forgets them.
fn Content.has_character(self, character: Str) -> Bool {
  claim result == @lists_or_speaks(character)

  key = character_key(character)
  @cast.any(name => is_part_for(character_key(name), key))
    or @speakers().any(name => not @cast.has(name) and is_part_for(character_key(name), key))
}

// The speakers that none of the roles is for.
pub fn Content.unplayed_speakers(self, roles: [Text]) -> List<Text> {
  claim every speech in @speeches {
    if speech.speaker is some(name) {
      result.has(name) == every role in roles { not is_played_as(name, role) }
    }
  }

  role_keys = roles.map(role => character_key(role))
  unplayed = @speakers().keys().filter(name => {
    key = character_key(name)
    not role_keys.any(role_key => is_part_for(key, role_key))
  })

  unplayed.map(name => copy name)
}

// Returns none if the person has nothing to do with the scene.
pub fn Scene.page_for(self, duties: Duties) -> Page? {
  // Crew have a page of every scene, and an actor of those that one of their characters is in.
  claim (result is not none)
    == (@draft?.content is some(whole)
      and (duties.follows.size > 0 or any role in duties.plays { whole.has_character(role) }))

  // A page has the scene's own number, time and heading, and the whole of each part that it shows.
  claim if result is some(page) {
    @draft is some(latest)
      and latest.content is some(whole)
      and page.draft == latest.number
      and page.shoots_at == @shoots_at
      and page.roles == duties.plays.filter(role => whole.has_character(role))
      and page.content.heading == whole.heading
      and page.content.cast
        == (if page.roles.size > 0 or duties.follows.has(:cast) { whole.cast } else { [] })
      and page.content.speeches
        == (if page.roles.size > 0 or duties.follows.has(:speeches) { whole.speeches } else { [] })
      and page.content.props == (if duties.follows.has(:props) { whole.props } else { [] })
  }

  draft = try @draft
  content = try draft.content
  roles = duties.plays.filter(character => content.has_character(character))
  is_acting = not roles.is_empty()
  if not is_acting and duties.follows.is_empty() { return none }

  shown = Content {
    heading: content.heading,
    cast: if is_acting or duties.follows.has(:cast) { content.cast } else { [] },
    speeches: if is_acting or duties.follows.has(:speeches) { content.speeches } else { [] },
    props: if duties.follows.has(:props) { content.props } else { [] },
  }

  Page { draft: draft.number, shoots_at: @shoots_at, roles, content: shown }
}

// Whoever plays a speaker has a page with that role on it, and all of the scene's speeches.
pub proof fn speaker_has_page(scene: Scene, duties: Duties, speech: Speech, role: Text) {
  require duties.plays.has(role) and speech.speaker is some(name) and is_played_as(name, role)
  claim if scene.draft?.content is some(whole) and whole.speeches.has(speech) {
    scene.page_for(duties) is some(page)
      and page.roles.has(role)
      and page.content.speeches == whole.speeches
  }
}

// Whether somebody who holds one page could work from it in place of the other. Only the draft's
// number may differ.
pub fn reads_the_same(first: Page?, second: Page?) -> Bool {
  claim result == (without_number(first) == without_number(second))

  match (first, second) {
    (some(a), some(b)) =>
      a.shoots_at == b.shoots_at and a.roles == b.roles and a.content == b.content
    (none, none) => true
    else => false
  }
}

spec fn without_number(page: Page?) -> Page? {
  if page is some(known) { Page { ..known, draft: 1 } } else { none }
}
