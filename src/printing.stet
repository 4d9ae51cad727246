// Makes text from the input safe to print, so that none of it can pass for a mark, a heading or a
// line of the list. A page is read aloud, so it keeps as close to the script as it can. A heading
// or a line of the list says who or what is meant, so it shows up whatever is odd in a name.
import printf

// For a packet's PACKET and SCENE lines, and the lines under the list's table. A line break or a
// direction mark comes out as U+FFFD, since it makes a person's or a scene's name a different one.
pub fn label(text: Str) -> Text { printf.replace_control_chars(text) }

// This comes in with pasted names, and disguises nothing on a page.
const left_to_right_mark = "\u{200e}"

// For one line of a page. It's printed as a label would be, but keeps any left-to-right mark.
pub fn page_line(text: Str) -> Text {
  text.split_text(left_to_right_mark).map(part => label(part)).join(left_to_right_mark)
}

// The other ways in which editors break a line.
const line_breaks: List<Text> = ["\r\n", "\r", "\u{b}", "\u{c}", "\u{85}", "\u{2028}", "\u{2029}"]

// For a speech, or any other item of a page, which may have tabs and several lines.
pub fn page_lines(item: Str) -> List<Text> {
  var plain = item.replace("\t", " ")
  for line_break in line_breaks { plain = plain.replace(line_break, "\n") }
  if plain.is_empty() { return [] }

  // `lines` won't do here, since it drops a U+FEFF that a name begins with.
  plain.trim_suffix("\n").split('\n').map(line => page_line(line))
}
