test "a page keeps a left-to-right mark and breaks lines, where a label shows both up" {
  expect page_lines("\u{200e}Ali\tCan\r\nSu\u{200f}") == ["\u{200e}Ali Can", "Su\u{fffd}"]
  expect label("\u{200e}Ali\tCan\nSu") == "\u{fffd}Ali\u{fffd}Can\u{fffd}Su"
}

test "an item loses only its last line break, and an empty one has no lines" {
  expect page_lines("").is_empty() and page_lines("\n") == [""]
  expect page_lines("\u{feff}Ali\n\n") == ["\u{feff}Ali", ""]
}
