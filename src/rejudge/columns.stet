// Lines up a table, and keeps its columns in order in a viewer that lays out right-to-left text.
import unicode

const left_to_right_mark = "\u{200e}"

// The marks go in afterwards, since `format_table` leaves out any that a cell has.
pub fn text(rows: [List<Text>], alignments: [unicode.Align]) -> Text {
  plain = unicode.format_table(rows, alignments)
  if not has_right_to_left(plain) { return plain }

  var marked = ""
  lines = plain.split('\n').list()
  for at, cells in rows {
    line = lines[at]
    marked.add(if has_right_to_left(line) { with_marks(line, cells) } else { line })
    marked.add("\n")
  }

  marked
}

// The mark before a cell stops it from setting the line's direction, and the one after stops it
// from drawing the next cells into its own.
fn with_marks(line: Str, cells: [Text]) -> Text {
  var marked = "", rest = line
  for cell in cells {
    alone = unicode.format_table([[cell]], [])
    shown = alone.trim_suffix("\n")
    (padding, some(after)) = rest.cut_text(shown) else panic("a line has each of its cells in turn")
    mark = if has_right_to_left(shown) { left_to_right_mark } else { "" }
    marked.add("{padding}{mark}{shown}{mark}")
    rest = after
  }

  marked + rest
}

fn has_right_to_left(shown: Str) -> Bool {
  not shown.is_ascii() and shown.chars.any(is_right_to_left)
}

// These are the ranges that Unicode keeps for right-to-left scripts. They include Arabic's digits,
// two cells of which would also change places.
fn is_right_to_left(c: Char) -> Bool {
  c is '\u{590}'..='\u{8ff}' | '\u{fb1d}'..='\u{fdff}' | '\u{fe70}'..='\u{fefe}'
    | '\u{10800}'..='\u{10fff}' | '\u{1e800}'..='\u{1efff}'
}
