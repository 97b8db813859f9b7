test "only cells with right-to-left text get marks" {
  rows: List<List<Text>> = [["", "\u{5d0}", "\u{5d0}", "1"], ["Li\u{e8}ge", "a", "b", "2"]]
  expect text(rows, []).replace(left_to_right_mark, "|")
    == "       |\u{5d0}|  |\u{5d0}|  1\nLi\u{e8}ge  a  b  2\n"
}

test "a cell's own marks and controls are dealt with as in any other row" {
  rows: List<List<Text>> = [["\u{200f}\u{5d0}\u{202e}\n", "1"], ["\u{61c}a", "2"]]
  expect text(rows, []).replace(left_to_right_mark, "|") == "|\u{5d0}\u{fffd}\u{fffd}|  1\na    2\n"
}

test "a byte-order mark at the table's start is kept" {
  expect text([["\u{feff}a", "\u{5d0}"]], []) == "\u{feff}a  \u{200e}\u{5d0}\u{200e}\n"
}

test "whatever the cells hold, nothing is added but marks" (
  cells: List<Text>,
  at: u8,
  align: unicode.Align,
) {
  var row = copy cells
  row.insert(Int(at) % (row.size + 1), "\u{5d0}")
  rows = [row, cells, row.reversed()]
  expect text(rows, [align]).replace(left_to_right_mark, "") == unicode.format_table(rows, [align])
}
