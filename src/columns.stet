// Lines up a table so that its columns stay in order when some of its cells are in Arabic.
import unicode { Align }

const left_to_right_mark = "\u{200e}"

// format_table drops direction marks, so this word joiner, which has no width either, holds their
// places.
const placeholder = "\u{2060}"

// The columns from `first_number` up to `end_of_numbers` are aligned right.
pub fn layout(headings: [Str], first_number: Int, end_of_numbers: Int, rows: [List<Text>]) -> Text {
  if rows.is_empty() { return "None.\n" }
  alignments =
    List.filled_by(end_of_numbers, at => if at < first_number { Align.left } else { Align.right })
  cells = [headings.map(heading => "{heading}")] + rows.map(row => with_placeholders(row))
  unicode.format_table(cells, alignments).replace(placeholder, left_to_right_mark)
}

// A viewer takes a line's direction from its first letter, and carries a cell's direction on
// through the figures after it. A mark on that side of the cell stops each of those.
fn with_placeholders(row: [Text]) -> List<Text> {
  var cells = row.map(cell => cell.replace(placeholder, ""))
  for at, edit cell in cells {
    if not cell.char_list().any(char => is_right_to_left(char)) { continue }
    follows_latin = row[..at].any(earlier => earlier.bytes.any(byte => byte.is_letter()))
    if not follows_latin { cell.insert(0, placeholder) }
    if at < row.size - 1 { cell.add(placeholder) }
  }

  cells
}

// These are the blocks that Unicode keeps for scripts that are written from right to left.
fn is_right_to_left(char: Char) -> Bool {
  Int(char) is 0x590..=0x8ff | 0xfb1d..=0xfdff | 0xfe70..=0xfefc | 0x10800..=0x10fff
    | 0x1e800..=0x1efff
}

expect layout(["", "CPI", "Name"], 1, 2, [["طريق", "1.00", "جسر"], ["Road", "-", "ج\u{2060}سر"]])
  == "       CPI  Name\n\u{200e}طريق\u{200e}  1.00  \u{200e}جسر\nRoad     -  جسر\n"
