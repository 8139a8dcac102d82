// The part of Unicode's bidirectional algorithm that decides whether a table can be read.
import unicode

const left_to_right_mark = "\u{200e}"

type Direction = left_to_right | right_to_left

// Latin digits, spaces and signs have none, and follow the text before them.
fn direction_of(char: Char) -> Direction? {
  if unicode.script(char) is :arabic | :hebrew { return :right_to_left }
  if unicode.is_letter(char) or char == '\u{200e}' { :left_to_right } else { none }
}

fn directions_in(text: Str) -> List<Direction> {
  text.char_list().filter_map(char => direction_of(char))
}

// A viewer may mirror a line that begins right to left, and it carries that direction on from the
// end of a cell through the figures that follow.
pub fn keeps_cells_in_order(line: Str) -> Bool {
  cells = line.split_text("  ").list()
  directions_in(line).first() != :right_to_left
    and cells[..cells.size - 1].all(cell => directions_in(cell).last() != :right_to_left)
}

pub fn visible(text: Str) -> Text { text.replace(left_to_right_mark, "") }

expect keeps_cells_in_order("Roads  1.00  2.00  طريق")
expect not keeps_cells_in_order(each("Roads  طريق 1  1.00  2.00", "1  1.00  2.00  طريق"))
