// Finds ditto marks. CSV takes a lone quote as opening a cell, which swallows every row up to the
// next quote.
//
// This looks at the text and not at the reader's cells. The reader gives none if anything follows
// that next quote, even a space, and then it names the wrong line.
import unicode

fn is_line_break(char: Char) -> Bool { char is '\n' | '\r' }

fn find_quote(text: Str, from: Size) -> Size? { from + try text.bytes[from..].find('"') }

// Returns where the cell that a quote opens ends: just past its closing quote, or else at the end
// of the text.
fn end_of_cell(text: Str, opening: Size) -> Size {
  var at = opening + 1
  while find_quote(text, at) is some(quote) {
    if text.get(quote + 1) != '"' { return quote + 1 }
    at = quote + 2  // Two quotes in a row stand for one, and don't close the cell.
  }

  text.size
}

// A ditto mark has nothing but spaces after it, before a comma or a line break. It only swallows
// rows if the cell that it opens holds a line break. `cell` begins with its opening quote.
fn swallows_rows(cell: Str) -> Bool {
  (_, rest) =
    unicode.split_prefix_where(cell[1..], char => char.is_space() and not is_line_break(char))
  rest.get(0) is some(',' | '\n' | '\r') and rest.chars.any(is_line_break)
}

// Finds the first row in which a lone quote opens a cell that holds a line break. Returns the line
// where that row begins.
pub fn find_row(file: Str) -> Size? {
  // The reader skips a byte-order mark, so a quote just after one opens the first cell.
  text = file.trim_prefix("\u{feff}")
  var row_start = 0, at = 0
  while find_quote(text, at) is some(quote) {
    // The reader refuses a quote in the middle of a cell, and gets no further.
    if quote > 0 and text[quote - 1] is not ',' | '\n' { return none }

    if text.bytes[at..quote].find_last('\n') is some(line_end) { row_start = at + line_end + 1 }
    at = end_of_cell(text, quote)
    if swallows_rows(text[quote..at]) { return 1 + text[..row_start].count("\n") }
  }

  none
}
