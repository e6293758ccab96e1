// Finds ditto marks. CSV takes a lone quote as opening a cell, which swallows every row up to the
// next quote.
//
// This looks at the text and not at the reader's cells. The reader gives none if anything follows
// that next quote, even a space, and then it names the wrong line.
import unicode

fn is_line_break(char: Char) -> Bool { char is '\n' | '\r' }

// Says whether nothing but spaces follows a quote, before a comma or a line break.
fn is_lone(after_quote: Str) -> Bool {
  (_, rest) =
    unicode.split_prefix_where(after_quote, char => char.is_space() and not is_line_break(char))
  rest.get(0) is some(',' | '\n' | '\r')
}

// Finds the first row in which a lone quote opens a cell that holds a line break. Returns the line
// where that row begins.
pub fn find_row(file: Str) -> Size? {
  text = file.trim_prefix("\u{feff}")
  var line: Size = 1, row_line: Size = 1, is_quoted = false, may_be_ditto = false
  for at, byte in text.bytes {
    if byte == '"' {
      if not is_quoted and (at == 0 or text[at - 1] is ',' | '\n') {
        may_be_ditto = is_lone(text[at + 1..])
      } else if not is_quoted and text[at - 1] != '"' {
        return none  // The reader stops here, at a quote in an unquoted cell.
      }

      is_quoted = not is_quoted
    }

    if is_quoted and may_be_ditto and is_line_break(Char(byte)) { return row_line }
    if byte == '\n' {
      line += 1
      if not is_quoted { row_line = line }
    }
  }

  none
}
