// Reads CSV as people and spreadsheets write it, with stray spaces and empty rows.
import csv
import unicode

// A tab, or any of Unicode's spaces. A line end inside a quoted cell isn't one.
fn is_padding(c: Char) -> Bool { c.is_space() and c is not '\n'..='\r' }

// Returns the same rows on the same lines, without the spaces around each cell. The csv reader's
// own trimming only knows ASCII.
//
// A spreadsheet saves an empty row as a line of commas, which a reader with column names would take
// for the headings or a contract. This leaves blank lines instead, which it skips but still counts.
pub fn trim_cells_and_empty_rows(text: Str) -> Text {
  // The reader skips one byte-order mark, but a file that was saved twice may have two.
  var reader = csv.reader(text.trim_prefix("\u{feff}"), ','), trimmed = "", next_line = 1
  while reader.next() {
    if reader.row.all(cell => cell.is_blank()) { continue }

    trimmed.add("\n".repeat(reader.line - next_line))
    cells = reader.row.map(cell => Text(unicode.trim_where(cell, is_padding)))
    csv.add_exact_row(edit trimmed, cells, ',')
    next_line = reader.line + 1 + cells.sum(cell => cell.count("\n"))
  }

  trimmed
}

// Returns the column that a heading names. A heading only has to be recognized, so unlike a name or
// a term, it's forgiven its case, and a line end beside it, which the trimming above leaves in.
pub fn column_name(heading: Str) -> Text { unicode.trim(heading).lower_ascii() }
