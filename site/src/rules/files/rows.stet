// Splits a file into rows, one at a time, and says what kind each is.
import csv
import ./cells { columns }
import ./stray_byte { StrayByte }

// Cells come trimmed. No row can be read after one of the last three kinds.
pub type Row = blank | cells(List<Text>) | too_many_cells | has_stray_byte | not_csv(csv.ParseError)

pub type Rows { pub readonly separator: csv.Separator, reader: csv.Reader, stray: StrayByte? }

// `stray` is none unless the text was mended.
pub fn Rows.new(text: Str, stray: StrayByte?) -> Rows {
  // Only the first row counts, since a bad row and some decimal commas could outvote it.
  separator = csv.guess_separator(text.trim().cut('\n').0.trim())

  // All the rows at once, or one row of millions of cells, would take gigabytes.
  var reader = csv.reader(text, separator)
  reader.max_cells = columns.size
  Rows { separator, reader, stray }
}

// This is none at the end of the file. A stray byte comes before whatever else is wrong with its
// row.
pub fn Rows.next(edit self) -> Row? {
  has_row = @reader.next() catch error {
    if @stray is some(byte) and byte.is_before(error) { return :has_stray_byte }
    return if error.kind == :too_many_cells { :too_many_cells } else { :not_csv(error) }
  }

  if not has_row { return none }
  if @stray is some(byte) and byte.is_reached_by(@reader.row, @reader.line) {
    return :has_stray_byte
  }

  trimmed = @reader.row.map(cell => Text(cell.trim()))
  if trimmed.all(cell => cell.is_empty()) { :blank } else { :cells(trimmed) }
}
