// Finds the first byte of a file that isn't UTF-8, and says which row is to blame for it.
import csv

// Lines count from 1 and end in LF, as the CSV reader's do.
pub type StrayByte { line: Int, follows_cr: Bool }

// Makes a file that isn't UTF-8 readable, and says where it stopped being so. What follows a stray
// byte is still needed, to tell whether a quote is closed. There "?" replaces all but ASCII, since
// utf8_lossy is slow on a binary file.
pub fn mend(bytes: [u8]) -> (List<u8>, StrayByte) {
  at = bytes.find_invalid_utf8() else panic("it isn't UTF-8")
  var mended: List<u8> = copy bytes
  for i in at..mended.size {
    if mended[i] > 127 { mended[i] = '?' }
  }

  before = bytes[..at]
  stray = StrayByte {
    line: 1 + line_breaks(before),
    follows_cr: before[(before.find_last('\n') else 0)..].has('\r'),
  }

  (mended, stray)
}

// Whether it comes before the end of the row, whose quoted cells may run over several lines.
pub fn StrayByte.is_reached_by(self, row: [Text], first_line: Int) -> Bool {
  @line <= first_line + row.sum(cell => line_breaks(cell))
}

// A file whose lines end in CR is all one line, and its first CR comes before the byte.
pub fn StrayByte.is_before(self, error: csv.ParseError) -> Bool {
  @line < error.line or (@line == error.line and not @follows_cr)
}

fn line_breaks(bytes: [u8]) -> Int { bytes.count(byte => byte == '\n') }
