// Reads the CSV file that a pager exports. It knows nothing of what's in the notebook.
import calls
import csv
import unicode
import zone
import ../share/cases { Label, Note, Report }
import ../share/import_limits { most_bytes, most_rows, too_large }
import ../share/readings { Reading, Thousandths }

const needed_columns: List<Text> = ["alert", "fired_at", "peak"]
const optional_columns: List<Text> = ["label", "woke", "note"]

// `line` is the one that it starts on, since a note can have several.
pub data Row { line: Int, content: Content }

// A row is garbled if there's no telling which of its cells is which.
pub type Content = cells(Cells) | garbled(reason: Text)

// A cell is empty if its column is missing.
pub data Cells { alert: Text, fired_at: Text, peak: Text, label: Text, woke: Text, note: Text }

// The rows below the header. It fails if the file is too large, or its header won't do.
pub fn rows_of(file: Str) -> List<Row> {
  if file.size > most_bytes { fail calls.invalid(too_large) }

  // Excel writes semicolons in the countries that write a decimal comma.
  separator = csv.guess_separator(file.trim().cut('\n').0)
  text = csv.repair(file, separator)
  var reader = csv.line_reader(separator), rest: Str? = text
  (reader.reread_after_error, reader.max_row_bytes) = (true, text.size + 1)

  first = next_record(edit reader, edit rest) else fail calls.invalid("That file is empty.")
  if first.error is some(kind) {
    fail calls.invalid("The header can't be read: {kind.message()}.")
  }

  header = Header(first.cells, has_decimal_commas: separator == ';')

  // The other columns aren't kept, since their cells could take fifty times the file's size.
  var rows = List<Row>()
  while next_record(edit reader, edit rest) is some(record) {
    if rows.size == most_rows {
      fail calls.invalid(
        "That file has over {most_rows.with_commas()} rows. Split it, and import each part."
      )
    }

    rows.push(Row { line: record.line, content: header.content_of(record) })
  }

  rows
}

// The header or a row. It has no cells if it has an error.
data Record { line: Int, cells: List<Text> = [], error: csv.ErrorKind? = none }

// Passes over those with nothing in them. `rest` is the text that `reader` hasn't been given yet.
fn next_record(edit reader: csv.LineReader, edit rest: Str?) -> Record? {
  loop {
    step = if reader.reread_next() is some(again) {
      again
    } else if rest is some(unread) {
      (line, after) = unread.cut('\n')
      rest = after
      reader.add_line(line)
    } else if reader.is_mid_row() {
      reader.end()
    } else {
      return none
    }

    if step is :invalid(error) { return Record { line: reader.line, error } }
    if step is :row and reader.row.any(cell => not cell.is_blank()) {
      return Record { line: reader.line, cells: reader.row }
    }
  }
}

type Header { width: Int, positions: Map<Text, Size>, has_decimal_commas: Bool }

fn Header.new(names: [Text], has_decimal_commas: Bool) -> Header {
  var positions = Map<Text, Size>()
  for position, written in names {
    name = keyword(written)
    if not needed_columns.has(name) and not optional_columns.has(name) { continue }
    if positions.has(name) {
      fail calls.invalid("The header has two columns named {name}.")
    }

    positions[name] = position
  }

  missing = needed_columns.filter(name => not positions.has(name))
  if not missing.is_empty() {
    fail calls.invalid("The header has no column named {missing.join(" or ")}.")
  }

  Header { width: names.size, positions, has_decimal_commas }
}

fn Header.content_of(self, record: Record) -> Content {
  Record { cells, error, .. } = record
  if error is some(kind) { return :garbled("It can't be read: {kind.message()}.") }
  if cells.size != @width {
    return :garbled("It has {cells.size.with_noun("cell", "cells")}, and the header has {@width}.")
  }

  peak = @cell(cells, "peak")
  :cells(Cells {
    alert: @cell(cells, "alert"),
    fired_at: @cell(cells, "fired_at"),
    peak: if @has_decimal_commas { peak.replace(",", ".") } else { peak },
    label: @cell(cells, "label"),
    woke: @cell(cells, "woke"),
    note: @cell(cells, "note").replace("\r\n", "\n"),
  })
}

fn Header.cell(self, cells: [Text], name: Str) -> Text {
  cells[@positions.get(name) else return ""]
}

// Excel turns false into FALSE, so capitals never matter.
fn keyword(cell: Str) -> Text { unicode.trim(cell).lower_ascii() }

// ## What a row says
// Each of these fails with the reason that a cell is unreadable.

pub fn Cells.time(self) -> Moment {
  zone.parse_iso8601(unicode.trim(@fired_at))?.moment() else fail calls.invalid(
    "The time has to be ISO 8601, with Z or an offset, as in 2026-03-01T03:00:00Z."
  )
}

pub fn Cells.report(self) -> Report {
  fired_at = @time()
  number = Thousandths.read(unicode.trim(@peak)) else fail calls.invalid(
    "The reading has to be a plain number, with up to three decimal places."
  )
  peak = Reading.of(number) else fail calls.invalid("The reading can be at most a trillion.")
  label: Label = match keyword(@label) {
    "real" => :real
    "false" => :needless
    "" => :unlabelled
    else => fail calls.invalid("The label has to be real, false or empty.")
  }

  woke_someone = match keyword(@woke) {
    "yes" => true
    "no" | "" => false
    else => fail calls.invalid("Whether it woke someone has to be yes, no or empty.")
  }

  note = Note.of(@note) else fail calls.invalid("The note is over 500 characters.")
  Report { fired_at, peak, label, woke_someone, note }
}

// ## What can be told of a row that has mistakes

pub fn Cells.is_real(self) -> Bool { keyword(@label) == "real" }
pub fn Cells.has_label(self) -> Bool { is_filled(@label) }
pub fn Cells.has_woke(self) -> Bool { is_filled(@woke) }
pub fn Cells.has_note(self) -> Bool { is_filled(@note) }

fn is_filled(cell: Str) -> Bool { not unicode.trim(cell).is_empty() }
