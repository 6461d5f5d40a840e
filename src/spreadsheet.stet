// Reads CSV as a spreadsheet saves it, and tells the sender what's wrong with a sheet.
import csv
import error
import json { Json }
import unicode
import server/http
import ./fields

pub const max_bytes = 2_000_000
const max_rows = 10_000
const max_problems = 100

// ## Problems
pub data Problem { row: Int, column: Text?, error: Text }
pub Problem is Json { writes_null = true }

data BadSheet is Json { error: Text, code: Text, problems: List<Problem> }

// The error carries its whole reply, for `respond` to send.
pub fn refusal(problems: [Problem]) -> error.Error {
  reply = BadSheet {
    error: "The sheet has problems, so none of it was taken.",
    code: "bad_sheet",
    problems: problems.first_items(max_problems),
  }

  error.with_attachment(
    error.bad_request(code: "bad_sheet"),
    "BadSheet",
    json.encode(reply).into_bytes(),
  )
}

// Leaves any other failure to the server's usual format.
pub fn respond(_: http.Request, failure: error.Error) -> http.Response {
  [("BadSheet", reply)] = failure.attachments() else fail failure
  http.json(400, reply.utf8() else panic("`refusal` attaches JSON"))
}

fn unreadable(row: Int, reason: Str) -> error.Error {
  refusal([Problem { row, column: none, error: "This can't be read as CSV in UTF-8: {reason}." }])
}

// ## Reading
// Its cells are trimmed, empty if they look it, and in the order of the columns that were asked
// for. A ragged row has more or fewer than the header, so they may be in the wrong columns.
pub data Row { number: Int, cells: List<Text>, is_ragged: Bool }

// What a cell refers to.
pub type Cell = empty | unknown | id(Int)

pub fn ragged(row: Int) -> Problem {
  Problem { row, column: none, error: "This row doesn't have one cell for each column." }
}

// `rows` has those below the header that have something in them.
pub data Sheet { header: List<Text>, rows: List<Row> }

// The header may leave out those of `columns` that are `optional`, and their cells are then empty.
pub fn read(bytes: [u8], columns: [Text], optional: [Text] = []) -> Sheet {
  is_utf8 = bytes.utf8() is not none
  text = csv.repair(bytes.utf8_lossy().trim_prefix("\u{feff}"), ',', csv.Leniency {
    trim_around_quotes: true,
  })

  var reader = csv.reader_with_blank_lines(text, ',')
  header: List<Text> = if next_row(edit reader, 1, is_utf8) { reader.row.map(trimmed) } else { [] }
  check_header(header, columns.filter(column => header.has(column) or not optional.has(column)))
  places = columns.map(column => header.find(column))

  var rows = List<Row>(), number = 1
  while next_row(edit reader, number + 1, is_utf8) {
    number += 1
    if reader.row.all(fields.looks_empty) { continue }
    if rows.size == max_rows {
      fail error.new(413, "A sheet can have at most 10,000 rows.", code: "too_many_rows")
    }

    cells = places.map(place => trimmed(reader.row.get(place else return "") else ""))
    rows.push(Row { number, cells, is_ragged: reader.row.size != header.size })
  }

  Sheet { header, rows }
}

fn trimmed(cell: Str) -> Text {
  if fields.looks_empty(cell) { "" } else { unicode.trim(cell) }
}

// Bytes that aren't UTF-8 were replaced, so that their row can be found here.
fn next_row(edit reader: csv.Reader, number: Int, is_utf8: Bool) -> Bool {
  has_row = reader.next() catch e { fail unreadable(number, "{e.kind.message()}") }
  if not is_utf8 and reader.row.any(cell => cell.contains("\u{fffd}")) {
    fail unreadable(number, "it's in another encoding")
  }

  has_row
}

fn check_header(header: [Text], columns: [Text]) {
  for place, name in header {
    if not columns.has(name) or header[..place].has(name) { fail bad_header(name, columns) }
  }

  for column in columns {
    if not header.has(column) { fail bad_header(column, columns) }
  }
}

fn bad_header(name: Str, columns: [Text]) -> error.Error {
  column: Text? = if name.is_empty() { none } else { name }
  refusal([
    Problem {
      row: 1,
      column,
      error: "Row 1 has to name just these columns, once each: {columns.join(", ")}.",
    },
  ])
}
