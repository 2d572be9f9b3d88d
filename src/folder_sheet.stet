// Reads one of the folder's CSV files: first its header, and then its rows.
part of folder

// A file whose header has been read, if it has one. `rows` holds the current row.
type Sheet { name: Text, lines: io.Reader, rows: csv.LineReader }

fn Sheet.open(folder: Path, name: Str) -> Sheet {
  var lines = io.reader("{folder}/{name}"), rows = csv.named_line_reader(',')
  while rows.names.is_empty() and lines.read_line() is some(line) {
    // The reader would take a blank row for the header, but it counts an empty line and skips it.
    is_skipped = not rows.is_mid_row() and is_blank_row(line)
    check_csv(name, rows.add_line(if is_skipped { line[..0] } else { line }), rows)
  }

  Sheet { name, lines, rows }
}

fn Sheet.columns(self) -> [Text] { @rows.names }

// Calls `add` with each row that isn't blank, once it's known that the file has all of Row's
// columns. Whatever `add` refuses gets the file's name and the row's line.
fn Sheet.each_row<Row: Csv>(take self, add: fn(csv.LineReader) fails csv.RecordError | Problem) {
  if csv.column_names<Row>().first_where(column => not @columns().has(column)) is some(missing) {
    fail @missing_column(missing)
  }

  name = copy @name
  @each_filled_row(row => {
    add(row) catch e {
      fail match e {
        csv.RecordError(cell) => invalid_line(name, cell.line, "{cell.column}: {cell.message}")
        Problem(problem) => invalid_line(name, row.line, "{problem}")
      }
    }
  })
}

// A missing column is reported at the first row, even one that isn't needed. A file with no rows is
// refused too, or a lone shutdown with no header would be taken for the header, and ignored.
fn Sheet.missing_column(take self, column: Str) -> BadFile {
  name = copy @name
  @each_filled_row(row => {
    fail invalid_line(name, row.line, "{column}: there's no column with this name")
  })

  BadFile { name, reason: "there's no column {column}" }
}

// The readings can run to gigabytes, so this keeps only one row at a time.
fn Sheet.each_filled_row(take self, visit: fn(csv.LineReader) fails BadFile) {
  (take @lines).each_line(line => {
    outcome = @rows.add_line(line)
    check_csv(@name, outcome, @rows)
    if outcome is :row and not is_blank_row(line) { visit(@rows) }
  })

  check_csv(@name, @rows.end(), @rows)
}

inline fn check_csv(name: Str, outcome: csv.LineResult, rows: csv.LineReader) {
  if outcome is :invalid(kind) {
    fail invalid_line(name, rows.error_line(), "{kind.message()}")
  }
}

// A spreadsheet saves a blank row as a line of empty cells. The last line of a longer row is never
// like that, since it has to close a quote.
inline fn is_blank_row(line: [u8]) -> Bool {
  if line.first() is some(byte) and byte is not ',' | '"' { return false }  // Most rows stop here.
  line.split(',').all(cell => cell.is_empty() or cell == `""`.bytes)
}

fn invalid_line(name: Str, line: Int, reason: Str) -> BadFile {
  BadFile { name, reason: "line {line}: {reason}" }
}
