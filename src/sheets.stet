// Reads a CSV file that the bookkeeper keeps, whose columns are found by their names.
import csv
import time
import ./input { Mistake }
import ./money { Amount }

const separators: List<csv.Separator> = [',', ';', '\t', '|']

pub type Sheet {
  pub readonly separator: csv.Separator,
  pub readonly heading: List<Text>,  // as it's written
  rows: csv.Reader,
}

// The guess depends on the rows, so it could change once some of them are paid and left out. If
// it's wrong, the heading shows which separator is right.
pub fn Sheet.new(text: Str, columns: [Text]) -> Sheet {
  Sheet.split_at(csv.guess_separator(text), text, columns) catch mistake {
    for separator in separators {
      return Sheet.split_at(separator, text, columns) catch _ { continue }
    }

    fail mistake
  }
}

fn Sheet.split_at(separator: csv.Separator, text: Str, columns: [Text]) -> Sheet {
  var rows = csv.named_reader(text, separator) catch e { fail malformed(e) }
  heading = copy rows.names
  rows.rename_columns(name => name.trim().lower_ascii()) catch e { fail malformed(e) }
  if columns.first_where(column => not rows.names.has(column)) is some(missing) {
    fail Mistake { line: 1, message: "there's no column called {missing}" }
  }

  Sheet { separator, heading, rows }
}

fn malformed(error: csv.ParseError) -> Mistake {
  Mistake { line: error.line, message: "{error.kind.message()}" }
}

// Goes on to the next row that isn't blank, and returns whether there is one.
pub fn Sheet.next(edit self) -> Bool {
  loop {
    has_row = @rows.next() catch e { fail malformed(e) }
    if not has_row or @rows.row.any(written => not written.is_blank()) { return has_row }
  }
}

pub fn Sheet.position_of(self, column: Str) -> Size? { @rows.names.find(column) }

pub fn Sheet.cells(self) -> [Text] { @rows.row }

pub fn Sheet.line(self) -> Int { @rows.line }

// An optional column that's missing reads as empty.
pub fn Sheet.cell(self, column: Str) -> Str { (@rows.get(column) else "").trim() }

pub fn Sheet.date(self, column: Str) -> time.Date {
  parse_date(@cell(column))
    else fail @mistake("\"{@cell(column)}\" isn't a date like 2026-12-31 or 31/12/2026")
}

fn parse_date(text: Str) -> time.Date? {
  [day, month, year] = text.split('/').list() else return time.Date.parse(text)
  if year.size != 4 { return none }
  time.Date.of(try year.to_int(), try month.to_int(), try day.to_int())
}

pub fn Sheet.amount(self, column: Str) -> Amount {
  money.parse(@cell(column))
    else fail @mistake("\"{@cell(column)}\" isn't an amount like 1234.50 or 1.234,50")
}

pub fn Sheet.mistake(self, message: Str) -> Mistake { Mistake { line: @line(), message } }
