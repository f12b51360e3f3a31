// Reads a survey file: CSV whose header names the columns x, y and thickness.
//
// A quoted cell may span lines, but only if they make a whole, valid row. Otherwise a stray quote
// would swallow the rows after it.
part survey_file_spec

import csv
import ./line_endings { decode }
import ./plane { Coordinate, Point }
import ./site { Site, Thickness, are_apart }

pub const max_rows = 20_000
const max_columns = 1_000

pub type Column = x | y | thickness

pub type Reason =
  | bad_quotes
  | wrong_cell_count
  | missing(Column)
  | not_a_number(Column)
  | out_of_range(Column)
  | negative_thickness
  | same_position(line: Int)

pub data Rejection { line: Int, last_line: Int? = none, reason: Reason }

// Both lists are in the order of the file.
pub data Rows { sites: List<Site>, rejections: List<Rejection> }

// Why a file can't be read at all.
pub type FileError = bad_header | too_many_rows

pub fn Reason.message(self) -> Text {
  match self {
    :bad_quotes => "it has a stray quote or carriage return"
    :wrong_cell_count => "it doesn't have as many cells as the header"
    :missing(column) => "{column.name} is missing"
    :not_a_number(column) => "{column.name} isn't a number"
    :out_of_range(column) => "{column.name} is out of range"
    :negative_thickness => "thickness is negative"
    :same_position(line) => "it has the same position as line {line}"
  }
}

pub fn read(bytes: [u8]) -> Rows {
  claim if succeeds { accounts_for(result, decode(bytes).lines()) }
  claim if succeeds { are_apart(result.sites) }

  // No bad row can get the whole file refused.
  claim if decode(bytes).bytes.count(byte => byte == '\n') <= 20_000 {
    if begins_with_header(decode(bytes).lines()) { succeeds }
  }

  text = decode(bytes)

  // A last line ending doesn't start a row.
  lines_after_first = text.bytes.count(byte => byte == '\n') - Int(text.ends_with("\n"))
  if lines_after_first > max_rows { fail FileError.too_many_rows }
  read_lines(text.lines())
}

// Line numbers count from 1, which is where the header begins.
fn read_lines(lines: [Str]) -> Rows {
  claim if succeeds { accounts_for(result, lines) }
  claim if succeeds { are_apart(result.sites) }

  header = find_header(lines)
  var sites = List<Site>(), rejections = List<Rejection>(), line_at = Map<Point, Int>()
  var done = header.line_count
  while done < lines.size {
    invariant header.line_count <= done <= lines.size
    invariant every number: Int {
      times = times_listed(sites, rejections, number)
      if header.line_count < number <= done {
        times == 1 or (times == 0 and lines[number - 1].is_blank())
      } else {
        times == 0
      }
    }

    invariant are_apart(sites) and every site in sites { line_at.has(site.at) }
    invariant every site in sites { is_read_from(site, header, lines) }
    invariant every row in rejections { is_deserved(row, header, lines, sites) }
    invariant every at, first in line_at {
      first <= done and any site in sites { site.line == first and site.at == at }
    }

    line = done + 1
    if lines[done].is_blank() {
      done = line
      continue
    }

    last_line = header.last_line_of_row(lines, line)
    done = last_line else line
    (at, thickness) = header.measurement(lines[line - 1..done]) catch reason {
      rejections.push(Rejection { line, last_line, reason })
      continue
    }

    // Two measurements at one place can't both be its prediction.
    if line_at.get(at) is some(first) {
      rejections.push(Rejection { line, last_line, reason: :same_position(first) })
    } else {
      line_at[at] = line
      sites.push(Site { line, last_line, at, thickness })
    }
  }

  Rows { sites, rejections }
}

// If this line leaves a quote open, returns the number of the line that closes it, if one does.
//
// Valid CSV is inside a quoted cell just when it has had an odd number of quotes. No line that's
// passed over can start a search of its own, so reading a file takes linear time.
fn closing_line(lines: [Str], line: Int) -> Int? {
  if not has_odd_quotes(lines[line - 1]) { return none }
  line + 1 + (try lines[line..].find_where(has_odd_quotes))
}

fn has_odd_quotes(line: Str) -> Bool { line.bytes.count(byte => byte == '"') % 2 == 1 }

// Returns none if the row that begins on this line is that line alone.
fn Header.last_line_of_row(self, lines: [Str], line: Int) -> Int? {
  last = try closing_line(lines, line)
  cells = split_cells(lines[line - 1..last], @separator) catch _ { return none }
  if cells.size == @cell_count { last } else { none }
}

// Says which cell of a row has each column.
data Header {
  line_count: Int,
  separator: csv.Separator,
  cell_count: Int,
  x: Int,
  y: Int,
  thickness: Int,
}

fn find_header(lines: [Str]) -> Header {
  if lines.is_empty() { fail FileError.bad_header }
  read_header(lines[..1]) catch e { read_header(lines[..(closing_line(lines, 1) else fail e)]) }
}

fn read_header(row: [Str]) -> Header {
  separators: [csv.Separator; 3] = [',', ';', '\t']
  for separator in separators {
    cells = split_cells(row, separator) catch _ { continue }
    names = cells.map(cell => cell.trim().lower_ascii())
    x = only_position(names, :x) else continue
    y = only_position(names, :y) else continue
    thickness = only_position(names, :thickness) else continue
    return Header { line_count: row.size, separator, cell_count: names.size, x, y, thickness }
  }

  fail FileError.bad_header
}

fn only_position(names: [Text], column: Column) -> Int? {
  if names.count(name => name == column.name) != 1 { return none }
  try names.find_where(name => name == column.name)
}

fn split_cells(row: [Str], separator: csv.Separator) -> List<Text> {
  text = row.join("\n")
  var reader = csv.reader(text, separator)
  reader.max_cells = max_columns
  _ = reader.next() catch e {
    fail if e.kind is :too_many_cells { Reason.wrong_cell_count } else { Reason.bad_quotes }
  }

  reader.row
}

fn Header.measurement(self, row: [Str]) -> (Point, Thickness) {
  cells = split_cells(row, @separator)

  // An extra cell is often half of a number with a decimal comma, so it can't be ignored.
  if cells.size != @cell_count { fail Reason.wrong_cell_count }
  at = Point { x: read_coordinate(cells[@x], :x), y: read_coordinate(cells[@y], :y) }
  (at, read_thickness(cells[@thickness]))
}

fn read_coordinate(cell: Str, column: Column) -> Coordinate {
  plane.coordinate_of(read_number(cell, column)) else fail Reason.out_of_range(column)
}

fn read_thickness(cell: Str) -> Thickness {
  number = read_number(cell, :thickness)
  if number < 0.0 { fail Reason.negative_thickness }

  // `abs` turns -0 into 0, which would otherwise be shown with its sign.
  Thickness.of(number.abs()) else fail Reason.out_of_range(:thickness)
}

fn read_number(cell: Str, column: Column) -> F64 {
  if cell.is_blank() { fail Reason.missing(column) }
  number = cell.trim().to_float() else fail Reason.not_a_number(column)
  if number.is_nan() { fail Reason.not_a_number(column) }
  number
}
