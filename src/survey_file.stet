// Reads a survey file: CSV whose header names the columns x, y and thickness.
//
// Each line is one row. If a quoted cell could span lines, a stray quote would swallow the rows
// after it, and they'd be neither accepted nor reported.
import csv
import ./plane { Coordinate, Point }

pub const max_rows = 20_000
const max_columns = 1_000

// This is in whichever unit the survey uses.
pub type Thickness = F64 where 0.0 <= it <= 1e6

pub data Site { line: Int, at: Point, thickness: Thickness }

pub type Column = x | y | thickness

pub type Reason =
  | bad_quotes
  | wrong_cell_count
  | missing(Column)
  | not_a_number(Column)
  | out_of_range(Column)
  | negative_thickness
  | same_position(line: Int)

pub data Rejection { line: Int, reason: Reason }

// Both lists are in the order of the file.
pub data Rows { sites: List<Site>, rejections: List<Rejection> }

// Why a file can't be read at all.
pub type FileError = bad_header | too_many_rows

pub fn Reason.message(self) -> Text {
  match self {
    :bad_quotes => "it has a stray quote or carriage return"
    :wrong_cell_count => "it doesn't have as many cells as the header"
    :missing(column) => "{column.name} is missing"
    :not_a_number(column) => "{column.name} isn't a number"
    :out_of_range(column) => "{column.name} is out of range"
    :negative_thickness => "thickness is negative"
    :same_position(line) => "it has the same position as line {line}"
  }
}

pub fn read(bytes: [u8]) -> Rows {
  claim if succeeds { accounts_for(result, bytes.utf8_lossy().lines()) }
  claim if succeeds { are_apart(result.sites) }

  // No bad row can get the whole file refused.
  claim if bytes.count(byte => byte == '\n') <= 20_000 {
    if bytes.utf8_lossy().lines().first() is some(first) and read_header(first) returns _ {
      succeeds
    }
  }

  // A last line ending doesn't start a row.
  line_endings = bytes.count(byte => byte == '\n') - Int(bytes.ends_with("\n"))
  if line_endings > max_rows { fail FileError.too_many_rows }

  // The columns that matter are ASCII, so a site's name may be in any encoding that extends it.
  text = bytes.utf8_lossy()
  read_lines(text.lines())
}

spec fn is_row(lines: [Str], line: Int) -> Bool {
  2 <= line <= lines.size and not lines[line - 1].is_blank()
}

spec fn times_listed(sites: [Site], rejections: [Rejection], line: Int) -> Int {
  sites.count(site => site.line == line) + rejections.count(row => row.line == line)
}

// The site has the numbers that are on its line.
spec fn is_read_from(site: Site, header: Header, lines: [Str]) -> Bool {
  is_row(lines, site.line)
    and header.measurement(lines[site.line - 1]) returns found
    and found.0 == site.at
    and found.1 == site.thickness
}

// Its line has that fault, or else an earlier line, which it names, is a site at the same position.
spec fn is_deserved(row: Rejection, header: Header, lines: [Str], sites: [Site]) -> Bool {
  if not is_row(lines, row.line) { return false }
  if header.measurement(lines[row.line - 1]) returns found {
    row.reason is :same_position(first)
      and first < row.line
      and any site in sites { site.line == first and site.at == found.0 }
  } else {
    header.measurement(lines[row.line - 1]) fails reason and reason == row.reason
  }
}

// Each row is exactly one site or one rejection, and no other line is either.
pub spec fn accounts_for(rows: Rows, lines: [Str]) -> Bool {
  (every line: Int {
    times_listed(rows.sites, rows.rejections, line) == Int(is_row(lines, line))
  })
    and lines.size > 0
    and read_header(lines[0]) returns header
    and (every site in rows.sites { is_read_from(site, header, lines) })
    and every row in rows.rejections { is_deserved(row, header, lines, rows.sites) }
}

// No two sites have the same position.
pub spec fn are_apart(sites: [Site]) -> Bool {
  opaque
  every i in 0..sites.size {
    every j in 0..i { sites[i].at != sites[j].at }
  }
}

// Line numbers count from 1, which is the header.
fn read_lines(lines: [Str]) -> Rows {
  claim if succeeds { accounts_for(result, lines) }
  claim if succeeds { are_apart(result.sites) }

  header = read_header(lines.first() else fail FileError.bad_header)
  var sites = List<Site>(), rejections = List<Rejection>(), line_at = Map<Point, Int>()
  for index in 1..lines.size {
    invariant every number: Int {
      times_listed(sites, rejections, number) == Int(number <= index and is_row(lines, number))
    }

    invariant are_apart(sites) and every site in sites { line_at.has(site.at) }
    invariant every site in sites { is_read_from(site, header, lines) }
    invariant every row in rejections { is_deserved(row, header, lines, sites) }
    invariant every at, first in line_at {
      first <= index and any site in sites { site.line == first and site.at == at }
    }

    if lines[index].is_blank() { continue }
    line = index + 1
    (at, thickness) = header.measurement(lines[index]) catch reason {
      rejections.push(Rejection { line, reason })
      continue
    }

    // Two measurements at one place can't both be its prediction.
    if line_at.get(at) is some(first) {
      rejections.push(Rejection { line, reason: :same_position(first) })
    } else {
      line_at[at] = line
      sites.push(Site { line, at, thickness })
    }
  }

  Rows { sites, rejections }
}

// Says which cell of a row has each column.
data Header { separator: csv.Separator, cell_count: Int, x: Int, y: Int, thickness: Int }

fn read_header(line: Str) -> Header {
  separators: [csv.Separator; 3] = [',', ';', '\t']
  for separator in separators {
    cells = split_cells(line, separator) catch _ { continue }
    names = cells.map(cell => cell.trim().lower_ascii())
    x = only_position(names, :x) else continue
    y = only_position(names, :y) else continue
    thickness = only_position(names, :thickness) else continue
    return Header { separator, cell_count: names.size, x, y, thickness }
  }

  fail FileError.bad_header
}

fn only_position(names: [Text], column: Column) -> Int? {
  if names.count(name => name == column.name) != 1 { return none }
  try names.find_where(name => name == column.name)
}

fn split_cells(line: Str, separator: csv.Separator) -> List<Text> {
  var reader = csv.reader(line, separator)
  reader.max_cells = max_columns
  _ = reader.next() catch e {
    fail if e.kind is :too_many_cells { Reason.wrong_cell_count } else { Reason.bad_quotes }
  }

  reader.row
}

fn Header.measurement(self, line: Str) -> (Point, Thickness) {
  cells = split_cells(line, @separator)

  // An extra cell is often half of a number with a decimal comma, so it can't be ignored.
  if cells.size != @cell_count { fail Reason.wrong_cell_count }
  at = Point { x: read_coordinate(cells[@x], :x), y: read_coordinate(cells[@y], :y) }
  (at, read_thickness(cells[@thickness]))
}

fn read_coordinate(cell: Str, column: Column) -> Coordinate {
  plane.coordinate_of(read_number(cell, column)) else fail Reason.out_of_range(column)
}

fn read_thickness(cell: Str) -> Thickness {
  number = read_number(cell, :thickness)
  if number < 0.0 { fail Reason.negative_thickness }

  // `abs` turns -0 into 0, which would otherwise be shown with its sign.
  Thickness.of(number.abs()) else fail Reason.out_of_range(:thickness)
}

fn read_number(cell: Str, column: Column) -> F64 {
  if cell.is_blank() { fail Reason.missing(column) }
  number = cell.trim().to_float() else fail Reason.not_a_number(column)
  if number.is_nan() { fail Reason.not_a_number(column) }
  number
}
