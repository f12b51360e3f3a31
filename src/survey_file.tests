import sim

fn report(rows: Rows) -> List<Text> {
  rows.rejections.map(rejection => "{rejection.line}: {rejection.reason.message()}")
}

test "each bad row is reported with its line number and its reason" {
  rows = read("""
    x,y,thickness
    0,0,12.5

    1,1
    1,1,2,5
    ,1,2
    1,north,2
    1,1,NaN
    1,1,-0.5
    1e9,1,2
    1,1,1e7
    "1,1,2
    0.0004,0,3
    1,1,2"
    1,1,2
    """)

  expect rows.sites.map(site => site.line) == [2, 15]
  expect report(rows) == [
    "4: it doesn't have as many cells as the header",
    "5: it doesn't have as many cells as the header",
    "6: x is missing",
    "7: y isn't a number",
    "8: thickness isn't a number",
    "9: thickness is negative",
    "10: x is out of range",
    "11: thickness is out of range",
    "12: it has a stray quote or carriage return",
    "13: it has the same position as line 2",
    "14: it has a stray quote or carriage return",
  ]
}

test "a spreadsheet's export is read, whatever its separator and its other columns" {
  file = "\u{feff}Thickness|Site| Y |X\r\n 4.5 |\"Quarry| north\"|-2|1e3\r\n"
  rows = read(file.replace("|", each(",", ";", "\t")))
  expect rows.sites == [Site { line: 2, at: Point { x: 1000, y: -2 }, thickness: 4.5 }]
  expect rows.rejections.is_empty()
}

test "a name that isn't UTF-8 doesn't cost its row" {
  expect read(concat(["x,y,thickness,site\n1,2,3,Gr", [0xed], "msey"])).sites.size == 1
}

test "a carriage return doesn't hide the rest of its line" {
  expect report(read("x,y,thickness\n1,2,3\r4,5,6\n")).size == 1
}

expect "{read("x,y,thickness\n1,2,-0").sites[0].thickness}" == "0"

test "a file needs a header that names each column once" {
  expect read(each("", "1,2,3", "lat,lon,thickness", "x,y,x,thickness")) fails FileError.bad_header
}

test "a file may have 20,000 rows" {
  ending = each("\n", "\r\n", "\r\r\n", "\r")
  file = "x,y,thickness" + "{ending},,".repeat(20_000)
  expect read(file + each("", ending)).rejections.size == 20_000
  expect read("{file}{ending},,") fails FileError.too_many_rows
}

// There are few positions, so that rows often share one.
type Small = Int where 0 <= it <= 2
type Line = good(x: Small, y: Small, thickness: u8) | blank | junk(Text)

test "each row is one site with its own numbers, or is rejected" (lines: List<Line>) {
  written = lines.map(line => match line {
    :good(x, y, thickness) => "{x},{y},{thickness}\n"
    :blank => " \r\n"
    :junk(text) => "?{text.replace("\n", "")}\n"
  })

  rows = read("x,y,thickness\n{written.join("")}")
  var sites = List<Site>(), rejected_lines = List<Int>()
  for index, line in lines {
    // Two lines of junk may have quotes that make one row. Another test says when they do.
    if rows.rejections.any(row => row.line < index + 2 <= (row.last_line else row.line)) {
      continue
    }

    match line {
      :good(x, y, thickness) => {
        at = Point { x: plane.Meters(x), y: plane.Meters(y) }
        if sites.any(site => site.at == at) {
          rejected_lines.push(index + 2)
        } else {
          sites.push(Site { line: index + 2, at, thickness: F64(thickness) })
        }
      }
      :blank => {}
      :junk(_) => rejected_lines.push(index + 2)
    }
  }

  expect rows.sites == sites
  expect rows.rejections.map(rejection => rejection.line) == rejected_lines
}

// A bar stands for the file's separator.
table NotePart   | text: Str {
  line_feed      | "\n"
  carriage       | "\r"
  quote          | "\""
  separator      | "|"
  word           | "ash"
  looks_like_row | "\na|-1|-1|1|b\n"
}

fn quoted(note: [NotePart]) -> Text {
  "\"{note.map(part => part.text).join("").replace("\"", "\"\"")}\""
}

// One comes before a row's numbers, and one after them.
type Notes = (List<NotePart>, List<NotePart>)

test "valid CSV gives just the sites that were written, whatever its notes hold" (
  names: Notes,
  rows: List<(Notes, u8)>,
) {
  (separator, ending) = (sim.one_of([",", ";", "\t"]), sim.one_of(["\n", "\r\n", "\r\r\n"]))
  var file = "{quoted(names.0)}|x|y|thickness|{quoted(names.1)}{ending}", sites = List<Site>()
  for x, (notes, thickness) in rows {
    line = file.count("\n") + 1
    file.add("{quoted(notes.0)}|{x}|0|{thickness}|{quoted(notes.1)}{ending}")
    last_line = if file.count("\n") > line { some(file.count("\n")) } else { none }
    at = Point { x: plane.Meters(x), y: 0 }
    sites.push(Site { line, last_line, at, thickness: F64(thickness) })
  }

  expect read(file.replace("|", separator)) == Rows { sites, rejections: [] }
}

test "two ditto marks join their rows, which last_line shows" {
  rows = read("x,y,thickness,note\n1,1,1,\"\n2,2,2,\"\n3,3,3,\"\n")
  expect rows.sites.map(site => (site.line, site.last_line)) == [(2, some(3))]
  expect report(rows) == ["4: it has a stray quote or carriage return"]
}

test "an inch mark costs its row, unless its note is quoted" {
  rows = read("""
    x,y,thickness,note
    0,0,12,3" of lapilli
    1,0,12,"3"" of lapilli"
    """)

  expect rows.sites.map(site => site.line) == [3]
  expect report(rows) == ["2: it has a stray quote or carriage return"]
}

test "a header whose quote isn't closed as valid CSV is bad" {
  expect read("x,y,thickness,\"note\n{each("1,2,3,a", "1,2,3,\"a")}") fails FileError.bad_header
}

test "every line of a note counts toward the 20,000, in the header too" {
  note = "\"{"\n".repeat(10_000)}\""
  expect read("x,y,thickness,{note}\n1,2,3,{note.replace("\"\n", "\"")}").sites.size == 1
  expect read("x,y,thickness,{note}\n1,2,3,{note}") fails FileError.too_many_rows
}

// A slow model, which doesn't count quotes. From each line, it tries every later one as the last.
fn rows_by_trial(lines: [Str]) -> List<(Int, Int?)> {
  var rows = List<(Int, Int?)>(), line = 2
  while line <= lines.size {
    var last_line: Int? = none
    if not lines[line - 1].is_blank() {
      for last in line + 1..=lines.size {
        parsed = csv.rows(lines[line - 1..last].join("\n"), ',') catch _ { continue }

        // The library skips an empty line, which isn't part of the row before it.
        if parsed is [cells] and cells.size == 4 and not lines[last - 1].is_empty() {
          last_line = last
        }
      }

      rows.push((line, last_line))
    }

    line = (last_line else line) + 1
  }

  rows
}

table Fragment  | text: Str {
  opens_a_note  | "\n1,2,3,\""
  closes_a_note | "\nend\""
  whole_row     | "\n4,5,6,a"
  line_feed     | "\n"
  quote         | "\""
  comma         | ","
  word          | "a"
}

test "lines are one row just when they're valid CSV with the header's cells" (
  fragments: List<Fragment>,
) {
  file = "x,y,thickness,note\n{fragments.map(fragment => fragment.text).join("")}"
  rows = read(file)
  listed = rows.sites.map(site => (site.line, site.last_line))
    + rows.rejections.map(row => (row.line, row.last_line))
  expect listed.sorted_by(row => row.0) == rows_by_trial(file.lines())
}

test "a file is read the same, whichever way its lines end" (fragments: List<Fragment>) {
  header = "x,y,thickness,{sim.one_of(["note", "\"field\nnote\""])}"
  file = "{header}\n{fragments.map(fragment => fragment.text).join("")}"
  for ending in ["\r\n", "\r\r\n", "\r"] { expect read(file.replace("\n", ending)) == read(file) }
}

// A slow model, which is told how the header ends, and looks at each byte in turn.
fn lines_by_hand(file: Str, header_ending: Str) -> List<Text> {
  var lines = List<Text>(), line = ""
  for at, byte in file.bytes {
    if byte == '\r' and file[at..].trim_start_chars("\r").starts_with("\n") { continue }
    if byte == '\n' or (byte == '\r' and header_ending == "\r") {
      lines.push(replace(edit line, ""))
    } else {
      line.add(file[at..at + 1])
    }
  }

  lines + [line]
}

test "a good header is never refused, and its ending says where the other lines end" (
  name: List<NotePart>,
  body: List<(Fragment, Small)>,
) {
  ending = sim.one_of(["\n", "\r\n", "\r\r\n", "\r\r\r\n", "\r"])
  rest = body.map(((fragment, returns)) => {
    fragment.text.replace("\n", sim.one_of(["\n", "\r"])) + "\r".repeat(returns)
  })

  file = "x,y,thickness,{quoted(name)}{ending}7,8,9,a{rest.join("")}"
  lines = lines_by_hand(file, ending)
  expect read(file) == read_lines(lines.map(line => line[..]))
}

test "valid CSV gives the same sites if its rows end in CR, whatever its notes hold" (
  name: List<NotePart>,
  notes: List<List<NotePart>>,
) {
  rows = List.filled_by(notes.size, x => "\r{x},0,1,{quoted(notes[x])}")
  last = sim.one_of(["", "\r", "\n", "\r\n"])
  found = read("x,y,thickness,{quoted(name)}{rows.join("")}{last}".replace("|", ","))
  expect found.sites.map(site => site.at.x) == List.filled_by(notes.size, x => plane.Meters(x))
  expect found.rejections.is_empty()
}

// The claims go by the decoded text. This goes by the bytes, where a broken character could swallow
// a line ending.
table Piece | bytes: [u8] {
  line_feed | "\n"
  carriage  | "\r"
  space     | " "
  quote     | "\""
  mark      | "\u{feff}"
  separator | "\u{2028}"
  cut_short | [0xe2, 0x80]
  zero      | [0]
  row       | "1,2,3"
}

test "lines are numbered by the file's line feeds, whatever is between them" (pieces: List<Piece>) {
  file = concat(["x,y,thickness\n", pieces.flat_map(piece => copy piece.bytes)])
  var expected = List<Int>()
  for index, line in file.split('\n').list() {
    if index > 0 and not line.utf8_lossy().is_blank() { expected.push(index + 1) }
  }

  rows = read(file)
  listed = rows.sites.map(site => site.line) + rows.rejections.map(row => row.line)
  expect listed.sorted() == expected
}
