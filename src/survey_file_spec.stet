// What it means to account for every line of a file. Only proofs use this.
part of survey_file

// Each line after the header is blank or is part of a site or a rejection, and none is part of two.
pub spec fn accounts_for(rows: Rows, lines: [Str]) -> Bool {
  find_header(lines) returns header
    and (every line in header.line_count + 1..=lines.size {
      times = times_listed(rows.sites, rows.rejections, line)
      times == 1 or (times == 0 and lines[line - 1].is_blank())
    })
    and (every site in rows.sites { is_read_from(site, header, lines) })
    and every row in rows.rejections { is_deserved(row, header, lines, rows.sites) }
}

// How many sites and rejections the line is part of.
spec fn times_listed(sites: [Site], rejections: [Rejection], line: Int) -> Int {
  sites.count(site => site.line <= line <= (site.last_line else site.line))
    + rejections.count(row => row.line <= line <= (row.last_line else row.line))
}

// The site has the numbers that are on its lines.
spec fn is_read_from(site: Site, header: Header, lines: [Str]) -> Bool {
  is_row(header, lines, site.line, site.last_line)
    and header.measurement(lines[site.line - 1..(site.last_line else site.line)]) returns found
    and found.0 == site.at
    and found.1 == site.thickness
}

// Its lines have that fault, or else an earlier row, which it names, is a site at the same
// position.
spec fn is_deserved(row: Rejection, header: Header, lines: [Str], sites: [Site]) -> Bool {
  if not is_row(header, lines, row.line, row.last_line) { return false }
  own = lines[row.line - 1..(row.last_line else row.line)]
  if header.measurement(own) returns found {
    row.reason is :same_position(first)
      and first < row.line
      and any site in sites { site.line == first and site.at == found.0 }
  } else {
    header.measurement(own) fails reason and reason == row.reason
  }
}

// A row comes after the header, and doesn't begin with a blank line. If it spans lines, they're
// valid CSV with the header's number of cells.
spec fn is_row(header: Header, lines: [Str], line: Int, last_line: Int?) -> Bool {
  header.line_count < line <= lines.size
    and not lines[line - 1].is_blank()
    and if last_line is some(last) {
      line < last <= lines.size
        and split_cells(lines[line - 1..last], header.separator) returns cells
        and cells.size == header.cell_count
    } else {
      true
    }
}

spec fn begins_with_header(lines: [Str]) -> Bool {
  lines.size > 0
    and (read_header(lines[..1]) returns _
      or (closing_line(lines, 1) is some(last) and read_header(lines[..last]) returns _))
}
