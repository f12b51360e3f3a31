// Says where a survey file's lines end, which may be at LF, CR LF, CR CR LF or CR.
//
// A line feed always ends a line, along with any carriage returns just before it. Whether a
// carriage return alone ends one is decided once, for the whole file.

// Returns the file as text whose lines end in LF or CR LF, which are the endings that `lines`
// knows.
pub fn decode(bytes: [u8]) -> Text {
  claim if not lone_returns_end_lines(bytes) and not bytes.contains("\r\r\n") {
    result == bytes.utf8_lossy()
  }

  // The columns that matter are ASCII, so a site's name may be in any encoding that extends it.
  var text = bytes.utf8_lossy()
  returns_end_lines = lone_returns_end_lines(bytes)

  // Most files can skip this copy, since `lines` drops one carriage return before a line feed. But
  // it would leave a second in the row, and the step below would make two endings of a CR LF.
  if returns_end_lines or bytes.contains("\r\r\n") { text = without_returns_before_feeds(text) }
  if returns_end_lines { text = text.replace("\r", "\n") }
  text
}

// A carriage return alone ends lines if it ends the header, or if the file has no line feed. The
// header ends at the first line break that's outside quotes.
fn lone_returns_end_lines(bytes: [u8]) -> Bool {
  claim if result and bytes.has('\n') {
    any at in 0..bytes.size { bytes[at] == '\r' and bytes.get(at + 1) != '\n' }
  }

  var is_quoted = false
  for at, byte in bytes {
    if byte == '"' { is_quoted = not is_quoted }
    if byte is '\r' | '\n' and not is_quoted { return bytes.get(bytes.skip(at, "\r")) != '\n' }
  }

  not bytes.has('\n')
}

fn without_returns_before_feeds(text: Str) -> Text {
  (ended, last) = text.cut_last('\n')
  rest = last else return text
  var plain = ""
  for line in ended.split('\n') {
    plain.add(line.trim_end_chars("\r"))
    plain.push('\n')
  }

  plain + rest
}
