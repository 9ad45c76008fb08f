// Splits a log or a scenario into lines, and a line into words.

// A word that names a machine or a marker.
pub type Name = Text where not it.chars.any(c => c.is_unsafe_to_print()), "has to be printable"

const line_endings = ascii_set("\r\n")

// A line ends with LF, CRLF or a lone CR. The last item is what follows the last of those, which is
// usually nothing.
pub fn split_lines(bytes: [u8]) -> List<[u8]> {
  var lines = List<[u8]>(), rest = bytes
  while rest.find_in(line_endings) is some(end) {
    lines.push(rest[..end])
    rest = rest[end..].strip_prefix("\r\n") else rest[end + 1..]
  }

  lines.push(rest)
  lines
}

pub fn words_before_comment(line: Str) -> List<Str> {
  var words = line.words().list()
  if words.find_where(word => word.starts_with("#")) is some(comment) { words.truncate(comment) }
  words
}
