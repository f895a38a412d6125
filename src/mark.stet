// The mark, which tells the files that `flatten` saved from everyone else's.
import ./parse

// It's a comment, so a marked file reads like any other episode.
pub const line = "// Made by comicflat flatten, which may replace this file."

// Whether `flatten` may replace a file that holds these bytes: it's empty, or its whole first line
// is the mark. That line ends with the file, or at LF, VT, FF, CR, NEL, U+2028 or U+2029.
pub spec fn is_replaceable(contents: [u8]) -> Bool {
  if contents.size < line.size { return contents.size == 0 }
  contents[..line.size] == line.bytes
    and contents[line.size..] is []
      | [0x0a..=0x0d, ..]
      | [0xc2, 0x85, ..]
      | [0xe2, 0x80, 0xa8 | 0xa9, ..]
}

// This many of a file's first bytes hold the mark and the longest line ending.
pub const deciding_size = line.size + "\u{2028}".size

pub fn allows_replacing(start: [u8]) -> Bool {
  claim result == is_replaceable(start)

  rest = start.strip_prefix(line) else return start.is_empty()
  rest.is_empty() or parse.line_endings.any(ending => rest.starts_with(ending))
}
