// Turns the bytes of one line into text, and back.

const byte_order_mark = "\u{feff}"

// Why a line can't be used.
pub data Unreadable { reason: Text }

// Another export begins partway through this line, and not among the marks at its start.
pub spec fn is_joined_midway(line: [u8]) -> Bool {
  any at in 1..line.size { has_mark_at(line, at) and not has_mark_at(line, at - 3) }
}

pub spec fn has_mark_at(line: [u8], at: Int) -> Bool {
  0 <= at <= line.size - 3 and line[at] == 0xef and line[at + 1] == 0xbb and line[at + 2] == 0xbf
}

// Returns the line's text, trimmed. Any line may begin with byte-order marks, since a file may be
// several exports joined together.
pub fn decode(bytes: [u8]) -> Text {
  claim if is_joined_midway(bytes) { fails }

  rest = bytes[leading_marks(bytes).size..]
  prove if is_joined_midway(bytes) { rest.contains(byte_order_mark) } by {
    prove any at in 0..rest.size { has_mark_at(rest, at) }
  }

  // A lone CR may end a line, so a comment or a quoted name would swallow the records after it.
  line = rest.trim()
  if line.has('\r') { fail Unreadable { reason: "a CR isn't followed by an LF" } }

  // A mark that's further in shows that an export had no last line ending, and ran into the next.
  if rest.contains(byte_order_mark) {
    fail Unreadable { reason: "a byte-order mark is in the middle of the line" }
  }

  // Many Brazilian store systems still export Latin-1.
  if line.utf8() is some(text) { text } else { Text.from_latin1(line) }
}

pub fn leading_marks(line: [u8]) -> [u8] {
  var size = 0
  while line[size..].starts_with(byte_order_mark) {
    invariant every at in 1..size {
      if has_mark_at(line, at) { has_mark_at(line, at - 3) }
    }

    size += byte_order_mark.size
  }

  line[..size]
}

// Spells the text in the encoding of another line, from which any characters past ASCII have to
// come.
pub fn encode_like(take text: Text, other_line: [u8]) -> List<u8> {
  if other_line.utf8() is not none { return text.into_bytes() }
  latin1 = text.char_list().map(char => u8(Int(char)))

  // Without the rest of that line, these bytes may be valid UTF-8, and would be read as other text.
  if latin1.utf8() is none { latin1 } else { text.into_bytes() }
}
