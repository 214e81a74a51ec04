// Splits a saved log into its messages.
import ./protocol { Message }

pub data Logged { line: Int, message: Message }

const byte_order_mark: [u8; 3] = [0xEF, 0xBB, 0xBF]

// A message is one line, unless a Content-Length header comes before it, as it does on the wire.
pub fn messages(source: [u8]) -> List<Logged> {
  var found = List<Logged>(), line = 1
  var at = if source.starts_with(byte_order_mark) { byte_order_mark.size } else { 0 }
  var announced: Int? = none
  while at < source.size {
    rest = source[at..]
    var piece = first_line(rest)
    if content_length(piece) is some(length) {
      announced = length
    } else if not piece.trim().is_empty() {
      // A length that runs past the end is wrong, and mustn't swallow the messages that follow.
      if announced.take() is some(length) and length <= rest.size { piece = rest[..length] }
      found.push(Logged { line, message: protocol.parse(piece.trim()) })
    }

    at += piece.size
    line += piece.count(byte => byte == '\n')
  }

  found
}

// The result includes the line's ending.
fn first_line(source: [u8]) -> [u8] {
  if source.find('\n') is some(end) { source[..end + 1] } else { source }
}

fn content_length(line: [u8]) -> Int? {
  length = try (try line.strip_prefix("Content-Length:")).trim().to_int()
  if length > 0 { length } else { none }
}
