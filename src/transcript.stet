// Splits a saved log into its messages.
import ./protocol { Message }

pub data Logged { line: Int, message: Message }

const byte_order_mark: [u8; 3] = [0xEF, 0xBB, 0xBF]

// A message is one line, unless a Content-Length header comes before it, as it does on the wire.
pub fn messages(source: [u8]) -> List<Logged> {
  var found = List<Logged>(), line = 1
  var at = if source.starts_with(byte_order_mark) { byte_order_mark.size } else { 0 }
  var announced: Int? = none
  while at < source.size {
    rest = source[at..]
    piece = first_line(rest)
    var size = piece.size
    if content_length(piece) is some(length) {
      announced = length
    } else if not piece.trim().is_empty() {
      (message, length) = first_message(rest, announced.take())
      found.push(Logged { line, message })
      size = length
    }

    at += size
    line += rest[..size].count(byte => byte == '\n')
  }

  found
}

// Returns the message and its size. The announced length is wrong if the message was edited or cut
// short, and then the message is taken to be one line.
fn first_message(source: [u8], announced: Int?) -> (Message, Int) {
  line = first_line(source)
  length = if announced is some(size) and has_room(source, size) { size } else { line.size }
  message = protocol.parse(source[..length].trim())
  if message is :damaged(_) and length != line.size {
    unframed = protocol.parse(line.trim())
    if length < line.size or unframed is not :damaged(_) { return (unframed, line.size) }
  }

  (message, length)
}

// Returns true if there are `length` bytes before the next header, or the end of the log.
fn has_room(source: [u8], length: Int) -> Bool {
  var at = 0
  while at < length {
    line = first_line(source[at..])
    if line.is_empty() or content_length(line) is not none { return false }
    at += line.size
  }

  true
}

// The result includes the line's ending. On the wire, the next header ends a message's line.
fn first_line(source: [u8]) -> [u8] {
  line = if source.find('\n') is some(end) { source[..end + 1] } else { source }
  before = line.cut_last(':').0.strip_suffix("Content-Length") else return line
  if before.is_empty() or content_length(line[before.size..]) is none { line } else { before }
}

fn content_length(line: [u8]) -> Int? {
  length = try (try line.strip_prefix("Content-Length:")).trim().to_int()
  if length > 0 { length } else { none }
}
