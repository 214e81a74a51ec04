const resumed: Str = `{"type":"event","event":"continued"}`

fn framed(body: Str) -> Text { "Content-Length: {body.size}\r\n\r\n{body}" }

fn resumes_at(lines: [Int]) -> List<Logged> {
  lines.map(line => Logged { line, message: :resumed })
}

test "each line is a message, whatever its ending" {
  expect messages("\u{FEFF}{resumed}\r\n\n  \n{resumed}\n{resumed}") == resumes_at([1, 4, 5])
  expect messages("").is_empty()
}

test "a header counts bytes, and its message may span lines" {
  spread = resumed.replace(",", ",\n\"note\":\"épée\",\n")
  expect messages(framed(resumed) + framed(spread) + framed(resumed)) == resumes_at([3, 5, 9])
  expect messages(framed(spread)) == resumes_at([3])
}

test "a log that's cut short keeps the messages before the cut" {
  source = framed(resumed) + framed(resumed)
  expect messages(source[..source.size - 4]).map(logged => logged.message)
    is [:resumed, :damaged(_)]
}

test "a length that's too large loses no later message" {
  expect messages("Content-Length: 9223372036854775807\n\n{resumed}\n{resumed}\n")
    == resumes_at([3, 4])
}

test "a message that was edited by hand loses no other" {
  edited = framed(resumed.replace("}", `,"path":"/home/ann"}`)).replace("/home/ann", "~")
  expect messages(edited + framed(resumed) + framed(resumed)) == resumes_at([3, 5, 7])
}

// What may have happened to a message since its header was written.
type Fate = intact | spread | wrong_length(u8) | cut_short(u8)

test "every message that's whole is read, whatever happened to the others" (
  fates: List<Fate>,
  has_line_breaks: Bool,
) {
  var source = "", expected = List<Logged>(), damaged = List<Int>()
  for at, fate in fates {
    var body = `{"type":"event","event":"stopped","body":{"reason":"Content-Length: ` + "{at}\"}}"
    if fate is :spread { body = body.replace(",", ",\n") }
    length = if fate is :wrong_length(wrong) { Int(wrong) + 1 } else { body.size }
    source.add("Content-Length: {length}\r\n\r\n")
    line = source.count("\n") + 1
    if fate is :cut_short(size) {
      body.truncate(1 + Int(size) % (body.size - 1))
      damaged.push(line)
    } else {
      stop = protocol.Stop { reason: "Content-Length: {at}" }
      expected.push(Logged { line, message: :stopped(stop) })
    }

    source.add(body + if has_line_breaks { "\n" } else { "" })
  }

  found = messages(source)
  expect found.filter(logged => logged.message is not :damaged(_)) == expected
  expect found.filter(logged => logged.message is :damaged(_)).map(logged => logged.line) == damaged
}
