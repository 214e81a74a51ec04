const resumed: Str = `{"type":"event","event":"continued"}`

fn framed(body: Str) -> Text { "Content-Length: {body.size}\r\n\r\n{body}" }

fn resumes_at(lines: [Int]) -> List<Logged> {
  lines.map(line => Logged { line, message: :resumed })
}

test "each line is a message, whatever its ending" {
  expect messages("\u{FEFF}{resumed}\r\n\n  \n{resumed}\n{resumed}") == resumes_at([1, 4, 5])
  expect messages("").is_empty()
}

test "a header counts bytes, and its message may span lines" {
  spread = resumed.replace(",", ",\n\"note\":\"épée\",\n")
  expect messages(framed(resumed) + framed(spread) + framed(resumed)) == resumes_at([3, 5, 9])
  expect messages(framed(spread)) == resumes_at([3])
}

test "a log that's cut short keeps the messages before the cut" {
  source = framed(resumed) + framed(resumed)
  expect messages(source[..source.size - 4]).map(logged => logged.message)
    is [:resumed, :damaged(_)]
}

test "a length that's too large loses no later message" {
  expect messages("Content-Length: 9223372036854775807\n\n{resumed}\n{resumed}\n")
    == resumes_at([3, 4])
}

test "a message that was edited by hand loses no other" {
  edited = framed(resumed.replace("}", `,"path":"/home/ann"}`)).replace("/home/ann", "~")
  expect messages(edited + framed(resumed) + framed(resumed)) == resumes_at([3, 5, 7])
}
