fn ask(seq: Int, command: Str = "threads") -> Message { :request(CallId { seq, command }, :other) }
fn answer(seq: Int, command: Str = "threads") -> Message { :reply(CallId { seq, command }, :done) }

// Lists each step's line, followed by its answer's.
fn matched(messages: [Message]) -> Text {
  log = List.filled_by(messages.size, at => Logged { line: at + 1, message: messages[at] })
  Timeline.of(log).steps
    .map(step => {
      if step.answer is some(found) { "{step.line}<{found.line}" } else { "{step.line}" }
    })
    .join(" ")
}

test "replies find their requests in any order, and after a resume" {
  expect matched([ask(1), ask(2), answer(2), :resumed, answer(1)]) == "1<5 2<3 4"
}

test "a request from the debugger may share a number with one of the editor's" {
  expect matched([ask(1), ask(1, "runInTerminal"), answer(1), answer(1, "runInTerminal")])
    == "1<3 2<4"
}

test "a reply that comes before its request, or twice, stands alone" {
  expect matched([answer(1), ask(1), answer(1), answer(1)]) == "1 2<3 4"
}

test "a number that's used again belongs to the later request" {
  expect matched([ask(1), ask(1), answer(1)]) == "1 2<3"
}

test "no request waits past an initialize, though that one does" {
  expect matched([ask(2), ask(1, "initialize"), answer(2), answer(1, "initialize")]) == "1 2<4 3"
}
