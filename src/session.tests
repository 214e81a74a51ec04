import ./recorder { Recorder }

// Lists the plain values that each pause holds, in any of its tables.
fn values(log: Recorder) -> List<Text> {
  rebuild(log.text()).pauses.map(pause => {
    var found = List<Text>()
    for seen in pause.tables {
      for key, entry in seen.entries {
        if entry.value.contents is none { found.push("{key.name}={entry.value.text}") }
      }
    }

    found.join(" ")
  })
}

fn causes(log: Recorder) -> List<Cause> { rebuild(log.text()).omissions.map(each => each.cause) }

test "a late reply goes to its own pause, though the next one has the same handle" {
  var log = Recorder {}
  log.pause("bag=table@2")
  late = log.ask_page(2)
  log.pause("enemy=table@2")
  log.send_page(late, "gold=5")
  log.open(2, "hp=9")
  expect values(log) == ["gold=5", "hp=9"] and causes(log).is_empty()
}

test "a handle in a late reply means nothing in the pause where it arrives" {
  var log = Recorder {}
  log.pause("bag=table@2")
  late = log.ask_page(2)
  log.pause("")
  log.send_page(late, "gems=table@3")
  log.open(each(2, 3), "ruby=1")
  expect values(log) == ["", ""] and causes(log) is [:not_issued(_)]
}

test "handles expire when a resume is sent, unless it's refused" {
  var log = Recorder {}
  log.pause("bag=table@2")
  resume = log.ask("next")
  log.open(2, "gold=5")
  outcome = each("done", "refused", "unanswered")
  if outcome == "done" { log.answer(resume) }
  if outcome == "refused" { log.refuse(resume) }
  expect values(log) == [if outcome == "refused" { "gold=5" } else { "" }]
}

test "handles expire when the game resumes or ends by itself" {
  var log = Recorder {}
  log.pause("bag=table@2")
  log.event(each("continued", "terminated", "exited"))
  log.open(2, "gold=5")
  expect values(log) == [""] and causes(log) is [:not_paused(_)]
}

test "a second stop is a new pause if it's the same thread's" {
  var log = Recorder {}
  log.pause("bag=table@2")
  log.stop(thread: 2)
  log.open(2, "gold=5")
  log.stop(thread: 1)
  log.open(2, "gold=6")
  expect values(log) == ["gold=5", ""]
}

test "a line that can't be read ends the pause, since it may have been a resume" {
  var log = Recorder {}
  log.pause("bag=table@2")
  log.lines.push(`{"type":"requ`)
  log.open(2, "gold=5")
  log.pause("hp=1")
  expect values(log) == ["", "hp=1"] and causes(log) is [:damaged(_, true), :not_paused(_)]
}

test "refused, missing, damaged and stray replies are noted, and the pause goes on" {
  var log = Recorder {}
  log.pause("bag=table@2")
  refused = log.ask_page(2)
  log.refuse(refused)
  log.send_page(refused, "gold=1")
  log.exchange("variables", `"variablesReference":2`, `"variables":3`)
  log.open(2, "gold=5")
  expect values(log) == ["gold=5"]
  expect causes(log) is [:refused(_, "busy"), :no_request(_), :no_reply(_), :damaged(_, false)]
}

test "a value is only shown in its own session, whichever requests and replies are lost" (
  losses: List<(Bool, Bool)>,
) {
  var log = Recorder {}, expected = List<Text>()
  for number, (loses_request, loses_reply) in losses {
    log.initialize()
    log.pause("")
    call = log.ask_page(1)
    if loses_request { _ = log.lines.pop() }
    if not loses_reply { log.send_page(call, "session={number}") }
    expected.push(if loses_request or loses_reply { "" } else { "session={number}" })
  }

  expect values(log) == expected
}
