import ./protocol { CallId, Function, Sizes }

fn arrives(line: Int, take reply: Reply) -> Answer {
  Answer { line, id: CallId { seq: 0, command: "" }, reply }
}

fn table_at(handle: Handle) -> Reading {
  Reading { text: "table", type_name: none, handle, sizes: Sizes {} }
}

fn lists(name: Str, handle: Handle) -> Reply {
  :variables([Variable { name, reading: table_at(handle) }])
}

fn opens(handle: Handle) -> Query { :variables(handle, :unfiltered, Window {}) }

// Handle 1 is issued at line 5.
fn paused() -> Pause {
  var pause = Pause.new(1, Stop { reason: "step", thread: 1 })
  pause.record(:evaluate("world", none, false), 2, arrives(5, :value(table_at(1))))
  pause
}

test "a handle is good only after this pause has issued it" {
  var pause = paused()
  expect pause.record(opens(2), 6, arrives(7, lists("a", 3))) fails NotIssued {}
  expect pause.record(opens(1), 4, arrives(7, lists("a", 3))) fails NotIssued {}
  expect pause.record(:scopes(1), 6, arrives(7, lists("a", 3))) fails NotIssued {}
  pause.record(opens(1), 6, arrives(7, lists("a", 3)))
  expect pause.handles.issued.keys() == [1, 3]
}

test "a handle or a frame id is good from the first reply that had it, whichever was asked for first" {
  var pause = paused()
  frame = StackFrame { id: 7, function: Function { name: "update", source: none }, line: 4 }
  for line in each([10, 20], [20, 10]) {
    pause.record(:stack(1, Window {}), 6, arrives(line, :frames([frame], none)))
    pause.record(opens(1), 7, arrives(line + 1, lists("a", 2)))
  }

  query: Query = each(:scopes(7), opens(2))
  expect pause.record(query, 9, arrives(30, lists("b", 3))) fails NotIssued {}
  pause.record(query, 15, arrives(30, lists("b", 3)))
}

test "a second handle for an entry is the same table, unless there was an edit" {
  var pause = paused()
  may_edit = each(false, true)
  pause.record(opens(1), 6, arrives(7, lists("a", 2)))
  if may_edit { pause.note_edit() }
  pause.record(:evaluate("f()", none, may_edit), 8, arrives(9, :value(table_at(9))))
  pause.record(opens(1), 10, arrives(11, lists("a", 3)))
  expect (pause.handles.issued[2].target != pause.handles.issued[3].target) == may_edit
}

test "a second id for a frame is the same frame" {
  var pause = paused()
  for id in [10, 20] {
    frame = StackFrame { id, function: Function { name: "update", source: none }, line: 4 }
    pause.record(:stack(1, Window {}), id, arrives(id + 1, :frames([frame], none)))
  }

  expect pause.stacks[1].frames.size == 1 and pause.stacks[1].is_complete()
  expect pause.frame_ids[10].target == pause.frame_ids[20].target
}

test "a stack that's sent from the top for a later page has no frame twice" {
  var pause = paused()
  frames = [10, 11].map(id => StackFrame {
    id,
    function: Function { name: "walk", source: none },
    line: 4,
  })

  pause.record(:stack(1, Window { count: 1 }), 6, arrives(7, :frames(frames, none)))
  pause.record(:stack(1, Window { start: 1, count: 19 }), 8, arrives(9, :frames(frames, none)))
  expect pause.stacks[1].levels() == [0, 1] and pause.stacks[1].is_complete()
}

test "only another thread's stop joins a pause" {
  thread: Int? = each(none, 1, 2)
  expect paused().can_include(Stop { reason: "step", thread }) == (thread == 2)
}

test "a stack is complete at its announced total, unless its pages leave a gap" {
  var pause = paused()
  (second, total): (Count, Count) = each((1, 2), (2, 2), (1, 3))
  for start in [0, second] {
    frame = StackFrame { id: start, function: Function { name: "walk", source: none }, line: 4 }
    pause.record(:stack(1, Window { start, count: 1 }), 6, arrives(7, :frames([frame], total)))
  }

  expect pause.stacks[1].is_complete() == ((second, total) == (1, 2))
}
