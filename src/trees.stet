// Prints what one pause saw. It doesn't recurse, since a log can nest tables to any depth.
import ./hiding { Hidden }
import ./labels { PathId, Paths }
import ./pauses { Pause, evaluated_globally }
import ./protocol { Stop }
import ./stacks { Frame, Stack }
import ./tables { Key, TableId, Unfetched, Value }

// The one entry under which a table's contents are printed.
data Home { parent: TableId, key: Key, path: PathId, depth: Int }
data Layout { hidden: read Hidden, homes: Map<TableId, Home> = Map(), paths: Paths = Paths.new() }

data Row { parent: TableId, key: Key, value: Value, is_earlier: Bool }
type Work = row(Row) | close(TableId)

spec fn is_shown(pause: Pause, hidden: Hidden, parent: TableId, key: Key) -> Bool {
  pause.tables.get(parent) is some(seen) and not hidden.hides(seen, key)
}

pub fn print<E>(number: Int, pause: Pause, hidden: Hidden, emit: fn(Int, Str) fails E) {
  stops = pause.stops.map(stop => describe(stop)).join("; ")
  emit(0, "Pause {number} (log line {pause.line}): {stops}")

  layout = lay_out(pause, hidden)
  for thread, stack in pause.stacks {
    emit(1, "Thread {thread}")
    print_stack(pause, layout, stack, emit)
  }

  for (thread, stack) in reverse pause.earlier_stacks {
    emit(1, "Thread {thread} (earlier)")
    print_stack(pause, layout, stack, emit)
  }

  if pause.stacks.is_empty() { emit(1, "<unknown: no stack was fetched>") }
  print_evaluated(pause, layout, evaluated_globally, 1, emit)
}

fn print_stack<E>(pause: Pause, layout: Layout, stack: Stack, emit: fn(Int, Str) fails E) {
  for level in stack.levels() {
    frame = stack.frames[level]
    is_unopened = pause.tables[frame.scopes].is_unopened()
    emit(2, heading(level, frame) + if is_unopened { " {not_fetched}" } else { "" })
    print_entries(pause, layout, frame.scopes, 3, emit)
    print_evaluated(pause, layout, frame.evaluated, 3, emit)
  }

  if not stack.is_complete() { emit(2, "<unknown: any other frames>") }
}

const not_fetched: Str = "<unknown: not fetched>"

fn describe(stop: Stop) -> Text {
  var text = stop.reason
  if stop.thread is some(thread) { text.add(" in thread {thread}") }
  if stop.detail is some(detail) { text.add(" ({detail})") }
  text
}

fn heading(level: Int, frame: Frame) -> Text {
  var text = "#{level} {frame.function.name}"
  if frame.function.source is some(source) { text.add(" at {source}:{frame.line}") }
  text
}

// The search is breadth first, so each table is printed at the shortest path that leads to it. It
// skips hidden entries, so a table that they share is printed under a name that's shown.
fn lay_out(pause: Pause, hidden: Hidden) -> Layout {
  var layout = Layout { hidden }, queue = Deque<(TableId, PathId, Int)>()
  frames = labeled_frames(pause)
  for (label, frame) in frames {
    queue.push_back((frame.scopes, layout.paths.add(none, label), 0))
  }

  layout.search(pause, edit queue)

  // These come second, so that hovering over a local doesn't move its table out of its scope.
  for (label, frame) in frames {
    path = layout.paths.add(none, label)
    queue.push_back((frame.evaluated, layout.paths.add(path, labels.evaluated), 0))
  }

  queue.push_back((evaluated_globally, layout.paths.add(none, labels.evaluated), 0))
  layout.search(pause, edit queue)
  layout
}

fn labeled_frames(pause: Pause) -> List<(Text, Frame)> {
  var frames = List<(Text, Frame)>()
  for thread, stack in pause.stacks {
    for level in stack.levels() {
      frames.push((labels.of_frame(pause, thread, level), stack.frames[level]))
    }
  }

  for (thread, stack) in reverse pause.earlier_stacks {
    for level in stack.levels() {
      label = "thread {thread} (earlier) {labels.of_level(stack, level)}"
      frames.push((label, stack.frames[level]))
    }
  }

  frames
}

fn Layout.search(edit self, pause: Pause, edit queue: Deque<(TableId, PathId, Int)>) {
  while queue.pop_front() is some((parent, parent_path, depth)) {
    for row in rows(pause, @hidden, parent) {
      id = row.value.contents else continue
      if @homes.has(id) { continue }
      path = @paths.add(parent_path, row.name())
      @homes[id] = Home { parent, key: row.key, path, depth }
      queue.push_back((id, path, depth + 1))
    }
  }
}

fn rows(pause: Pause, hidden: Hidden, parent: TableId) -> List<Row> {
  claim every row in result { is_shown(pause, hidden, row.parent, row.key) }

  var found = List<Row>()
  for key in hidden.shown_keys(pause.tables[parent]) {
    entry = pause.tables[parent].entries[key]
    found.push(Row { parent, key, value: entry.value, is_earlier: false })
    for value in entry.earlier_values(pause.tables) {
      found.push(Row { parent, key, value, is_earlier: true })
    }
  }

  found
}

fn Row.name(self) -> Text {
  labels.of_key(@key) + if @is_earlier { " (earlier)" } else { "" }
}

fn Row.text(self) -> Text {
  value = labels.of_value(@value)
  if value.is_empty() and @value.contents is not none { @name() } else { "{@name()} = {value}" }
}

fn print_evaluated<E>(
  pause: Pause,
  layout: Layout,
  root: TableId,
  indent: Int,
  emit: fn(Int, Str) fails E,
) {
  if pause.tables[root].is_unopened() { return }
  emit(indent, labels.evaluated)
  print_entries(pause, layout, root, indent + 1, emit)
}

fn print_entries<E>(
  pause: Pause,
  layout: Layout,
  root: TableId,
  indent: Int,
  emit: fn(Int, Str) fails E,
) {
  // No line is made for a hidden entry, at any depth.
  claim before Row.text(row) { is_shown(pause, layout.hidden, row.parent, row.key) }

  var work = List<Work>(), open = List<TableId>(), printed = Set<TableId>()
  for row in reverse rows(pause, layout.hidden, root) { work.push(:row(row)) }
  while work.pop() is some(next) {
    invariant every each in work {
      if each is :row(row) { is_shown(pause, layout.hidden, row.parent, row.key) }
    }

    depth = indent + open.size
    match next {
      :close(id) => {
        if remark(pause.tables[id].unfetched()) is some(text) { emit(depth, text) }
        _ = open.pop()
      }
      :row(row) => {
        id = row.value.contents else {
          emit(depth, row.text())
          continue
        }

        contents = pause.tables[id]
        home = layout.homes[id]
        if contents.is_unopened() {
          emit(depth, "{row.text()} {not_fetched}")
        } else if printed.has(id) or home.parent != row.parent or home.key != row.key {
          relation = if open.get(home.depth) == id { "cycle back to" } else { "same table as" }
          emit(depth, "{row.text()} [{relation} {layout.paths.text(home.path)}]")
        } else {
          is_empty = contents.entries.is_empty() and contents.is_complete()
          emit(depth, row.text() + if is_empty { " <empty>" } else { "" })
          printed.add(id)
          open.push(id)
          work.push(:close(id))
          for inner in reverse rows(pause, layout.hidden, id) { work.push(:row(inner)) }
        }
      }
    }
  }
}

fn remark(unfetched: Unfetched) -> Text? {
  match unfetched {
    :nothing => none
    :everything => not_fetched
    :at_least(count) => "<unknown: at least {count} more not fetched>"
    :perhaps_more => "<unknown: any other entries>"
  }
}
