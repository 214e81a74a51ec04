// Compares what two successive pauses saw. Values are matched by their path, and never by handle.
import ./calls
import ./hiding { Hidden }
import ./labels { PathId, Paths }
import ./pauses { Frame, Pause, evaluated_globally }
import ./tables { Key, Table, TableId, Value, is_ambiguous }

pub type Verdict = changed | added | removed | relinked | unknown
pub data Change { verdict: Verdict, path: Text, detail: Text }

// Judges an entry that at least one of the pauses saw. Returns none if it's the same at both.
pub fn judge(before: Table, after: Table, key: Key) -> Verdict? {
  require before.entries.has(key) or after.entries.has(key)

  claim (result == :removed) == (not after.entries.has(key) and after.is_complete())
  claim (result == :added) == (not before.entries.has(key) and before.is_complete())
  claim if before.entries.get(key) is some(was) and after.entries.get(key) is some(now) {
    (was.value.text == now.value.text or result is some(:changed | :unknown))
      and ((was.value.text, was.value.type_name) != (now.value.text, now.value.type_name)
        or result is none)
  } else {
    result is some(:added | :removed | :unknown)
  }

  // Values that differ are changed, unless they may be two entries'. A type counts only if both
  // replies gave one.
  claim if before.entries.get(key) is some(was) and after.entries.get(key) is some(now) {
    (result == if is_ambiguous(before, after, key) { Verdict.unknown } else { Verdict.changed })
      == (was.value.text != now.value.text
        or (was.value.type_name is some(a) and now.value.type_name is some(b) and a != b))
  }

  // Not opening a table never makes its values look deleted, or new.
  claim if before.is_unopened() or after.is_unopened() { result == :unknown }

  was = before.entries.get(key) else return if before.is_complete() { :added } else { :unknown }
  now = after.entries.get(key) else return if after.is_complete() { :removed } else { :unknown }
  if was.value.looks_like(now.value) { return none }
  if is_ambiguous(before, after, key) { :unknown } else { :changed }
}

fn sighting(seen: Table, key: Key) -> Text {
  entry = seen.entries.get(key)
    else return if seen.is_complete() { "<absent>" } else { "<unknown>" }
  if entry.value.marks_cut { "<unknown>" } else { labels.of_lone_value(entry.value) }
}

// Returns the verdict and the detail of the entry's line, if it has one.
fn line_for(before: Table, after: Table, key: Key) -> (Verdict, Text)? {
  verdict = try judge(before, after, key)
  detail = "{sighting(before, key)} -> {sighting(after, key)}"
  is_in_both = before.entries.has(key) and after.entries.has(key)

  // The mark of a cut is no entry of the game's, but one with its name may lie past the cut.
  if before.marks_cut(key) or after.marks_cut(key) {
    has_real_entry = is_in_both and before.marks_cut(key) != after.marks_cut(key)
    return if has_real_entry { (:unknown, detail) } else { none }
  }

  (verdict, if verdict == :unknown and is_in_both { doubt(before, after, key) } else { detail })
}

fn doubt(before: Table, after: Table, key: Key) -> Text {
  "{sighting(before, key)} -> {sighting(after, key)}, which may be two entries with one name"
}

data FramePair { thread: Int, before: Frame, after: Frame, label: Text }

// How well a path's texts show that it leads to one table at both pauses, from worst to best.
type Footing =
  | moved   // its last text changed
  | kept    // only an earlier one did
  | steady  // none did

fn Footing.below(self, was: Value, now: Value) -> Footing {
  if not was.looks_like(now) { :moved } else if self == :steady { :steady } else { :kept }
}

// Where each of a pause's tables was first compared, by a path with that footing or a better one.
type Homes { paths: Map<(TableId, Footing), PathId> = Map() }

fn Homes.add(edit self, id: TableId, footing: Footing, path: PathId) {
  for each in Footing.all[..=Int(footing)] { _ = @paths.get_or_insert((id, each), path) }
}

data TablePair { before: TableId, after: TableId, path: PathId, footing: Footing = :steady }

// A breadth-first walk over both pauses at once. It never enters a hidden entry, so a change in a
// table that one shares is listed under a name that's shown.
type Walk {
  before: read Pause,
  after: read Pause,
  hidden: read Hidden,
  changes: List<Change> = [],
  paths: Paths = Paths.new(),
  queue: Deque<TablePair> = Deque(),
  visited: Set<(TableId, TableId)> = Set(),
  listed: Set<(TableId, TableId, Key)> = Set(),  // the entries that have a line
  before_homes: Homes = Homes {},
  after_homes: Homes = Homes {},
  globals: List<TablePair> = [],  // the scopes that were paired across different functions
}

// What's known comes first, so that it isn't lost among the unknowns.
pub fn between(before: Pause, after: Pause, hidden: Hidden) -> List<Change> {
  var walk = Walk { before, after, hidden }
  frames = walk.pair_frames()
  walk.visit_globals(frames)
  for pair in frames {
    walk.visit(pair.before.scopes, pair.after.scopes, walk.paths.add(none, pair.label))
  }

  walk.finish()

  for pair in frames {
    path = walk.paths.add(walk.paths.add(none, pair.label), labels.evaluated)
    walk.visit(pair.before.evaluated, pair.after.evaluated, path)
  }

  walk.visit(evaluated_globally, evaluated_globally, walk.paths.add(none, labels.evaluated))
  walk.finish()
  walk.changes.sort_by(change => change.verdict == :unknown)
  walk.changes
}

fn Walk.pair_frames(edit self) -> List<FramePair> {
  var pairs = List<FramePair>(), matched = Set<(Int, Int)>()
  stepped = @after.stepped_threads()
  for thread, stack in @after.stacks {
    levels = match @before.stacks.get(thread) {
      some(earlier) => calls.pair(earlier, stack, stepped.has(thread))
      none => Map<Int, Int>()
    }

    for level in stack.levels() {
      if levels.get(level) is some(earlier) {
        matched.add((thread, earlier))
        pairs.push(FramePair {
          thread,
          before: @before.stacks[thread].frames[earlier],
          after: stack.frames[level],
          label: labels.of_frame(@after, thread, level),
        })
      } else if unmatched(@after, thread, level, "earlier") is some(change) {
        @changes.push(change)
      }
    }
  }

  for thread, stack in @before.stacks {
    for level in stack.levels().filter(each => not matched.has((thread, each))) {
      if unmatched(@before, thread, level, "later") is some(change) { @changes.push(change) }
    }
  }

  pairs
}

// A frame with no match is worth a line only if something in it was inspected.
fn unmatched(pause: Pause, thread: Int, level: Int, other: Str) -> Change? {
  frame = pause.stacks[thread].frames[level]
  if [frame.scopes, frame.evaluated].all(id => pause.tables[id].is_unopened()) { return none }
  Change {
    verdict: :unknown,
    path: labels.of_frame(pause, thread, level),
    detail: "no matching frame at the {other} pause",
  }
}

// Returns the frame's scope of globals, if it was opened.
fn globals_of(pause: Pause, frame: Frame) -> (Text, TableId)? {
  for key, scope in pause.tables[frame.scopes].entries {
    id = scope.value.contents else continue
    if pauses.is_globals(key.name) and is_opened(pause, id) { return (key.name, id) }
  }

  none
}

data Globals { id: TableId, frame_label: Text, name: Text }

fn globals_by_source(pause: Pause) -> Map<(Int, Text), Globals> {
  var found = Map<(Int, Text), Globals>()
  for thread, stack in pause.stacks {
    for level in stack.levels() {
      source = stack.frames[level].function.source else continue
      (name, id) = globals_of(pause, stack.frames[level]) else continue
      frame_label = labels.of_frame(pause, thread, level)
      _ = found.get_or_insert((thread, source), Globals { id, frame_label, name })
    }
  }

  found
}

// A file's functions share their globals, so it doesn't matter in which frame they were opened.
fn Walk.visit_globals(edit self, frames: [FramePair]) {
  var covered = Set<(Int, Text?)>()
  for pair in frames {
    if globals_of(@before, pair.before) is not none and globals_of(@after, pair.after) is not none {
      covered.add((pair.thread, pair.after.function.source))
    }
  }

  earlier = globals_by_source(@before)
  for (thread, source), now in globals_by_source(@after) {
    was = earlier.get((thread, source)) else continue
    if covered.has((thread, source)) { continue }
    path = @paths.add(@paths.add(none, now.frame_label), now.name)
    @globals.push(TablePair { before: was.id, after: now.id, path })
    @visit(was.id, now.id, path)
  }
}

fn Walk.note(edit self, verdict: Verdict, path: PathId, take detail: Text) {
  @changes.push(Change { verdict, path: @paths.text(path), detail })
}

fn Walk.visit(
  edit self,
  before: TableId,
  after: TableId,
  path: PathId,
  footing: Footing = :steady,
) {
  is_new = @visited.add((before, after))
  if not is_opened(@before, before) or not is_opened(@after, after) {
    if is_new { @note_one_sided(before, after, path) }
    return
  }

  // Each pair that's queued has a table that's new to the walk, on so good a footing. Without that,
  // two rings of different lengths would have every link of one compared with every link of the
  // other.
  if @before_homes.paths.get((before, footing)) is some(was)
      and @after_homes.paths.get((after, footing)) is some(now) {
    if is_new {
      @note(:relinked, path, "[{@paths.text(was)}] -> [{@paths.text(now)}]")
    }

    return
  }

  @before_homes.add(before, footing, path)
  @after_homes.add(after, footing, path)
  @queue.push_back(TablePair { before, after, path, footing })
}

fn is_opened(pause: Pause, contents: TableId?) -> Bool {
  contents is some(id) and not pause.tables[id].is_unopened()
}

fn Walk.note_one_sided(edit self, before: TableId?, after: TableId?, path: PathId) {
  if @globals.any(pair => pair.before == before or pair.after == after) { return }
  if is_opened(@before, before) {
    @note(:unknown, path, "contents not fetched at the later pause")
  }

  if is_opened(@after, after) {
    @note(:unknown, path, "contents not fetched at the earlier pause")
  }
}

fn Walk.finish(edit self) {
  while @queue.pop_front() is some(pair) {
    var keys = Set.of(@hidden.shown_keys(@before.tables[pair.before]))
    keys.extend(@hidden.shown_keys(@after.tables[pair.after]))
    for key in keys { @compare_entry(pair, key) }
  }
}

fn Walk.compare_entry(edit self, pair: TablePair, key: Key) {
  // A hidden entry is never compared or entered.
  proved require not @hidden.hides(@before.tables[pair.before], key)
    or not @hidden.hides(@after.tables[pair.after], key)

  before = @before.tables[pair.before]
  after = @after.tables[pair.after]
  path = @paths.add(pair.path, labels.of_key(key))

  // A pair is walked again if a better footing reaches it, for the sake of the tables below it.
  entry = (pair.before, pair.after, key)
  if line_for(before, after, key) is some((verdict, detail)) and @listed.add(entry) {
    @note(verdict, path, detail)
  }

  was = (before.entries.get(key) else return).value
  now = (after.entries.get(key) else return).value
  is_open = is_opened(@before, was.contents) and is_opened(@after, now.contents)
  if is_open and is_ambiguous(before, after, key) {
    if not was.marks_cut and not now.marks_cut and @listed.add(entry) {
      @note(:unknown, path, doubt(before, after, key))
    }
  } else if was.contents is some(earlier) and now.contents is some(later) {
    @visit(earlier, later, path, pair.footing.below(was, now))
  } else if was.contents != now.contents and was.looks_like(now) and @listed.add(entry) {
    @note_one_sided(was.contents, now.contents, path)
  }
}
