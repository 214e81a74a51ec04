// Compares what two successive pauses saw. Values are matched by their path, and never by handle.
import ./findings { Finding }
import ./frame_pairs { FramePair, Matching }
import ./globals { Namespace }
import ./hiding { Hidden }
import ./labels { PathId, Paths }
import ./links { Links }
import ./pauses { Frame, Pause, evaluated_globally }
import ./table_pairs { TablePair }
import ./tables { Key, Table, TableId, is_ambiguous }
import ./verdicts { Verdict }
import ./views { Part, View }

pub data Change { verdict: Verdict, path: Text, detail: Text }

fn Change.new(take path: Text, finding: Finding) -> Change {
  Change { verdict: finding.verdict(), path, detail: finding.detail() }
}

// A breadth-first walk over both pauses at once. It never enters a hidden entry, so a change in a
// table that one shares is listed under a name that's shown.
type Walk {
  before: read Pause,
  after: read Pause,
  hidden: read Hidden,
  changes: List<Change> = [],
  paths: Paths = Paths.new(),
  queue: Deque<TablePair> = Deque(),
  visited: Set<(List<TableId>, List<TableId>)> = Set(),
  listed: Set<(TableId, TableId, Key)> = Set(),  // the entries that have a line
  links: Links = Links.new(),
  // what's compared in place of a matching frame's scope of globals, if anything is
  global_scopes: Map<(TableId, Key), TablePair?> = Map(),
  before_globals: Set<TableId> = Set(),  // those that were paired across different functions
  after_globals: Set<TableId> = Set(),
}

// What's known comes first, so that it isn't lost among the unknowns.
pub fn between(before: Pause, after: Pause, hidden: Hidden) -> List<Change> {
  var walk = Walk { before, after, hidden }
  Matching { pairs: frames, lone } = frame_pairs.match_frames(before, after)
  for frame in lone {
    walk.changes.push(Change.new(frame.label, :unmatched(frame.missing_at)))
  }

  walk.visit_globals(frames)
  for pair in frames {
    path = walk.paths.add(none, pair.label)
    walk.visit(TablePair.of(pair.before.scopes, pair.after.scopes, path))
  }

  walk.finish()

  for pair in frames {
    path = walk.paths.add(walk.paths.add(none, pair.label), labels.evaluated)
    walk.visit(TablePair.of(pair.before.evaluated, pair.after.evaluated, path))
  }

  evaluated = walk.paths.add(none, labels.evaluated)
  walk.visit(TablePair.of(evaluated_globally, evaluated_globally, evaluated))
  walk.finish()
  walk.changes.sort_by(change => change.verdict == :unknown)
  walk.changes
}

// Returns the globals that were opened. `labels_of` has any frame that goes by another's label.
fn Walk.opened_globals(
  edit self,
  pause: Pause,
  labels_of: Map<TableId, Text>,
) -> Map<Namespace, List<Part>> {
  var found = Map<Namespace, List<Part>>()
  for thread, stack in pause.stacks {
    for level in stack.levels() {
      frame = stack.frames[level]
      for key, namespace in globals.namespaces(pause, thread, frame) {
        contents = opened_scope(pause, frame, key) else continue
        label = labels_of.get(frame.scopes) else labels.of_frame(pause, thread, level)
        path = @paths.add(@paths.add(none, label), labels.of_key(key))
        found.get_or_insert(namespace, []).push(Part { contents, path })
      }
    }
  }

  Map.of_pairs(found.map((namespace, parts) => (namespace, views.distinct(pause.tables, parts))))
}

fn opened_scope(pause: Pause, frame: Frame, key: Key) -> TableId? {
  contents = pause.tables[frame.scopes].entries[key].value.contents
  if pause.has_opened(contents) { contents } else { none }
}

// A file's functions share their globals, so it doesn't matter in which frames they were opened.
// They're compared among the scopes of the first matching frame that opened them at both pauses, or
// else before any frame.
fn Walk.visit_globals(edit self, frames: [FramePair]) {
  earlier = @opened_globals(@before, Map.of(frames, pair => (pair.before.scopes, pair.label)))
  var pairs = Map<Namespace, TablePair>(), placed = Set<Namespace>()
  for namespace, after in @opened_globals(@after, Map()) {
    pairs[namespace] = TablePair { before: earlier.get(namespace) else continue, after }
  }

  for frame in frames {
    were = globals.namespaces(@before, frame.thread, frame.before)
    for key, namespace in globals.namespaces(@after, frame.thread, frame.after) {
      if were.get(key) != namespace or not pairs.has(namespace) { continue }
      is_place = opened_scope(@before, frame.before, key) is not none
        and opened_scope(@after, frame.after, key) is not none
        and placed.add(namespace)
      @global_scopes[(frame.after.scopes, key)] = if is_place { pairs[namespace] } else { none }
    }
  }

  for namespace, pair in pairs {
    if placed.has(namespace) { continue }
    (before, after) = pair.ids()
    @before_globals.extend(before)
    @after_globals.extend(after)
    @visit(pair)
  }
}

fn Walk.note(edit self, path: PathId, finding: Finding) {
  @changes.push(Change.new(@paths.text(path), finding))
}

fn Walk.visit(edit self, take pair: TablePair) {
  is_new = @visited.add(pair.ids())
  (before, after) = (pair.before[0].contents, pair.after[0].contents)
  if not @before.has_opened(before) or not @after.has_opened(after) {
    if is_new { @note_one_sided(before, after, pair.path()) }
    return
  }

  match @links.decide(pair) {
    :compare => @queue.push_back(pair)
    :relinked(from, to) if is_new =>
      @note(pair.path(), :relinked(@paths.text(from), @paths.text(to)))
    :relinked(_, _) | :already_compared => {}
  }
}

fn Walk.note_one_sided(edit self, before: TableId?, after: TableId?, path: PathId) {
  if before is some(id) and @before_globals.has(id) { return }
  if after is some(id) and @after_globals.has(id) { return }
  if @before.has_opened(before) { @note(path, :unopened(:later)) }
  if @after.has_opened(after) { @note(path, :unopened(:earlier)) }
}

spec fn is_shown(hidden: Hidden, all: [Table], parts: [Part], key: Key) -> Bool {
  any part in parts {
    all.get(part.contents) is some(seen) and not hidden.hides(seen, key)
  }
}

fn shown_keys(hidden: Hidden, all: [Table], parts: [Part]) -> List<Key> {
  claim every key in result { is_shown(hidden, all, parts, key) }

  var keys = List<Key>()
  for part in parts { keys.append(hidden.shown_keys(all[part.contents])) }
  keys
}

fn Walk.finish(edit self) {
  while @queue.pop_front() is some(pair) {
    var keys = Set.of(shown_keys(@hidden, @before.tables, pair.before))
    keys.extend(shown_keys(@hidden, @after.tables, pair.after))
    before = View.new(@before.tables, pair.before)
    after = View.new(@after.tables, pair.after)
    for key in keys {
      @compare_entry(pair, key, before.witnesses(key), after.witnesses(key))
    }
  }
}

// `earlier` and `later` are the pair's parts whose word on the entry counts.
fn Walk.compare_entry(edit self, pair: TablePair, key: Key, earlier: [Part], later: [Part]) {
  // A hidden entry is never compared or entered.
  proved require is_shown(@hidden, @before.tables, pair.before, key)
    or is_shown(@hidden, @after.tables, pair.after, key)

  before = @before.tables[earlier[0].contents]
  after = @after.tables[later[0].contents]
  if not before.entries.has(key) and not after.entries.has(key) { return }
  if findings.of_entry(before, after, key) is some(finding)
      and @new_line(earlier[0], later[0], key) is some(path) {
    @note(path, finding)
  }

  if after.lists_scopes and @global_scopes.get((later[0].contents, key)) is some(scope) {
    if scope is some(merged) { @visit(merged) }
    return
  }

  was = (before.entries.get(key) else return).value
  now = (after.entries.get(key) else return).value
  if was.marks_cut != now.marks_cut and not was.looks_like(now) { return }  // They're two entries.
  inner_before = @enter(@before, earlier, key)
  inner_after = @enter(@after, later, key)
  (from, to) = (inner_before.first()?.contents, inner_after.first()?.contents)
  if @before.has_opened(from) and @after.has_opened(to) and is_ambiguous(before, after, key) {
    if not was.marks_cut
        and not now.marks_cut
        and @new_line(earlier[0], later[0], key) is some(path) {
      @note(path, findings.of_namesakes(before, after, key))
    }
  } else if from is not none and to is not none {
    footing = pair.footing.below(was, now)
    @visit(TablePair { before: inner_before, after: inner_after, footing })
  } else if from != to
      and was.looks_like(now)
      and @new_line(earlier[0], later[0], key) is some(path) {
    @note_one_sided(from, to, path)
  }
}

// Returns the path for an entry's line, unless it has had one. Two tables may be walked again, on a
// better footing or among other copies.
fn Walk.new_line(edit self, earlier: Part, later: Part, key: Key) -> PathId? {
  if not @listed.add((earlier.contents, later.contents, key)) { return none }
  witness = if @after.tables[later.contents].entries.has(key) { later } else { earlier }
  @paths.add(witness.path, labels.of_key(key))
}

// Returns the tables that the entry leads to, from parts that all have it.
fn Walk.enter(edit self, pause: Pause, holders: [Part], key: Key) -> List<Part> {
  var inner = List<Part>()
  for holder in holders {
    contents = pause.tables[holder.contents].entries[key].value.contents else continue
    inner.push(Part { contents, path: @paths.add(holder.path, labels.of_key(key)) })
  }

  views.distinct(pause.tables, inner)
}
