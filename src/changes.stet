// Compares what two successive pauses saw. Values are matched by their path, and never by handle.
import ./findings { Finding }
import ./frame_pairs { Matching }
import ./global_pairs { GlobalPairs }
import ./hiding { Hidden }
import ./labels { PathId, Paths }
import ./links { Links }
import ./pauses { Pause, evaluated_globally }
import ./table_pairs { TablePair }
import ./tables { Key, Table, TableId, is_ambiguous }
import ./verdicts { Verdict }
import ./views { Part, View }

pub data Change { verdict: Verdict, path: Text, detail: Text }

fn Change.new(take path: Text, finding: Finding) -> Change {
  Change { verdict: finding.verdict(), path, detail: finding.detail() }
}

// A breadth-first walk over both pauses at once. It never enters a hidden entry, so a change in a
// table that one shares is listed under a name that's shown.
type Walk {
  before: read Pause,
  after: read Pause,
  hidden: read Hidden,
  globals: read GlobalPairs,
  paths: Paths,
  changes: List<Change> = [],
  queue: Deque<TablePair> = Deque(),
  visited: Set<(List<TableId>, List<TableId>)> = Set(),
  listed: Set<(TableId, TableId, Key)> = Set(),  // the entries that have a line
  links: Links = Links.new(),
}

// What's known comes first, so that it isn't lost among the unknowns.
pub fn between(before: Pause, after: Pause, hidden: Hidden) -> List<Change> {
  Matching { pairs: frames, lone } = frame_pairs.match_frames(before, after)
  var paths = Paths.new()
  globals = GlobalPairs.new(before, after, frames, edit paths)
  var walk = Walk { before, after, hidden, globals, paths }
  for frame in lone {
    walk.changes.push(Change.new(frame.label, :unmatched(frame.missing_at)))
  }

  for pair in globals.unplaced { walk.visit(pair) }
  for pair in frames {
    path = walk.paths.add(none, pair.label)
    walk.visit(TablePair.of(pair.before.scopes, pair.after.scopes, path))
  }

  walk.finish()

  for pair in frames {
    path = walk.paths.add(walk.paths.add(none, pair.label), labels.evaluated)
    walk.visit(TablePair.of(pair.before.evaluated, pair.after.evaluated, path))
  }

  evaluated = walk.paths.add(none, labels.evaluated)
  walk.visit(TablePair.of(evaluated_globally, evaluated_globally, evaluated))
  walk.finish()
  walk.changes.sort_by(change => change.verdict == :unknown)
  walk.changes
}

fn Walk.note(edit self, path: PathId, finding: Finding) {
  @changes.push(Change.new(@paths.text(path), finding))
}

fn Walk.visit(edit self, take pair: TablePair) {
  is_new = @visited.add(pair.ids())
  (before, after) = (pair.before[0].contents, pair.after[0].contents)
  if not @before.has_opened(before) or not @after.has_opened(after) {
    if is_new { @note_one_sided(before, after, pair.path()) }
    return
  }

  match @links.decide(pair) {
    :compare => @queue.push_back(pair)
    :relinked(from, to) if is_new =>
      @note(pair.path(), :relinked(@paths.text(from), @paths.text(to)))
    :relinked(_, _) | :already_compared => {}
  }
}

fn Walk.note_one_sided(edit self, before: TableId?, after: TableId?, path: PathId) {
  if @globals.is_unplaced(before, after) { return }
  if @before.has_opened(before) { @note(path, :unopened(:later)) }
  if @after.has_opened(after) { @note(path, :unopened(:earlier)) }
}

spec fn is_shown(hidden: Hidden, all: [Table], parts: [Part], key: Key) -> Bool {
  any part in parts {
    all.get(part.contents) is some(seen) and not hidden.hides(seen, key)
  }
}

fn shown_keys(hidden: Hidden, all: [Table], parts: [Part]) -> List<Key> {
  claim every key in result { is_shown(hidden, all, parts, key) }

  var keys = List<Key>()
  for part in parts { keys.append(hidden.shown_keys(all[part.contents])) }
  keys
}

fn Walk.finish(edit self) {
  while @queue.pop_front() is some(pair) {
    var keys = Set.of(shown_keys(@hidden, @before.tables, pair.before))
    keys.extend(shown_keys(@hidden, @after.tables, pair.after))
    before = View.new(@before.tables, pair.before)
    after = View.new(@after.tables, pair.after)
    for key in keys {
      @compare_entry(pair, key, before.witnesses(key), after.witnesses(key))
    }
  }
}

// `earlier` and `later` are the pair's parts whose word on the entry counts.
fn Walk.compare_entry(edit self, pair: TablePair, key: Key, earlier: [Part], later: [Part]) {
  // A hidden entry is never compared or entered.
  proved require is_shown(@hidden, @before.tables, pair.before, key)
    or is_shown(@hidden, @after.tables, pair.after, key)

  before = @before.tables[earlier[0].contents]
  after = @after.tables[later[0].contents]
  if not before.entries.has(key) and not after.entries.has(key) { return }
  if findings.of_entry(before, after, key) is some(finding)
      and @new_line(earlier[0], later[0], key) is some(path) {
    @note(path, finding)
  }

  if after.lists_scopes and @globals.placement(later[0].contents, key) is some(placement) {
    if placement is :here(merged) { @visit(merged) }
    return
  }

  was = (before.entries.get(key) else return).value
  now = (after.entries.get(key) else return).value
  if was.marks_cut != now.marks_cut and not was.looks_like(now) { return }  // They're two entries.
  inner_before = @enter(@before, earlier, key)
  inner_after = @enter(@after, later, key)
  (from, to) = (inner_before.first()?.contents, inner_after.first()?.contents)
  if @before.has_opened(from) and @after.has_opened(to) and is_ambiguous(before, after, key) {
    if not was.marks_cut
        and not now.marks_cut
        and @new_line(earlier[0], later[0], key) is some(path) {
      @note(path, findings.of_namesakes(before, after, key))
    }
  } else if from is not none and to is not none {
    footing = pair.footing.below(was, now)
    @visit(TablePair { before: inner_before, after: inner_after, footing })
  } else if from != to
      and was.looks_like(now)
      and @new_line(earlier[0], later[0], key) is some(path) {
    @note_one_sided(from, to, path)
  }
}

// Returns the path for an entry's line, unless it has had one. Two tables may be walked again, on a
// better footing or among other copies.
fn Walk.new_line(edit self, earlier: Part, later: Part, key: Key) -> PathId? {
  if not @listed.add((earlier.contents, later.contents, key)) { return none }
  witness = if @after.tables[later.contents].entries.has(key) { later } else { earlier }
  @paths.add(witness.path, labels.of_key(key))
}

// Returns the tables that the entry leads to, from parts that all have it.
fn Walk.enter(edit self, pause: Pause, holders: [Part], key: Key) -> List<Part> {
  var inner = List<Part>()
  for holder in holders {
    contents = pause.tables[holder.contents].entries[key].value.contents else continue
    inner.push(Part { contents, path: @paths.add(holder.path, labels.of_key(key)) })
  }

  views.distinct(pause.tables, inner)
}
