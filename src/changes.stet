// Compares what two successive pauses saw. Values are matched by their path, and never by handle.
//
// This module only walks the tables. It asks `frame_pairs` and `global_pairs` where to start,
// `links` whether to enter a pair of tables, and `findings` what to say of an entry.
import ./cuts
import ./findings { Finding }
import ./frame_pairs { Matching }
import ./global_pairs { GlobalPairs }
import ./globals { CopyIndex, TableCopy }
import ./hiding { Hidden }
import ./labels { PathId, Paths }
import ./links { Links }
import ./pauses { Pause, evaluated_globally }
import ./table_pairs { Footing, TablePair }
import ./tables { Key, Table, TableId, is_ambiguous }
import ./verdicts { Verdict }

pub data Change { verdict: Verdict, path: Text, detail: Text }

fn Change.new(take path: Text, finding: Finding) -> Change {
  Change { verdict: finding.verdict(), path, detail: finding.detail() }
}

// A breadth-first walk over both pauses at once. It never enters a hidden entry, so a change in a
// table that one shares is listed under a name that's shown.
type Walk {
  before: read Pause,
  after: read Pause,
  hidden: read Hidden,
  global_pairs: read GlobalPairs,
  paths: Paths,
  changes: List<Change> = [],
  queue: Deque<TablePair> = Deque(),
  visited: Set<(List<TableId>, List<TableId>)> = Set(),
  listed: Set<(TableId, TableId, Key)> = Set(),  // the entries that have had their line
  links: Links = Links.new(),
}

// What's known comes first, so that it isn't lost among the unknowns.
pub fn between(before: Pause, after: Pause, hidden: Hidden) -> List<Change> {
  Matching { pairs: frames, lone } = frame_pairs.match_frames(before, after)
  var paths = Paths.new()
  merged = GlobalPairs.new(before, after, frames, edit paths)
  var walk = Walk { before, after, hidden, global_pairs: merged, paths }
  for frame in lone {
    walk.changes.push(Change.new(frame.label, :unmatched(frame.missing_at)))
  }

  for pair in merged.unplaced { walk.visit(pair) }
  for pair in frames {
    path = walk.paths.add(none, pair.label)
    walk.visit(TablePair.of(pair.before.scopes, pair.after.scopes, path))
  }

  walk.finish()

  for pair in frames {
    path = walk.paths.add(walk.paths.add(none, pair.label), labels.evaluated)
    walk.visit(TablePair.of(pair.before.evaluated, pair.after.evaluated, path))
  }

  evaluated = walk.paths.add(none, labels.evaluated)
  walk.visit(TablePair.of(evaluated_globally, evaluated_globally, evaluated))
  walk.finish()
  walk.changes.sort_by(change => change.verdict == :unknown)
  walk.changes
}

fn Walk.note(edit self, path: PathId, finding: Finding?) {
  if finding is some(found) { @changes.push(Change.new(@paths.text(path), found)) }
}

fn Walk.visit(edit self, take pair: TablePair) {
  is_new = @visited.add(pair.ids())
  (before, after) = (pair.before[0].contents, pair.after[0].contents)
  if not @before.has_opened(before) or not @after.has_opened(after) {
    if is_new { @note(pair.path(), @one_sided(before, after)) }
    return
  }

  match @links.decide(pair) {
    :compare => @queue.push_back(pair)
    :relinked(from, to) if is_new =>
      @note(pair.path(), Finding.relinked(@paths.text(from), @paths.text(to)))
    :relinked(_, _) | :already_compared => {}
  }
}

// Takes the contents at a path that wasn't opened at both pauses.
fn Walk.one_sided(self, before: TableId?, after: TableId?) -> Finding? {
  if @global_pairs.is_unplaced(before, after) { return none }
  if @before.has_opened(before) { return :unopened(:later) }
  if @after.has_opened(after) { :unopened(:earlier) } else { none }
}

spec fn is_shown(hidden: Hidden, all: [Table], copies: [TableCopy], key: Key) -> Bool {
  any each in copies {
    all.get(each.contents) is some(seen) and not hidden.hides(seen, key)
  }
}

fn shown_keys(hidden: Hidden, all: [Table], copies: [TableCopy]) -> List<Key> {
  claim every key in result { is_shown(hidden, all, copies, key) }

  var keys = List<Key>()
  for each in copies { keys.append(hidden.shown_keys(all[each.contents])) }
  keys
}

fn Walk.finish(edit self) {
  while @queue.pop_front() is some(pair) {
    var keys = Set.of(shown_keys(@hidden, @before.tables, pair.before))
    keys.extend(shown_keys(@hidden, @after.tables, pair.after))
    before = CopyIndex.new(@before.tables, pair.before)
    after = CopyIndex.new(@after.tables, pair.after)
    for key in keys {
      @compare_entry(pair, Witnesses {
        key,
        before: before.witnesses(key),
        after: after.witnesses(key),
      })
    }
  }
}

// One entry of a pair of tables, and the pair's copies whose word on it counts. Neither list is
// empty.
data Witnesses { key: read Key, before: List<TableCopy>, after: List<TableCopy> }

fn Walk.compare_entry(edit self, pair: TablePair, entry: Witnesses) {
  // A hidden entry is never compared or entered.
  proved require is_shown(@hidden, @before.tables, pair.before, entry.key)
    or is_shown(@hidden, @after.tables, pair.after, entry.key)

  before = @before.tables[entry.before[0].contents]
  after = @after.tables[entry.after[0].contents]
  if not before.entries.has(entry.key) and not after.entries.has(entry.key) { return }
  finding = findings.of_entry(before, after, entry.key)
  below = @look_below(pair.footing, entry, before, after)
  if finding is not none {
    @list_once(entry, finding)
  } else if below is :not_comparable(reason) {
    @list_once(entry, reason)
  }

  if take below is :tables(inner) { @visit(inner) }
}

// Two tables may be walked again, on a better footing or among other copies. Only the first walk
// that lists an entry counts, even if it had nothing to say.
fn Walk.list_once(edit self, entry: Witnesses, finding: Finding?) {
  (earlier, later) = (entry.before[0], entry.after[0])
  if not @listed.add((earlier.contents, later.contents, entry.key)) { return }
  witness = if @after.tables[later.contents].entries.has(entry.key) { later } else { earlier }
  path = @paths.add(witness.path, labels.of_key(entry.key))
  @note(path, finding)
}

// What an entry leads to at the two pauses.
type Below = nothing | tables(TablePair) | not_comparable(reason: Finding?)

// `before` and `after` are the tables of the entry's first witnesses.
fn Walk.look_below(
  edit self,
  footing: Footing,
  entry: Witnesses,
  before: Table,
  after: Table,
) -> Below {
  key = entry.key
  if after.lists_scopes
      and @global_pairs.placement(entry.after[0].contents, key) is some(placement) {
    return if placement is :here(merged) { :tables(merged) } else { :nothing }
  }

  was = (before.entries.get(key) else return :nothing).value
  now = (after.entries.get(key) else return :nothing).value
  earlier = @enter(@before, entry.before, key)
  later = @enter(@after, entry.after, key)
  (from, to) = (earlier.first()?.contents, later.first()?.contents)
  if from is none and to is none { return :nothing }
  mark = cuts.bearing(was, now)
  if mark == :hides_entry { return :nothing }
  if @before.has_opened(from) and @after.has_opened(to) and is_ambiguous(before, after, key) {
    if mark == :only_mark { return :nothing }
    return :not_comparable(findings.of_namesakes(before, after, key))
  }

  if from is none or to is none {
    return if was.looks_like(now) { :not_comparable(@one_sided(from, to)) } else { :nothing }
  }

  :tables(TablePair { before: earlier, after: later, footing: footing.below(was, now) })
}

// Returns the tables that the entry leads to, from copies that all have it.
fn Walk.enter(edit self, pause: Pause, holders: [TableCopy], key: Key) -> List<TableCopy> {
  var inner = List<TableCopy>()
  for holder in holders {
    contents = pause.tables[holder.contents].entries[key].value.contents else continue
    inner.push(TableCopy { contents, path: @paths.add(holder.path, labels.of_key(key)) })
  }

  globals.distinct(pause.tables, inner)
}
