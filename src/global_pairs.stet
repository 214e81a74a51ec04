// Decides which globals the list of changes compares, and where. A file's functions share their
// globals, so it doesn't matter in which frames they were opened. They're compared once, among the
// scopes of the first matching frame that opened them at both pauses, or else before any frame.
import ./frame_pairs { FramePair }
import ./globals { Namespace, TableCopy }
import ./labels { Paths }
import ./pauses { Pause }
import ./stacks { Frame }
import ./table_pairs { TablePair }
import ./tables { Key, TableId }

// What's compared in place of a matching frame's own scope of globals.
pub type Placement =
  | here(TablePair)  // the copies of all the frames
  | elsewhere        // nothing

pub type GlobalPairs {
  placements: Map<(TableId, Key), Placement> = Map(),
  pub readonly unplaced: List<TablePair> = [],  // those that are compared before any frame
  unplaced_before: Set<TableId> = Set(),
  unplaced_after: Set<TableId> = Set(),
}

pub fn GlobalPairs.new(
  before: Pause,
  after: Pause,
  frames: [FramePair],
  edit paths: Paths,
) -> GlobalPairs {
  pairs = merge(before, after, frames, edit paths)
  var found = GlobalPairs {}, placed = Set<Namespace>()
  for frame in frames {
    were = globals.namespaces(before, frame.thread, frame.before)
    for key, namespace in globals.namespaces(after, frame.thread, frame.after) {
      if were.get(key) != namespace or not pairs.has(namespace) { continue }
      is_place = opened_scope(before, frame.before, key) is not none
        and opened_scope(after, frame.after, key) is not none
        and placed.add(namespace)
      placement: Placement = if is_place { :here(pairs[namespace]) } else { :elsewhere }
      found.placements[(frame.after.scopes, key)] = placement
    }
  }

  for namespace, pair in take pairs {
    if not placed.has(namespace) { found.add_unplaced(pair) }
  }

  found
}

fn GlobalPairs.add_unplaced(edit self, take pair: TablePair) {
  (before, after) = pair.ids()
  @unplaced_before.extend(before)
  @unplaced_after.extend(after)
  @unplaced.push(pair)
}

// `scopes` lists a later frame's scopes. Returns none for one that's compared like any other entry.
pub fn GlobalPairs.placement(self, scopes: TableId, key: Key) -> read Placement? {
  @placements.get((scopes, key))
}

// Returns true if either table is among the globals that are compared before any frame.
pub fn GlobalPairs.is_unplaced(self, before: TableId?, after: TableId?) -> Bool {
  (before is some(id) and @unplaced_before.has(id))
    or (after is some(id) and @unplaced_after.has(id))
}

// Pairs all the copies of the globals that both pauses opened.
fn merge(
  before: Pause,
  after: Pause,
  frames: [FramePair],
  edit paths: Paths,
) -> Map<Namespace, TablePair> {
  later_labels = Map.of(frames, pair => (pair.before.scopes, pair.label))
  earlier = opened_globals(before, later_labels, edit paths)
  var pairs = Map<Namespace, TablePair>()
  for namespace, later in opened_globals(after, Map(), edit paths) {
    pairs[namespace] = TablePair { before: earlier.get(namespace) else continue, after: later }
  }

  pairs
}

// `labels_of` has any frame that goes by another's label.
fn opened_globals(
  pause: Pause,
  labels_of: Map<TableId, Text>,
  edit paths: Paths,
) -> Map<Namespace, List<TableCopy>> {
  var found = Map<Namespace, List<TableCopy>>()
  for thread, stack in pause.stacks {
    for level in stack.levels() {
      frame = stack.frames[level]
      for key, namespace in globals.namespaces(pause, thread, frame) {
        contents = opened_scope(pause, frame, key) else continue
        label = labels_of.get(frame.scopes) else labels.of_frame(pause, thread, level)
        path = paths.add(paths.add(none, label), labels.of_key(key))
        found.get_or_insert(namespace, []).push(TableCopy { contents, path })
      }
    }
  }

  Map.of_pairs(
    found.map((namespace, copies) => (namespace, globals.distinct(pause.tables, copies)))
  )
}

fn opened_scope(pause: Pause, frame: Frame, key: Key) -> TableId? {
  contents = pause.tables[frame.scopes].entries[key].value.contents
  if pause.has_opened(contents) { contents } else { none }
}
