// Gathers the places where a path can start, and decides which of them share their histories.
import ./globals { Copies, Namespace }
import ./labels
import ./lineages { Lineage, Lineages }
import ./pauses { Pause, evaluated_globally }
import ./sightings { Sighting }
import ./stacks { Frame }
import ./tables { Key, Table, TableId }

// A scope that one pause opened, or the expressions that it evaluated in one frame, or in none.
pub data Start {
  contents: TableId,
  rank: Size,  // how many starts come before it, in the trees of all the pauses
  line: Int?,
  title: Text,
}

// One scope, through the whole session. Only globals can have several starts at a pause, and then
// the innermost frame's comes first.
pub data Origin { whereabouts: Text?, starts: Map<Size, List<Start>> = Map() }

type Identity = scope(Lineage, Key) | globals(Namespace) | evaluated(Lineage?)

type Gathering {
  origins: Map<Identity, Origin> = Map(),
  added: Set<(Identity, Size, TableId)> = Set(),
}

pub fn gather(all: [Pause]) -> List<Origin> {
  var gathering = Gathering {}, lineages = Lineages.new()
  for at, pause in all {
    lineage_of = lineages.add(pause)
    for thread, stack in pause.stacks {
      for level in stack.levels() {
        gathering.add_frame(at, pause, thread, stack.frames[level], lineage_of[(thread, level)])
      }
    }

    gathering.add(at, pause, :evaluated(none), evaluated_globally, labels.evaluated, none, none)
  }

  gathering.origins.values()
}

fn Gathering.add_frame(
  edit self,
  at: Size,
  pause: Pause,
  thread: Int,
  frame: Frame,
  lineage: Lineage,
) {
  if not pause.has_inspected(frame) { return }
  (name, source) = (frame.function.name, frame.function.source)
  whereabouts = if source is some(file) { "{file}, thread {thread}" } else { "thread {thread}" }
  line = if frame.line > 0 { frame.line } else { none }
  namespaces = globals.namespaces(pause, thread, frame)
  for key in pause.tables[frame.scopes].ordered_keys() {
    var identity = Identity.scope(lineage, key), title = "{name} > {labels.of_key(key)}"
    if namespaces.get(key) is some(namespace) {
      (identity, title) = (:globals(namespace), labels.of_key(key))
    }

    contents = pause.tables[frame.scopes].entries[key].value.contents else continue
    @add(at, pause, identity, contents, title, whereabouts, line)
  }

  title = "{name} > {labels.evaluated}"
  @add(at, pause, :evaluated(lineage), frame.evaluated, title, whereabouts, line)
}

// An outer frame adds nothing if it has the same table of globals as an inner one.
fn Gathering.add(
  edit self,
  at: Size,
  pause: Pause,
  identity: Identity,
  contents: TableId,
  take title: Text,
  take whereabouts: Text?,
  line: Int?,
) {
  if pause.tables[contents].is_unopened() or @added.has((identity, at, contents)) { return }
  start = Start { contents, rank: @added.size, line, title }
  @added.add((identity, at, contents))
  @origins.get_or_insert(identity, Origin { whereabouts }).starts.get_or_insert(at, []).push(start)
}

pub fn Origin.heading(self, start: Start, keys: [Key]) -> Text {
  var text = "History of {start.title} > {keys.map(key => labels.of_key(key)).join(" > ")}"
  if @whereabouts is some(place) { text.add(" ({place})") }
  text
}

pub spec fn bear_out(starts: [Start], tables: [Table], keys: [Key], sighting: Sighting) -> Bool {
  any start in starts { sighting.is_borne_out(tables, start.contents, keys) }
}

// Says for each start whether it counts, which it does unless another overrules it at some name of
// the path.
fn which_count(starts: [Start], tables: [Table], keys: [Key]) -> List<Bool> {
  claim result.size == starts.size
  claim starts.size > 1 or result.all(each => each)

  var counts = List.filled(starts.size, true)
  if starts.size <= 1 { return counts }
  var reached = List.filled_by(starts.size, slot => (slot, starts[slot].contents))
  for key in keys {
    copies = Copies.new(tables, reached.map(each => each.1))
    counted = copies.counted(key, reached, each => each.1)
    for (slot, _) in replace(edit reached, []) { counts[slot] = false }
    for (slot, id) in counted {
      counts[slot] = true
      if tables[id].entries.get(key)?.value.contents is some(inner) { reached.push((slot, inner)) }
    }
  }

  counts
}

// Of the starts that aren't overruled, returns what the first to know anything saw, and that start
// if it saw a value or an absence.
pub fn look(starts: [Start], tables: [Table], keys: [Key]) -> (Sighting, read Start?) {
  require keys.size > 0

  claim if result.0.is_known() {
    bear_out(starts, tables, keys, result.0)
  } else {
    result.1 is none
  }

  claim every other: Sighting {
    every slot, start in starts {
      if other.is_known() and other.is_borne_out(tables, start.contents, keys) {
        result.0.is_known() or not which_count(starts, tables, keys)[slot]
      }
    }
  }

  var dead_end: sightings.DeadEnd? = none
  counts = which_count(starts, tables, keys)
  for slot, start in starts {
    if not counts[slot] { continue }
    sighting = sightings.look(tables, start.contents, keys)
    :unknown(end) = sighting else return (sighting, start)
    if dead_end is none { dead_end = end }
  }

  (:unknown(dead_end), none)
}
