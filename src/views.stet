// What one pause saw at the end of a path, for the list of changes. That's one table, except below
// the globals, where each frame may have a copy of its own.
import ./globals
import ./labels { PathId }
import ./tables { Key, Table, TableId }

// A table, and the path by which the innermost frame to have it gets there.
pub data Part { contents: TableId, path: PathId }

// Takes the tables that a path leads to, innermost first. One that wasn't opened adds nothing, but
// is kept if there's no other.
pub fn distinct(all: [Table], take parts: List<Part>) -> List<Part> {
  if parts.size <= 1 { return parts }
  var seen = Set<TableId>(), opened = List<Part>()
  for part in parts {
    if not all[part.contents].is_unopened() and seen.add(part.contents) { opened.push(part) }
  }

  if opened.is_empty() { [parts[0]] } else { opened }
}

// Finds the parts that have a key without trying each, since there may be thousands of frames.
pub type View {
  all: [Table],
  parts: [Part],
  holders: Map<Key, List<Part>> = Map(),
  complete: List<Part> = [],  // the one that was last asked comes first
}

pub fn View.new(all: [Table], parts: [Part]) -> View {
  var view = View { all, parts }
  if parts.size == 1 { return view }
  for part in parts {
    for key, _ in all[part.contents].entries { view.holders.get_or_insert(key, []).push(part) }
  }

  view.complete = parts.filter(part => all[part.contents].is_complete())
  view.complete.sort_by(part => -all[part.contents].whole_at)
  view
}

// Returns the parts that have the entry and aren't overruled, innermost first. If there are none,
// it returns one part that lacks the entry, which is complete if any such part is.
pub fn View.witnesses(self, key: Key) -> List<Part> {
  if @parts.size == 1 { return copy @parts }
  var found = copy (@holders.get(key) else return [@complete.first() else @parts[0]])
  var copies = found.map(part => part.contents)
  lacking = @complete.first_where(part => not @all[part.contents].entries.has(key))
  if lacking is some(part) { copies.push(part.contents) }
  losers = globals.overruled(@all, copies, key)
  found.retain(part => not losers.has(part.contents))
  if found.is_empty() { [lacking else panic("something overruled them")] } else { found }
}
