// The frames of one file and thread share their globals, but a debugger may give each frame
// handles of its own. A pause then has several copies of one table, fetched at different times.
import ./labels { PathId }
import ./pauses { Pause }
import ./stacks { Frame }
import ./tables { Entry, Key, Table, TableId, is_ambiguous }

// Only its name marks a scope as the globals.
pub fn is_globals(scope: Str) -> Bool { scope.lower_ascii() is "global" | "globals" }

// `ordinal` counts the frame's scopes of globals that come before this one.
pub data Namespace { thread: Int, source: Text, ordinal: Int }

// Returns the frame's scopes of globals. With no source file, it shares none.
pub fn namespaces(pause: Pause, thread: Int, frame: Frame) -> Map<Key, Namespace> {
  var found = Map<Key, Namespace>()
  source = frame.function.source else return found
  for key in pause.tables[frame.scopes].ordered_keys() {
    if is_globals(key.name) {
      found[key] = Namespace { thread, source, ordinal: found.size }
    }
  }

  found
}

// One pause's copies of one table. The changes and the histories ask it whose word counts.
pub type Copies {
  all: [Table],
  ids: List<TableId>,
  complete: List<Size>,  // positions in `ids`, with the one that was last asked first
}

pub fn Copies.new(all: [Table], take ids: List<TableId>) -> Copies {
  var complete = List<Size>()
  for at, id in ids {
    if all[id].is_complete() { complete.push(at) }
  }

  complete.sort_by(at => -all[ids[at]].whole_at)
  Copies { all, ids, complete }
}

// Returns the candidates that aren't overruled on the entry. They have to include every copy that
// has it, but needn't include the others, since there may be thousands of frames.
pub fn Copies.counted<T: Copy>(
  self,
  key: Key,
  candidates: [T],
  contents: fn(T) -> TableId,
) -> List<T> {
  var witnesses = candidates.map(each => contents(each))
  if @last_to_lack(key) is some(at) { witnesses.push(@ids[at]) }
  losers = overruled(@all, witnesses, key)
  if losers.is_empty() { return copy candidates }
  candidates.filter(each => not losers.has(contents(each)))
}

// Of the copies that show the entry's absence, returns the position of the one that was last asked.
fn Copies.last_to_lack(self, key: Key) -> Size? {
  @complete.first_where(at => not @all[@ids[at]].entries.has(key))
}

spec fn text_in(seen: Table, key: Key) -> Text? { seen.entries.get(key)?.value.text }

// Returns the copies of a table that saw the entry or its absence, but whose word doesn't count.
pub fn overruled(all: [Table], copies: [TableId], key: Key) -> Set<TableId> {
  // Unless the name repeats, a copy that was asked after all the others always counts.
  claim every id in copies {
    if all[id].asked_at(key) is some(latest) and every other in copies {
      not all[other].repeats(key.name)
        and (other == id or not (all[other].asked_at(key) is some(line) and line >= latest))
    } {
      not result.has(id)
    }
  }

  // All that count saw the same.
  claim every id in copies {
    every other in copies {
      if all[id].asked_at(key) is not none and all[other].asked_at(key) is not none {
        result.has(id) or result.has(other) or text_in(all[id], key) == text_in(all[other], key)
      }
    }
  }

  claim every id in result { copies.has(id) and all[id].asked_at(key) is not none }

  witnesses = copies.filter(id => all[id].asked_at(key) is not none)

  // A page from the top shows which entry of a repeated name is which. Another may have a namesake.
  is_repeated = witnesses.any(id => all[id].repeats(key.name))
  anchor = witnesses.first_where(
    id => is_repeated and all[id].entries.get(key)?.place?.is_from_top == true
  )
  rivals = witnesses.filter(id => {
    not (anchor is some(top) and all[id].entries.has(key) and is_ambiguous(all[top], all[id], key))
  })

  last = rivals.max_by(id => all[id].asked_at(key) else 0) else return Set.of(witnesses)
  assigned_at = rivals.filter_map(id => all[id].entries.get(key)?.assigned_at).max() else 0
  last_entry = all[last].entries.get(key)
  counted = Set.of(rivals.filter(id => agrees(all[id].entries.get(key), last_entry, assigned_at)))
  prove every id in counted { text_in(all[id], key) == text_in(all[last], key) }
  Set.of(witnesses.filter(id => not counted.has(id)))
}

// A table that was listed before the entry was assigned has been replaced, however alike they look.
fn agrees(seen: read Entry?, last: read Entry?, assigned_at: Int) -> Bool {
  claim if result { seen?.value.text == last?.value.text }

  was = seen else return last is none
  now = last else return false
  was.value.looks_like(now.value)
    and (was.asked_at >= assigned_at or was.value.contents == now.value.contents)
}

// A table, and the path by which the innermost frame to have it gets there. A path leads to just
// one of these at a pause, except below the globals.
pub data TableCopy { contents: TableId, path: PathId }

// Takes the copies that a path leads to, innermost first. One that wasn't opened adds nothing, but
// is kept if there's no other.
pub fn distinct(all: [Table], take copies: List<TableCopy>) -> List<TableCopy> {
  if copies.size <= 1 { return copies }
  var seen = Set<TableId>(), opened = List<TableCopy>()
  for each in copies {
    if not all[each.contents].is_unopened() and seen.add(each.contents) { opened.push(each) }
  }

  if opened.is_empty() { [copies[0]] } else { opened }
}

// Finds the copies that have a key without trying each, for the changes, which ask about every key.
pub type CopyIndex {
  copies: [TableCopy],
  rivals: Copies? = none,  // none for a lone copy, which nothing can overrule
  holders: Map<Key, List<TableCopy>> = Map(),
}

pub fn CopyIndex.new(all: [Table], copies: [TableCopy]) -> CopyIndex {
  if copies.size == 1 { return CopyIndex { copies } }
  var index = CopyIndex { copies, rivals: Copies.new(all, copies.map(each => each.contents)) }
  for each in copies {
    for key, _ in all[each.contents].entries { index.holders.get_or_insert(key, []).push(each) }
  }

  index
}

// Returns the copies that have the entry and aren't overruled, innermost first. If there are none,
// it returns one copy that lacks the entry, which is complete if any such copy is.
pub fn CopyIndex.witnesses(self, key: Key) -> List<TableCopy> {
  rivals = @rivals else return copy @copies
  holders = @holders.get(key) else return [@copies[rivals.last_to_lack(key) else 0]]
  counted = rivals.counted(key, holders, each => each.contents)
  if not counted.is_empty() { return counted }
  [@copies[rivals.last_to_lack(key) else panic("something overruled them")]]
}
