// What one pause saw at the end of a path.
import ./tables { Key, Table, TableId, Value }

pub type Sighting = value(Value, holder: TableId) | absent | unknown(DeadEnd?)

// A value on the way that has no handle.
pub data DeadEnd { key: Key, value: Value }

pub fn Sighting.is_known(self) -> Bool { self is not :unknown(_) }

// The table that the first `count` keys lead to, by the latest value of each.
spec fn table_at(tables: [Table], start: TableId, keys: [Key], count: Int) -> TableId? {
  claim every fewer in 0..count {
    result is none or table_at(tables, start, keys, fewer) is not none
  }

  if count <= 0 { return start }
  id = try table_at(tables, start, keys, count - 1)
  (try (try tables.get(id)).entries.get(try keys.get(count - 1))).value.contents
}

// Whether the pause's tables bear out what the sighting says of the path.
pub spec fn Sighting.is_borne_out(self, tables: [Table], start: TableId, keys: [Key]) -> Bool {
  match self {
    :value(value, holder) => table_at(tables, start, keys, keys.size - 1) == holder
      and keys.last() is some(key)
      and tables.get(holder) is some(seen)
      and seen.entries.get(key)?.value == value
    :absent => any at, key in keys {
      table_at(tables, start, keys, at) is some(id)
        and tables.get(id) is some(seen)
        and not seen.entries.has(key)
        and seen.is_complete()
    }
    :unknown(_) => true
  }
}

pub fn look(tables: [Table], start: TableId, keys: [Key]) -> Sighting {
  require keys.size > 0

  // A value was fetched at that path, and an absence was seen in a complete table on it.
  claim result.is_borne_out(tables, start, keys)

  // Neither is ever passed off as unknown.
  claim every other: Sighting {
    if other.is_known() and other.is_borne_out(tables, start, keys) { result == other }
  }

  var id = start
  for at, key in keys {
    invariant at < keys.size and table_at(tables, start, keys, at) == id
    invariant every done in 0..at {
      table_at(tables, start, keys, done) is some(passed)
        and tables.get(passed) is some(seen)
        and seen.entries.has(keys[done])
    }

    prove table_at(tables, start, keys, at + 1) is not none
      or every later in at + 1..keys.size { table_at(tables, start, keys, later) is none }

    entry = tables[id].entries.get(key)
      else return if tables[id].is_complete() { :absent } else { :unknown(none) }
    if at == keys.size - 1 { return :value(entry.value, id) }
    id = entry.value.contents else return :unknown(DeadEnd { key, value: entry.value })
  }

  panic("the last key ends the walk")
}
