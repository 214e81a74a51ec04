// What a table really holds in the game. The program never knows that, but a claim can say what
// holds for every table that the log could have come from.
import ./protocol { Filter, Sizes, Window }
import ./tables { Key }

// The table's entries, as each filter lists them. Entries of one name are numbered from 0.
pub data Truth { all: List<Key>, named: List<Key>, indexed: List<Key> }

pub spec fn Truth.list(self, filter: Filter) -> [Key] {
  match filter {
    :unfiltered => @all
    :named => @named
    :indexed => @indexed
  }
}

// Each entry is either named or indexed.
pub spec fn Truth.is_split(self) -> Bool {
  @all.size == @named.size + @indexed.size
    and (every key in @all { @named.has(key) or @indexed.has(key) })
    and (every key in @named { @all.has(key) })
    and every key in @indexed { @all.has(key) }
}

// These are the names at the window's positions, and they stop short of its end only at the
// table's.
pub spec fn Truth.sends(self, filter: Filter, window: Window, names: [Text]) -> Bool {
  list = @list(filter)
  (every at in window.start..window.start + names.size {
    at < list.size and list[at].name == names[at - window.start]
  })
    and (window.count is some(count) and names.size >= count
      or window.start + names.size >= list.size)
}

// A debugger may overstate a size, or leave it out.
pub spec fn Truth.is_within(self, sizes: Sizes) -> Bool {
  (if sizes.named is some(size) { @named.size <= size } else { true })
    and if sizes.indexed is some(size) { @indexed.size <= size } else { true }
}

pub spec fn Truth.has_name(self, name: Text) -> Bool {
  any key in @all { key.name == name }
}

// Entries of one name are numbered in the order that they're listed.
pub spec fn is_numbered(list: [Key]) -> Bool {
  every i in 0..list.size {
    list[i].namesake >= 0 and every j in 0..i {
      list[j].name != list[i].name or list[j].namesake < list[i].namesake
    }
  }
}

// The table has enough entries of the key's name for it to be one of them.
pub spec fn Truth.has_room_for(self, key: Key) -> Bool {
  any real in @all { real.name == key.name and 0 <= key.namesake <= real.namesake }
}

// The claims would say nothing if no table met their conditions, so here is one that does.
pub proof fn a_table_may_repeat_a_name(truth: Truth, name: Text) {
  require truth.all == [Key { name }, Key { name, namesake: 1 }]
  require truth.named == truth.all and truth.indexed.is_empty()

  claim truth.is_split() and is_numbered(truth.all) and truth.is_within(Sizes { named: 2 })
  claim truth.sends(:named, Window { start: 1, count: 5 }, [name])
  claim not truth.has_room_for(Key { name, namesake: 2 })
}
