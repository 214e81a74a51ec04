// The names that are given to --hide. Their entries stay in the tables, since what's complete, and
// what a path can spell out, mustn't depend on them.
import ./labels
import ./tables { Key, Table }

// The names are kept as they're printed, in the order given.
pub type Hidden { pub readonly names: Set<Text> }

pub data EmptyName {}

pub fn Hidden.nothing() -> Hidden { Hidden { names: Set() } }

pub fn parse(names: [Text]) -> Hidden {
  claim fails == any name in names { name.is_empty() }
  claim if succeeds {
    every name in names { result.names.has(labels.printable(name)) }
  }

  claim if succeeds {
    every kept in result.names {
      any name in names { labels.printable(name) == kept }
    }
  }

  if names.any(name => name.is_empty()) { fail EmptyName {} }
  Hidden { names: Set.of(names.map(name => labels.printable(name))) }
}

pub spec fn Hidden.hides(self, seen: Table, key: Key) -> Bool {
  not seen.lists_scopes and @names.has(labels.printable(key.name))
}

// Returns the table's keys that aren't hidden, in the tree's order.
pub fn Hidden.shown_keys(self, seen: Table) -> List<Key> {
  claim every key in result { not @hides(seen, key) }

  // Nothing else is lost.
  claim every key, _ in seen.entries { @hides(seen, key) or result.has(key) }
  claim if @names.is_empty() or seen.lists_scopes { result == seen.ordered_keys() }

  var keys = seen.ordered_keys()
  if @names.is_empty() or seen.lists_scopes { return keys }
  keys.retain(key => not @names.has(labels.printable(key.name)))
  keys
}
