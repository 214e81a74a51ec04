// The names that are given to --hide. Their entries stay in the tables, since what's complete, and
// what a path can spell out, mustn't depend on them.
import ./labels
import ./tables { Key, Table }

// The names are kept as they're printed, in the order given.
pub type Hidden { pub readonly names: Set<Text> }

pub data EmptyName {}

pub fn Hidden.nothing() -> Hidden { Hidden { names: Set() } }

pub fn parse(names: [Text]) -> Hidden {
  if names.any(name => name.is_empty()) { fail EmptyName {} }
  Hidden { names: Set.of(names.map(name => labels.printable(name))) }
}

// Returns the table's keys that aren't hidden, in the tree's order.
pub fn Hidden.shown_keys(self, seen: Table) -> List<Key> {
  var keys = seen.ordered_keys()
  if @names.is_empty() or seen.lists_scopes { return keys }
  keys.retain(key => not @names.has(labels.printable(key.name)))
  keys
}
