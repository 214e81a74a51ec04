// Decides whether the tables that a link leads to are compared there, or the link is `relinked`.
import ./globals { TableCopy }
import ./labels { PathId }
import ./table_pairs { Footing, TablePair }
import ./tables { TableId }

pub type Decision =
  | compare
  | already_compared                    // with each other, among more copies or fewer
  | relinked(from: PathId, to: PathId)  // each is compared with another table, at these paths

pub type Links { before: Homes, after: Homes }

pub fn Links.new() -> Links { Links { before: Homes {}, after: Homes {} } }

// A pair is compared only if one of its tables has no home that's good enough, and it's then their
// home. Without that, two rings of different lengths would have every link of one compared with
// every link of the other.
pub fn Links.decide(edit self, pair: TablePair) -> Decision {
  here = Home { path: pair.path(), footing: pair.footing, is_merged: pair.is_merged() }
  if @before.paths_of(pair.before, here) is some(was)
      and @after.paths_of(pair.after, here) is some(now) {
    if was == now or Set.of(was).has_any(Set.of(now)) { return :already_compared }
    return :relinked(was[0], now[0])
  }

  @before.add(pair.before, here)
  @after.add(pair.after, here)
  :compare
}

// A path at which a table is compared.
data Home { path: PathId, footing: Footing, is_merged: Bool }

// A table that's merged with other frames' copies may show more than it does alone.
fn Home.can_stand_in_for(self, other: Home) -> Bool {
  Int(@footing) >= Int(other.footing) and (@is_merged or not other.is_merged)
}

// The homes of one pause's tables, oldest first. A table gets another only if none of its homes can
// stand in for that one, so it never has more than a few.
type Homes { by_table: Map<TableId, List<Home>> = Map() }

fn Homes.add(edit self, copies: [TableCopy], new: Home) {
  for each in copies {
    edit homes = @by_table.get_or_insert(each.contents, [])
    if not homes.any(home => home.can_stand_in_for(new)) { homes.push(new) }
  }
}

// Returns each table's first home that can stand in for `wanted`, or none if some table has none.
fn Homes.paths_of(self, copies: [TableCopy], wanted: Home) -> List<PathId>? {
  var paths = List<PathId>()
  for each in copies {
    homes = try @by_table.get(each.contents)
    paths.push((try homes.first_where(home => home.can_stand_in_for(wanted))).path)
  }

  paths
}
