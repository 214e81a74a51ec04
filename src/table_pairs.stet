// What one path leads to at two successive pauses.
import ./globals { TableCopy }
import ./labels { PathId }
import ./tables { TableId, Value }

// Neither list is empty.
pub data TablePair { before: List<TableCopy>, after: List<TableCopy>, footing: Footing = :steady }

// How well a path's texts show that it leads to one table at both pauses, from worst to best.
pub type Footing =
  | moved   // its last text changed
  | kept    // only an earlier one did
  | steady  // none did

pub fn Footing.below(self, was: Value, now: Value) -> Footing {
  if not was.looks_like(now) { :moved } else if self == :steady { :steady } else { :kept }
}

pub fn TablePair.of(before: TableId, after: TableId, path: PathId) -> TablePair {
  TablePair {
    before: [TableCopy { contents: before, path }],
    after: [TableCopy { contents: after, path }],
  }
}

pub fn TablePair.path(self) -> PathId { @after[0].path }

pub fn TablePair.is_merged(self) -> Bool { @before.size > 1 or @after.size > 1 }

pub fn TablePair.ids(self) -> (List<TableId>, List<TableId>) {
  (@before.map(each => each.contents), @after.map(each => each.contents))
}
