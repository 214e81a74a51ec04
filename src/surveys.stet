// Works out whether a table's pages, under all three filters, showed every entry that it has.
import ./coverage { Coverage }
import ./protocol { Count, Filter, Sizes, Window }
import ./tables { Key }

// The pages that were fetched with one filter.
type Listing { coverage: Coverage = Coverage.new(), key_count: Int = 0 }

pub type Survey {
  pub readonly announced: Sizes,
  pub readonly listed: Map<Key, [Bool; 3]>,  // for each key, the filters whose pages had it
  listings: Map<Filter, Listing>,
}

pub fn Survey.new() -> Survey {
  Survey { announced: Sizes {}, listed: Map(), listings: Map() }
}

pub fn Survey.has_pages(self) -> Bool { not @listings.is_empty() }

pub fn Survey.announce(edit self, sizes: Sizes) { @announced = largest(@announced, sizes) }

// Of two sizes, the larger is kept, since it's the one that leaves more unknown.
pub fn largest(a: Sizes, b: Sizes) -> Sizes {
  Sizes { named: larger(a.named, b.named), indexed: larger(a.indexed, b.indexed) }
}

fn larger(a: Count?, b: Count?) -> Count? {
  if a is some(first) and b is some(second) { max(first, second) } else { a else b }
}

// This is a lower bound, since a size that wasn't announced counts as 0.
pub fn total(sizes: Sizes) -> Int { (sizes.named else 0) + (sizes.indexed else 0) }

pub fn Survey.add_page(edit self, filter: Filter, window: Window, keys: [Key]) {
  edit listing = @listings.get_or_insert(filter, Listing {})
  listing.coverage.add(window, keys.size)
  for key in keys {
    edit filters = @listed.get_or_insert(key, [false; 3])
    if not filters[Int(filter)] { listing.key_count += 1 }
    filters[Int(filter)] = true
  }
}

pub fn Survey.is_whole(self) -> Bool {
  if not @has_pages() { return false }
  if @has_all(:unfiltered, none) { return true }
  if @announced is Sizes { named: some(_), indexed: some(_) }
      and @listed.size == total(@announced) {
    return true
  }

  @has_all(:named, @announced.named) and @has_all(:indexed, @announced.indexed)
}

fn Survey.has_all(self, filter: Filter, announced: Int?) -> Bool {
  listing = @listings.get(filter) else return announced == 0

  // If one entry came at two positions, the table moved between pages, and another may be missed.
  if listing.key_count < listing.coverage.fetched.size { return false }
  listing.coverage.is_whole() or (announced is some(size) and listing.coverage.is_exactly(size))
}
