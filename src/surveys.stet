// Works out whether a table's pages, under all three filters, showed every entry that it has.
import ./coverage { Coverage }
import ./protocol { Count, Filter, Sizes, Window }
import ./tables { Key }

// The pages that were fetched with one filter.
type Listing { coverage: Coverage = Coverage.new(), key_count: Int = 0 }

pub type Survey {
  pub readonly announced: Sizes,
  pub readonly listed: Map<Key, [Bool; 3]>,  // for each key, the filters whose pages had it
  listings: Map<Filter, Listing>,
  has_namesakes: Bool,
}

pub fn Survey.new() -> Survey {
  Survey { announced: Sizes {}, listed: Map(), listings: Map(), has_namesakes: false }
}

pub fn Survey.has_pages(self) -> Bool { not @listings.is_empty() }

pub fn Survey.announce(edit self, sizes: Sizes) { @announced = largest(@announced, sizes) }

// Of two sizes, the larger is kept, since it's the one that leaves more unknown.
pub fn largest(a: Sizes, b: Sizes) -> Sizes {
  claim is_larger(result.named, a.named, b.named)
    and is_larger(result.indexed, a.indexed, b.indexed)

  Sizes { named: larger(a.named, b.named), indexed: larger(a.indexed, b.indexed) }
}

spec fn is_larger(kept: Count?, a: Count?, b: Count?) -> Bool {
  (kept == a or kept == b) and is_at_least(kept, a) and is_at_least(kept, b)
}

spec fn is_at_least(kept: Count?, size: Count?) -> Bool {
  if size is some(least) { kept is some(count) and count >= least } else { true }
}

// No size that `other` gives is missing from `sizes`, or smaller there.
pub spec fn covers(sizes: Sizes, other: Sizes) -> Bool {
  is_at_least(sizes.named, other.named) and is_at_least(sizes.indexed, other.indexed)
}

fn larger(a: Count?, b: Count?) -> Count? {
  if a is some(first) and b is some(second) { max(first, second) } else { a else b }
}

// This is a lower bound, since a size that wasn't announced counts as 0.
pub fn total(sizes: Sizes) -> Int { (sizes.named else 0) + (sizes.indexed else 0) }

pub fn Survey.add_page(edit self, filter: Filter, window: Window, keys: [Key]) {
  edit listing = @listings.get_or_insert(filter, Listing {})
  listing.coverage.add(window, keys.size)
  for key in keys {
    edit filters = @listed.get_or_insert(key, [false; 3])
    if not filters[Int(filter)] { listing.key_count += 1 }
    filters[Int(filter)] = true
    if key.namesake != 0 { @has_namesakes = true }
  }
}

// The filter's pages run without a gap from the start to a page that ran out, or to `announced`.
spec fn Survey.runs_to_end(self, filter: Filter, announced: Int?) -> Bool {
  listing = @listings.get(filter) else return announced == 0
  (any end in listing.coverage.ends { listing.coverage.holds_exactly(end) })
    or (announced is some(size) and listing.coverage.holds_exactly(size))
}

// The pages leave no gap, or else they listed as many entries as the debugger says there are.
pub spec fn Survey.leaves_no_gap(self) -> Bool {
  @runs_to_end(:unfiltered, none)
    or (@runs_to_end(:named, @announced.named) and @runs_to_end(:indexed, @announced.indexed))
    or (@announced is Sizes { named: some(named), indexed: some(indexed) }
      and (@runs_to_end(:unfiltered, named + indexed) or @listed.size == named + indexed))
}

pub fn Survey.is_whole(self) -> Bool {
  claim if result { @has_pages() and @leaves_no_gap() }

  if not @has_pages() { return false }
  size: Int? = if @announced is Sizes { named: some(_), indexed: some(_) } {
    total(@announced)
  } else {
    none
  }

  if @has_all(:unfiltered, size) { return true }

  // Namesakes can't just be counted, since an edit may leave one entry under two of their keys.
  if @listed.size == size and not @has_namesakes { return true }

  @has_all(:named, @announced.named) and @has_all(:indexed, @announced.indexed)
}

fn Survey.has_all(self, filter: Filter, announced: Int?) -> Bool {
  listing = @listings.get(filter) else return announced == 0

  // If one entry came at two positions, the table moved between pages, and another may be missed.
  if listing.key_count < listing.coverage.fetched.size { return false }
  listing.coverage.is_whole() or (announced is some(size) and listing.coverage.is_exactly(size))
}
