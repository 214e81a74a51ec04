// Works out whether a table's pages, under all three filters, showed every entry that it has.
import ./coverage { Coverage }
import ./cuts { Remainder }
import ./protocol { Count, Filter, Sizes, Window }
import ./tables { Key }
import ./truths { Truth }

// The pages that were fetched with one filter.
type Listing { coverage: Coverage = Coverage.new(), key_count: Size = 0 }

pub type Survey {
  pub readonly announced: Sizes,
  pub readonly listed: Map<Key, [Bool; 3]>,  // for each key, the filters whose pages had it
  listings: Map<Filter, Listing>,
  has_namesakes: Bool,
  remainder: Remainder = Remainder.new(),
}
  claim every key, _ in @listed { @has_namesakes or key.namesake == 0 }

pub spec fn Survey.has_name(self, name: Text) -> Bool {
  any key, _ in @listed { key.name == name }
}

// What a survey holds, if all of its pages and sizes came from `truth`.
pub spec fn Survey.agrees_with(self, truth: Truth) -> Bool {
  truth.is_split()
    and truth.is_within(@announced)
    and (every key, _ in @listed { truth.has_name(key.name) })
    and every filter, listing in @listings { @accounts_for(listing.coverage, truth.list(filter)) }
}

spec fn Survey.accounts_for(self, coverage: Coverage, list: [Key]) -> Bool {
  (every at in coverage.fetched { 0 <= at < list.size and @has_name(list[at].name) })
    and every end in coverage.ends { end >= list.size }
}

pub fn Survey.new() -> Survey {
  Survey { announced: Sizes {}, listed: Map(), listings: Map(), has_namesakes: false }
}

pub fn Survey.has_pages(self) -> Bool { not @listings.is_empty() }

pub fn Survey.announce(edit self, sizes: Sizes) { @announced = largest(@announced, sizes) }

// Of two sizes, the larger is kept, since it's the one that leaves more unknown.
pub fn largest(a: Sizes, b: Sizes) -> Sizes {
  claim is_larger(result.named, a.named, b.named)
    and is_larger(result.indexed, a.indexed, b.indexed)

  Sizes { named: larger(a.named, b.named), indexed: larger(a.indexed, b.indexed) }
}

spec fn is_larger(kept: Count?, a: Count?, b: Count?) -> Bool {
  (kept == a or kept == b) and is_at_least(kept, a) and is_at_least(kept, b)
}

spec fn is_at_least(kept: Count?, size: Count?) -> Bool {
  if size is some(least) { kept is some(count) and count >= least } else { true }
}

// No size that `other` gives is missing from `sizes`, or smaller there.
pub spec fn covers(sizes: Sizes, other: Sizes) -> Bool {
  is_at_least(sizes.named, other.named) and is_at_least(sizes.indexed, other.indexed)
}

fn larger(a: Count?, b: Count?) -> Count? {
  if a is some(first) and b is some(second) { max(first, second) } else { a else b }
}

// This is a lower bound, since a size that wasn't announced counts as 0.
pub fn total(sizes: Sizes) -> Int { (sizes.named else 0) + (sizes.indexed else 0) }

fn exact_total(sizes: Sizes) -> Int? { (try sizes.named) + (try sizes.indexed) }

pub fn Survey.add_page(edit self, filter: Filter, window: Window, keys: [Key]) {
  claim @has_pages() and @announced == old @announced
  claim every key: Key {
    @listed.has(key) == ((old @listed).has(key) or keys.has(key))
  }

  claim every truth: Truth {
    if (old self).agrees_with(truth) and truth.sends(filter, window, keys.map(key => key.name)) {
      @agrees_with(truth)
    }
  }

  if keys.any(key => key.namesake != 0) { @has_namesakes = true }
  new_keys = mark(edit @listed, filter, keys)
  edit listing = @listings.get_or_insert(filter, Listing {})
  listing.key_count += new_keys
  listing.coverage.add(window, keys.size)
  @remainder.note_uncut_page()

  prove every name: Text {
    if (old self).has_name(name) { @has_name(name) }
  }

  prove every at in window.start..window.start + keys.size {
    @has_name(keys[at - window.start].name)
  }
}

// Adds the entries that came before the mark of a cut. They say nothing of where the table ends.
pub fn Survey.add_cut_page(edit self, filter: Filter, start: Count, keys: [Key]) {
  (was_whole, size) = (@is_whole(), @listed.size)
  @add_page(filter, Window { start, count: Count(keys.size) }, keys)
  @remainder.note_cut_page(start, keys.size, only_repeats: was_whole and @listed.size == size)
}

// Returns how many of the keys are new to the filter.
fn mark(edit listed: Map<Key, [Bool; 3]>, filter: Filter, keys: [Key]) -> Int {
  claim every key: Key { listed.has(key) == ((old listed).has(key) or keys.has(key)) }

  var count = 0
  for key in keys {
    edit filters = listed.get_or_insert(key, [false; 3])
    if not filters[Int(filter)] { count += 1 }
    filters[Int(filter)] = true
  }

  count
}

// The filter's pages run without a gap from the start to a page that ran out, or to `announced`.
spec fn Survey.runs_to_end(self, filter: Filter, announced: Int?) -> Bool {
  listing = @listings.get(filter) else return announced == 0
  (any end in listing.coverage.ends { listing.coverage.holds_exactly(end) })
    or (announced is some(size) and listing.coverage.holds_exactly(size))
}

// The pages leave no gap, or else they listed as many entries as the debugger says there are.
pub spec fn Survey.leaves_no_gap(self) -> Bool {
  @runs_to_end(:unfiltered, none)
    or (@runs_to_end(:named, @announced.named) and @runs_to_end(:indexed, @announced.indexed))
    or (@announced is Sizes { named: some(named), indexed: some(indexed) }
      and (@runs_to_end(:unfiltered, named + indexed) or @listed.size == named + indexed))
}

pub fn Survey.is_whole(self) -> Bool {
  claim if result { @has_pages() and @leaves_no_gap() }
  claim every truth: Truth {
    if result and @agrees_with(truth) {
      every key in truth.all { @has_name(key.name) }
    }
  } by {
    enough_names_are_all(self, truth)
  }

  // Sizes that the pages have outgrown never mark the end.
  claim if result
      and @announced is Sizes { named: some(named), indexed: some(indexed) }
      and @listed.size > named + indexed {
    @runs_to_end(:unfiltered, none) or (@runs_to_end(:named, none) and @runs_to_end(:indexed, none))
  }

  if not @has_pages() or @lacks_announced() or @remainder.is_outstanding(@listed.size) {
    return false
  }

  // Some debuggers write 0 for a size that they don't know.
  is_outgrown = exact_total(@announced) is some(count) and @listed.size > count
  sizes = if is_outgrown { Sizes {} } else { @announced }
  size = exact_total(sizes)
  if @has_all(:unfiltered, size) and @key_count(:unfiltered) >= @listed.size { return true }

  // Namesakes can't just be counted, since an edit may leave one entry under two of their keys.
  if @listed.size == size and not @has_namesakes { return true }

  @has_all(:named, sizes.named)
    and @has_all(:indexed, sizes.indexed)
    and @key_count(:named) + @key_count(:indexed) >= @listed.size
}

fn Survey.key_count(self, filter: Filter) -> Size { @listings.get(filter)?.key_count else 0 }

// Returns true if fewer named entries came than were announced, or fewer indexed ones.
fn Survey.lacks_announced(self) -> Bool {
  // A debugger that ignores filters doesn't show which entries are which.
  if @listings.all((_, listing) => listing.key_count == @listed.size) { return false }
  (named, indexed) = (@key_count(:named), @key_count(:indexed))
  max(named, @listed.size - indexed) < (@announced.named else 0)
    or max(indexed, @listed.size - named) < (@announced.indexed else 0)
}

fn Survey.has_all(self, filter: Filter, announced: Int?) -> Bool {
  listing = @listings.get(filter) else return announced == 0

  // If one entry came at two positions, the table moved between pages, and another may be missed.
  if listing.key_count < listing.coverage.fetched.size { return false }
  listing.coverage.is_whole() or (announced is some(size) and listing.coverage.is_exactly(size))
}

// A table has no room for another name, once as many were listed as it has entries.
proof fn enough_names_are_all(survey: Survey, truth: Truth) {
  spec is_enough =
    survey.agrees_with(truth) and not survey.has_namesakes and survey.listed.size >= truth.all.size
  claim if is_enough {
    every key in truth.all { survey.has_name(key.name) }
  }

  if is_enough {
    pigeonhole(survey.listed.keys(), key => key.name, truth.all.map(key => key.name))
  }
}
