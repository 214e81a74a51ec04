import random

// Adds a page that's written as in "a=1 b=2".
fn Table.page(
  edit self,
  written: Str,
  start: Count = 0,
  count: Count? = none,
  filter: Filter = :unfiltered,
) {
  var names = List<Text>(), values = List<Value>()
  for word in written.words() {
    (name, text) = word.cut('=')
    names.push(name)
    values.push(Value { text: text else "" })
  }

  @add_page(Page { filter, window: Window { start, count }, names }, values)
}

fn Table.written(self) -> Text {
  @ordered_keys().map(key => "{key.name}={@entries[key].value.text}").join(" ")
}

test "overlapping pages merge in the table's order" {
  var seen = Table.new()
  seen.page("c=3 d=4", start: 2, count: 3)
  expect seen.unfetched() == :perhaps_more
  seen.page("a=1 b=2 c=3", count: 3)
  expect seen.written() == "a=1 b=2 c=3 d=4" and seen.unfetched() == :nothing
}

test "a table that was never opened is unknown, even if it's said to be empty" {
  var seen = Table.new()
  seen.announce(Sizes { named: 0, indexed: 0 })
  expect seen.unfetched() == :everything
  seen.page("")
  expect seen.unfetched() == :nothing
}

test "a reply that the debugger cut short leaves the rest unknown" {
  var seen = Table.new()
  seen.announce(Sizes { indexed: 1000 })
  seen.page("1=a 2=b")
  expect seen.unfetched() == :at_least(998)
}

test "all the indexed entries say nothing about the named ones" {
  var seen = Table.new()
  seen.announce(Sizes { indexed: 2 })
  seen.page("1=a 2=b", count: 2, filter: :indexed)
  expect seen.unfetched() == :perhaps_more
  seen.page("n=2", filter: :named)
  expect seen.written() == "n=2 1=a 2=b" and seen.unfetched() == :nothing
}

test "as many pages as were announced aren't all of them, if they leave a gap" {
  var seen = Table.new()
  seen.announce(Sizes { indexed: 2 })
  seen.page("n=2", filter: :named)
  seen.page("1=a", count: 1, filter: :indexed)
  seen.page("3=c", start: 2, count: 1, filter: :indexed)
  expect seen.unfetched() == :perhaps_more
}

test "the larger of two announced sizes counts, whichever came first" {
  var seen = Table.new()
  sizes: [Count; 2] = each([1, 3], [3, 1])
  for indexed in sizes { seen.announce(Sizes { named: 0, indexed }) }
  seen.catch_up(each(0, 1))
  seen.page("1=a", filter: each(:unfiltered, :indexed))
  expect seen.unfetched() == :at_least(2)
}

test "a debugger that ignores paging and filters duplicates nothing" {
  var seen = Table.new()
  seen.page("a=1 b=2 c=3", count: 2, filter: each(Filter.all))
  seen.page("a=1 b=2 c=3", start: 2, count: 2, filter: each(Filter.all))
  expect seen.written() == "a=1 b=2 c=3"
}

test "an entry that moves between pages is listed once, and another may have been missed" {
  var seen = Table.new()
  seen.page("a=1 b=2", count: 2)
  seen.page("b=2", start: 2, count: 2)
  expect seen.written() == "a=1 b=2" and seen.unfetched() == :perhaps_more
}

test "shadowed locals stay apart, even in a page that has only the second" {
  var seen = Table.new()
  seen.page("i=1 i=2", count: 2)
  seen.page("i=2 j=3", start: 1)
  expect seen.written() == "i=1 i=2 j=3"
  seen.page("i=1 i=2 j=3")
  expect seen.written() == "i=1 i=2 j=3" and seen.is_complete()
}

test "a debugger that ignores paging duplicates no shadowed local" {
  var seen = Table.new()
  whole = each("i=1 i=2", "i=1 i=1", "i=1 j=2 i=3")
  for _ in 0..3 { seen.page(whole, start: each(0, 1, 2), count: each(1, 2)) }
  expect seen.written() == whole
}

test "overlapping pages show more entries of a name than any one of them has" {
  var seen = Table.new()
  seen.page("i=1 i=2", count: 2)
  seen.page("i=2 i=3", start: 1, count: 2)
  seen.page("i=3 i=4", start: 2)
  expect seen.written() == "i=1 i=2 i=3 i=4" and seen.is_complete()
}

test "an entry that an edit moves to its namesake's position isn't counted twice" {
  var seen = Table.new()
  seen.page("i=1 i=2", count: 2)
  seen.catch_up(1)  // The table is now "a=0 i=1 z=3".
  seen.announce(Sizes { named: 3, indexed: 0 })
  seen.page("i=1", start: 1, count: 1)
  seen.page("a=0 i=1", count: 2)
  expect not seen.is_complete()
}

test "announced sizes mark the end of a table with shadowed names" {
  var seen = Table.new()
  seen.announce(Sizes { named: 2, indexed: 0 })
  seen.page("i=1 i=2", count: 2, filter: each(:unfiltered, :named))
  expect seen.is_complete()
}

test "a value that's replaced during the pause is remembered" {
  var seen = Table.new()
  for written in ["hp=1", "hp=1", "hp=9"] { seen.page(written) }
  listed = Place { filter: :unfiltered, position: 0, is_from_top: true }
  expect seen.entries.values()
    == [Entry { value: Value { text: "9" }, earlier: [Value { text: "1" }], place: listed }]
}

type Small = Int where 0 <= it <= 4

test "any pages give each fetched entry once, and never pass for more than they are" (
  named: Small,
  indexed: Small,
  announces: (Bool, Bool),
  pages: List<(Filter, Small, Small)>,
) {
  whole = List.filled_by(named, i => "n{i}={i}") + List.filled_by(indexed, i => "{i}={i}")
  var seen = Table.new(), fetched = Set<Text>()
  if announces.0 { seen.announce(Sizes { named }) }
  if announces.1 { seen.announce(Sizes { indexed }) }
  for (filter, start, count) in pages {
    listed =
      whole.filter(entry => filter == :unfiltered or entry.starts_with("n") == (filter == :named))
    sent = listed[min(start, listed.size)..].first_items(if count == 0 { 99 } else { count })
    seen.page(sent.join(" "), start, if count == 0 { none } else { count }, filter)
    fetched.extend(sent)

    expect seen.written().words().list().sorted().join(" ") == fetched.keys().sorted().join(" ")
    if fetched.size < whole.size { expect not seen.is_complete() }
    if seen.unfetched() is :at_least(missing) { expect missing <= whole.size - fetched.size }
    if fetched.size == whole.size and announces == (true, true) { expect seen.is_complete() }
  }
}

// Fetches pages of a table, each cut off at `limit` entries. Returns what each filter's pages had.
fn Table.fetch(
  edit self,
  sizes: (Small, Small),
  pages: [(Filter, Small, Small)],
  limit: Size = 99,
) -> Map<Filter, Set<Text>> {
  whole = List.filled_by(sizes.0, i => "n{i}") + List.filled_by(sizes.1, i => "{i}")
  var fetched = Map<Filter, Set<Text>>()
  for (filter, start, count) in pages {
    listed =
      whole.filter(name => filter == :unfiltered or name.starts_with("n") == (filter == :named))
    asked = listed[min(start, listed.size)..].first_items(if count == 0 { 99 } else { count })
    sent = asked.first_items(limit)
    @page(sent.join(" "), start, if count == 0 { none } else { count }, filter)
    fetched.get_or_insert(filter, Set()).extend(sent)
  }

  fetched
}

fn draw_pages(seed: Int) -> List<(Filter, Small, Small)> {
  var rng = random.new(seed), pages = List<(Filter, Small, Small)>()
  for _ in 0..=rng.below(4) {
    start = max(rng.between(-3, 3), 0)
    pages.push((Filter.all[rng.below(3)], start, rng.below(4)))
  }

  pages
}

test "a debugger that announces 0 for every size hides no entry" (
  sizes: (Small, Small),
  seed: u32,
) {
  var seen = Table.new()
  seen.announce(Sizes { named: 0, indexed: 0 })
  _ = seen.fetch(sizes, draw_pages(seed))
  if 0 < seen.entries.size < sizes.0 + sizes.1 { expect not seen.is_complete() }
}

test "a debugger that cuts its replies short hides no entry that the log gives away" (
  named: Small,
  indexed: Small,
  limit: Small,
  seed: u32,
) {
  var seen = Table.new()
  is_announced = each(false, true)
  if is_announced { seen.announce(Sizes { indexed }) }
  fetched = seen.fetch((named, indexed), draw_pages(seed), limit)
  if not seen.is_complete() { return }

  // The pages that pass for the whole table lack nothing that another page had.
  counts = Filter.all.map(filter => fetched.get(filter)?.size else 0)
  expect counts[0] == seen.entries.size or counts[1] + counts[2] == seen.entries.size

  // Once the named entries are known, and two filters gave different pages, the rest can be
  // counted.
  if is_announced and counts[1] == named and fetched.any((_, names) => names.size != named) {
    expect seen.entries.size == named + indexed
  }
}

// Every value that the table holds, as often as it's held.
fn Table.held(self) -> List<Text> {
  @entries.values().flat_map(entry => (entry.earlier + [entry.value]).map(value => value.text))
}

test "any three pages of a table with repeated names give each fetched entry once" {
  whole = each("i=1 i=2 i=3 i=4 i=5", "i=1 j=2 i=3 j=4 i=5", "a=1 i=2 i=3 b=4 i=5").words().list()
  var windows = List<(Count, Count)>()
  for start in 0..5 {
    for count in 1..=5 - start { windows.push((start, count)) }
  }

  for first in windows {
    for second in windows {
      for third in windows { check_pages(whole, [first, second, third]) }
    }
  }
}

test "so do any number of pages" (is_i: [Bool; 8], pages: List<(Small, Small)>) {
  whole = List.filled_by(8, at => if is_i[at] { "i={at}" } else { "j={at}" })
  check_pages(whole.map(entry => entry[..]), pages.map(page => (Count(page.0), Count(page.1))))
}

fn check_pages(whole: [Str], windows: [(Count, Count)]) {
  var seen = Table.new(), fetched = Set<Text>()
  for (start, count) in windows {
    sent = whole[start..start + count]
    seen.page(sent.join(" "), start, count)
    for entry in sent { fetched.add(entry[2..]) }
  }

  expect seen.held().sorted() == fetched.keys().sorted()

  // Whatever was guessed about which is which, the whole table settles it.
  seen.page(whole.join(" "))
  expect seen.written() == whole.join(" ") and seen.held().size == whole.size and seen.is_complete()
}

test "a value that an edit replaced is remembered, even if it comes back" {
  var seen = Table.new()
  for edits, written in ["hp=1", "hp=9", "hp=1"] {
    seen.catch_up(edits)
    seen.page(written)
  }

  expect seen.held() == ["1", "9", "1"]
}

test "a value that a page replaced is remembered, if an edit brings it back" {
  var seen = Table.new()
  for written in ["hp=1", "hp=9"] { seen.page(written) }
  seen.catch_up(1)
  seen.page("hp=1")
  expect seen.held() == ["1", "9", "1"]
}
