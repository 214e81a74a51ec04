// What one pause saw of one table, merged from its pages. A frame's scopes and its evaluated
// expressions are kept as tables too.
import ./protocol { Count, Filter, Sizes, Window }
import ./surveys { Survey }

// A table's position in its pause.
pub type TableId = Size

// An entry is known by its name. Where the debugger repeats a name within a page, as for a
// shadowed local, `namesake` counts the entries of that name that come before this one.
pub data Key { name: Text, namesake: Int = 0 }

pub data Value { text: Text, type_name: Text? = none, contents: TableId? = none }

// `earlier` has the values that `value` replaced during the pause, oldest first.
pub data Entry { value: Value, earlier: List<Value> = [] }

pub data Page { filter: Filter, window: Window, names: List<Text> }

pub type Table {
  pub readonly entries: Map<Key, Entry>,
  positions: Map<Filter, Map<Key, Int>>,  // where each entry was last listed
  announced: Sizes,
  survey: Survey,    // the pages and sizes that came since the latest edit
  edits: Int,        // how many edits the pause had had when `survey` began
  whole_size: Int?,  // the most entries that a whole survey listed, before that edit
  // what pages replaced since that edit, and in which entries
  displaced: Map<(Text, Value), List<Key>>,
}

// The part of a table that wasn't fetched.
pub type Unfetched = nothing | everything | at_least(Int) | perhaps_more

// A debugger may leave the type out of some replies, so a missing type is no difference.
pub fn Value.looks_like(self, other: Value) -> Bool {
  @text == other.text
    and (@type_name is none or other.type_name is none or @type_name == other.type_name)
}

pub fn Table.new() -> Table {
  claim result.is_unopened()

  Table {
    entries: Map(),
    positions: Map(),
    announced: Sizes {},
    survey: Survey.new(),
    edits: 0,
    whole_size: none,
    displaced: Map(),
  }
}

// An edit may move a table's entries or change its size, so the pages and sizes from before it
// can't be added to later ones. `edits` is how many the pause has had so far.
pub fn Table.catch_up(edit self, edits: Int) {
  if edits == @edits { return }
  if @survey.is_whole() { @whole_size = max(@whole_size else 0, @survey.listed.size) }
  @survey = Survey.new()
  @displaced.clear()
  @edits = edits
}

pub fn Table.announce(edit self, sizes: Sizes) {
  @announced = surveys.largest(@announced, sizes)
  @survey.announce(sizes)
}

spec fn all_differ(names: [Text]) -> Bool {
  every i in 0..names.size {
    every j in 0..i { names[j] != names[i] }
  }
}

// Keys that have the same name and the same number are one key.
spec fn Table.has_each_name_once(self) -> Bool {
  every key, _ in @entries { key.namesake == 0 }
}

// Returns the entry that each of the page's names stands for.
pub fn Table.keys_of(self, page: Page, values: [Value]) -> List<Key> {
  require values.size == page.names.size

  claim result.size == page.names.size
  claim every i in 0..result.size { result[i].name == page.names[i] }
  claim if @has_each_name_once() and all_differ(page.names) {
    every key in result { key.namesake == 0 }
  }

  from_top = number(page.names, Map())
  if page.window.start == 0 { return from_top }

  // A debugger that doesn't page its tables starts at the top, whatever it's asked for.
  placed = @placed_namesakes(page)
  if placed.is_empty() or @is_sent_again(page.filter, from_top, values) { return from_top }
  number(page.names, placed)
}

// Returns true if these are all the entries that the filter's pages had, with the same texts.
fn Table.is_sent_again(self, filter: Filter, keys: [Key], values: [Value]) -> Bool {
  positions = @positions.get(filter) else return false
  positions.size == keys.size and every offset, key in keys {
    positions.has(key) and @entries.get(key)?.value.text == values[offset].text
  }
}

// Gives each name a key of its own. `placed` has the namesakes that are known, by their offsets.
fn number(names: [Text], placed: Map<Int, Int>) -> List<Key> {
  var keys = List<Key>(), used = Set<Key>(), next_namesake = Map<Text, Int>()
  for offset, name in names {
    next = next_namesake.get(name) else 0
    namesake = match placed.get(offset) {
      some(known) if not used.has(Key { name, namesake: known }) => known
      else => next
    }

    keys.push(Key { name, namesake })
    if not placed.is_empty() { used.add(Key { name, namesake }) }
    next_namesake[name] = max(next, namesake + 1)
  }

  keys
}

// A page may begin after the first entry of some name. Positions then say which ones it has.
fn Table.placed_namesakes(self, page: Page) -> Map<Int, Int> {
  var placed = Map<Int, Int>(), done = Set<Text>()
  positions = @positions.get(page.filter) else return placed
  for name in page.names {
    if not @entries.has(Key { name, namesake: 1 }) or done.has(name) { continue }
    done.add(name)
    var key = Key { name }
    while @entries.has(key) {
      if positions.get(key) is some(position) {
        offset = position - page.window.start
        if page.names.get(offset) == name { placed[offset] = key.namesake }
      }

      key.namesake += 1
    }
  }

  placed
}

// Returns the entry that a bare name means. Of shadowed locals, that's the last.
pub fn Table.innermost(self, name: Str) -> Key {
  var namesake = 0
  while @entries.has(Key { name, namesake: namesake + 1 }) { namesake += 1 }
  Key { name, namesake }
}

pub fn Table.add_page(edit self, page: Page, values: [Value]) {
  require values.size == page.names.size

  // However pages overlap, each name is listed once, as long as no single page repeats one.
  claim if (old self).has_each_name_once() and all_differ(page.names) { @has_each_name_once() }

  // No entry is lost, whether it's from this page or an earlier one.
  claim every key, _ in old @entries { @entries.has(key) }
  claim every key in (old self).keys_of(page, values) { @entries.has(key) }

  keys = @keys_of(page, values)
  for offset, key in keys {
    if @entries.get(key) is some(entry)
        and entry.value != values[offset]
        and @survey.listed.has(key) {
      @displaced.get_or_insert((key.name, entry.value), []).push(key)
    }

    @put(key, values[offset])
  }

  if not @displaced.is_empty() {
    for offset, name in page.names { @take_back(name, values[offset]) }
  }

  @survey.add_page(page.filter, page.window, keys)
  edit positions = @positions.get_or_insert(page.filter, Map())
  for offset, key in keys { positions[key] = page.window.start + offset }
}

// A value that's listed again, with no edit since it was displaced, was never replaced. It had been
// taken for another entry of its name, and would now be shown twice.
fn Table.take_back(edit self, name: Text, value: Value) {
  edit holders = @displaced.get((name, value)) else return
  key = holders.pop() else return
  edit earlier = @entries[key].earlier
  _ = earlier.remove(earlier.find_last_where(each => each == value) else panic("it was kept there"))
}

pub fn Table.put(edit self, key: Key, value: Value) {
  claim @entries.get(key)?.value == value
  claim every other: Key {
    other == key or @entries.get(other) == (old @entries).get(other)
  }

  edit entry = @entries.get_or_insert(key, Entry { value })
  if entry.value != value { entry.earlier.push(replace(edit entry.value, value)) }
}

// Returns the keys in the debugger's order, whichever page was fetched first.
pub fn Table.ordered_keys(self) -> List<Key> {
  var keys = Set<Key>()
  for filter in Filter.all {
    positions = @positions.get(filter) else continue
    for placed in positions.entry_list().sorted_by(each => each.value) { keys.add(placed.key) }
  }

  for key, _ in @entries { keys.add(key) }
  keys.keys()
}

pub fn Table.is_unopened(self) -> Bool { @entries.is_empty() and @positions.is_empty() }

pub fn Table.unfetched(self) -> Unfetched {
  if @is_complete() { return :nothing }
  if @is_unopened() { return :everything }
  missing = surveys.total(@announced) - @entries.size
  if missing > 0 { :at_least(missing) } else { :perhaps_more }
}

// Only a complete table shows that an entry doesn't exist.
pub fn Table.is_complete(self) -> Bool {
  claim if @is_unopened() { not result }
  claim if @entries.size < (@announced.named else 0) + Int(@announced.indexed else 0) { not result }

  // An entry that an assignment made isn't one of those that were announced, so only pages count.
  least = surveys.total(@announced)
  (@survey.is_whole() and @survey.listed.size >= least)
    or (@whole_size is some(size) and size >= least)
}
