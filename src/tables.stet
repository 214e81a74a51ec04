// What one pause saw of one table, merged from its pages. A frame's scopes and its evaluated
// expressions are kept as tables too.
import ./protocol { Count, Filter, Sizes, Window }
import ./surveys { Survey }

// A table's position in its pause.
pub type TableId = Size

// An entry is known by its name. Where the debugger repeats a name within a page, as for a
// shadowed local, `namesake` counts the entries of that name that come before this one.
pub data Key { name: Text, namesake: Int = 0 }

pub data Value { text: Text, type_name: Text? = none, contents: TableId? = none }

// `earlier` has the values that `value` replaced during the pause, oldest first.
pub data Entry { value: Value, earlier: List<Value> = [] }

pub data Page { filter: Filter, window: Window, names: List<Text> }

pub type Table {
  pub readonly entries: Map<Key, Entry>,
  positions: Map<Filter, Map<Key, Int>>,  // where each entry was last listed
  announced: Sizes,
  survey: Survey,    // the pages and sizes that came since the latest edit
  edits: Int,        // how many edits the pause had had when `survey` began
  whole_size: Int?,  // the most entries that a whole survey listed, before that edit
}

// The part of a table that wasn't fetched.
pub type Unfetched = nothing | everything | at_least(Int) | perhaps_more

// A debugger may leave the type out of some replies, so a missing type is no difference.
pub fn Value.looks_like(self, other: Value) -> Bool {
  @text == other.text
    and (@type_name is none or other.type_name is none or @type_name == other.type_name)
}

pub fn Table.new() -> Table {
  claim result.is_unopened()

  Table {
    entries: Map(),
    positions: Map(),
    announced: Sizes {},
    survey: Survey.new(),
    edits: 0,
    whole_size: none,
  }
}

// An edit may move a table's entries or change its size, so the pages and sizes from before it
// can't be added to later ones. `edits` is how many the pause has had so far.
pub fn Table.catch_up(edit self, edits: Int) {
  if edits == @edits { return }
  if @survey.is_whole() { @whole_size = max(@whole_size else 0, @survey.listed.size) }
  @survey = Survey.new()
  @edits = edits
}

pub fn Table.announce(edit self, sizes: Sizes) {
  @announced = surveys.largest(@announced, sizes)
  @survey.announce(sizes)
}

spec fn all_differ(names: [Text]) -> Bool {
  every i in 0..names.size {
    every j in 0..i { names[j] != names[i] }
  }
}

// Keys that have the same name and the same number are one key.
spec fn Table.has_each_name_once(self) -> Bool {
  every key, _ in @entries { key.namesake == 0 }
}

// Returns the entry that each of the page's names stands for.
pub fn Table.keys_of(self, page: Page, values: [Value]) -> List<Key> {
  require values.size == page.names.size

  claim result.size == page.names.size
  claim every i in 0..result.size { result[i].name == page.names[i] }
  claim if @has_each_name_once() and all_differ(page.names) {
    every key in result { key.namesake == 0 }
  }

  keys = @number(page, page.window.start)
  if keys.all(key => key.namesake == 0) { return keys }

  // A debugger that doesn't page its tables starts at the top, whatever it's asked for.
  from_top = @number(page, 0)
  if @is_sent_again(page.filter, from_top, values) { from_top } else { keys }
}

// Returns true if these are all the entries that the filter's pages had, with the same texts.
fn Table.is_sent_again(self, filter: Filter, keys: [Key], values: [Value]) -> Bool {
  positions = @positions.get(filter) else return false
  positions.size == keys.size and every offset, key in keys {
    positions.has(key) and @entries.get(key)?.value.text == values[offset].text
  }
}

// Numbers the page's namesakes, as if it began at the position `start`.
fn Table.number(self, page: Page, start: Count) -> List<Key> {
  var keys = List<Key>(), next_namesake = Map<Text, Int>()
  for offset, name in page.names {
    invariant if @has_each_name_once() and all_differ(page.names) {
      keys.all(key => key.namesake == 0)
        and every later in offset..page.names.size { not next_namesake.has(page.names[later]) }
    }

    namesake = next_namesake.get(name)
      else if start == 0 { 0 } else { @namesake_at(page.filter, name, start + offset) }
    keys.push(Key { name, namesake })
    next_namesake[name] = namesake + 1
  }

  keys
}

// A page may begin after the first entry of some name. Its position then says which one it has.
fn Table.namesake_at(self, filter: Filter, name: Str, position: Int) -> Int {
  claim if @has_each_name_once() { result == 0 }

  positions = @positions.get(filter) else return 0
  var key = Key { name, namesake: 1 }
  while @entries.has(key) {
    if positions.get(key) == position { return key.namesake }
    key.namesake += 1
  }

  0
}

// Returns the entry that a bare name means. Of shadowed locals, that's the last.
pub fn Table.innermost(self, name: Str) -> Key {
  var namesake = 0
  while @entries.has(Key { name, namesake: namesake + 1 }) { namesake += 1 }
  Key { name, namesake }
}

pub fn Table.add_page(edit self, page: Page, values: [Value]) {
  require values.size == page.names.size

  // However pages overlap, each name is listed once, as long as no single page repeats one.
  claim if (old self).has_each_name_once() and all_differ(page.names) { @has_each_name_once() }

  // No entry is lost, whether it's from this page or an earlier one.
  claim every key, _ in old @entries { @entries.has(key) }
  claim every key in (old self).keys_of(page, values) { @entries.has(key) }

  keys = @keys_of(page, values)
  for offset, key in keys { @put(key, values[offset]) }

  @survey.add_page(page.filter, page.window, keys)
  edit positions = @positions.get_or_insert(page.filter, Map())
  for offset, key in keys { positions[key] = page.window.start + offset }
}

pub fn Table.put(edit self, key: Key, value: Value) {
  claim @entries.get(key)?.value == value
  claim every other: Key {
    other == key or @entries.get(other) == (old @entries).get(other)
  }

  edit entry = @entries.get_or_insert(key, Entry { value })
  if entry.value != value { entry.earlier.push(replace(edit entry.value, value)) }
}

// Returns the keys in the debugger's order, whichever page was fetched first.
pub fn Table.ordered_keys(self) -> List<Key> {
  var keys = Set<Key>()
  for filter in Filter.all {
    positions = @positions.get(filter) else continue
    for placed in positions.entry_list().sorted_by(each => each.value) { keys.add(placed.key) }
  }

  for key, _ in @entries { keys.add(key) }
  keys.keys()
}

pub fn Table.is_unopened(self) -> Bool { @entries.is_empty() and @positions.is_empty() }

pub fn Table.unfetched(self) -> Unfetched {
  if @is_complete() { return :nothing }
  if @is_unopened() { return :everything }
  missing = surveys.total(@announced) - @entries.size
  if missing > 0 { :at_least(missing) } else { :perhaps_more }
}

// Only a complete table shows that an entry doesn't exist.
pub fn Table.is_complete(self) -> Bool {
  claim if @is_unopened() { not result }
  claim if @entries.size < (@announced.named else 0) + Int(@announced.indexed else 0) { not result }

  // An entry that an assignment made isn't one of those that were announced, so only pages count.
  least = surveys.total(@announced)
  (@survey.is_whole() and @survey.listed.size >= least)
    or (@whole_size is some(size) and size >= least)
}
