// What one pause saw of one table, merged from its pages. A frame's scopes and its evaluated
// expressions are kept as tables too.
import ./cuts
import ./protocol { Count, Filter, Name, Sizes, Window }
import ./surveys { Survey }
import ./truths { Truth, is_numbered }

// A table's position in its pause.
pub type TableId = Size

// An entry is known by its name. Where the debugger repeats a name within a page, as for a
// shadowed local, `namesake` counts the entries of that name that come before this one.
pub data Key { name: Text, namesake: Int = 0 }

pub data Value {
  text: Text,
  type_name: Name? = none,
  contents: TableId? = none,
  marks_cut: Bool = false,  // what that means is up to cuts.stet
}

// `earlier` has the values that `value` replaced during the pause, oldest first.
pub data Entry {
  value: Value,
  earlier: List<Value> = [],
  place: Place? = none,
  asked_at: Int = 0,     // the line of the last request whose reply had it
  assigned_at: Int = 0,  // and of the last that set it
}

// Where a page listed an entry. Only a page from the top shows how many namesakes come before it.
pub data Place { filter: Filter, position: Int, is_from_top: Bool }

pub data Page { filter: Filter, window: Window, names: List<Text>, asked_at: Int = 0 }

fn Page.place(self, offset: Size) -> Place {
  Place { filter: @filter, position: @window.start + offset, is_from_top: @window.start == 0 }
}

pub type Table {
  pub readonly lists_scopes: Bool,  // whether its entries are a frame's scopes
  pub readonly entries: Map<Key, Entry>,
  positions: Map<Filter, Map<Key, Int>>,  // where each entry was last listed
  announced: Sizes,
  survey: Survey,                  // the pages and sizes that came since the latest edit
  edits: Int,                      // how many edits the pause had had when `survey` began
  whole_size: Int?,                // the most entries that a whole survey listed, before that edit
  pub readonly whole_at: Int = 0,  // the line of the last request whose page left a survey whole
  // what pages replaced since that edit, and in which entries
  displaced: Map<(Text, Value), List<Key>>,
  // the entries with handles that were listed since that edit, by their positions
  links: Map<(Filter, Int), (Text, Value)>,
}
  claim every key, _ in @survey.listed { @entries.has(key) }
  claim if @whole_size is some(size) { size <= @entries.size }
  claim if @positions.is_empty() { not @survey.has_pages() and @whole_size is none }
  claim every method except [catch_up] { @whole_size == old @whole_size }

// The part of a table that wasn't fetched.
pub type Unfetched = nothing | everything | at_least(Int) | perhaps_more

// A debugger may leave the type out of some replies, so a missing type is no difference.
pub fn Value.looks_like(self, other: Value) -> Bool {
  @text == other.text
    and (@type_name is none or other.type_name is none or @type_name == other.type_name)
}

// Returns the replaced values that are worth showing, latest first. `all` has the pause's tables.
pub fn Entry.earlier_values(self, all: [Table]) -> List<Value> {
  var found = List<Value>()
  for at, value in reverse @earlier {
    if value.tells_more_than(@earlier.get(at + 1) else @value, all) { found.push(value) }
  }

  found
}

// An earlier value tells nothing more if only its handle was different, and nobody opened it.
fn Value.tells_more_than(self, next: Value, all: [Table]) -> Bool {
  not @looks_like(next)
    or (@contents is some(id) and id != next.contents and not all[id].is_unopened())
}

pub fn Table.new(lists_scopes: Bool = false) -> Table {
  claim result.is_unopened()
  claim every truth: Truth { result.fits_in(truth) }
  claim every truth: Truth {
    if truth.is_split() { result.survey.agrees_with(truth) }
  }

  Table {
    lists_scopes,
    entries: Map(),
    positions: Map(),
    announced: Sizes {},
    survey: Survey.new(),
    edits: 0,
    whole_size: none,
    displaced: Map(),
    links: Map(),
  }
}

// Adds an unopened table to a pause's.
pub fn add_new(edit all: List<Table>, lists_scopes: Bool = false) -> TableId {
  all.push(Table.new(lists_scopes))
  all.size - 1
}

// Every table but `changed` has the entries that it had.
pub spec fn keeps_entries(before: [Table], after: [Table], changed: TableId?) -> Bool {
  after.size >= before.size and every id in 0..before.size {
    id == changed or identical(after[id].entries, before[id].entries)
  }
}

// An edit may move a table's entries or change its size, so the pages and sizes from before it
// can't be added to later ones. `edits` is how many the pause has had so far.
pub fn Table.catch_up(edit self, edits: Int) {
  // An edit never makes a table complete, and what was already known stays so.
  claim @is_complete() == (old self).is_complete() and identical(@entries, old @entries)
  claim @whole_size == old @whole_size or (old @survey).is_whole()
  claim identical(@positions, old @positions)

  // After an edit, the game's table may hold anything.
  claim every truth: Truth {
    if truth.is_split() and (edits != old @edits or (old @survey).agrees_with(truth)) {
      @survey.agrees_with(truth)
    }
  }

  if edits == @edits { return }
  proof pigeonhole(@survey.listed.keys(), key => key, @entries.keys())
  if @survey.is_whole() { @whole_size = max(@whole_size else 0, @survey.listed.size) }
  @survey = Survey.new()
  @displaced.clear()
  @links.clear()
  @edits = edits
}

pub fn Table.announce(edit self, sizes: Sizes) {
  // No size that was announced is forgotten, or replaced by a smaller one.
  claim surveys.covers(@announced, sizes) and surveys.covers(@announced, old @announced)
  claim identical(@entries, old @entries) and identical(@positions, old @positions)
  claim every truth: Truth {
    if (old @survey).agrees_with(truth) and truth.is_within(sizes) { @survey.agrees_with(truth) }
  }

  @announced = surveys.largest(@announced, sizes)
  @survey.announce(sizes)
}

spec fn has_once(names: [Text], name: Text) -> Bool {
  every i in 0..names.size {
    every j in 0..i { names[i] != name or names[j] != name }
  }
}

// Keys that have the same name and the same number are one key.
spec fn Table.has_once(self, name: Text) -> Bool {
  every key, _ in @entries { key.name != name or key.namesake == 0 }
}

// No name has more entries here than in `truth`. An entry's number may be lower than its real one,
// if some of its namesakes weren't fetched, but is never higher.
spec fn Table.fits_in(self, truth: Truth) -> Bool {
  (every key, _ in @entries { truth.has_room_for(key) }) and every filter, positions in @positions {
    every key, at in positions { may_be_at(key, truth.list(filter), at) }
  }
}

spec fn may_be_at(key: Key, list: [Key], at: Int) -> Bool {
  0 <= at < list.size and list[at].name == key.name and 0 <= key.namesake <= list[at].namesake
}

// Returns the entry that each of the page's names stands for.
pub fn Table.keys_of(self, page: Page, values: [Value]) -> List<Key> {
  require values.size == page.names.size

  claim result.size == page.names.size
  claim every i in 0..result.size { result[i].name == page.names[i] }
  claim result.all_distinct(key => key)
  claim every key in result {
    if @has_once(key.name) and has_once(page.names, key.name) { key.namesake == 0 }
  }

  claim every truth: Truth {
    if @fits_in(truth)
        and is_numbered(truth.list(page.filter))
        and truth.sends(page.filter, page.window, page.names) {
      every offset, key in result {
        may_be_at(key, truth.list(page.filter), page.window.start + offset)
      }
    }
  }

  from_top = number(page, Map())
  if page.window.start == 0 { return from_top }

  // A debugger that doesn't page its tables starts at the top, whatever it's asked for.
  placed = @placed_namesakes(page)
  if placed.is_empty() or @is_sent_again(page.filter, from_top, values) { return from_top }
  number(page, placed)
}

// Returns true if these are all the entries that the filter's pages had, with the same texts.
fn Table.is_sent_again(self, filter: Filter, keys: [Key], values: [Value]) -> Bool {
  positions = @positions.get(filter) else return false
  positions.size == keys.size and every offset, key in keys {
    positions.has(key) and @entries.get(key)?.value.text == values[offset].text
  }
}

// The page came from `truth`, and no number in `placed` is too high for its position there.
spec fn is_placed_in(truth: Truth, page: Page, placed: Map<Int, Int>) -> Bool {
  list = truth.list(page.filter)
  is_numbered(list)
    and truth.sends(page.filter, page.window, page.names)
    and every offset, namesake in placed {
      list.get(page.window.start + offset) is some(real) and 0 <= namesake <= real.namesake
    }
}

// Gives each name a key of its own. `placed` has the namesakes that are known, by their offsets.
fn number(page: Page, placed: Map<Int, Int>) -> List<Key> {
  claim result.size == page.names.size
  claim every i in 0..result.size { result[i].name == page.names[i] }
  claim result.all_distinct(key => key)
  claim every i in 0..result.size {
    if not placed.has(i) and has_once(page.names, page.names[i]) { result[i].namesake == 0 }
  }

  claim every truth: Truth {
    if is_placed_in(truth, page, placed) {
      every i, key in result {
        may_be_at(key, truth.list(page.filter), page.window.start + i)
      }
    }
  }

  names = page.names
  var keys = List<Key>(), used = Set<Key>(), next_namesake = Map<Text, Int>()
  for offset, name in names {
    invariant keys.size == offset and every i in 0..offset { keys[i].name == names[i] }
    invariant every key in keys {
      next_namesake.get(key.name) is some(above)
        and key.namesake < above
        and (placed.is_empty() or used.has(key))
    }

    invariant every seen, above in next_namesake {
      any key in keys { key.name == seen and key.namesake + 1 == above } or above == 0
    }

    next = next_namesake.get(name) else 0
    namesake = match placed.get(offset) {
      some(known) if not used.has(Key { name, namesake: known }) => known
      else => next
    }

    keys.push(Key { name, namesake })
    if not placed.is_empty() { used.add(Key { name, namesake }) }
    next_namesake[name] = max(next, namesake + 1)
  }

  keys
}

// A page may begin after the first entry of some name. Positions then say which ones it has.
fn Table.placed_namesakes(self, page: Page) -> Map<Int, Int> {
  claim every offset, namesake in result {
    page.names.get(offset) is some(name)
      and @entries.has(Key { name, namesake: 1 })
      and @positions.get(page.filter) is some(known)
      and known.get(Key { name, namesake }) is some(at)
      and at == page.window.start + offset
  }

  var placed = Map<Int, Int>(), done = Set<Text>()
  positions = @positions.get(page.filter) else return placed
  for name in page.names {
    if not @repeats(name) or done.has(name) { continue }
    done.add(name)
    var key = Key { name }
    while @entries.has(key) {
      if positions.get(key) is some(position) {
        offset = position - page.window.start
        if page.names.get(offset) == name { placed[offset] = key.namesake }
      }

      key.namesake += 1
    }
  }

  placed
}

// Returns the value that each of the page's entries was last seen with. A key alone doesn't settle
// that, since its value may have come from a namesake in another page.
pub fn Table.previous_values(self, page: Page, values: [Value]) -> List<Value?> {
  require values.size == page.names.size

  claim result.size == page.names.size

  keys = @keys_of(page, values)
  repeated = Set.of(keys.filter(key => key.namesake > 0).map(key => key.name))

  // Two pages of nothing but one name may look alike without being the same entries.
  ignores_paging = @is_sent_again(page.filter, keys, values)
    and (keys.any(key => key.name != keys[0].name)
      or keys.size > (page.window.count else keys.size))

  List.filled_by(keys.size, offset => {
    (key, now) = (keys[offset], page.place(offset))
    if not ignores_paging
        and @links.get((now.filter, now.position)) is some((name, value))
        and name == key.name {
      return some(value)
    }

    entry = try @entries.get(key)
    if not @was_listed(key) { return some(entry.value) }  // An edit may have moved it.
    was = entry.place else panic("a listed entry has a place")

    // An entry that was listed outside this page may still be there.
    is_elsewhere =
      was.filter == now.filter and not (0 <= was.position - page.window.start < keys.size)
    may_be_namesake = is_elsewhere or @repeats(key.name) or repeated.has(key.name)
    is_same = ignores_paging or (was.is_from_top and now.is_from_top) or not may_be_namesake
    if is_same { some(entry.value) } else { none }
  })
}

// Returns true if a page had the entry since the latest edit. No survey counts the mark of a cut.
fn Table.was_listed(self, key: Key) -> Bool { @survey.listed.has(key) or cuts.has_mark(self, key) }

pub fn Table.repeats(self, name: Str) -> Bool { @entries.has(Key { name, namesake: 1 }) }

// Returns true if the key may stand for one entry of a repeated name before, and another after.
pub fn is_ambiguous(before: Table, after: Table, key: Key) -> Bool {
  spec second = Key { name: key.name, namesake: 1 }
  claim if result { before.entries.has(second) or after.entries.has(second) }

  if not before.repeats(key.name) and not after.repeats(key.name) { return false }
  was = before.entries.get(key)?.place else return true
  now = after.entries.get(key)?.place else return true
  not (was.is_from_top and now.is_from_top)
    and (was.filter, was.position) != (now.filter, now.position)
}

// Returns the entry that a bare name means. Of shadowed locals, that's the last.
pub fn Table.innermost(self, name: Str) -> Key {
  var namesake = 0
  while @entries.has(Key { name, namesake: namesake + 1 }) { namesake += 1 }
  Key { name, namesake }
}

spec fn Table.holds(self, name: Text, value: Value) -> Bool {
  any key, entry in @entries { key.name == name and entry.value == value }
}

// Returns true if the table is whole, and the page only has values that it holds. Merging the page
// could then do nothing but guess wrong about which entries of a repeated name it has.
pub fn Table.is_better_without(self, page: Page, values: [Value]) -> Bool {
  require values.size == page.names.size

  claim if result {
    every offset, name in page.names { @holds(name, values[offset]) }
  }

  if page.window.start == 0 or not @survey.is_whole() { return false }
  if not page.names.any(name => @repeats(name)) { return false }
  if page.window.start + page.names.size > @survey.listed.size { return false }
  var held = Set<(Text, Value)>()
  for name in Set.of(page.names) {
    invariant every each in held { @holds(each.0, each.1) }

    var key = Key { name }
    while @entries.get(key) is some(entry) {
      held.add((name, entry.value))
      key.namesake += 1
    }
  }

  every offset, name in page.names { held.has((name, values[offset])) }
}

pub fn Table.add_page(edit self, page: Page, values: [Value]) {
  require values.size == page.names.size

  // However pages overlap, a name has one entry unless a single page repeats that very name.
  claim every name: Text {
    if (old self).has_once(name) and has_once(page.names, name) { @has_once(name) }
  }

  // Even then, it has no more entries than it does in the game.
  claim every truth: Truth {
    if (old self).fits_in(truth)
        and truth.is_split()
        and is_numbered(truth.list(page.filter))
        and truth.sends(page.filter, page.window, page.names) {
      @fits_in(truth)
    }
  }

  // No entry is lost, whether it's from this page or an earlier one.
  claim every key, _ in old @entries { @entries.has(key) }
  claim every offset, key in (old self).keys_of(page, values) {
    @entries.get(key)?.value == values[offset]
  }

  claim every truth: Truth {
    if (old @survey).agrees_with(truth) and truth.sends(page.filter, page.window, page.names) {
      @survey.agrees_with(truth)
    }
  }

  // A reply that's marked as cut short never makes a table complete.
  claim if values.last()?.marks_cut == true and @is_complete() { (old self).is_complete() }

  // It need only be true as far as its mark.
  claim every truth: Truth {
    if values.last()?.marks_cut == true
        and Count.of(values.size - 1) is some(count)
        and (old @survey).agrees_with(truth)
        and truth.sends(page.filter, Window { ..page.window, count }, page.names[..count]) {
      @survey.agrees_with(truth)
    }
  }

  keys = @keys_of(page, values)
  prove keys.map(key => key.name) == page.names
  @merge(page, keys, values)
  place(edit @positions.get_or_insert(page.filter, Map()), keys, page.window.start)
  if cuts.ends_with_mark(values) {
    @survey.add_cut_page(page.filter, page.window.start, keys[..keys.size - 1])
  } else {
    @survey.add_page(page.filter, page.window, keys)
  }

  if @survey.is_whole() { @whole_at = page.asked_at }
}

fn place(edit positions: Map<Key, Int>, keys: [Key], start: Count) {
  claim every key, at in positions {
    (old positions).get(key) == at or keys.get(at - start) == key
  }

  for offset, key in keys { positions[key] = start + offset }
}

fn Table.merge(edit self, page: Page, keys: [Key], values: [Value]) {
  require values.size == keys.size
  proved require keys.all_distinct(key => key)

  claim every key: Key {
    @entries.has(key) == ((old @entries).has(key) or keys.has(key))
  }

  claim every offset, key in keys { @entries.get(key)?.value == values[offset] }
  claim identical(@survey, old @survey) and identical(@positions, old @positions)

  for offset, key in keys {
    if @entries.get(key) is some(entry) and entry.value != values[offset] and @was_listed(key) {
      @displaced.get_or_insert((key.name, entry.value), []).push(key)
    }

    is_settled = @entries.get(key) is some(known)
      and known.value == values[offset]
      and known.place?.is_from_top == true
    @put(key, values[offset])
    edit listed = @entries[key]
    listed.asked_at = page.asked_at
    if not is_settled { listed.place = page.place(offset) }
    if values[offset].contents is not none {
      @links[(page.filter, page.window.start + offset)] = (key.name, values[offset])
    }
  }

  if @displaced.is_empty() { return }
  for offset, key in keys { @take_back(key.name, values[offset]) }
}

// A value that's listed again, with no edit since it was displaced, was never replaced. It had been
// taken for another entry of its name, and would now be shown twice.
fn Table.take_back(edit self, name: Text, value: Value) {
  claim every key: Key { @entries.get(key)?.value == (old @entries).get(key)?.value }

  edit holders = @displaced.get((name, value)) else return
  key = holders.pop() else return
  edit earlier = @entries[key].earlier
  _ = earlier.remove(earlier.find_last_where(each => each == value) else panic("it was kept there"))
}

pub fn Table.assign(edit self, key: Key, value: Value, asked_at: Int) {
  @put(key, value)
  edit entry = @entries[key]
  (entry.asked_at, entry.assigned_at) = (asked_at, asked_at)
}

// Returns the line of the last request that showed the entry, or that there's none.
pub fn Table.asked_at(self, key: Key) -> Int? {
  match cuts.evidence(self, key) {
    :entry(entry) => entry.asked_at
    :absence => @whole_at
    :nothing => none
  }
}

fn Table.put(edit self, key: Key, value: Value) {
  claim @entries.get(key)?.value == value
  claim identical(@survey, old @survey) and identical(@positions, old @positions)
  claim every other: Key {
    other == key or @entries.get(other) == (old @entries).get(other)
  }

  edit entry = @entries.get_or_insert(key, Entry { value })
  if entry.value != value { entry.earlier.push(replace(edit entry.value, value)) }
}

// Returns the keys in the debugger's order, whichever page was fetched first.
pub fn Table.ordered_keys(self) -> List<Key> {
  var keys = Set<Key>()
  for filter in Filter.all {
    positions = @positions.get(filter) else continue
    for placed in positions.entry_list().sorted_by(each => each.value) { keys.add(placed.key) }
  }

  for key, _ in @entries { keys.add(key) }
  keys.keys()
}

pub fn Table.is_unopened(self) -> Bool { @entries.is_empty() and @positions.is_empty() }

pub fn Table.unfetched(self) -> Unfetched {
  if @is_complete() { return :nothing }
  if @is_unopened() { return :everything }
  missing = surveys.total(@announced) - @entries.size
  if missing > 0 { :at_least(missing) } else { :perhaps_more }
}

spec fn Table.was_complete_before_edit(self) -> Bool {
  @whole_size is some(size) and size >= (@announced.named else 0) + Int(@announced.indexed else 0)
}

// Only a complete table shows that an entry doesn't exist.
pub fn Table.is_complete(self) -> Bool {
  claim if @is_unopened() { not result }
  claim if @entries.size < (@announced.named else 0) + Int(@announced.indexed else 0) { not result }
  claim if result and not @was_complete_before_edit() { @survey.leaves_no_gap() }

  // A table isn't found complete while the game has a name in it that wasn't fetched.
  claim every truth: Truth {
    if result and not @was_complete_before_edit() and @survey.agrees_with(truth) {
      every real in truth.all {
        any key, _ in @entries { key.name == real.name }
      }
    }
  }

  proof pigeonhole(@survey.listed.keys(), key => key, @entries.keys())

  // An entry that an assignment made isn't one of those that were announced, so only pages count.
  least = surveys.total(@announced)
  (@survey.is_whole() and @survey.listed.size >= least)
    or (@whole_size is some(size) and size >= least)
}
