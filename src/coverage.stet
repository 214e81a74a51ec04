// Works out whether the pages of a table or a stack add up to all of it.
import ./protocol { Window }

pub type Coverage {
  pub readonly fetched: Set<Int>,  // the positions that some page held
  pub readonly ends: Set<Int>,     // the positions at which some page ran out
  pub readonly first_gap: Int,
}
  claim @first_gap >= 0 and not @fetched.has(@first_gap)
  claim every position in 0..@first_gap { @fetched.has(position) }

pub fn Coverage.new() -> Coverage { Coverage { fetched: Set(), ends: Set(), first_gap: 0 } }

// Records that a request for `window` was answered with `size` items.
pub fn Coverage.add(edit self, window: Window, size: Size) {
  claim every position: Int {
    @fetched.has(position)
      == ((old @fetched).has(position) or window.start <= position < window.start + size)
  }

  // A page that's as long as was asked for says nothing about where the list ends.
  claim every end: Int {
    @ends.has(end)
      == ((old @ends).has(end)
        or (end == window.start + size and not (window.count is some(count) and size >= count)))
  }

  for position in window.start..window.start + size { @fetched.add(position) }
  while @fetched.has(@first_gap) { @first_gap += 1 }

  ran_out = if window.count is some(count) { size < count } else { true }
  if ran_out { @ends.add(window.start + size) }
}

// The pages held every position below `size`, and no other.
pub spec fn Coverage.holds_exactly(self, size: Int) -> Bool {
  size >= 0
    and (every position in 0..size { @fetched.has(position) })
    and every position in @fetched { 0 <= position < size }
}

// Returns true if the pages run from the start to the end, with no gap and nothing past that end.
pub fn Coverage.is_whole(self) -> Bool {
  claim result == any end in @ends { @holds_exactly(end) }
  claim if result {
    @ends.has(@fetched.size) and every position in 0..@fetched.size { @fetched.has(position) }
  }

  @is_exactly(@first_gap) and @ends.has(@first_gap)
}

pub fn Coverage.is_exactly(self, size: Int) -> Bool {
  claim result == @holds_exactly(size)

  proof pigeonhole(range_list(0, @first_gap), position => position, @fetched.keys())
  prove if @holds_exactly(size) { @fetched.size <= size } by {
    pigeonhole_in_range(@fetched.keys(), position => position, 0, size)
  }

  @first_gap == size and @fetched.size == size
}
