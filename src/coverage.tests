type Small = Int where 0 <= it <= 5

test "pages are whole once they've shown every item and the end" (
  size: Small,
  pages: List<(Small, Small)>,
) {
  var coverage = Coverage.new(), seen = List.filled(size, false), saw_end = false
  expect not coverage.is_whole()
  for (start, count) in pages {
    var sent = 0
    for position in start..(if count == 0 { 99 } else { start + count }) {
      if position == size { saw_end = true }
      if position < size {
        seen[position] = true
        sent += 1
      }
    }

    coverage.add(Window { start, count: if count == 0 { none } else { count } }, sent)
    expect coverage.is_whole() == (saw_end and not seen.has(false))
  }
}

test "a short page isn't the end if another page lies past it" {
  var coverage = Coverage.new()
  coverage.add(Window { start: 0, count: 5 }, 2)
  coverage.add(Window { start: each(2, 3), count: 2 }, 2)
  expect not coverage.is_whole()
}
