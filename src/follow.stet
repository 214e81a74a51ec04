// Prints the histories of the paths that were given to --follow.
import ./hiding { Hidden }
import ./histories
import ./origins { Origin }
import ./patterns { Pattern }
import ./pauses { Pause }
import ./search { Search }

pub fn print<E>(all: [Pause], followed: [Pattern], hidden: Hidden, emit: fn(Int, Str) fails E) {
  known = origins.gather(all)
  for at, pattern in followed {
    if at > 0 { emit(0, "") }
    print_path(all, known, pattern, hidden, emit)
  }
}

fn print_path<E>(
  all: [Pause],
  known: [Origin],
  pattern: Pattern,
  hidden: Hidden,
  emit: fn(Int, Str) fails E,
) {
  found = Search.new(all, known, pattern, hidden)
  if not found.saw_any() { return emit(0, "{pattern.text()}: never seen") }
  var has_printed = false
  for trail in found.trails(known, only_eventful: pattern.has_star()) {
    origin = known[trail.origin]
    keys = found.keys(trail)
    key = keys[keys.size - 1]
    rows = histories.rows_of(all, origin, keys, found.turns(trail))
    if pattern.has_star() and not histories.is_eventful(all, key, rows) { continue }
    if replace(edit has_printed, true) { emit(0, "") }
    emit(0, origin.heading(trail.start, keys))
    histories.print(all, key, rows, emit)
  }

  if not has_printed { emit(0, "{pattern.text()}: no change seen") }
}
