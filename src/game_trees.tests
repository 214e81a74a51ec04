// Checks the printed trees of a random game against what its editor really fetched.
import ./game { Seen, Slot }

// An entry's values, latest first. One that had only another handle, and wasn't opened, isn't
// shown.
fn shown(seen: Seen, history: [Slot]) -> List<Slot> {
  var slots = List<Slot>()
  for at, slot in reverse history {
    if history.get(at + 1)?.text != slot.text
        or (slot.link is some(id) and seen.views[id].is_opened) {
      slots.push(slot)
    }
  }

  slots
}

// Returns the views that a path leads to without passing a hidden name.
fn reachable(seen: Seen, hidden: [Text]) -> List<Int> {
  var reached = seen.frames.flat_map(frame => [frame.scopes, frame.watches]) + [0], next = 0
  while reached.get(next) is some(id) {
    next += 1
    for name, history in seen.views[id].history {
      if hidden.has(name) { continue }
      for slot in history { reached.push_unique(slot.link else continue) }
    }
  }

  reached
}

fn expected_facts(seen: Seen, hidden: [Text] = []) -> List<Text> {
  cut_off = Set.of(reachable(seen, [])).difference(Set.of(reachable(seen, hidden)))
  var facts = seen.frames.map(frame => seen.label(frame))
  for id, view in seen.views {
    if cut_off.has(id) { continue }
    for name, history in view.history {
      if hidden.has(name) { continue }
      for age, slot in shown(seen, history) {
        label = if age == 0 { name } else { "{name} (earlier)" }
        facts.push(
          if slot.text.is_empty() {
            "{id} {age} {label}"
          } else {
            "{id} {age} {label} = {slot.text}"
          }
        )
      }
    }

    is_watches = id == 0 or seen.frames.any(frame => frame.watches == id)
    if view.is_opened and not view.is_whole() and not is_watches {
      missing = view.most_announced.sum() - view.history.size
      rest = if missing > 0 { "at least {missing} more not fetched" } else { "any other entries" }
      facts.push("{id} <unknown: {rest}>")
    }
  }

  facts
}

// A line that others are printed under.
data Parent { indent: Int, view: Int, path: Text }

// Splits a line into what it's about, and any remark on that one's contents.
fn split_remark(line: Str) -> (Str, Str) {
  at = line.find_bytes(" <") else line.find_bytes(" [") else line.size
  (line[..at], line[at..].trim())
}

// Reads the same facts back, and checks each remark about a table on the way.
fn printed_facts(seen: Seen, lines: [Text]) -> List<Text> {
  var facts = List<Text>(), parents = List<Parent>(), ages = Map<(Int, Text), Int>(), thread = ""
  var homes = Set<(Int, Text)>(), references = List<(Int, Text)>()
  for line in lines {
    indent = line.size - line.trim_start().size
    parents.retain(parent => parent.indent < indent)
    (subject, remark) = split_remark(line.trim())
    var view = 0, path = copy subject
    if subject.strip_prefix("Thread ") is some(number) {
      thread = number
      continue
    } else if subject.starts_with("#") {
      frame = seen.frames.first_where(
        each => "{each.thread} #{each.level} {each.name}" == "{thread} {subject}"
      ) else panic("no such frame: {subject}")
      (view, path) = (frame.scopes, seen.label(frame))
      facts.push(path)
    } else if parents.last() is some(parent) {
      label = subject.cut_text(" = ").0
      path = "{parent.path} > {label}"
      if subject.starts_with("<") {
        facts.push("{parent.view} {subject}")
        continue
      } else if subject == "Evaluated" {
        view = seen.frames.first_where(frame => frame.scopes == parent.view)?.watches
          else panic("not in a frame")
      } else {
        name = label.trim_suffix(" (earlier)")
        age = ages.get((parent.view, name)) else 0
        ages[(parent.view, name)] = age + 1
        facts.push("{parent.view} {age} {subject}")
        view = shown(seen, seen.views[parent.view].history[name])[age].link else continue
      }
    }

    contents = seen.views[view]
    if not contents.is_opened {
      expect remark == "<unknown: not fetched>"
    } else if remark.starts_with("[") {
      relation = if parents.any(parent => parent.view == view) {
        "[cycle back to "
      } else {
        "[same table as "
      }

      references.push((view, remark.trim_prefix(relation).trim_suffix("]")))
    } else {
      expect remark
        == if contents.history.is_empty() and contents.is_whole() { "<empty>" } else { "" }
      homes.add((view, path))
    }

    parents.push(Parent { indent, view, path })
  }

  for reference in references { expect homes.has(reference) }
  facts
}

test "each pause prints what it fetched, once, and marks the rest as unknown" (seed: u32) {
  played = game.play(seed)
  for at, seen in played.pauses {
    expect printed_facts(seen, played.section("Pause {at + 1} ")).sorted()
      == expected_facts(seen).sorted()
  }

  expect not played.report.contains("Locals (earlier)")
  expect not played.report.contains("Pause {played.pauses.size + 1} ")
  expect played.section("Left out").map(line => copy line.cut(':').0)
    == played.left_out.map(line => "  log line {line}")
}

test "hiding a name takes away just its entries, and what only they lead to" (seed: u32) {
  hidden = game.names_to_hide(seed)
  played = game.play(seed, hidden: hidden)
  for at, seen in played.pauses {
    expect printed_facts(seen, played.section("Pause {at + 1} ")).sorted()
      == expected_facts(seen, hidden).sorted()
  }

  expect played.section("Left out") == game.play(seed).section("Left out")
}
