// Checks the changes that are listed for a random game against what its editor really fetched.
import ./game { Frame, Played, Seen, View }

// The views that one path leads to at two pauses.
data Pair { before: Int, after: Int }

data Comparison { before: Seen, after: Seen, hidden: [Text] }

fn Comparison.is_same_call(self, was: Frame, now: Frame) -> Bool {
  is_recursive = [@before, @after].any(seen => {
    seen.frames.count(frame => frame.thread == was.thread and frame.name == was.name) > 1
  })

  is_tied = (was.line == now.line and was.line >= 1)
    or (now.stop_reason == "step" and was.depth == now.depth)
  was.thread == now.thread
    and was.name == now.name
    and (was.depth == now.depth or not is_recursive)
    and (was.name != "?" or is_tied)
}

// Where paths begin.
fn Comparison.roots(self) -> Map<Text, Pair> {
  var roots = Map<Text, Pair>()
  roots["Evaluated"] = Pair { before: 0, after: 0 }
  for now in @after.frames {
    was = @before.frames.first_where(frame => @is_same_call(frame, now)) else continue
    roots[@after.label(now)] = Pair { before: was.scopes, after: now.scopes }
    roots["{@after.label(now)} > Evaluated"] = Pair { before: was.watches, after: now.watches }
  }

  roots
}

fn Comparison.follow(self, pair: Pair, name: Str) -> Pair? {
  if @hidden.any(each => each == name) { return none }
  Pair {
    before: try @before.views[pair.before].latest(name)?.link,
    after: try @after.views[pair.after].latest(name)?.link,
  }
}

fn split_path(path: Str) -> (Str, Str)? {
  (parent, name) = path.cut_last('>')
  (parent.trim(), (try name).trim())
}

fn Comparison.find(self, path: Str) -> Pair? {
  if @roots().get(path) is some(root) { return root }
  (parent, name) = try split_path(path)
  @follow(try @find(parent), name)
}

fn sighting(view: View, name: Str) -> Text {
  view.latest(name)?.text else if view.is_whole() { "<absent>" } else { "<unknown>" }
}

table verdict(was: Str, now: Str) -> Str {
  "<unknown>" | _           => "unknown"
  _           | "<unknown>" => "unknown"
  "<absent>"  | _           => "added"
  _           | "<absent>"  => "removed"
  _           | _           => "changed"
}

// Every difference that some path leads to, except below the pairs that are listed as relinked.
fn Comparison.expected_facts(self, relinked: [Pair]) -> List<Text> {
  var facts = List<Text>(), reached = @roots().values(), next = 0
  while reached.get(next) is some(pair) {
    next += 1
    (before, after) = (@before.views[pair.before], @after.views[pair.after])
    if before.is_opened != after.is_opened {
      which = if before.is_opened { "later" } else { "earlier" }
      facts.push("{pair} unknown contents not fetched at the {which} pause")
    }

    if not (before.is_opened and after.is_opened) { continue }
    if relinked.has(pair) {
      facts.push("{pair} relinked")
      continue
    }

    for name in Set.of(before.history.keys() + after.history.keys()) {
      if @hidden.has(name) { continue }
      (was, now) = (sighting(before, name), sighting(after, name))
      if was != now {
        facts.push("{pair} {name} {verdict(was, now)} {was} -> {now}")
      } else if @follow(pair, name) is some(inner) {
        reached.push_unique(inner)
      }
    }
  }

  ended = @before.frames.filter(was => not @after.frames.any(now => @is_same_call(was, now)))
  begun = @after.frames.filter(now => not @before.frames.any(was => @is_same_call(was, now)))
  facts + unmatched(@before, ended, "later") + unmatched(@after, begun, "earlier")
}

fn unmatched(seen: Seen, frames: [Frame], which: Str) -> List<Text> {
  frames
    .filter(frame => seen.views[frame.scopes].is_opened or seen.views[frame.watches].is_opened)
    .map(frame => "{seen.label(frame)} unknown no matching frame at the {which} pause")
}

fn Comparison.check(self, lines: [Text]) {
  var facts = List<Text>(), relinked = List<Pair>(), compared = List<Pair>()
  for line in lines.filter(each => each != "  none seen") {
    (word, some(rest)) = line.trim().cut(' ') else panic("no path in {line}")
    (path, some(detail)) = rest.trim().cut_text(": ") else panic("no detail in {line}")
    if detail.starts_with("no matching frame") {
      facts.push("{path} {word} {detail}")
    } else if detail.starts_with("contents not fetched") {
      facts.push("{@at(path)} {word} {detail}")
    } else if word == "relinked" {
      (from, some(to)) =
        detail[1..detail.size - 1].cut_text("] -> [") else panic("no link in {line}")
      expect @at(from).before == @at(path).before and @at(to).after == @at(path).after
      compared.extend([@at(from), @at(to)])
      relinked.push(@at(path))
      facts.push("{@at(path)} relinked")
    } else {
      (parent, name) = split_path(path) else panic("no name in {line}")
      facts.push("{@at(parent)} {name} {word} {detail}")
    }
  }

  // A link stands in for its tables' values only if both tables are compared elsewhere.
  expect not compared.any(pair => relinked.has(pair))
  expect facts.sorted() == @expected_facts(relinked).sorted()
}

fn Comparison.at(self, path: Str) -> Pair { @find(path) else panic("no table at {path}") }

fn check_changes(played: Played, hidden: [Text] = []) {
  for at in 1..played.pauses.size {
    comparison = Comparison { before: played.pauses[at - 1], after: played.pauses[at], hidden }
    comparison.check(played.section("Changes from pause {at} to pause {at + 1}"))
  }
}

test "exactly the differences that were seen are listed" (seed: u32) {
  check_changes(game.play(seed))
}

test "so are those that a path with no hidden name leads to" (seed: u32) {
  hidden = game.names_to_hide(seed)
  check_changes(game.play(seed, hidden: hidden), hidden)
}

const kinds_of_line: List<Text> = [
  "changed ",
  "added ",
  "removed ",
  "relinked ",
  "-> <unknown>",
  "no matching frame",
  "?: no matching frame",
  "changed  #0 ? > Locals",
  "(earlier) = table\n",
  "cycle back",
  "same table",
  "more not fetched",
  "<empty>",
  "thread 2 #1",
  "> Evaluated > p > ",
  "hadn't issued",
  "failed: busy",
  "no readable reply",
]

test "the games lead to every kind of line" {
  var found = Set<Text>()
  for seed in 0..200 {
    played = game.play(seed)
    check_changes(played)
    found.extend(kinds_of_line.filter(words => played.report.contains(words)))
  }

  expect found == Set.of(kinds_of_line)
}
