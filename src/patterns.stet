// The paths that are given to --follow.
import ./hiding { Hidden }
import ./labels
import ./tables { Key, Table }

pub type Pattern { pub readonly names: List<Text> } where names.size > 0

pub table Problem | message: LogLine {
  empty_name      | "--follow has an empty name in its path"
  too_many_stars  | "--follow takes at most three * in a path"
}

const max_stars = 3

pub fn parse(path: Str) -> Pattern {
  names = path.split_text(" > ").map(name => labels.printable(name))
  if names.any(name => name.is_empty()) { fail Problem.empty_name }
  if names.count(name => name == "*") > max_stars { fail Problem.too_many_stars }
  Pattern { names }
}

pub fn Pattern.text(self) -> Text { @names.join(" > ") }

pub fn Pattern.has_star(self) -> Bool { @names.has("*") }

// Returns the table's keys that the name at `depth` stands for, in the tree's order. Only a star
// skips the hidden ones.
pub fn Pattern.keys_in(self, depth: Size, seen: Table, hidden: Hidden) -> List<Key> {
  claim if @names[depth] == "*" {
    every key in result { not hidden.hides(seen, key) }
  }

  name = @names[depth]
  if name == "*" { return hidden.shown_keys(seen) }
  var keys = seen.ordered_keys()
  keys.retain(key => labels.printable(labels.of_key(key)) == name)
  keys
}

expect parse("hero > x (#2) > a>b").names == ["hero", "x (#2)", "a>b"]
expect parse("* > * > * > **").has_star() and not parse("*p").has_star()
expect parse("* > * > a > * > *") fails Problem.too_many_stars

test "no name may be empty" {
  expect parse(each("", " > ", "a > ", " > a", "a >  > b")) fails Problem.empty_name
}
