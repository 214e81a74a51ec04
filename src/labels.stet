// How names, values and paths are written in the report.
import ./pauses { Pause }
import ./stacks { Stack }
import ./tables { Key, Value }

// Escapes what could break a line of the report, or take over a terminal.
pub fn printable(text: Str) -> Text {
  var escaped = ""
  for char in text.chars {
    match char {
      '\n' => escaped.add(`\n`)
      '\r' => escaped.add(`\r`)
      '\t' => escaped.add(`\t`)
      _ if char.is_unsafe_to_print() => escaped.add(`\u` + Int(char).hex(4))
      else => escaped.push_char(char)
    }
  }

  escaped
}

expect printable("é\n\u{1b}[2J") == `é\n\u001b[2J`

pub fn of_key(key: Key) -> Text {
  if key.namesake == 0 { key.name } else { "{key.name} (#{key.namesake + 1})" }
}

pub fn of_value(value: Value) -> Text {
  var parts = List<Text>()
  if not value.text.is_empty() { parts.push(value.text) }
  if value.type_name is some(name) { parts.push("({name})") }
  parts.join(" ")
}

// With no name beside it, an empty value would be missed.
pub fn of_lone_value(value: Value) -> Text {
  text = of_value(value)
  if text.is_empty() { "<blank>" } else { text }
}

pub fn of_frame(pause: Pause, thread: Int, level: Int) -> Text {
  frame = of_level(pause.stacks[thread], level)
  if pause.stacks.size > 1 { "thread {thread} {frame}" } else { frame }
}

pub fn of_level(stack: Stack, level: Int) -> Text { "#{level} {stack.frames[level].function.name}" }

pub const evaluated: Str = "Evaluated"

// Paths from a frame down to its values. Each holds only its last name, so a deep one is cheap.
pub type Paths { links: List<Link> }
pub type PathId = Size
data Link { parent: PathId?, name: Text }

pub fn Paths.new() -> Paths { Paths { links: [] } }

pub fn Paths.add(edit self, parent: PathId?, take name: Text) -> PathId {
  @links.push(Link { parent, name })
  @links.size - 1
}

pub fn Paths.text(self, path: PathId) -> Text {
  var names = List<Str>(), next: PathId? = path
  while next is some(id) {
    names.push(@links[id].name)
    next = @links[id].parent
  }

  names.reverse()
  names.join(" > ")
}
