// Checks the histories of a random game against what its editor really fetched.
import ./game { Seen }

data Fact { pause: Int, place: Text, text: Text }

// Returns the text at the end of the names, or "<absent>", or none if the editor can't tell.
fn fetched(seen: Seen, view: Int, names: [Str]) -> Text? {
  slot = seen.views[view].latest(names[0])
    else return if seen.views[view].is_whole() { "<absent>" } else { none }
  if names.size == 1 { slot.text } else { fetched(seen, try slot.link, names[1..]) }
}

fn real_facts(pause: Int, seen: Seen, path: Str) -> List<Fact> {
  var facts = List<Fact>(), starts: List<(Text, Int)> = [("Evaluated > {path}", 0)]
  for frame in seen.frames {
    rest = "{path} (thread {frame.thread})"
      + if frame.line > 0 { ", line {frame.line}" } else { "" }
    starts.push(("{frame.name} > Evaluated > {rest}", frame.watches))
    locals = seen.views[frame.scopes].latest("Locals")?.link else continue
    starts.push(("{frame.name} > Locals > {rest}", locals))
  }

  for (place, view) in starts {
    text = fetched(seen, view, path.split_text(" > ")) else continue
    facts.push(Fact { pause, place, text })
  }

  facts
}

// Reads the known rows back, and checks on the way that each is marked if its text is new.
fn printed_facts(report: Str) -> List<Fact> {
  var facts = List<Fact>()
  for block in report.split_text("\n\n") {
    heading = block.lines()[0].strip_prefix("History of ") else continue
    var last: Fact? = none
    for line in block.lines().filter(each => not each.contains("<unknown")) {
      (label, some(rest)) = (line.strip_prefix("  pause ") else continue).cut_text(": ")
        else panic("no value in {line}")
      (number, (text, mark)) = (label.cut(',').0, rest.cut_text(" ["))
      pause = number.to_int() else panic("no pause in {line}")
      if last is some(was) and was.text != text {
        expect mark is some(words) and words.ends_with(" since pause {was.pause}]")
      } else {
        expect mark is none
      }

      fact = Fact { pause, place: heading + label[number.size..], text }
      facts.push(fact)
      last = fact
    }
  }

  facts
}

test "a history has every value that was fetched, and nothing that wasn't seen" (seed: u32) {
  for path in ["a", "p > [1]", "p > q > a"] {
    played = game.play(seed, [path])
    var real = List<Fact>()
    for at, seen in played.pauses { real.append(real_facts(at + 1, seen, path)) }
    printed = printed_facts(played.report)
    for fact in real + printed {
      (times, due) = (printed.count(each => each == fact), real.count(each => each == fact))

      // An absence is shown only in a frame that has a history.
      expect times == due or (fact.text == "<absent>" and times < due)
    }
  }
}
