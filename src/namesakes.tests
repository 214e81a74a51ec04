// Pages through a table that's keyed by objects, whose names repeat. Nothing in it ever changes.
import random
import ./recorder { Recorder }

const size = 5

// Entry n leads to handle 10 + n, and from there to handle 20 + n. Each holds values of its own.
fn quiet_log(seed: Int) -> Recorder {
  var rng = random.new(seed), log = Recorder {}, whole = List<Text>()
  look_alike = rng.chance(0.5)
  for at in 0..size {
    text = if look_alike { "table" } else { "table:{at}" }
    whole.push("{if rng.chance(0.7) { "i" } else { "j" }}={text}@{10 + at}")
  }

  // One pause starts by fetching it all, since only a page that repeats a name can show that.
  informed = rng.below(2)
  for pause in 0..2 {
    log.pause("t=table@2")
    if pause == informed { log.open(2, whole.join(" ")) }

    // Without that, look-alikes in two separate pages are merged, which is a limit in README.md.
    pages = if look_alike and pause != informed { 1 } else { rng.below(3) }
    for _ in 0..pages {
      (start, count) = (rng.below(size), 1 + rng.below(3))
      log.open(2, whole[start..].first_items(count).join(" "), start, count)
    }

    for at in 0..size {
      if rng.chance(0.2) { continue }
      log.open(10 + at, "hp={at} own{at}=0 bag=table@{20 + at}")
      log.open(20 + at, "gold={at}")
    }
  }

  log
}

test "nothing below a repeated name is said to have changed, if it didn't" (seed: u32) {
  log = quiet_log(seed)
  printed = log.report() + log.report(["t > * > *", "t > * > bag > gold"])
  for line in printed.lines() {
    for word in ["changed", "added", "removed", "relinked"] {
      expect not line.starts_with("  {word} ") and not line.contains("[{word} ")
    }
  }
}
