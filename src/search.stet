// Finds the scopes and full paths at which some pause saw a value that a pattern stands for.
import ./origins { Origin, Start }
import ./patterns { Pattern }
import ./pauses { Pause }
import ./tables { Key }

// `start` is the first that saw the value.
pub data Found { origin: Size, start: Start, keys: List<Key> }

// They're ordered by the first pause that saw each, and then as that pause's tree runs.
pub fn find(all: [Pause], known: [Origin], pattern: Pattern) -> List<Found> {
  var found = Map<(Size, List<Key>), Found>()
  for origin, each in known {
    for at, starts in each.starts {
      for start in starts {
        for keys in paths_from(all[at], start, pattern) {
          _ = found.get_or_insert((origin, keys), Found { origin, start, keys })
        }
      }
    }
  }

  found.values().sorted_by(each => each.start.rank)
}

fn paths_from(pause: Pause, start: Start, pattern: Pattern) -> List<List<Key>> {
  var reached: List<(List<Key>, tables.TableId?)> = [([], start.contents)]
  for depth in 0..pattern.names.size {
    for (keys, contents) in replace(edit reached, []) {
      seen = pause.tables[contents else continue]
      for key in pattern.keys_in(depth, seen) {
        reached.push((keys + [key], seen.entries[key].value.contents))
      }
    }
  }

  reached.map(each => each.0)
}
