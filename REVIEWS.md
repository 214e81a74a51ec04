# Reviews

## 2027-01-08, at 89d9671
Two bugs, both in the list of changes. Each was seen in the built program, which exits with 0 and leaves nothing out.

Below, `@2` is a value's handle, and `2: hp=10` is a `variables` request for handle 2 with its whole reply. All frames are in a.lua and thread 1, and an answered `next` comes between the pauses.

### Bug 1. A table's changes are lost when two other variables pass over it
A loop moves `prev` and `cur` along a list, while the second unit loses 5 hp. Both pauses stop in `f`, whose scope is `Locals@1`.

    Pause 1   1: prev="table: 0xA"@3  cur="table: 0xB"@4  units="table: 0xU"@2
              2: [1]="table: 0xA"@3  [2]="table: 0xB"@4  [3]="table: 0xC"@5
              3: hp=10    4: hp=20    5: hp=30
    Pause 2   1: prev="table: 0xB"@4  cur="table: 0xC"@5  units="table: 0xU"@2
              2: as before
              3: hp=10    4: hp=15    5: hp=30

**Right answer:** the list has `changed  #0 f > Locals > units > [2] > hp: 20 -> 15`. Both pauses saw that value (SPEC.md, and rule 6 in NOTES.md). The rule's exception is for a value that differs because a link moved, and `units > [2]` is `table: 0xB` at both pauses.

**What it did:** the one change in any unit is on no line, and the link that stayed put is called `relinked`.

    changed  #0 f > Locals > prev: table: 0xA -> table: 0xB
    changed  #0 f > Locals > cur: table: 0xB -> table: 0xC
    changed  #0 f > Locals > prev > hp: 10 -> 15
    changed  #0 f > Locals > cur > hp: 20 -> 30
    relinked #0 f > Locals > units > [2]: [#0 f > Locals > cur] -> [#0 f > Locals > prev]

`--follow 'units > * > hp'` does show 20 and then 15, and `--hide prev` makes the missing line appear. Swapping two locals, such as `attacker` and `defender`, loses both units' changes in the same way.

### Bug 2. Opening the globals in a second frame loses a change in them
The debugger gives each frame's `Globals` a handle of its own. The stack is `on_hit`, `update` at pause 1, and `on_heal`, `update` at pause 2.

    Pause 1   #0 has Globals@1    1: hero=table@2    2: hp=10
              #1 has Globals@3    3: hero=table@4
    Pause 2   the same, but 2: hp=7

**Right answer:** the list has `changed  #0 on_heal > Globals > hero > hp: 10 -> 7`. NOTES.md says that globals are compared across functions, "even those with no match", within one file and thread. The program prints that very line if frame #1 is never opened.

**What it did:** it listed only the two `no matching frame` lines, with nothing on the globals. `--follow 'hero > hp'` on the same log says `7 [changed since pause 1]`.

Two more logs with those stacks and handles go wrong. In both, pause 2 opens only frame #0.
- Pause 1 opens `Globals` in both frames, but `hero` (hp=10) only in #1. Pause 2 sees hp=7. The change isn't listed, and `Globals > hero` is said to have `contents not fetched at the earlier pause`, though they were.
- Pause 1 sets `score` to 5 through #0's globals, and then to 9 through #1's. Pause 2 sees 9. Nothing changed between the pauses, but the list has `changed ... score: 5 -> 9`.

### For the owner to decide
README.md or NOTES.md allows or names each of these, but they could mislead a reader of the report. The first five give no warning.
1. **A change after a console command.** Each pause opens `hero` (hp=1, then hp=2), runs `print(1)` in the console, and fetches the locals again, where `hero` has a new handle and isn't reopened. NOTES.md calls that change unknown, but the list says `none seen`, and `--follow 'hero > hp'` says `never seen`. Should there be an `unknown` line?
2. **A debugger that numbers its handles afresh for each frame.** `hero` is @2 in frame #0, and `enemy` is @2 in frame #1. The enemy's `hp` and `loot` are printed under `hero`, and `enemy` is called the same table, though their texts differ.
3. **An entry that a console command removed.** After `hero.shield=nil` and a whole new fetch without `shield`, the tree still has a plain `shield = 2`. If the game puts it back by the next pause, no change is listed.
4. **A table that grew after it was complete.** `t` has only `[1]`, a console command fills it, and a page then shows `[3]`. The tree has `[1]` and `[3]` with no remark, and the next pause lists `[2]` as `added`, though it was only not fetched.
5. **Recursion with only the top frame fetched.** With `totalFrames` 3 and then 4, two calls of `fact` are compared as one: `changed ... n: 3 -> 2`.
6. **The limits in README.md** all gave the wrong lines that it warns of. The likeliest is a table keyed by objects that all print as `table`: six entries in three pages became two entries and four `(earlier)` values.
7. **One line that isn't JSON,** such as a game's `hello`, ends the pause, and all that's asked for after it is left out. The report says so, and the exit code is 1.

### What else was tried, and held
- `--hide` and `--follow` with odd names (`-1`, `--`, `*`, `Locals`, `_G`, escapes, shadowed locals), alone and together. A raw byte 0xff and the four characters `\xff` count as one text, which seems harmless.
- 6,000 random logs with late and refused replies, clashing handles, repeated names, edits and huge page offsets. None panicked, no hidden name was printed, and hiding a name that the log lacks added only the `Hidden` line.
- Logs cut short at every third byte, in both framings. A log twice over, a value that looks like a header and a message, the report fed back in, a link, a pipe, a folder and a full disk.
- Logs of up to 86 MB: 20,000 pauses, 30,000 frames, 300,000 entries in overlapping pages, 60,000 entries with one name, and three `*` over 3,000 tables that point back to their parent. None took over 4 seconds.
