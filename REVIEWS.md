# Reviews
Bugs 1 to 5 below have since been fixed. Bugs 6 and 7 are open.

## 2027-01-08, at 89d9671
Two bugs, both in the list of changes. Each was seen in the built program, which exits with 0 and leaves nothing out.

Below, `@2` is a value's handle, and `2: hp=10` is a `variables` request for handle 2 with its whole reply. All frames are in a.lua and thread 1, and an answered `next` comes between the pauses.

### Bug 1. A table's changes are lost when two other variables pass over it
A loop moves `prev` and `cur` along a list, while the second unit loses 5 hp. Both pauses stop in `f`, whose scope is `Locals@1`.

    Pause 1   1: prev="table: 0xA"@3  cur="table: 0xB"@4  units="table: 0xU"@2
              2: [1]="table: 0xA"@3  [2]="table: 0xB"@4  [3]="table: 0xC"@5
              3: hp=10    4: hp=20    5: hp=30
    Pause 2   1: prev="table: 0xB"@4  cur="table: 0xC"@5  units="table: 0xU"@2
              2: as before
              3: hp=10    4: hp=15    5: hp=30

**Right answer:** the list has `changed  #0 f > Locals > units > [2] > hp: 20 -> 15`. Both pauses saw that value (SPEC.md, and rule 6 in NOTES.md). The rule's exception is for a value that differs because a link moved, and `units > [2]` is `table: 0xB` at both pauses.

**What it did:** the one change in any unit is on no line, and the link that stayed put is called `relinked`.

    changed  #0 f > Locals > prev: table: 0xA -> table: 0xB
    changed  #0 f > Locals > cur: table: 0xB -> table: 0xC
    changed  #0 f > Locals > prev > hp: 10 -> 15
    changed  #0 f > Locals > cur > hp: 20 -> 30
    relinked #0 f > Locals > units > [2]: [#0 f > Locals > cur] -> [#0 f > Locals > prev]

`--follow 'units > * > hp'` does show 20 and then 15, and `--hide prev` makes the missing line appear. Swapping two locals, such as `attacker` and `defender`, loses both units' changes in the same way.

### Bug 2. Opening the globals in a second frame loses a change in them
The debugger gives each frame's `Globals` a handle of its own. The stack is `on_hit`, `update` at pause 1, and `on_heal`, `update` at pause 2.

    Pause 1   #0 has Globals@1    1: hero=table@2    2: hp=10
              #1 has Globals@3    3: hero=table@4
    Pause 2   the same, but 2: hp=7

**Right answer:** the list has `changed  #0 on_heal > Globals > hero > hp: 10 -> 7`. NOTES.md says that globals are compared across functions, "even those with no match", within one file and thread. The program prints that very line if frame #1 is never opened.

**What it did:** it listed only the two `no matching frame` lines, with nothing on the globals. `--follow 'hero > hp'` on the same log says `7 [changed since pause 1]`.

Two more logs with those stacks and handles go wrong. In both, pause 2 opens only frame #0.
- Pause 1 opens `Globals` in both frames, but `hero` (hp=10) only in #1. Pause 2 sees hp=7. The change isn't listed, and `Globals > hero` is said to have `contents not fetched at the earlier pause`, though they were.
- Pause 1 sets `score` to 5 through #0's globals, and then to 9 through #1's. Pause 2 sees 9. Nothing changed between the pauses, but the list has `changed ... score: 5 -> 9`.

### For the owner to decide
README.md or NOTES.md allows or names each of these, but they could mislead a reader of the report. The first five give no warning.
1. **A change after a console command.** Each pause opens `hero` (hp=1, then hp=2), runs `print(1)` in the console, and fetches the locals again, where `hero` has a new handle and isn't reopened. NOTES.md calls that change unknown, but the list says `none seen`, and `--follow 'hero > hp'` says `never seen`. Should there be an `unknown` line?
2. **A debugger that numbers its handles afresh for each frame.** `hero` is @2 in frame #0, and `enemy` is @2 in frame #1. The enemy's `hp` and `loot` are printed under `hero`, and `enemy` is called the same table, though their texts differ.
3. **An entry that a console command removed.** After `hero.shield=nil` and a whole new fetch without `shield`, the tree still has a plain `shield = 2`. If the game puts it back by the next pause, no change is listed.
4. **A table that grew after it was complete.** `t` has only `[1]`, a console command fills it, and a page then shows `[3]`. The tree has `[1]` and `[3]` with no remark, and the next pause lists `[2]` as `added`, though it was only not fetched.
5. **Recursion with only the top frame fetched.** With `totalFrames` 3 and then 4, two calls of `fact` are compared as one: `changed ... n: 3 -> 2`.
6. **The limits in README.md** all gave the wrong lines that it warns of. The likeliest is a table keyed by objects that all print as `table`: six entries in three pages became two entries and four `(earlier)` values.
7. **One line that isn't JSON,** such as a game's `hello`, ends the pause, and all that's asked for after it is left out. The report says so, and the exit code is 1.

### What else was tried, and held
- `--hide` and `--follow` with odd names (`-1`, `--`, `*`, `Locals`, `_G`, escapes, shadowed locals), alone and together. A raw byte 0xff and the four characters `\xff` count as one text, which seems harmless.
- 6,000 random logs with late and refused replies, clashing handles, repeated names, edits and huge page offsets. None panicked, no hidden name was printed, and hiding a name that the log lacks added only the `Hidden` line.
- Logs cut short at every third byte, in both framings. A log twice over, a value that looks like a header and a message, the report fed back in, a link, a pipe, a folder and a full disk.
- Logs of up to 86 MB: 20,000 pauses, 30,000 frames, 300,000 entries in overlapping pages, 60,000 entries with one name, and three `*` over 3,000 tables that point back to their parent. None took over 4 seconds.

## 2027-01-08, at dc884b8
A second review, of what the first didn't try. Five more bugs, numbered on from the two above, which are still open. Each was seen in the built program, which exits with 0. The notation and the defaults are as above.

### Bug 3. An overstated `totalFrames` gets different calls compared
The protocol lets a debugger overstate `totalFrames`, and raise it with each reply, so that the editor keeps paging. `fill` is 25 calls deep, each call's `n` is its depth, and a `stepIn` makes a 26th call. No variable changes. Both pauses fetch the stack like this:

    stackTrace startFrame=0 levels=1     1 frame of fill, totalFrames=2
    stackTrace startFrame=1 levels=19    19 frames of fill, totalFrames=21

    Pause 1   #0's Locals: n=25    #1's Locals: n=24
    Pause 2   #0's Locals: n=26    #1's Locals: n=25

**Right answer:** no `changed` line. NOTES.md compares recursive frames only if their depths are known and equal. Neither pause reached the end of the stack, and a total that went from 2 to 21 within one pause is no depth. With the true totals, 25 and 26, the program lists no change.

**What it did:** it compared each call with the one that it made. `--follow n` marks the same two changes.

    changed  #0 fill > Locals > n: 25 -> 26
    changed  #1 fill > Locals > n: 24 -> 25

Anonymous frames go wrong too (rule 7). Fetch only the top frame, with `totalFrames` 2, and step from a `?` at line 10 into another `?` at line 50. The caller's locals are listed as `removed`, and the callee's as `added`.

### Bug 4. An empty `path` makes all files one, and an empty `type` makes a change
The scripts are loaded from memory, and the debugger writes `""` for the path that it hasn't got.

    Pause 1   update, line 4, source {"name":"hero.lua","path":"","sourceReference":1}    1: hp=10  shield=2
    Pause 2   update, line 9, source {"name":"door.lua","path":"","sourceReference":2}    1: hp=99  open=true

**Right answer:** the headings name hero.lua and door.lua, and the frames have no match, since frames are compared only within one source file. That's what it prints if `path` is left out.

**What it did:** the headings are `#0 update at :4` and `#0 update at :9`, and the hero is compared with the door.

    changed  #0 update > Locals > hp: 10 -> 99
    removed  #0 update > Locals > shield: 2 -> <absent>
    added    #0 update > Locals > open: <absent> -> true

Likewise, `hp` is 5 with `"type":""` at one pause, as from an assignment's reply, and 5 with `"type":"number"` at the next. The tree shows the first as having no type, and a missing type is no difference. But the list has `changed ... hp: 5 -> 5 (number)`.

### Bug 5. Two entries with one name have their contents compared as one table's
`seen` is keyed by two objects that both print as `table`. Nothing changes, and pause 2 fetches only the second entry.

    Pause 1   1: seen=table@2    2: table=table@3  table=table@4          3: hp=10  shield=1    4: hp=20
    Pause 2   1: seen=table@2    2 with start=1, count=1: table=table@4                         4: hp=20

**Right answer:** `unknown` lines only (rules 3 and 6). The table with the shield wasn't fetched at pause 2, and the log shows that: one page had both entries, and the other began at the second. So this isn't README.md's limit on a name that no page repeats. If the two entries hold 10 and 20 in place of tables, the program does say `unknown ... which may be two entries with one name`.

**What it did:** it gave these lines, and none says that `seen > table` may be two entries. `--follow` marks the same two, though there NOTES.md allows the `changed`.

    changed  #0 f > Locals > seen > table > hp: 10 -> 20
    removed  #0 f > Locals > seen > table > shield: 1 -> <absent>

### Bug 6. An edit that's still running when a pause begins is overlooked
    Pause 1   1: t=table@2    2: a=1  b=2  c=3  d=4
              the console command `t.a=nil` is sent, and isn't answered yet
    Pause 2   1: t=table@2    2 with start=0, count=2: a=1  b=2
              the command's reply comes
                              2 with start=2, count=2: d=4

**Right answer:** `unknown ... t > c: 3 -> <unknown>`. By NOTES.md an edit lasts until its reply, and pages with an edit between them don't make a complete table. `c` is still there, and only slid out of the second page (rule 3). The program prints that line if the command is sent during pause 2.

**What it did:** `removed  #0 f > Locals > t > c: 3 -> <absent>`, and `--follow 't > c'` says `removed` too. The same happens if the command is sent between the pauses, while the game runs.

### Bug 7. `--follow '*'` takes gigabytes when many threads share the globals
Each of four pauses has 600 threads with one frame each. Every frame's scopes are fetched, and are just `Globals@1`. That table is fetched once a pause, and has 20,000 numbers that never change. The log is 6 MB.

**Right answer:** `*: no change seen`, in about as long as the full report, as README.md and NOTES.md both say. That takes 0.2 seconds and 71 MB.

**What it did:** it printed that line after 9 seconds and 3.3 GB. Half the threads took half of each. With 60 threads and 200,000 globals, it took 15 seconds and 3.6 GB, against 2.6 seconds and 0.5 GB.

### For the owner to decide
The documents allow these or don't settle them, but they could mislead. Only the last gives a warning.
1. **A global that changes between two files.** `score` is 5 in the `Globals` of a pause in a.lua, and 9 at the next, in b.lua. The list has only `no matching frame` lines, and `--follow '*'` says `no change seen`. Should globals be kept apart by file, when most script languages share them?
2. **Copying a watch's value.** The watch `hero` is opened (hp=10), and then evaluated for the clipboard, which gives `{hp=10}` with no handle. The next pause opens it again (hp=7). The list has `changed ... hero: {hp=10} -> table`, and nothing on `hp`. Asking for hexadecimal likewise gives `changed ... 255 -> 0xff`.
3. **Assigning to a shadowed name** is always taken to set the last entry, which no document says. With `x`=1 and `x (#2)`=2, and a debugger that sets the first to 9, the tree has `x (#2) = 9`, and the next pause lists two changes that never happened.
4. **Scopes with one name, innermost first.** Entering an inner `Block` lists the outer block's `i` as `removed`, though the tree shows it under `Block (#2)`.
5. **Two chunks with one `name` and no `path`** are one file, even if their `sourceReference`s differ.
6. **A restart isn't shown.** The last pause of one session is compared with the first of the next, as in `hp: 0 -> 100`, and no line says that the game started again.
7. **Memory.** README.md gives about 650 MB for a log of 100 MB. One of 102 MB, with 1.5 million tables that weren't opened, took 1.9 GB.
8. **JSON as a script's own encoder may write it.** `"variables":{}` for an empty table, a handle of `2.0`, or a value that's a number makes the whole reply unreadable. And a refusal that gives its reason only in `body.error` is listed with `no reason given`.

### What else was tried, and held
- 20,000 random pairs of pauses, checked against a game that was written for this review: shared tables and cycles, globals, watches, fresh and stable handles, refetched stacks, console commands, and debuggers that ignore paging or filters. No name was repeated. No fetched value was lost, and no false change was listed.
- The half with no console commands were also checked for a needless `(earlier)` copy of a table, which 47 had, and for a change that went unlisted, which 2 had. All had a debugger that ignores paging. In the three that I read, a list of one entry was asked for from past its end, which an editor is unlikely to do.
- 10,000 more with repeated names. No value was lost and none panicked. Some listed false changes: of the four that I read, two were README.md's limit on separate pages, one was bug 5, and one had a debugger that ignores paging.
- Pretty-printed messages after headers, lengths counted in characters, CRLF, `null` for optional fields, emoji and right-to-left controls. UTF-16, a raw tab and a repeated JSON key are each reported as unreadable.
- 2,000 console commands in one pause, each followed by a new fetch, took half a second.
