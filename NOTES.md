# Notes

## Rules that must always hold
1. A handle means something only in the pause that issued it.
2. A reply counts for the request that it answers, and for that request's pause, however late in that session it arrives. No reply from one session shows up in a pause of another.
3. A value that was never fetched is shown as unknown, and never as deleted or added. A history never shows a value at a pause that didn't fetch it, and never calls it absent for not being fetched.
4. Overlapping pages never duplicate a table entry.
5. Everything that was inspected is in the report, unless every path to it has a hidden name. A table that refers to itself is printed once.
6. A value that two successive pauses saw, by a path with no hidden name, is listed as changed if it differs, and not otherwise. If it differs because a link moved between two tables that are compared elsewhere, the link is listed in its place. No change is lost because another frame was opened, or because variables with differing texts passed over its table.
7. Two anonymous frames are never compared unless their line or a step ties them together. In a history, each is tied in that way to the one before it.
8. A frame's locals hold only what was fetched from that frame.
9. If two known rows of a history differ in text, a mark comes after the first and no later than the second, however many pauses lie between.
10. No line of a tree or of the changes is for an entry whose name is hidden.

README.md lists the limits of these.

## Other rules
### Pauses
- A pause ends, for all its threads, as a resume is sent, unless the debugger refuses it. What's asked after that is listed as left out. Steps, restarts, a disconnect, a new `initialize`, and the events `continued`, `terminated` and `exited` all count as resumes. So does an unreadable message, unless its command shows that it wasn't one.
- Another thread's stop joins the open pause. Any other stop begins a new one.
- Every `initialize` request begins a session, even a refused one. A later reply to a request from before it is listed as left out, and so is the request if it inspected something.
- A late reply describes the moment of its request, even if an edit was sent and answered meanwhile.
- An edit is an assignment or a console command, even one that failed or got no reply, or an `invalidated` event. Within its pause, it lasts until its reply, so it counts as coming both before and after each request that's sent meanwhile.
- A pause shows every entry that it saw. Of an entry's values, the last that was asked for is the one that's compared.
- `setExpression` is shown among the evaluated expressions, since its target isn't known.
- Control characters are printed as escapes, a byte that isn't UTF-8 as in `\xff`, and half a surrogate pair as in `\udc80`. A name that's given to `--follow` or `--hide` is matched in that form, and isn't trimmed.

### Handles
- Two paths lead to the same table only if they have the same handle. If a debugger gives a table a new handle each time it meets it, a cycle is printed as deep as it was opened.
- A new handle for an entry that looks the same is the same table, unless an edit came between, or the entry may be a namesake from another page. What was fetched before is then shown as `(earlier)` and isn't compared, so a change in it is unknown unless it's opened again. A scope stays the same table across edits.
- Where scopes of different frames get one handle within a pause, each frame has a scope of its own, and going back to a frame adds to it. A request with that handle, an assignment too, belongs to the frame whose scopes were last asked for before it was sent, among those whose reply held the handle, however late the replies come. It's left out if the pause hadn't issued that frame's id, or if it was sent before any reply of the pause held the handle.
- Handles in `output` events aren't read, so opening one is listed as left out.

### Complete tables
- A table is complete if its unfiltered pages run from the start to the end, or its named and its indexed pages both do, or its pages listed as many entries as both announced sizes add up to, all with different names. Pages don't pass for the whole table if another filter showed more.
- The end is marked by a page that's shorter than was asked for, a page that was asked for with no count, or an announced size that the pages haven't outgrown.
- A table with fewer entries than the largest sizes that were announced is never complete. Named entries don't count toward an indexed size, nor the reverse, unless every filter gave the same entries. An array with no `namedVariables` may still have named entries, so its indexed ones alone leave it incomplete.
- Pages and announced sizes add up only if no edit came between them. A table that was complete before one stays so.
- A reply that's marked as cut doesn't mark the end, and is never the page that makes a table complete, though its other entries count once a later page brings the rest. The mark has no position, and counts toward no announced size. A real entry named `more` is unknown at a pause that has only the mark.

### Repeated names
- Entries are known by name, and two share a name only if one page had both, or overlapping pages link them. Otherwise the later value replaces the earlier one, which is still shown, unless a page lists it again before any edit. A page that has just the names and texts that were listed before is those entries again, wherever it was asked to start.
- An entry whose name repeats may be two entries at two pauses, unless both counted it from the top or listed it at one position. If both opened it, it then gets one `unknown` line, even if its text is the same, and nothing below it is compared by that path. In a history, any mark at or below that name is `perhaps changed`, even for an absence further down. Between two frames' globals, the page from the top overrules the one that may have a namesake in its place.

### Frames
- Frames are compared if they have the same thread, function name and source file, even if they're two calls. If that function is on either stack twice, their depths have to be known and equal too.
- Two anonymous frames also need the same line, or else equal, known depths and the reason `step` for their thread's stop at the later pause. A line below 1 is no line, and a stop that names no thread is no thread's.
- A function is anonymous if its name, in any letter case and without one pair of round or angle brackets around it, is empty, `?`, `anonymous`, `anonymous function` or `lambda`.
- A frame's source file is its `path`, or else its source's `name`. An empty one counts as missing, and so does an empty `type`.
- A `totalFrames` that's less than the frames sent gives no depth. Until the frame that it makes the last is fetched, nor does one that changed during the pause, or is just one more than the frames fetched.
- If a thread's stack has another function or line at some level when it's fetched again, the old stack is shown as `(earlier)`. Neither its frames nor its totals count after that.

### Shared tables
- A change in a shared table is listed once, at its shortest path. Frame numbers in a change are the later pause's, unless only the earlier one has the frame.
- A path along which no text changed is `relinked` only if both its tables are compared at other such paths, which the line names. Otherwise its values are compared. So are those of a path whose last text stayed the same, unless both its tables are compared at other paths whose last texts did. A type that differs counts as a text that changed.

### Globals
- A scope named Global or Globals, in any letter case, is one table for all the frames that give it the same handle. So is another scope that has its handle in the same reply.
- The globals of one file and thread are compared and followed across functions, even those with no match, however their scope's name is spelled. A frame's second scope of globals is kept apart from its first. With no source file, globals stay with their function.
- Frames with handles of their own each have a copy, which their trees show. Pages of different copies don't add up to a complete table. Tables that look alike at one path are taken for copies of one, except one that was listed before an assignment to that very entry.
- The copy that was last asked overrules those that disagree with it, at any depth, even if it's a complete table that lacks the name. No path passes through a value that's overruled.
- A change is listed once, under the innermost frame that saw the value that counts at the later pause. If that pause has no value, as for a removed global, it's the earlier pause's frame. Globals that only one pause opened get an `unknown` line in each matching frame with a handle of its own.
- A history's row comes from the innermost frame that saw the value or the absence that counts, and has that frame's line and earlier values. Failing that, it's from the innermost that saw a value with no handle on the way.

### Hidden names
- A table that's shared with a hidden entry is printed, and its changes are listed, at its shortest path that has no hidden name. No `same table as`, `cycle back to` or `relinked` names a hidden path. If a link moves to or from a table that's otherwise hidden, the values under the link are compared.
- Names that print alike are one name, in the `Hidden` line too. `--hide 'x (#2)'` is accepted and listed, but hides only an entry that the debugger itself gave that name.
- Hidden entries count as fetched. A table keeps its remark on what wasn't fetched, and the heading `Evaluated` is printed even if all its expressions are hidden. So is a line such as `Evaluated: contents not fetched at the earlier pause`.

### Histories
- A frame continues the history whose latest frame, inspected or not, it would be compared with, however many pauses ago that was. If several match, the most recent wins. A step ties only successive pauses. A frame with no match starts its own.
- Each known row is compared with the last known row, as two successive pauses are. So a type that one of them lacks is no difference.
- A path never passes through an `(earlier)` value, scope or stack. Two entries whose names only print alike each have a history.
- When a frame no longer lists a scope, the row is `<unknown>`, though the changes list that scope as removed.
- A heading leaves out a missing source file, and a row leaves out a line below 1. An expression that was evaluated in no frame has no function, file, thread or line. A value with no handle on the way is shown by its own name, without the path to it.
- A path's histories are ordered by the first pause that saw the value, and then as that pause's tree runs. One that passes through a shared table goes where its path is, and not where the table is printed.
