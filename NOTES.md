# Notes

## Open questions
- Should a history leave out the `more = ...` that marks a cut? The ticket names only the tree and the list of changes, so `--follow 't > *'` can still call it added or removed.
- Which frame "saw" a change in the globals? For now it's one that saw the value that counts, so the line agrees with that frame's tree. A removed global goes under the earlier pause's frame.

## Rules that must always hold
1. A handle means something only in the pause that issued it.
2. A reply counts for the request that it answers, and for that request's pause, however late in that session it arrives.
3. A value that I never fetched is shown as unknown, and never as deleted or added.
4. Overlapping pages never duplicate a table entry.
5. Everything that I inspected is in the report, unless every path to it has a name that I hid. A table that refers to itself is printed once.
6. A value that I saw at two successive pauses, by a path with no hidden name, is listed as changed if it differs, and not otherwise. If it differs because a link moved between two tables that are compared elsewhere, the link is listed in its place. No change is lost because I opened another frame, or because variables with differing texts passed over its table.
7. Two anonymous frames are never compared unless their line or a step ties them together. In a history, each is tied in that way to the one before it.
8. A frame's locals hold only what was fetched from that frame.
9. No reply from one session shows up in a pause of another.
10. A history never shows a value at a pause that didn't fetch it, and never calls it absent for not being fetched.
11. If two known rows of a history differ in text, a mark comes after the first and no later than the second, however many pauses lie between.
12. No line of a tree or of the changes is for an entry whose name I hid.
13. Without `--hide`, nothing is hidden, and the report has no `Hidden` line.

README.md lists the limits of these, where a log can't settle the answer.

## Other rules
- The log is in the Debug Adapter Protocol.
- A reply never answers a request from before the latest `initialize` request that precedes it, even a refused one. The reply is listed as left out, and so is the request if it inspected something.
- A late reply describes the moment of its request, even if an edit was sent and answered meanwhile.
- A pause ends as a resume is sent, unless the debugger refuses it. Steps, restarts, a disconnect, a new `initialize`, and the events `continued`, `terminated` and `exited` all count as resumes.
- A resume ends the whole pause. What's then asked of another thread is listed as left out.
- Another thread's stop joins the open pause. Any other stop begins a new one.
- An unreadable message ends the pause, unless its command shows that it wasn't a resume.
- A table is complete if its unfiltered pages run from the start to the end, or its named and its indexed pages both do, or its pages listed as many entries as both announced sizes add up to, all with different names. A page that's shorter than was asked for, or was asked for with no count, marks the end. So does an announced size. A table with fewer entries than the largest sizes that were announced is never complete.
- A reply whose last entry is `more`, with the value `...`, was cut short. It doesn't mark the end, and is never the page that makes a table complete, though its other entries count once a later page brings the rest. The mark has no position, and counts toward no announced size.
- That mark is shown in the trees and the histories like any entry, and what's opened under it is compared. It has no line of its own in the changes. A real entry named `more` is unknown at a pause that has only the mark.
- An array with no `namedVariables` may still have named entries. Fetching only its indexed ones leaves it incomplete, so an entry that it lost is unknown.
- Sizes that the pages have outgrown don't mark the end. Pages don't pass for the whole table if another filter showed more. Named entries don't count toward an indexed size, nor the reverse, unless every filter gave the same entries.
- An edit is an assignment or a console command, even one that failed or got no reply, or an `invalidated` event. It lasts until its reply, so it counts as coming both before and after each request that's sent meanwhile.
- Pages and announced sizes add up to a complete table only if no edit came between them. A table that was complete before one stays so.
- Entries are known by name. Two entries share a name only if one page had both, or overlapping pages link them. A name in two separate pages, or under two filters, is one entry. The later value replaces the earlier one, which is still shown, unless a page lists it again before any edit.
- An entry whose name repeats may be two entries at two pauses, unless both counted it from the top or listed it at one position. If both opened it, it then gets one `unknown` line, even if its text is the same, and nothing below it is compared by that path.
- A page that has just the names and texts that were listed before is those entries again, wherever it was asked to start.
- A pause shows every entry that it saw, even one that a console command then removed. Of an entry's values, the last that was asked for is the one that's compared.
- Where scopes of different frames get one handle within a pause, each frame has a scope of its own. A request with that handle, an assignment too, belongs to the frame whose scopes were last asked for before it was sent, among those whose reply held the handle, however late the replies come. Going back to a frame adds to what was seen there.
- Such a request is left out if the pause hadn't issued that frame's id, or if it was sent before any reply of the pause held the handle (rule 1).
- A scope named Global or Globals, in any letter case, is one table for all the frames that give it the same handle. So is another scope that has its handle in the same reply. Other handles keep their meaning through the pause.
- Handles in `output` events aren't read, so opening one is listed as left out.
- Two paths lead to the same table only if they have the same handle. If a debugger gives a table a new handle each time it meets it, a cycle is printed as deep as it was opened.
- A new handle for an entry that looks the same is the same table, unless an edit came between, or the entry may be a namesake from another page. What was fetched before is then shown as `(earlier)` and isn't compared, so a change in it is unknown unless it's opened again. A scope stays the same table across edits.
- If a thread's stack has another function or line at some level when it's fetched again, the old stack is shown as `(earlier)`, and only the latest is compared.
- `setExpression` is shown among the evaluated expressions, since its target isn't known.
- Frames are compared if they have the same thread, function name and source file, even if they're two calls, or two functions with one real name. If that function is on either stack twice, their depths have to be known and equal too.
- A `totalFrames` that's less than the frames sent gives no depth. Until the frame that it makes the last is fetched, nor does one that changed during the pause, or is just one more than the frames fetched. The totals of an `(earlier)` stack don't count.
- Two anonymous frames also need the same line, or else equal, known depths and the reason `step` for their thread's stop at the later pause. Otherwise they have no match. A line below 1 is no line, and a stop that names no thread is no thread's.
- A frame's source file is its `path`, or else its source's `name`. An empty one counts as missing, and so does an empty `type`.
- A function is anonymous if its name, in any letter case and without one pair of round or angle brackets around it, is empty, `?`, `anonymous`, `anonymous function` or `lambda`.
- Globals are compared across functions, even those with no match, but only within one source file and thread.
- A path along which no text changed is `relinked` only if both its tables are compared at other such paths, which the line names. Otherwise its values are compared. So are those of a path whose last text stayed the same, unless both its tables are compared at other paths whose last texts did. A type that differs counts as a text that changed.
- A change in a shared table is listed once, at its shortest path. Frame numbers in a change are the later pause's, unless only the earlier one has the frame.
- Control characters are printed as escapes, a byte that isn't UTF-8 as in `\xff`, and half a surrogate pair as in `\udc80`.

### Globals in several frames
- Whatever any frame of a file and thread saw of the globals counts, but pages from different frames don't add up to a complete table. The trees show each frame's own.
- Where the frames of one file and thread disagree on a global, at any depth, the one that was last asked overrules the others. That may be a complete table that lacks the name.
- Tables that look alike at one path are taken for one table, except one that was listed before an assignment to that very entry.
- If a name repeats, a page from the top overrules one that may have a namesake in its place.
- A change is listed once, under the innermost frame that saw the value that counts at the later pause. If that pause has no value, as for a removed global, it's the earlier pause's frame. Globals that only one pause opened get an `unknown` line in each matching frame with a handle of its own.

### Hidden names
- A table that's shared with a hidden entry is printed, and its changes are listed, at its shortest path that has no hidden name. No `same table as`, `cycle back to` or `relinked` names a hidden path. If a link moves to or from a table that's otherwise hidden, the values under the link are compared.
- NAME is matched as it's printed, escapes and all, and isn't trimmed. Names that print alike are one name, in the `Hidden` line too.
- `--hide 'x (#2)'` is accepted and listed, but hides only an entry that the debugger itself gave that name.
- The heading `Evaluated` stays when all its expressions are hidden, as a scope does. So does a line such as `Evaluated: contents not fetched at the earlier pause`.
- Hidden entries count as fetched, so a table is as complete as it was, and keeps its remark on what wasn't fetched.

### Histories
- When a frame no longer lists a scope, the row is `<unknown>`, though the changes list that scope as removed.
- A path never passes through an `(earlier)` value, scope or stack, or a global that another frame's overrules.
- A name in a path is matched as it's printed, escapes and all, and isn't trimmed. Two entries whose names only print alike each have a history.
- A frame continues the history whose latest frame, inspected or not, it would be compared with, however many pauses ago that was. If several match, the most recent wins. A step ties only successive pauses. A frame with no match starts its own.
- Globals have one history for each source file and thread, however their scope's name is spelled. If a frame has a second scope of globals, that has its own. With no source file, they stay with their function.
- A row of the globals comes from the innermost frame that saw the value or the absence that counts, and has that frame's line and earlier values. Failing that, it's from the innermost that saw a value with no handle on the way.
- A heading leaves out a missing source file, and a row leaves out a line below 1. An expression that was evaluated in no frame has no function, file, thread or line.
- A value with no handle on the way is shown by its own name, without the path to it.
- Each known row is compared with the last known row, as two successive pauses are. So a type that one of them lacks is no difference. If any name on the path may be two entries at those two pauses, the mark is `perhaps changed`, even for an absence below that name.
- A path's histories are ordered by the first pause that saw the value, and then as that pause's tree runs. One that passes through a shared table goes where its path is, and not where the table is printed.
- Following a path takes about as long as the full report, even with thousands of pauses, or `*` over a table of 200,000 entries.
