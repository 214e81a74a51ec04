# Notes

## Open questions
- **Which debugger?** SPEC.md names no format. The program reads the Debug Adapter Protocol (DAP), which has the handles, pages and replies that it describes.
- **Can one thread run while another stays paused?** Any resume is taken to end the whole pause. What's then asked of another thread is listed as left out.
- **Do all files share their globals?** They do in Lua, but not in Python. A scope named Global or Globals is compared across functions only within one source file and thread.
- **Does an array with no `namedVariables` have no named entries?** That isn't assumed, so fetching only its indexed entries leaves it incomplete, and an entry that it lost is unknown.
- **If one name comes in two pages that don't overlap, or under two filters, is it one entry or two?** The protocol doesn't say. It's taken for one, so that an entry that moved isn't duplicated. If they were two, then until the table is fetched whole, one value is shown as `(earlier)`, or repeats one that another filter showed (rule 4). If neither pause shows that the name repeats, a false change can be listed (rule 6). Two look-alike tables can also be merged for good, if they come under two filters or in two identical pages. The alternative is to trust positions, which duplicates entries that move.
- **After an edit, is a look-alike table with a new handle the same table?** It's taken for another, except for a scope. What was fetched before is shown as `(earlier)` and isn't compared, so a change in it is listed as unknown unless it's opened again (rule 6). The alternative lists false changes when the edit did replace it.
- **Are two functions with one name in one file the same?** They're taken to be, so the locals of two anonymous functions can be listed as added and removed. The alternative is never to compare an anonymous function's frames.
- **Does a short page always mark the end?** It does, unless a size or another filter's page shows that it doesn't. With a debugger that silently caps its replies, an entry past the cap can be listed as removed (rule 3). The alternative is to list a removal only where sizes were announced.
- **Can a handle change its meaning within a pause?** It's taken not to, as the protocol says. If a debugger gives every frame's locals the same handle, they're merged.
- **Does a late reply describe the moment of its request?** It's taken to, even if an edit was sent and answered meanwhile, or a new session began.
- **Is a table that's logged to the console part of the pause?** Handles in `output` events aren't read, so opening one is listed as left out.

## Rules that must always hold
1. A handle means something only in the pause that issued it.
2. A reply counts for the request that it answers, and for that request's pause, however late it arrives.
3. A value that I never fetched is shown as unknown, and never as deleted or added.
4. Overlapping pages never duplicate a table entry.
5. Everything that I inspected is in the report, and a table that refers to itself is printed once.
6. A value that I saw at two successive pauses is listed as changed if it differs, and not otherwise. If it differs because a link moved between two tables that are compared elsewhere, the link is listed in its place.

## Other rules
- A pause ends as a resume is sent, unless the debugger refuses it. Steps, restarts, a disconnect, a new `initialize`, and the events `continued`, `terminated` and `exited` all count as resumes.
- Another thread's stop joins the open pause. Any other stop begins a new one.
- An unreadable message ends the pause, unless its command shows that it wasn't a resume.
- A table is complete if its unfiltered pages run from the start to the end, or its named and its indexed pages both do, or its pages listed as many entries as both announced sizes add up to, all with different names. A page that's shorter than was asked for, or was asked for with no count, marks the end. So does an announced size. A table with fewer entries than the largest sizes that were announced is never complete.
- Sizes that the pages have outgrown don't mark the end. Pages don't pass for the whole table if another filter showed more. Named entries don't count toward an indexed size, nor the reverse, unless every filter gave the same entries.
- An edit is an assignment or a console command, even one that failed or got no reply, or an `invalidated` event. It lasts until its reply, so it counts as coming both before and after each request that's sent meanwhile.
- Pages and announced sizes add up to a complete table only if no edit came between them. A table that was complete before one stays so.
- Entries are known by name. Two entries share a name only if one page had both, or overlapping pages link them. Otherwise the later value replaces the earlier one, which is still shown, unless a page lists it again before any edit.
- A page that has just the names and texts that were listed before is those entries again, wherever it was asked to start.
- A pause shows every entry that it saw, even one that a console command then removed. Of an entry's values, the last that was asked for is the one that's compared.
- Two paths lead to the same table only if they have the same handle. If a debugger gives a table a new handle each time it meets it, a cycle is printed as deep as it was opened.
- A new handle for an entry that looks the same is the same table, unless an edit came between, or the entry may be a namesake from another page. A scope stays the same table across edits.
- If a thread's stack has another function or line at some level when it's fetched again, the old stack is shown as `(earlier)`, and only the latest is compared.
- `setExpression` is shown among the evaluated expressions, since its target isn't known.
- Frames are compared if they have the same thread, function name and source file, even if they're two calls. If that function is on either stack twice, their depths have to be known and equal too. A `totalFrames` that's less than the frames sent gives no depth.
- A change in a shared table is listed once, at its shortest path. Frame numbers in a change are the later pause's, unless only the earlier one has the frame.
- Control characters are printed as escapes, a byte that isn't UTF-8 as in `\xff`, and half a surrogate pair as in `\udc80`.
