# Notes

## Open questions
- **Which debugger?** SPEC.md names no format. The program reads the Debug Adapter Protocol (DAP), which has the handles, pages and replies that it describes.
- **Can one thread run while another stays paused?** Any resume is taken to end the whole pause. What's then asked of another thread is listed as left out.
- **Do all files share their globals?** They do in Lua, but not in Python. A scope named Global or Globals is compared across functions only within one source file and thread.
- **Does an array with no `namedVariables` have no named entries?** That isn't assumed, so fetching only its indexed entries leaves it incomplete, and an entry that it lost is unknown.
- **Which entry of a repeated name does a page begin with?** The protocol doesn't say. If the page starts partway through the table, and no page with the same filter has placed that entry, it's taken for the first. Until the table is fetched from the top, that guess can list a false change, or repeat a value that another filter showed.

## Rules that must always hold
1. A handle means something only in the pause that issued it.
2. A reply counts for the request that it answers, and for that request's pause, however late it arrives.
3. A value that I never fetched is shown as unknown, and never as deleted or added.
4. Overlapping pages never duplicate a table entry.
5. Everything that I inspected is in the report, and a table that refers to itself is printed once.
6. A value that I saw at two successive pauses is listed as changed if it differs, and not otherwise. If it differs because a link moved between two tables that are compared elsewhere, the link is listed in its place.

## Other rules
- A pause ends as a resume is sent, unless the debugger refuses it. Steps, restarts, a disconnect, a new `initialize`, and the events `continued`, `terminated` and `exited` all count as resumes.
- Another thread's stop joins the open pause. Any other stop begins a new one.
- An unreadable message ends the pause, unless its command shows that it wasn't a resume.
- A table is complete if its unfiltered pages run from the start to the end, or its named and its indexed pages both do, or its pages listed as many entries as both announced sizes add up to, all with different names. A page that's shorter than was asked for, or was asked for with no count, marks the end. So does an announced size. A table with fewer entries than the largest sizes that were announced is never complete.
- Pages and announced sizes add up to a complete table only if no assignment or console command was sent between them, even one that failed or got no reply. A table that was complete before one stays so.
- Entries are known by name. Two entries share a name only if one page had both, or overlapping pages link them. Otherwise the later value replaces the earlier one, which is still shown, unless a page lists it again before any assignment or console command.
- A page that has just the names and texts that were listed before is those entries again, wherever it was asked to start.
- A pause shows every entry that it saw, even one that a console command then removed. Of an entry's values, the last that was asked for is the one that's compared.
- Two paths lead to the same table only if they have the same handle. If a debugger gives a table a new handle each time it meets it, a cycle is printed as deep as it was opened.
- A new handle for an entry that looks the same is the same table, unless an assignment or a console command came between.
- `setExpression` is shown among the evaluated expressions, since its target isn't known.
- Frames are compared if they have the same thread, function name and source file, even if they're two calls. If that function is on either stack twice, their depths have to be known and equal too.
- A change in a shared table is listed once, at its shortest path. Frame numbers in a change are the later pause's, unless only the earlier one has the frame.
- Control characters are printed as escapes, and a byte that isn't UTF-8 as in `\xff`.
