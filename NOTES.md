# Notes

## Open questions
- **Which debugger?** SPEC.md names no format. The program reads the Debug Adapter Protocol (DAP), which has the handles, pages and replies that it describes.

## Rules that must always hold
1. A handle means something only in the pause that issued it.
2. A reply counts for the request that it answers, and for that request's pause, however late it arrives.
3. A value that I never fetched is shown as unknown, and never as deleted or added.
4. Overlapping pages never duplicate a table entry.
5. Everything that I inspected is in the report, and a table that refers to itself is printed once.
6. A value that I saw at two successive pauses is listed as changed if it differs, and not otherwise.
