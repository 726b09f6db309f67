# Notes

## Open questions
SPEC.md is a brief, so these were decided here. The owner may want them otherwise.
- **Is a result still current once its console has gone?** Taken as yes, as long as the text above
  it is what that console ran. So notes can be checked on another machine.
- **Is an error message a result?** Taken as yes. A console doesn't say which replies are errors, so
  a traceback is current, and can be quoted, like any other reply.
- **What about the files and the clock that a snippet reads?** They aren't tracked. After they
  change, stop the consoles and run the notes again.

## Rules that must always hold
1. A result is marked current only if its console ran exactly the snippets above it, in order.
2. A result that quotes a stale result is stale too.
3. A console whose snippet was interrupted or left unfinished is never told anything again.
4. Results are never written over notes that changed during the run.
5. Nothing in my notes changes except the result blocks.
6. A console carries on, and repeats no work, unless something that it was told has changed.
