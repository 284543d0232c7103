# Notes

## Open questions
- **What does the export look like?** The spec doesn't say. We take a CSV file with a row for each
  track, and English or French column names.
- **Which movements are "known" for a work?** There's no reference catalog, so they're the ones that
  any track in the library shows. If every album lacks a finale, nothing can tell that it exists.
- **Is there silence between tracks on air?** We count none: a performance lasts the sum of its
  tracks, and one that's exactly as long as the slot fits.

## Rules that must always hold
1. Nothing offered for a slot runs even a second over.
2. A performance is called complete only when it has every movement known for its work, once each
   and in order.
3. Movements from different performances are never mixed, not even from two issues of one recording.
4. Every complete performance that fits the slot is offered, and no incomplete one is.
5. What prints is the performance that I chose: all of its tracks, in playing order.
6. No track of the export is silently lost.
