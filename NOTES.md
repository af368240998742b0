# Notes

## Open questions
- **Two rows at one depth.** The spec asks for increasing depth, and also that every reading stays with its depth. Both rows are kept, in the file's order, the repeat is reported, and the step is written as 0. So a written depth can equal the one before it. Should such a file be refused instead?
- **No declared marker.** If a file has no NULL and holds -999.25, it's refused, since that could be a gap or a measurement. Otherwise it's read with no gaps, that's reported, and the clean file declares -999.25.
- **Which versions.** The spec names none. LAS 1.2 and 2.0 are read, and 2.0 is written. LAS 3.0 is refused.

## Rules that must always hold
1. The declared missing-value marker never becomes a measurement, however it's spelled, and a measurement never becomes a gap.
2. Every reading stays with its own depth and its own curve. No row is lost or made up, and a file whose rows don't add up is refused.
3. Every reading and depth keeps its decimal value exactly.
4. The written file is in increasing depth, and its start and stop are its first and last depths.
5. The written header claims a regular step only when every pair of neighboring depths has it.
6. A declared start, stop or step that disagrees with the depths is reported, and never changes a depth.
7. A damaged file never crashes the loader.
