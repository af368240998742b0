# Notes

## Rules that must always hold
1. The declared missing-value marker never becomes a measurement, however it's spelled, and a measurement never becomes a gap.
2. Every reading stays with its own depth and its own curve. No row is made up. Ordinary reading loses no row, and refuses a file whose rows don't add up.
3. Every reading and depth keeps its decimal value exactly.
4. The written file is in increasing depth, and its start and stop are its first and last depths.
5. The written header claims a regular step only when every pair of neighboring depths has it.
6. A declared start, stop or step that disagrees with the depths is reported, and never changes a depth.
7. Nothing that a file holds crashes the loader.
8. A wrapped log with a true STEP and two neighbors still in step never gives a reading at the wrong depth because one run of whole lines was lost between its first and last rows. Where a lone reading in mid-row could pass for a depth, salvage keeps this only if the log's rows all have one layout.
9. A log with a true STOP and no repeated depth never gives a shortened reading when it's cut off before its last row.
10. Salvage loses nothing silently: every data line is in one kept row or one dropped run, and every gap is the marker or a listed loss.
11. Salvage makes nothing up: each reading is spelled as in the file. Rules 1 to 9 hold for it too.
12. In a file written with a chosen marker, NULL and every gap are that marker.
13. In an unwrapped log, overwriting bytes of the rows with zeros never moves a reading to another depth.
14. A header value that was the marker never passes for a measurement in a written file.
15. Ordinary reading accepts every file that we write, and gives the same curves.

## Other rules
These add to README.md, which explains the terms. STEP and STOP mean the first of each in ~W, except under Findings and The clean file, so one in ~V or ~P never gets a file refused. A refusal is ordinary reading's, and the last list says what salvage does instead.

Lines and sections
- A line ends with LF, CR LF or CR. A byte order mark, and Ctrl-Z or zeros at the end, are ignored.
- A title's letter may be in either case, and sections may come in any order. A second ~V, ~W, ~C or ~A is refused, as is a file with no curves or no rows.
- A file is refused if a title after ~A is nothing but numbers and markers. So it is if a title, from ~A on, ends with a whole row of them, even one whose depth touches the word before, unless they're the curves' names.
- LAS 3.0 is refused. A file with no VERS in ~V is read as 2.0, and one with no WRAP there as unwrapped.
- Header text is passed on as bytes, in whatever encoding it has.

Header lines
- An item's name ends at the first dot. If there's none, or a colon comes before it, it ends after the first word or at that colon. But a curve's may have a colon, as in `GR:2.API : Gamma ray`, if it's one word and another colon follows the dot.
- After VERS, WRAP, STRT, STOP, STEP or NULL, a number may follow a space, `:`, `=`, `,` or `;` in place of the dot, or just its own sign, as in `NULL-999.25`. So may WRAP's YES or NO.
- The number of a STRT, STOP or STEP may touch its dot, or a unit of letters, as in `STRT.M1670.0`.
- A value ends at the last colon that follows a space, or else at the last that isn't between a digit and two more, as in 12:30. For a curve, and for VERS, WRAP, STRT, STOP, STEP and NULL, it ends at the first colon outside the unit.
- In LAS 1.2, the other well items have their value after the first colon.
- A line with a digit before its first letter doesn't begin with the word NULL or STEP. Punctuation there makes no difference.

The marker
- NULL, or NULL VALUE, counts in ~V, ~W or ~P. It's one number, or one word such as NaN. A blank one declares nothing. Anything else is refused, as are two that differ, and a number whose exponent is beyond ±2^55.
- If NULL's value isn't a number, one that stands for its unit or its description is the marker, and any other digit there gets the file refused. The description of NaN is ignored, even if it has a colon.
- Another line in ~V, ~W or ~P whose first letters are the word NULL and that has a digit, such as `"NULL" -9999`, `1 NULL. -9999` or `NULL_GR. -9999`, gets the file refused, unless its value is the marker.
- A NULL in ~O, in an unknown section or before the first title declares nothing. If its value is a number other than the marker, the file is refused. So it is if a line there begins with the word NULL and has just one number besides the marker, as in `Null value = -9999`, and some reading has that value. A point just before that number's digits is its own, unless it follows a letter or another point, or the number has a later point.
- A file with no NULL is refused if it holds -999.25. Otherwise it's read with no gaps, that's reported, and the clean file declares -999.25.

Rows
- A depth may have 15 digits before the point and 22 after it, and a file that would need more is refused. A reading may have any number.
- A row whose depth is the marker is refused, even if it fits the step.
- Rows at one depth are all kept, in the file's order, and the repeat is reported. So a written depth can equal the one before it, and the step is then 0.
- Numbers that touch, as in `12.5-999.25`, are taken apart if the second has a point.
- A wrapped row ends at the end of a line. If the first depth is alone on its line, every depth has to be.
- A wrapped file whose depths both rise and fall is refused, unless each row is one line, or a lone depth followed by a line of several readings.
- Depths that are exactly half or one and a half steps apart are in step. Signs are ignored, nothing is rounded, and neighbors are taken in the file's order.
- A last reading *begins like* the marker if it has the marker's sign and its first digits, as -99 and -9.99 do for -999.25.
- When a file stops short of its STOP, a gap counts as its last reading, but the depth of a log with no other curve doesn't.
- For joined rows, a STOP that's missing or isn't a number isn't the last row's depth, and a single row has no neighbor in step. The number that begins a row's later line may be the marker. If it has over 22 places, it's in step when the numbers of 22 places on both sides of it are.
- Four problems come after all others, in this order: a cut marker, at the last row; lost lines, at the earliest row that shows them; a cut reading, at the last row; and joined rows, at the first row.

Findings
- STRT, STOP and STEP are compared exactly with the rows in the file's own order, so a log that runs upward should declare a negative step. Each of them in ~W, ~V or ~P is checked, and the first of each name that disagrees or isn't a number is reported.
- Any of them in another unit than the depth curve's is reported, and nothing is converted.

The clean file
- Its lines end with CR LF.
- A marker is written as its digits and an exponent, such as -99925E-2, if that saves over 64 characters. Otherwise its spare zeros, repeated in each gap, could fill the loader's memory.
- The step is 0 for a single row.
- STRT, STOP, STEP and NULL come first in ~W, with standard descriptions, in place of all the items there that have those names. The range has the depth curve's unit. If that curve has none, it gets the first that a declared start, stop or step has, in ~W if there is one.
- Text before the first section goes in ~O, and unknown sections follow that. Comment lines and a DLM in ~V are dropped, and the header's other lines are kept.
- A colon in a description becomes a semicolon, since other readers end the value at a line's last colon.
- A header line other than a curve gets `ORIG_` in front, and stays in its section, for any of three reasons. The last two apply only when a marker of another value is chosen.
  1. It could pass for the range. That is a STRT, STOP or STEP in ~V or ~P, or any other line but a title that begins with the word STEP and has a digit, such as `STEP SIZE.M 0.5 :`.
  2. It begins with the word NULL, isn't a title, and gives the old marker. It does that if any number in it has that value, even in a description. A dot just before a number may be its point or not, so `.5` gives both 0.5 and 5. A marker that's a word has to be a whole word, in either case, other than the NULL that begins the line.
  3. It would get the written file refused, as `Null was -999.25 in run 10` would if -999.25 is chosen and some reading is 10. A title like that gets `ORIG_` after its `~`, so it reads back as ~O.

A chosen marker
- If a depth or a reading has its value, the problem has the first such row in the file, and the first such value in it. Rows that salvage dropped don't count, here or for `ORIG_`.
- The old marker of a file with no NULL is -999.25.
- If the two markers differ in value, an item in ~V, ~W or ~P whose whole value is a number equal to the old marker gets the chosen one, even if it's renamed. The written range doesn't, and nor does a line that gets `ORIG_` for giving the old marker.
- The loader takes whatever follows `--null` as the marker, even `--salvage`.

Salvage
- A row is dropped if it has too few or too many values, a zero byte, a depth that would be refused, or readings that are all unreadable, or if the file stops in it and would be refused as cut off. In an unwrapped file, each line is a row.
- A wrapped file whose values add up to rows that look joined is refused, whatever else is wrong with it. Rows that would be dropped count too.
- A wrapped file that would be accepted but for unreadable readings has its rows rebuilt as usual. Any other is cut into *pieces*. One begins at each line with a whole row's count of values, and at each line of one value whose next line has several. Lines above the first piece are dropped, and aren't a piece.
- A piece is a row, but is also dropped if the piece before it is exactly one value short, if the next piece's first value isn't a depth in step with its own, or if it's the last and its depth isn't STOP.
- A row's *layout* is the count of values on each of its lines. Say that the last row's begins with a lone depth and a line of several readings, and every row would have it but for one lost run of lines. Then a piece with another layout is dropped. So is one whose depth stands where the piece before it lacks a lone reading, unless it's exactly one STEP before the next piece.
- A file that's cut into pieces is refused if no neighboring pieces are in step, or if the first line whose first value is a number begins no piece. If every piece is kept whole, there are no losses, though ordinary reading refuses the file.
- Only the readings of kept rows can get a file refused for a doubtful or undeclared marker, and an unreadable one isn't -999.25. A file with no row left is refused, as is one with rows outside ~A.
- Dropped lines with no kept row between them are one loss, and blank lines and comments aren't counted in it.
- A loss's message counts values as a problem does, from the depth. It shows a backslash, or a byte that isn't printable ASCII, in hex, as in `\xb0`.
- A loss spells a depth as the file does, or as a plain decimal if that saves over 64 characters. Otherwise its spare zeros, repeated for each unreadable reading, could fill the loader's memory.
- The clean file has a SALVAGED line only if something was lost.
