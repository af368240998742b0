# las

A library for C programs that reads a well log in LAS 1.2 or 2.0. It rebuilds wrapped rows, copes with awkward header punctuation, and checks the declared start, stop and step against the actual depths. It returns the curves with their gaps, and writes a clean LAS 2.0 file in increasing depth.

Depths and readings stay the decimal text that the file has, so nothing is rounded. A header that disagrees with the depths gives a *finding*, and the file is still read. Damage that leaves a reading in doubt is a *problem*, and the file is refused. But some damage looks like a good file, such as a last reading that's cut short, or wrapped rows that have lost exactly one row's worth of values. NOTES.md lists those cases among its open questions, and has the rules for odd files.

## Build and try it

    stet release las.stet --lib c -o out
    cc -O2 -Iout hosts/c/las_load.c out/las_rt.c out/liblas.a -pthread -o out/las_load

    out/las_load samples/wrapped.las         # prints samples/clean.las
    out/las_load samples/wrapped.las RHOB

The second prints:

    samples/wrapped.las: line 37: STOP is 6400.000, but the last depth is 6500.500
    6500.500 2.4875
    6501.000 missing
    6501.500 missing
    6502.000 2.5500
    gap from 6501.000 to 6501.500

## Call it from C

hosts/c/las_load.c is a whole loader to start from, and out/las.h describes each type.

| Call | Returns | Free it with |
|-|-|-|
| `las_read(bytes)` | A log, or the problem and its line | `las_drop_Log(&result.ok)` |
| `las_Log_header(&log)` | The well, curve and other headers, as declared | `las_drop_Header` |
| `las_Log_findings(&log)` | Where the header and the depths disagree | Nothing |
| `las_Log_curve(&log, index)` | One curve's samples in increasing depth, and its gaps | `las_drop_Curve(&result.value)` |
| `las_Log_range(&log)` | The true start, stop and step | `las_drop_Range` |
| `las_Log_write(&log)` | The clean file's bytes | `las_drop_U8List` |
| `las_nearest_float(bytes)` | A depth, a reading or a header's value as a `double` | Nothing |
| `las_problem_message`, `las_finding_message` | A line of English | `las_drop_Text` |

Strings have a size, and no zero byte at the end. Findings, curves and ranges point into the log, so keep it while you use them. The file's bytes can be freed as soon as `las_read` returns.

`las_nearest_float` takes bytes in any encoding, and returns none if they aren't a number or it's too large for a `double`. Pass a depth or a reading as `(las_Bytes){(const uint8_t *)text.data, text.size}`.

A file of 105 MB, with 10 million readings, is read and written in about 3 seconds and 1.4 GB. Running out of memory aborts the process, unless you call the `las_try_` forms, which are in out/las_try.c and can take a limit. hosts/c/test_las.c shows how.

## What's proved

These hold for every file that `las_read` accepts. The claims are in las.stet. They use definitions of their own for a file's lines (src/sections.stet), a line's values (src/records.stet) and a number's exact value (src/number.stet).

Reading
- The log's rows hold every value between the ~A title and the next title, and nothing else, spelled as in the file. Taken in the file's order, each row is the next depth and one value for each curve. In an unwrapped file, each row is one line.
- No line of numbers below the ~A title is left out of the rows. Comment lines don't count.
- A row has a gap exactly where its value is the marker. For a number, that means exactly the marker's value, in any spelling.
- If the header that was read has a NULL item in ~V, ~W or ~P whose value is a number, the marker has that value, and no curve has a reading with it.
- Depths are ordered and subtracted by their exact values. Sorting moves whole rows and loses none, and a log's depths never decrease.
- Each sample of a curve has one row's depth and that row's reading, and the curve's gaps cover just the samples that have no reading.
- The start, the stop and the step each get a finding exactly when a declared one disagrees with the depths, or none is declared. A step of 0 disagrees with nothing, and nor does any step if there's only one row.

Writing
- The range starts and stops at the first and last depths. Its step is the exact distance between every pair of neighboring depths, or 0 if they don't all have the same one.
- Below its ~A title, the clean file has one line for each row, in increasing depth, with just that row's depth and readings, and the marker for each gap.
- The clean header has STRT, STOP and STEP lines for that range, and a NULL line for that marker. No other line in it that has a digit begins with the word STEP, apart from a curve's or a title.

And for any file at all, the library doesn't panic. Running out of memory isn't covered.

## What's only tested

The proofs stop at these jobs:

- Sorting the header's lines into sections, and cutting them into fields. So the proofs take it as given how many curves there are, whether the file is wrapped, and what NULL, STRT, STOP and STEP say.
- Finding a marker that's a word or isn't in NULL's value, and refusing a file whose marker is in doubt, undeclared or cut short.
- Noticing a row that's joined to a title, and some of the damaged wrapped rows whose values still add up.
- Accepting a good file. It's only proved that good rows, one to a line in an unwrapped file, aren't themselves refused.
- Keeping rows at one depth in the file's order, what a finding or a problem says, and the findings about units, order, repeats and a missing NULL.
- The rest of the clean header, including the curves' names and order, the depths' unit, and which section each line is in.
- The C interface, and `las_nearest_float`.

The tests draw header lines, NULL and STEP lines in odd punctuation, and rows with titles, remarks and comments among them, and they damage files and cut them short. They also run 1,000 made-up logs through the C loader and compare the output with Python's exact fractions, and one log of 100,000 rows. No file from a real archive was at hand, and no other LAS reader.
