# las

A library for C programs that reads a well log in LAS 1.2 or 2.0. It rebuilds wrapped rows, copes with awkward header punctuation, and checks the declared start, stop and step against the actual depths. It returns the curves with their gaps, and writes a clean LAS 2.0 file in increasing depth.

Depths and readings stay the decimal text that the file has, so nothing is rounded. A header that disagrees with the depths gives a *finding*, and the file is still read. Anything that leaves a reading in doubt is a *problem*, and the file is refused. NOTES.md has the rules for odd files, and the open questions.

## Build and try it

    stet release las.stet --lib c -o out
    cc -O2 -Iout hosts/c/las_load.c out/las_rt.c out/liblas.a -pthread -o out/las_load

    out/las_load samples/wrapped.las         # prints samples/clean.las
    out/las_load samples/wrapped.las RHOB

The second prints:

    samples/wrapped.las: line 37: STOP is 6400.000, but the last depth is 6500.500
    6500.500 2.4875
    6501.000 missing
    6501.500 missing
    6502.000 2.5500
    gap from 6501.000 to 6501.500

## Call it from C

hosts/c/las_load.c is a whole loader to start from, and out/las.h describes each type.

| Call | Returns | Free it with |
|-|-|-|
| `las_read(bytes)` | A log, or the problem and its line | `las_drop_Log(&result.ok)` |
| `las_Log_header(&log)` | The well, curve and other headers, as declared | `las_drop_Header` |
| `las_Log_findings(&log)` | Where the header and the depths disagree | Nothing |
| `las_Log_curve(&log, index)` | One curve's samples in increasing depth, and its gaps | `las_drop_Curve(&result.value)` |
| `las_Log_range(&log)` | The true start, stop and step | `las_drop_Range` |
| `las_Log_write(&log)` | The clean file's bytes | `las_drop_U8List` |
| `las_nearest_float(number)` | A depth or a reading as a `double` | Nothing |
| `las_problem_message`, `las_finding_message` | A line of English | `las_drop_Text` |

Strings have a size, and no zero byte at the end. Findings, curves and ranges point into the log, so keep it while you use them. The file's bytes can be freed as soon as `las_read` returns.

A file of 105 MB, with 10 million readings, is read and written in about 3 seconds and 1.4 GB. Running out of memory aborts the process, unless you call the `las_try_` forms, which are in out/las_try.c and can take a limit. hosts/c/test_las.c shows how.

## What's proved

- Joining wrapped lines into rows loses, repeats and moves no value, and every row has one value for each curve.
- A row's depth and readings are the very text of its values. It has a gap exactly where a value matches the marker, and no curve has a reading that matches it.
- Sorting moves whole rows and loses none, and a log's depths never decrease. Each sample of a curve has one row's depth and that row's reading, and the curve's gaps cover just the samples that have no reading.
- The start and stop that are given to the writer are the first and last depths. The step is other than 0 only if every pair of neighboring depths has it, and a step that they all have is always given.
- The checks of the start, stop and step find a disagreement exactly when there is one. A declared step of 0 disagrees with nothing.
- No file makes the library panic.

## What's only tested

Those proofs rely on these jobs, which are only tested:

- Splitting the file into sections, header fields and values, and passing each stage's result to the next.
- Finding the marker, and telling whether a value matches it.
- Turning a depth's text into a number, and the step back into text.
- Noticing a damaged wrapped row, accepting a good file, and the findings about units, order and repeats.
- Laying out the clean file, and the C interface.

The tests include generated header lines and damaged files. They also run 1,000 made-up logs through the C loader and compare the output with Python's exact fractions, and one log of 100,000 rows. No file from a real archive was at hand, and no other LAS reader.
