# las

A library for C programs that reads a well log in LAS 1.2 or 2.0. It rebuilds wrapped rows, copes with awkward header punctuation, and checks the declared start, stop and step against the actual depths. It returns the curves with their gaps, and writes a clean LAS 2.0 file in increasing depth.

Depths and readings stay the decimal text that the file has, so nothing is rounded. A header that disagrees with the depths gives a *finding*, and the file is still read. Damage that leaves a reading in doubt is a *problem*, and the file is refused. But some damage looks like a good file, as Limits says below. NOTES.md has the rules for odd files.

## Build and try it

    stet release las.stet --lib c -o out
    cc -O2 -Iout hosts/c/las_load.c out/las_rt.c out/liblas.a -pthread -o out/las_load

    out/las_load samples/wrapped.las         # prints samples/clean.las
    out/las_load samples/wrapped.las RHOB

The second prints:

    samples/wrapped.las: line 37: STOP is 6400.000, but the last depth is 6500.500
    6500.500 2.4875
    6501.000 missing
    6501.500 missing
    6502.000 2.5500
    gap from 6501.000 to 6501.500

## Call it from C

hosts/c/las_load.c is a whole loader to start from, and out/las.h describes each type.

| Call | Returns | Free it with |
|-|-|-|
| `las_read(bytes)` | A log, or the problem and its line | `las_drop_Log(&result.ok)` |
| `las_Log_header(&log)` | The well, curve and other headers, as declared | `las_drop_Header` |
| `las_Log_findings(&log)` | Where the header and the depths disagree | Nothing |
| `las_Log_curve(&log, index)` | One curve's samples in increasing depth, and its gaps | `las_drop_Curve(&result.value)` |
| `las_Log_range(&log)` | The true start, stop and step | `las_drop_Range` |
| `las_Log_write(&log)` | The clean file's bytes | `las_drop_U8List` |
| `las_nearest_float(bytes)` | A depth, a reading or a header's value as a `double` | Nothing |
| `las_problem_message`, `las_finding_message` | A line of English | `las_drop_Text` |

Strings have a size, and no zero byte at the end. Findings, curves and ranges point into the log, so keep it while you use them. The file's bytes can be freed as soon as `las_read` returns.

`las_nearest_float` takes bytes in any encoding, and returns none if they aren't a number or it's too large for a `double`. Pass a depth or a reading as `(las_Bytes){(const uint8_t *)text.data, text.size}`.

A file of 105 MB, with 10 million readings, is read and written in about 3 seconds and 1.4 GB. Running out of memory aborts the process, unless you call the `las_try_` forms, which are in out/las_try.c and can take a limit. hosts/c/test_las.c shows how.

## Limits

**Lost lines.** A wrapped file is refused if a row of several lines is more than one and a half steps from the next, while some other neighbors are from half to one and a half steps apart. The step is the first STEP in ~W. An honest skip looks the same, and such a file is read once its STEP is 0. If the values that are left still add up, a reading can still get the wrong depth when:

- that STEP is missing, 0, wrong or not a number
- no two neighbors are left in step
- the lost lines run into the last row, so that no jump follows them. Only a finding about STOP may show it.

Whole rows that are lost from either end, or after a row of one line, misplace nothing and give at most a finding.

**Cut files.** A file with no space or line end after its last reading is refused if the first STOP in ~W is a number other than the last depth, or if the reading begins like the marker. An honest file is read once its last line is ended. A shortened reading still gets through when:

- the cut is in the log's last row, or in another row whose depth is the STOP
- that STOP is missing or isn't a number, as when ~W came after the rows and was cut off too
- a space or a line end was added after the cut.

A cut between two rows shortens nothing, and gives at most a finding.

**Other markers.** Under another NULL, -999.25 is a measurement, with a finding that it may be an undeclared marker. Other undeclared markers, such as -9999, are measurements with no finding of their own.

**Colons.** Some header lines can be read two ways. In LAS 1.2, `COMP. ARAMCO : COMPANY` has the value COMPANY, and `DATE. 13-DEC-86 12:30` has 30. Outside ~C, `BHT:1.DEGC 35 :` has the value `1.DEGC 35`, and `BS.MM 200:12 in` has `200:12 in`. The text is all kept, but in the wrong fields.

## What's proved

These hold for every file that `las_read` accepts. The claims are in las.stet. They use definitions of their own for a file's lines (src/sections.stet), a line's values (src/records.stet) and a number's exact value (src/number.stet).

Reading
- The log's rows hold every value between the ~A title and the next title, and nothing else, spelled as in the file. Taken in the file's order, each row is the next depth and one value for each curve. In an unwrapped file, each row is one line.
- No line of numbers below the ~A title is left out of the rows. Comment lines don't count.
- A row has a gap exactly where its value is the marker. For a number, that means exactly the marker's value, in any spelling.
- If the header that was read has a NULL item in ~V, ~W or ~P whose value is a number, the marker has that value, and no curve has a reading with it.
- Depths are ordered and subtracted by their exact values. Sorting moves whole rows and loses none, and a log's depths never decrease.
- Each sample of a curve has one row's depth and that row's reading, and the curve's gaps cover just the samples that have no reading.
- The start, the stop and the step each get a finding exactly when a declared one disagrees with the depths, or none is declared. A step of 0 disagrees with nothing, and nor does any step if there's only one row.
- There's a finding about -999.25 exactly when a measurement has that value, in any spelling, and it has the line of the first such row.
- If some neighbors are in step with the first STEP in ~W, no row that was counted as several lines is followed by a jump. That's for a STEP other than 0 with at most 15 digits before the point and 22 after it.

Writing
- The range starts and stops at the first and last depths. Its step is the exact distance between every pair of neighboring depths, or 0 if they don't all have the same one.
- Below its ~A title, the clean file has one line for each row, in increasing depth, with just that row's depth and readings, and the marker for each gap.
- The clean header has STRT, STOP and STEP lines for that range, and a NULL line for that marker. No other line in it that has a digit begins with the word STEP, apart from a curve's or a title.

And for any file at all, the library doesn't panic. Running out of memory isn't covered.

## What's only tested

The proofs stop at these jobs:

- Sorting the header's lines into sections, and cutting them into fields. So the proofs take it as given how many curves there are, whether the file is wrapped, and what NULL, STRT, STOP and STEP say.
- Finding a marker that's a word or isn't in NULL's value, and refusing a file whose marker is in doubt, undeclared or cut short.
- Noticing a row that's joined to a title, and some of the damaged wrapped rows whose values still add up.
- Numbering and counting a row's lines, and comparing distances with a STEP that has more digits. That the rule about jumps catches a lost run of lines is only tested too.
- Refusing a file that stops in a reading, short of its STOP.
- Accepting a good file. It's only proved that good rows, one to a line in an unwrapped file, aren't themselves refused.
- Keeping rows at one depth in the file's order, what a finding or a problem says, and the findings about units, order, repeats and a missing NULL.
- The rest of the clean header, including the curves' names and order, the depths' unit, the items that are renamed with `ORIG_`, and which section each line is in.
- The C interface, and `las_nearest_float`.

The tests draw header lines, NULL and STEP lines in odd punctuation, and rows with titles, remarks and comments among them, and they damage files, lose runs of their lines and cut them short. They also run 1,000 made-up logs through the C loader and compare the output with Python's exact fractions, and one log of 100,000 rows. No file from a real archive was at hand, and no other LAS reader.
