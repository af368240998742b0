# las

A library for C programs that reads a well log in LAS 1.2 or 2.0. It rebuilds wrapped rows, copes with awkward header punctuation, and checks the declared start, stop and step against the actual depths. It returns the curves with their gaps, and writes a clean LAS 2.0 file in increasing depth.

Depths and readings stay the decimal text that the file has, so nothing is rounded. A header that disagrees with the depths gives a *finding*, and the file is still read. Damage that leaves a reading in doubt is a *problem*, and the file is refused, unless you ask to *salvage* its sound rows. But some damage looks like a good file, as Limits says below. NOTES.md has the rules for odd files.

## Build and try it

    stet release las.stet --lib c -o out
    cc -O2 -Iout hosts/c/las_load.c out/las_rt.c out/liblas.a -pthread -o out/las_load

    out/las_load samples/wrapped.las         # prints samples/clean.las
    out/las_load samples/wrapped.las RHOB

The second prints:

    samples/wrapped.las: line 37: STOP is 6400.000, but the last depth is 6500.500
    6500.500 2.4875
    6501.000 missing
    6501.500 missing
    6502.000 2.5500
    gap from 6501.000 to 6501.500

## Salvage a damaged file

    out/las_load --salvage samples/damaged.las GR

That file has `*****` for one reading, and a line that's a value short. The loader reports each *loss* before the findings, and exits with 3 if there's any:

    samples/damaged.las: line 15, value 2: "*****" at depth 100.5 is unreadable, so it's a gap
    samples/damaged.las: line 16: dropped, between depths 100.5 and 101.5
    samples/damaged.las: line 17: STEP is 0.5, but the step to this depth is 1
    100.0 10
    100.5 missing
    101.5 40
    gap from 100.5 to 100.5

Without `GR` it prints the clean file, whose ~O ends with `SALVAGED: unreadable readings 1, dropped lines 1`.

An unreadable reading becomes a gap, and a bad row is dropped. That includes any row with a zero byte in it, though zeros at the file's end are ignored. If a wrapped file has any other damage, its rows are found by its STEP and STOP and the shapes of its lines, and a good row beside the damage may be dropped too. Such a file is still refused if no two neighbors are in step, as with a STEP of 0, or if its first row is neither one line nor a lone depth before a line of several readings. So is any file with a problem in its header, its sections or its marker, and one whose rows look joined. A good file is read as usual, with no losses.

## Choose the clean file's marker

    out/las_load --null -9999 samples/wrapped.las

That file's own marker is -999.2500. The chosen one becomes NULL's value, and stands in every gap:

    ~A     DEPT     GR   RHOB   NPHI      ILD
       6500.500  -9999 2.4875 0.1500   87.000
       6501.000 52.000  -9999 0.1410 1.05E+02
       6501.500 47.250  -9999 0.1350   98.100
       6502.000 45.100 2.5500 0.1200  105.600

If the two differ in value, any other header line that begins with the word NULL and gives the old marker gets `ORIG_` in front, unless it's a curve or a title. So does a line that would get the written file refused, as `Null was -999.25 in run 10` would if -999.25 is chosen and some reading is 10. A title like that gets it after the `~`. Any other item in ~V, ~W or ~P whose whole value is a number equal to the old marker gets the chosen one, apart from the written range. `--null` goes on either side of `--salvage`, and can't be given with a curve's name.

The marker has to be one number that NULL could declare, in at most 24 characters. And no depth or reading may have its value, since that would turn into a gap. Otherwise the loader reports the problem after the losses and findings, prints no file, and exits with 2. With `--null 52`, the problem is:

    samples/wrapped.las: line 34, value 2: this value equals the chosen marker, so it would be taken for a gap

## Call it from C

hosts/c/las_load.c is a whole loader to start from, and out/las.h describes each type.

| Call | Returns | Free it with |
|-|-|-|
| `las_read(bytes)` | A log, or the problem and its line | `las_drop_Log(&result.ok)` |
| `las_salvage(bytes)` | A log of the sound rows, or the problem that `las_read` gives | `las_drop_Log(&result.ok)` |
| `las_Log_losses(&log)` | Each unreadable reading and each run of dropped lines, in the file's order | Nothing |
| `las_Log_header(&log)` | The well, curve and other headers, as declared | `las_drop_Header` |
| `las_Log_findings(&log)` | Where the header and the depths disagree | Nothing |
| `las_Log_curve(&log, index)` | One curve's samples in increasing depth, and its gaps | `las_drop_Curve(&result.value)` |
| `las_Log_range(&log)` | The true start, stop and step | `las_drop_Range` |
| `las_Log_write(&log)` | The clean file's bytes | `las_drop_U8List` |
| `las_Log_write_with_marker(&log, bytes)` | The clean file with that marker, or the problem with the marker. The log doesn't change | `las_drop_U8List(&result.ok)` |
| `las_nearest_float(bytes)` | A depth, a reading or a header's value as a `double` | Nothing |
| `las_problem_message`, `las_finding_message`, `las_loss_message` | A line of English | `las_drop_Text` |

Strings have a size, and no zero byte at the end. Findings, losses, curves and ranges point into the log, so keep it while you use them. The file's bytes can be freed as soon as `las_read` or `las_salvage` returns.

`las_nearest_float` takes bytes in any encoding, and returns none if they aren't a number or it's too large for a `double`. Pass a depth or a reading as `(las_Bytes){(const uint8_t *)text.data, text.size}`.

A file of 105 MB, with 10 million readings, is read and written in about 3 seconds and 1.4 GB. Salvaging it with damage in every row takes up to about 6 seconds and 2.2 GB. Running out of memory aborts the process, unless you call the `las_try_` forms, which are in out/las_try.c and can take a limit. hosts/c/test_las.c shows how.

## Limits

These apply to salvage too, though it drops rows where it can in place of refusing the file.

**Lost lines.** A wrapped file is refused if a row of several lines is more than one and a half steps from the next, while some other neighbors are from half to one and a half steps apart. The step is the first STEP in ~W. An honest skip looks the same, and such a file is read once its STEP is 0. If the values that are left still add up, a reading can still get the wrong depth when:

- that STEP is missing, 0, wrong or not a number
- no two neighbors are left in step
- the lost lines run into the last row, so that no jump follows them. Only a finding about STOP may show it.

Whole rows that are lost from either end, or after a row of one line, misplace nothing and give at most a finding.

**Joined rows.** If ~C lists twice the curves that a wrapped file's rows have, each pair of rows passes for one. So a wrapped file is refused, even by salvage, when no two neighbors are in step, every row has a later line that begins with a number in step with its depth, and the last row's depth isn't the first STOP in ~W. An honest file with a wrong STEP, or with only one row, can look the same if a curve such as true vertical depth begins a line. It's read once its STOP is true or its STEP is 0. Rows are still joined when:

- STEP is missing, 0 or not a number, or some joined rows are in step
- STOP is the depth of the last joined row
- in even one pair, the second depth is damaged, isn't in step with the first, or doesn't begin a line. If it's unreadable or zeroed, ordinary reading refuses the file for that, but salvage keeps the other joined rows.

**Lost blocks.** If the bytes from the middle of one row to the middle of a later one are lost, what's left may pass for one row, even in an unwrapped file. The later readings then get the earlier depth, and only a finding about STEP or STOP may show it.

**Cut files.** A file with no space or line end after its last reading is refused if the first STOP in ~W is a number other than the last depth, or if the reading begins like the marker. An honest file is read once its last line is ended. A shortened reading still gets through when:

- the cut is in the log's last row, or in another row whose depth is the STOP
- that STOP is missing or isn't a number, as when ~W came after the rows and was cut off too
- a space or a line end was added after the cut
- the rest of the file was zeroed but for its last line end. Zero bytes there are ignored, so a last reading of `2.3` that has become `2` and two zero bytes is read as 2, with no finding or loss.

A cut between two rows shortens nothing, and gives at most a finding.

**Salvage.** This damage still gets through, with no loss listed for it:

- A digit, a sign or a point is changed or lost, and what's left is a number. That includes a damaged marker.
- A line is broken or shortened inside its row's last reading, and has a line end. The row is kept with the shortened reading, even if the rest is dropped as a line of its own.
- A row has lost one value and gained another, so the readings between them are in the wrong curves.
- A remark looks like a row, as `2 RUNS 1986` does in a log with two curves. Its words are listed, but its numbers are kept.
- Whole rows are missing. They leave no line to drop.
- In a wrapped file, a reading that's alone on its line is in step with the depths, as a true vertical depth can be, and is taken for one. One lost run of lines between the first and last rows can't cause that if every row has the same count of values on each line. Other damage, or rows laid out in different ways, can.

**Other markers.** Under another NULL, -999.25 is a measurement, with a finding that it may be an undeclared marker. Other undeclared markers, such as -9999, are measurements with no finding of their own. Choosing such a value as the clean file's marker doesn't make them gaps: it's refused.

**NaN and labels.** When NULL's value is NaN, in either case, its description is ignored. So under `NULL. NaN : -9999`, -9999 is a measurement. Any other word may be a label, as in `NULL. MISSING : -9999`. So `NULL. NONE : 10` makes gaps of the readings of 10, with nothing reported, and `NULL. NONE : Run 10` is refused. NaN isn't the value in `NULL.NaN : 10`, where it stands for the unit, or in LAS 1.2's `NULL VALUE. NaN : 10`, whose value follows the colon. Both declare 10.

**Header values under a chosen marker.** Only an item's whole value is replaced. The old marker stays in descriptions, curves, remarks and unknown sections, in a longer value such as `-999.25 C`, and where it's read as another field, as in `BHT.-999.25` or under Colons below. A marker that's a word, such as NaN, stays too. An item that already has the chosen value is kept, with nothing reported, and then looks missing.

**Colons.** Some header lines can be read two ways. In LAS 1.2, `COMP. ARAMCO : COMPANY` has the value COMPANY, and `DATE. 13-DEC-86 12:30` has 30. Outside ~C, `BHT:1.DEGC 35 :` has the value `1.DEGC 35`, and `BS.MM 200:12 in` has `200:12 in`. The text is all kept, but in the wrong fields.

## What's proved

The rules for reading and writing hold for every file that `las_read` accepts. The claims are in las.stet, and the next section says where they stop. Two limits apply throughout:

- The proofs compare a log with the file as it stands. If damage has left something that looks like a good row, a reading can still be wrong or at the wrong depth, as Limits says.
- They cover the *data lines*, which are those between the ~A title and the next title, apart from blank lines and comments. So a row that begins with # is left out, and so is a row below a stray ~ if it has an unreadable value. Salvage lists no loss for either.

Reading
- The log's rows hold every value of the data lines, and nothing else, spelled as in the file. Taken in the file's order, each row is the next depth and one value for each curve. In an unwrapped file, each row is one line.
- A file is refused if a later section, below the data lines, has a line of nothing but numbers and markers.
- A row has a gap exactly where its value is the marker. For a number, that means exactly the marker's value, in any spelling.
- If a NULL item in ~V, ~W or ~P has a number as its value, that number is the marker, and no curve has it as a reading.
- Depths are ordered and subtracted by their exact values. Sorting moves whole rows and loses none, and a log's depths never decrease.
- Each sample of a curve has one row's depth and that row's reading, and the curve's gaps cover just the samples that have no reading.
- The start, the stop and the step each get a finding exactly when a declared one disagrees with the depths, or none is declared. A step of 0 disagrees with nothing, and nor does any step if there's only one row.
- There's a finding about -999.25 exactly when a measurement has that value, in any spelling, and it has the line of the first such row.
- A file is refused if a row of several lines is more than one and a half steps from the next, while some neighbors are from half to one and a half steps apart. The step is the first STEP in ~W, if it isn't 0 and has at most 15 digits before the point and 22 after it.

Writing
- The range starts and stops at the first and last depths. Its step is the exact distance between every pair of neighboring depths, or 0 if they don't all have the same one.
- Below its ~A title, the clean file has one line for each row, in increasing depth, with just that row's depth and readings, and the marker for each gap.
- The clean header has STRT, STOP and STEP lines for that range, and a NULL line for that marker. No other header line both begins with the word STEP and has a digit, unless it's a curve or a title. A line with a digit before its first letter, such as `100.7 STEP FAULT`, doesn't begin with that word.

A chosen marker
- It's refused if a depth or a reading has its value, in any spelling, so no measurement is written as a gap. Otherwise it's accepted exactly when it's one number of at most 24 characters, with an exponent within ±2^55.
- The rules for writing then hold, and the NULL line and every gap have that marker, spelled as it was given.

Salvage
- A file that `las_read` accepts gives the same log, with no losses. A refusal gives the problem that `las_read` gives.
- In any other file that's salvaged, each data line is in exactly one kept row or dropped run.
- Each of its kept rows has just the values of its lines, in order and spelled as in the file, with a gap exactly where one is the marker or isn't a number.
- None of those values has a zero byte.
- Each gap that isn't the marker has a loss, with the row's first line and depth, the curve's index and the bytes.
- The rules above about NULL's number, the order of the depths, the curves, the findings, writing and a chosen marker hold for the kept rows too.

And for any file at all, the library doesn't panic. Running out of memory isn't covered.

## What's only tested

The proofs stop at these jobs:

- Sorting the header's lines into sections, and cutting them into fields. So the proofs take it as given how many curves there are, whether the file is wrapped, and what NULL, STRT, STOP and STEP say.
- Finding the marker when NULL's value isn't a number, or there's no NULL, and refusing a file whose marker is in doubt, undeclared or cut short.
- Noticing a row that's joined to a title, wrapped rows that are joined to each other, and some of the damaged wrapped rows whose values still add up.
- Numbering and counting a row's lines, and comparing distances with a STEP that has more digits than a depth may. That the check against STEP catches a lost run of lines is only tested too.
- Refusing a file that stops in a reading, short of its STOP.
- Accepting a good file. It's only proved that good rows, one to a line in an unwrapped file, aren't themselves refused.
- Keeping rows at one depth in the file's order, what a finding or a problem says, and the findings about units, order, repeats and a missing NULL.
- The rest of the clean header, including the curves' names and order, the depths' unit, the items that are renamed with `ORIG_`, and which section each line is in.
- That no other NULL line is left giving the old marker once another is chosen, that a header value which was the old marker becomes the chosen one, and that the file reads back.
- Which rows salvage keeps and which files it refuses. So it's only tested that, in a salvage, lost lines misplace no reading, nor do zeros in an unwrapped log, and a cut shortens none.
- That a salvage's findings take the kept rows in the file's order.
- The losses' order and messages, that none is listed without cause, a dropped run's count and neighboring depths, the SALVAGED line, and that the clean file reads back.
- The C interface, and `las_nearest_float`.

The tests draw header lines, NULL and STEP lines in odd punctuation, and rows with titles, remarks and comments among them, and they damage files, lose runs of their lines, zero runs of their bytes and cut them short. They also run 1,000 made-up logs through the C loader, with and without a chosen marker, and compare the output with Python's exact fractions, and one log of 100,000 rows. Salvage is compared with a Python model on 3,000 small logs, most of them damaged, and is run on 200,000 rows that are all damaged. No file from a real archive was at hand, and no other LAS reader.
