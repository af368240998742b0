# las

A well log records rock measurements at successive depths, and LAS is the text format that such logs are kept in. This library lets a C program read a log in LAS 1.2 or 2.0, even an untidy one. It checks the header against the actual depths, returns the measurements, and writes a clean LAS 2.0 file in increasing depth. Every depth and measurement stays the decimal text that the file has, so nothing is rounded.

## What a LAS file holds

Here is a small log:

    ~V
    VERS. 2.0 :
    WRAP. NO :
    ~W
    STRT.M 100.0 :
    STOP.M 101.0 :
    STEP.M 0.5 :
    NULL. -999.25 :
    ~C
    DEPT.M :
    GR.GAPI : Gamma ray
    RHOB.G/C3 : Density
    ~A
    100.0 10 2.0
    100.5 -999.25 2.2
    101.0 30 2.3

A line that begins with `~` is a *title*, and its first letter names the section below it. Everything outside ~A is the *header*, and a line that begins with `#` is a comment.

- ~V gives the version of LAS.
- ~W describes the well. Its STRT, STOP and STEP declare the *range*, which is the first depth, the last depth and the distance between neighboring depths. A STEP of 0 says that the distance varies.
- ~C lists the depth and then the *curves*. A curve is one kind of measurement, such as density.
- ~P gives parameters, such as a tool's settings, and ~O has *remarks* in free text. A file needn't have either.
- ~A holds the *rows*. A row is a depth and one *reading* for each curve.

A line of ~V, ~W, ~C or ~P is an *item*, and has the form `NAME.UNIT VALUE : DESCRIPTION`. The item NULL declares the *marker*, which stands in a row where nothing was measured. Such a place is a *gap*, so GR above has a gap at 100.5.

A file that says `WRAP. YES` is *wrapped*, which means that a row may run over several lines.

## Clean a file

The library comes with a small C program, the *loader*. Run these commands in this folder to build both:

    stet release las.stet --lib c -o out
    cc -O2 -Iout hosts/c/las_load.c out/las_rt.c out/liblas.a -pthread -o out/las_load

samples/wrapped.las is a wrapped LAS 1.2 file whose depths decrease and whose STOP is wrong. This command cleans it:

    out/las_load samples/wrapped.las > out/clean.las

The result is the same as samples/clean.las. It has one line for each row, and declares the range that the depths really have. Any other header line that could pass for that range gets `ORIG_` in front. The loader also reports:

    samples/wrapped.las: line 37: STOP is 6400.000, but the last depth is 6500.500

That is a *finding*: the header disagrees with the rows, but the file is still read, and the loader exits with 0. Damage that leaves a reading in doubt is a *problem*. The library then refuses the file, and the loader exits with 1. Some damage looks like a good file, as [Limits](#limits) says.

To print one curve in place of the clean file, add its name:

    out/las_load samples/wrapped.las RHOB

After the same finding, that prints:

    6500.500 2.4875
    6501.000 missing
    6501.500 missing
    6502.000 2.5500
    gap from 6501.000 to 6501.500

## Call it from C

hosts/c/las_load.c is a whole loader to start from, and out/las.h describes each type. The next two sections explain salvage and choosing a marker.

| Call | Returns | Free it with |
|-|-|-|
| `las_read(bytes)` | A log, or the problem and its line | `las_drop_Log(&result.ok)` |
| `las_salvage(bytes)` | A log of the sound rows, or the problem that `las_read` gives | `las_drop_Log(&result.ok)` |
| `las_Log_losses(&log)` | Each unreadable reading and each run of dropped lines, in the file's order | Nothing |
| `las_Log_header(&log)` | The well, curve and other headers, as declared | `las_drop_Header` |
| `las_Log_findings(&log)` | Where the header and the depths disagree | Nothing |
| `las_Log_curve(&log, index)` | One curve's samples in increasing depth, and its gaps | `las_drop_Curve(&result.value)` |
| `las_Log_range(&log)` | The true start, stop and step | `las_drop_Range` |
| `las_Log_write(&log)` | The clean file's bytes | `las_drop_U8List` |
| `las_Log_write_with_marker(&log, bytes)` | The clean file with that marker, or the problem with the marker. The log doesn't change | `las_drop_U8List(&result.ok)` |
| `las_nearest_float(bytes)` | A depth, a reading or a header's value as a `double` | Nothing |
| `las_problem_message`, `las_finding_message`, `las_loss_message` | A line of English | `las_drop_Text` |

Strings have a size, and no zero byte at the end. Findings, losses, curves and ranges point into the log, so keep it while you use them. The file's bytes can be freed as soon as `las_read` or `las_salvage` returns.

`las_nearest_float` takes bytes in any encoding, and returns none if they aren't a number or it's too large for a `double`. Pass a depth or a reading as `(las_Bytes){(const uint8_t *)text.data, text.size}`.

A file of 105 MB, with 10 million readings, is read and written in about 3 seconds and 1.4 GB. Salvaging it with damage in every row takes up to about 6 seconds and 2.2 GB.

Running out of memory aborts the process, unless you call the `las_try_` forms, such as `las_try_read`. They are in out/las_try.c, and each takes a heap that can have a limit. **After a `las_try_` call, free only the heap,** with `las_free_heap`. The table's last column doesn't apply, and following it aborts the process. hosts/c/test_las.c has an example.

## Salvage a damaged file

To *salvage* a file is to keep its sound rows, even though ordinary reading refuses it. A reading that is neither a number nor the marker is *unreadable*, and becomes a gap. A bad row is dropped, such as one that lacks a value or has a zero byte in it. Each of those is reported as a *loss*. A good file is read as usual, with no losses.

    out/las_load --salvage samples/damaged.las GR

That file has `*****` for one reading, and a line that's a value short. The loader reports each loss before the findings, and exits with 3 if there's any:

    samples/damaged.las: line 15, value 2: "*****" at depth 100.5 is unreadable, so it's a gap
    samples/damaged.las: line 16: dropped, between depths 100.5 and 101.5
    samples/damaged.las: line 17: STEP is 0.5, but the step to this depth is 1
    100.0 10
    100.5 missing
    101.5 40
    gap from 100.5 to 100.5

Without `GR` it prints the clean file, whose ~O ends with `SALVAGED: unreadable readings 1, dropped lines 1`.

If a wrapped file has any damage besides unreadable readings, salvage finds its rows by its STEP, its STOP and the shapes of its lines. It may then drop a good row beside the damage too, and it refuses the file if it can't find the rows, as with a STEP of 0. It also refuses any file that has a problem in its header, its sections or its marker.

## Choose the clean file's marker

The clean file normally has the log's own marker, which is -999.2500 in samples/wrapped.las. This command chooses another:

    out/las_load --null -9999 samples/wrapped.las

The chosen marker becomes NULL's value and stands in every gap, so the file ends with:

    ~A     DEPT     GR   RHOB   NPHI      ILD
       6500.500  -9999 2.4875 0.1500   87.000
       6501.000 52.000  -9999 0.1410 1.05E+02
       6501.500 47.250  -9999 0.1350   98.100
       6502.000 45.100 2.5500 0.1200  105.600

If the two markers differ in value, a header value that was the old marker becomes the chosen one. But another line about NULL that gives the old marker, such as `Null value = -999.25`, gets `ORIG_` in front instead. `--null` goes on either side of `--salvage`, and can't be given with a curve's name.

The marker has to be one number that NULL could declare, in at most 24 characters. And no depth or reading may have its value, since that would turn into a gap. Otherwise the loader reports the problem after the losses and findings, prints no file, and exits with 2. With `--null 52`, the problem is:

    samples/wrapped.las: line 34, value 2: this value equals the chosen marker, so it would be taken for a gap

## What's proved

The library is written in Stet, whose compiler proves the claims in las.stet for every input. So the rules below for reading and writing hold for every file that `las_read` accepts. The next section says where the proofs stop, and two limits apply throughout:

- The proofs compare a log with the file as it stands. If damage has left something that looks like a good row, a reading can still be wrong or at the wrong depth, as Limits says.
- They cover the *data lines*, which are those between the ~A title and the next title, apart from blank lines and comments. So a row that begins with # is left out, and so is a row below a stray ~ if it has an unreadable value. Salvage lists no loss for either.

### Reading

- The log's rows hold every value of the data lines, and nothing else, spelled as in the file. Taken in the file's order, each row is the next depth and one value for each curve. In an unwrapped file, each row is one line.
- A file is refused if a later section, below the data lines, has a line of nothing but numbers and markers.
- A row has a gap exactly where its value is the marker. For a number, that means exactly the marker's value, in any spelling.
- If a NULL item in ~V, ~W or ~P has a number as its value, that number is the marker, and no curve has it as a reading.
- Depths are ordered and subtracted by their exact values. Sorting moves whole rows and loses none, and a log's depths never decrease.
- Each sample of a curve has one row's depth and that row's reading, and the curve's gaps cover just the samples that have no reading.
- The start, the stop and the step each get a finding exactly when a declared one disagrees with the depths, or none is declared. A step of 0 disagrees with nothing, and nor does any step if there's only one row.
- There's a finding about -999.25 exactly when a measurement has that value, in any spelling, and it has the line of the first such row.
- A file is refused if a row of several lines is more than one and a half steps from the next, while some neighbors are from half to one and a half steps apart. The step is the first STEP in ~W, if it isn't 0 and has at most 15 digits before the point and 22 after it.

### Writing

- The range starts and stops at the first and last depths. Its step is the exact distance between every pair of neighboring depths, or 0 if they don't all have the same one.
- Below its ~A title, the clean file has one line for each row, in increasing depth, with just that row's depth and readings, and the marker for each gap.
- The clean header has STRT, STOP and STEP lines for that range, and a NULL line for that marker. No other header line both begins with the word STEP and has a digit, unless it's a curve or a title. A line with a digit before its first letter, such as `100.7 STEP FAULT`, doesn't begin with that word.

### A chosen marker

- It's refused if a depth or a reading has its value, in any spelling, so no measurement is written as a gap. Otherwise it's accepted exactly when it's one number of at most 24 characters, with an exponent within ±2^55.
- The rules for writing then hold, and the NULL line and every gap have that marker, spelled as it was given.

### Salvage

- A file that `las_read` accepts gives the same log, with no losses. A refusal gives the problem that `las_read` gives.
- In any other file that's salvaged, each data line is in exactly one kept row or dropped run.
- Each of its kept rows has just the values of its lines, in order and spelled as in the file, with a gap exactly where one is the marker or isn't a number.
- None of those values has a zero byte.
- Each gap that isn't the marker has a loss, with the row's first line and depth, the curve's index and the bytes.
- The rules above about NULL's number, the order of the depths, the curves, the findings, writing and a chosen marker hold for the kept rows too.

And for any file at all, the library doesn't panic. Running out of memory isn't covered.

## What's only tested

The proofs stop at the jobs below, which only tests check.

### Reading

- Only tests check how the header's lines are sorted into sections and cut into fields. So the proofs take it as given how many curves there are, whether the file is wrapped, and what NULL, STRT, STOP and STEP say.
- Tests check that the marker is found when NULL's value isn't a number, or there's no NULL, and that a file is refused if its marker is in doubt, undeclared or cut short.
- Tests check that the library notices a row that's joined to a title, wrapped rows that are joined to each other, a file that stops in a reading short of its STOP, and some of the damaged wrapped rows whose values still add up.
- Tests check that comparing the depths with STEP catches a lost run of lines. They also cover numbering and counting a row's lines, and a STEP that has more digits than a depth may.
- Tests check that a good file is accepted. It's only proved that good rows, one to a line in an unwrapped file, aren't themselves refused.
- Tests check that rows at one depth stay in the file's order, what a finding or a problem says, and the findings about units, order, repeats and a missing NULL.

### Writing

- Tests check the rest of the clean header, including the curves' names and order, the depths' unit, the lines that get `ORIG_`, and which section each line is in.
- Tests check that no other NULL line is left giving the old marker once another is chosen, and that a header value which was the old marker becomes the chosen one.
- Tests check that a written file reads back, also after a salvage or with a chosen marker.

### Salvage

- Only tests check which rows salvage keeps and which files it refuses. So it's only tested that, in a salvage, lost lines misplace no reading, nor do zero bytes in an unwrapped log, and a cut shortens none.
- Tests check that a salvage's findings take the kept rows in the file's order.
- Tests check the losses' order and messages, that none is listed without cause, a dropped run's count and neighboring depths, and the SALVAGED line.

### How it's tested

The C interface and `las_nearest_float` are only tested too. `stet prove` checks the proofs, and `stet test --scripts` runs all the tests.

The tests draw header lines, NULL and STEP lines in odd punctuation, and rows with titles, remarks and comments among them, and they damage files, lose runs of their lines, zero runs of their bytes and cut them short. They also run 1,000 made-up logs through the C loader, with and without a chosen marker, and compare the output with Python's exact fractions, and one log of 100,000 rows. Salvage is compared with a Python model on 3,000 small logs, most of them damaged, and is run on 200,000 rows that are all damaged. No file from a real archive was at hand, and no other LAS reader.

## Limits

These are the rare cases in which the library refuses a good file or gives a wrong answer. They apply to salvage too, though it drops rows where it can in place of refusing the file. NOTES.md has the exact rules for odd files.

Here STEP and STOP mean the first of each in ~W. Two depths are *in step* if they are from half to one and a half times STEP apart.

### Good files that are refused

- A section is named by its first letter, so `~COMMENTS` is taken for a second ~C, and even salvage refuses the file.
- `NULL.NaN :`, with no space after the dot, declares no marker, so a reading of NaN gets the file refused.
- A whole file with no last line end is refused if its last reading is a zero with the marker's sign, such as 0.0 under a marker of 9999. That is taken for the start of a marker, and salvage drops the row.
- A remark such as `Null values: 10` gets the file refused if some reading is 10, since that may be its marker.
- A good file can also show the signs of lost lines, joined rows or a cut. The next section says how to have such a file read.

### Damage that can get through

**Lost lines.** A wrapped file is refused if a row of several lines is more than one and a half steps from the next, while some other neighbors are in step. An honest skip looks the same, and such a file is read once its STEP is 0. If the values that are left still add up, a reading can still get the wrong depth when:

- STEP is missing, 0, wrong or not a number
- no two neighbors are left in step
- the lost lines run into the last row, so that no jump follows them. Only a finding about STOP may show it.

Whole rows that are lost from either end, or after a row of one line, misplace nothing and give at most a finding.

**Repeated lines.** If a wrapped file repeats one row's readings and the next row's depth, those readings are given at that depth too. It looks like an honest repeat, and gets only findings about STEP and the repeated depth.

**Joined rows.** If ~C lists twice the curves that a wrapped file's rows have, each pair of rows passes for one. So a wrapped file is refused, even by salvage, when no two neighbors are in step, every row has a later line that begins with a number in step with its depth, and the last row's depth isn't STOP. An honest file with a wrong STEP, or with only one row, can look the same if a curve such as true vertical depth begins a line. It's read once its STOP is true or its STEP is 0. Rows are still joined when:

- STEP is missing, 0 or not a number, or some joined rows are in step
- STOP is the depth of the last joined row
- in even one pair, the second depth is damaged, isn't in step with the first, or doesn't begin a line. If it's unreadable or zeroed, ordinary reading refuses the file for that, but salvage keeps the other joined rows.

**Lost blocks.** If the bytes from the middle of one row to the middle of a later one are lost, what's left may pass for one row, even in an unwrapped file. The later readings then get the earlier depth, and only a finding about STEP or STOP may show it.

**Cut files.** A file with no space or line end after its last reading is refused if STOP is a number other than the last depth, or if the reading begins like the marker. An honest file is read once its last line is ended. A shortened reading still gets through when:

- the cut is in the log's last row, or in another row whose depth is the STOP
- STOP is missing or isn't a number, as when ~W came after the rows and was cut off too
- a space or a line end was added after the cut
- the rest of the file was zeroed but for its last line end. Zero bytes there are ignored, so a last reading of `2.3` that has become `2` and two zero bytes is read as 2, with no finding or loss.

A cut between two rows shortens nothing, and gives at most a finding.

**Rows that aren't seen.** A row that begins with #, as when a spreadsheet has written `#####` for its depth, is taken for a comment. Rows below a stray ~ are taken for header text if each has an unreadable value. Neither gives a problem or a loss, and only a finding about the range may show it.

**Salvage.** This damage still gets through, with no loss listed for it:

- A digit, a sign or a point is changed or lost, and what's left is a number. That includes a damaged marker.
- A line is broken or shortened inside its row's last reading, and has a line end. The row is kept with the shortened reading, even if the rest is dropped as a line of its own.
- A line is broken inside its depth, as when `100.5` becomes `10` and `0.5`. The first part is dropped, but the row is kept at depth 0.5.
- A row has lost one value and gained another, so the readings between them are in the wrong curves.
- A remark looks like a row, as `2 RUNS 1986` does in a log with two curves. Its words are listed, but its numbers are kept.
- Whole rows are missing. They leave no line to drop.
- In a wrapped file, a reading that's alone on its line is in step with the depths, as a true vertical depth can be, and is taken for one. One lost run of lines between the first and last rows can't cause that if every row has the same count of values on each line. Other damage, or rows laid out in different ways, can.

### Markers that are missed or mistaken

**Other markers.** Under another NULL, -999.25 is a measurement, with a finding that it may be an undeclared marker. Other undeclared markers, such as -9999, are measurements with no finding of their own. That includes -9999 under `NULLVALUE. -9999`, which declares nothing. It also includes a marker that its writer rounded, such as -999.989990 under a NULL of -999.99. Choosing such a value as the clean file's marker doesn't make them gaps: it's refused.

**NaN and labels.** When NULL's value is NaN, in either case, its description is ignored. So under `NULL. NaN : -9999`, -9999 is a measurement. Any other word may be a label, as in `NULL. MISSING : -9999`. So `NULL. NONE : 10` makes gaps of the readings of 10, with nothing reported, and `NULL. NONE : Run 10` is refused. NaN isn't the value in `NULL.NaN : 10`, where it stands for the unit, or in LAS 1.2's `NULL VALUE. NaN : 10`, whose value follows the colon. Both declare 10.

**Header values under a chosen marker.** Only an item's whole value is replaced. The old marker stays in descriptions, curves, remarks and unknown sections, in a longer value such as `-999.25 C`, and where it's read as another field, as in `BHT.-999.25` or under Colons below. A marker that's a word, such as NaN, stays too. An item that already has the chosen value is kept, with nothing reported, and then looks missing.

### Header lines that are misread

**Colons.** Some header lines can be read two ways. In LAS 1.2, `COMP. ARAMCO : COMPANY` has the value COMPANY, and `DATE. 13-DEC-86 12:30` has 30. Outside ~C, `BHT:1.DEGC 35 :` has the value `1.DEGC 35`, and `BS.MM 200:12 in` has `200:12 in`. The text is all kept, but in the wrong fields.

**Dots.** A number's point can be taken for the dot after an item's name, so `BHT=35.5` is written as `BHT=35 .5`. A `~PERFORATIONS` section is taken for ~P, and its line `1000.5 1010.5` is written as `1000 .5 1010.5 :`.

**Titles.** The clean file loses the text of a known section's title. So `~PARAMETER RUN 1` and `~PARAMETER RUN 2` become one section that names no run, and the remark in `~OTHER Depths are 2 m too deep` vanishes.

**Bytes before ~V.** Stray bytes there, such as zeros or a second byte order mark, hide the title. VERS and WRAP then become remarks, with nothing reported, so LAS 1.2 and even 3.0 are read as unwrapped 2.0.

**A STEP in ~P.** It's checked as the log's step, even if it's a tool's setting. A blank one, such as `STEP.M : tool`, gives the false finding that STEP is not declared, though ~W has the true step. If the depths and the rest of the range have no unit, `STEP.DEG 0.5` there puts the clean file's depths in DEG, with nothing reported.

### Hostile files

For two kinds of file, the cost grows as the square of the file's size.

- A very long marker is written in every gap. With a NULL of 20,000 nines and 20,000 unreadable readings, salvage turns about 200 KB into a clean file of 400 MB. So a file of a few MB could exhaust memory, unless you use the `las_try_` forms with a limit.
- Each title below the rows that ends in a row of numbers is compared with the curves' names. With a name of 80,000 words and 80,000 such titles, a file of 880 KB takes about 30 seconds.
