# Reviews

## 2027-01-07, at 22ff38a

I built the release for C, and tried it through the loader:

- 60,000 files with a drawn header line, salvaged, written both ways and read back
- 40,000 draws of a wrapped log, in 11 layouts, that lost a run of lines or was cut off, compared with the true rows
- blocks of 512 and 4,096 bytes zeroed or removed, and by hand, remarks that resemble NULL and STEP lines, and the gaps below
- 10 million readings (2 to 4 s, 1.2 GB), 100,000 curves, 300,000 remarks, and a million rows at three depths
- `las_nearest_float` on 100,000 numbers, compared with Python.

Nothing crashed or was slow, and rules 8 and 9 of NOTES.md held. I found no new bug in the chosen marker.

Each file below begins with these 13 lines, changed as the case says. " / " is a line end, and the last line is ended. Other sections go above ~A. Unless a case gives others, the rows are `100.0 10 2.0 / 100.5 20 2.2 / 101.0 30 2.3`.

    ~V / VERS. 2.0 : / WRAP. NO : / ~W / STRT.M 100.0 : / STOP.M 101.0 : / STEP.M 0.5 : /
    NULL. -999.25 : / ~C / DEPT.M : / GR.GAPI : / RHOB.G/C3 : / ~A

### Bugs, worst first

**1. Salvage gives readings at the wrong depth after a zeroed block.**
- Input: STOP 102.0, rows `100.0 10 2.1 / 100.5 20 2.2 / 101.0 30 2.3 / 101.5 40 2.4 / 102.0 50 2.5`. Overwrite the 26 bytes from the 0 of `20` through the 4 of `40` with zero bytes, as a bad disk block would. Run `--salvage FILE RHOB`.
- Right: 2.4 was measured at 101.5, so it must not be returned at 100.5. SPEC.md says that every reading stays with its own depth, and NOTES.md promises that for salvage too (rules 2 and 11). This wasn't among the damage that README.md says gets through.
- Got: `100.5 2.4`. The only loss is GR at 100.5, and there's a finding about STEP. In a log of six 10-byte columns, a zeroed block of 4,096 bytes misplaced a reading at 301 of 620 offsets. Blocks of 512 misplaced none at that row length.
- The salvage ticket's rule 2 ("whatever its bytes") allows this answer, so the owner may have to choose between the two rules.

**2. A remark that begins with a number is taken to begin with NULL or STEP, so a good file is refused.**
- Input: `~O / 2. Null values are -999.25.` Or `~O / 10 null readings were edited out`.
- Right: the file is read. NOTES.md refuses only a line that "begins with the word NULL", and these begin with a number. The first even agrees with the declared marker, and is accepted without its `2. `.
- Got: exit 1, `line 14: a misplaced or misnamed NULL may declare another missing-value marker`, with `--salvage` too. It takes only one reading of 2 or 10 anywhere in the log.
- Likewise, `~TOPS / 100.7 STEP FAULT` should be kept as it is, but is written as `ORIG_100.7 STEP FAULT`, which spoils that top's depth.

**3. A number in NULL's description overrides a marker that's a word.**
- Input: `NULL. NaN : 10`.
- Right: the marker is NaN, and GR is 10, 20, 30. A measurement never becomes a gap (rule 1).
- Got: GR is missing at 100.0, and the clean file declares NULL as 10. The exit is 0, with no finding.
- Likewise, `NULL. NaN : IEEE 754` should be read, since NULL is one word. It's refused with `NULL isn't one number or one word`, even by salvage. `NULL. NaN : IEEE` is read.

**4. A marker that a remark spells with a leading point becomes a measurement.**
- Input: `~O / Null value = .1E+31`, with `.1E+31` in place of 20.
- Right: refused, by NOTES.md's rule about a remark whose one other number is a reading. It is when both are spelled `0.1E+31`.
- Got: GR is `.1E+31` at 100.5, with exit 0 and no finding. The other way around, `Null value = .5` gets a file refused for a reading of 5, and not for one of 0.5.

### For the owner to decide

I saw each of these, and each could hurt a user. README.md and NOTES.md didn't name the first three.

- **Bytes lost from the middle of one row to the middle of another.** Remove bug 1's 26 bytes, and ordinary reading gives RHOB 2.4 at 100.5. It exits with 0, and has only a finding about STEP. It looks just like an honest skip.
- **A line broken inside its depth.** With `10 / 0.5 20 2.2` for the second row, salvage drops `10` and keeps a row at depth 0.5. There are findings about STEP and order.
- **A very long marker.** With a NULL of 20,000 nines and 20,000 rows like `7 * 1`, salvage turns 209 KB into a clean file of 400 MB. That grows as the square, so a hostile file of a few MB should exhaust memory, against rule 7. I didn't run one that large.
- **Damaged rows below a stray `~` are no loss.** With `100.0 10 NaN / ~ / 100.5 20 NaN / 101.0 30 NaN`, salvage keeps one row, moves two into the header, and writes `dropped lines 0`. Only a finding about STOP shows it.
- **A row that begins with `#` is no loss.** With STEP 0 and `##### 20 2.2` for the second row, as a spreadsheet shows an overflow, salvage drops it, reports nothing and exits with 0.
- **A shortened reading.** Cut the file's last `.3` and line end, and RHOB is 2 at 101.0, with nothing reported. Break `2.2` into `2 / .2`, and salvage keeps RHOB 2 at 100.5.
- **Lost lines in a wrapped file.** With WRAP YES, STOP 101.5 and STEP 0, `100.0 / 10 2.1 / 100.5 / 30 2.3 / 101.5 / 40 2.4` gives 101.0's readings at 100.5, with nothing reported. With a true STEP, lines lost into the last row give only a finding about STOP.
- **Other markers.** A reading of -9999, or a damaged marker such as -99.25, is a measurement with no finding. That includes -9999 under `NULLVALUE. -9999`, which is only reported as no NULL.
- **A file that we write and then refuse.** With NULL -9999, `~O / Null was -999.25 in run 10` and `--null -999.25`, the loader exits with 0, but refuses its own output. This is NOTES.md's second open question. It was the only way that a drawn file failed to read back.
- **Header text in the wrong fields.** In LAS 1.2, `COMP. ARAMCO : COMPANY` is written with the value COMPANY. `BHT=35.5` is written as `BHT=35 .5`. A `~PERFORATIONS` section is taken for ~P, and its line `1000.5 1010.5` is written as `1000  .5  1010.5 :`.

## 2027-01-07, at d67b478

The code is as the review above found it, so its bugs and gaps stand, and I don't repeat them. I built the release for C, and tried:

- a C caller of my own, with sanitizers: 8 threads on one log, about 5,400 memory limits on each of two samples, empty bytes, and curve indexes out of range
- 48,413 single damages to the header and the rows, in 9 layouts, salvaged and compared with the true rows. A byte was deleted, replaced or inserted, or a line was repeated, swapped, inserted or lost.
- 80,000 drawn header lines. Each clean file read back with no finding, and wrote itself byte for byte.
- by hand, 28 spellings of NULL in both versions, files with no last line end, odd titles, and bytes before ~V.

No file crashed the loader. The cases use the 13 lines and the three rows of the review above.

### Bugs, worst first

**1. A wrapped file whose ~C lists twice the curves that its rows have gives readings at the wrong depth.**
- Input: WRAP YES, STOP 101.5, the three lines of ~C twice under one title, and the rows `100.0 / 10 2.0 / 100.5 / 20 2.2 / 101.0 / 30 2.3 / 101.5 / 40 2.4`.
- Right: refused, as the same rows are in an unwrapped file. 20 and 2.2 were measured at 100.5, and SPEC.md and rule 2 of NOTES.md keep a reading with its own depth. README.md's Limits don't name this damage.
- Got: two rows, `100.0 10 2.0 100.5 20 2.2` and `101.0 30 2.3 101.5 40 2.4`, and a clean file with STEP 1. The exit is 0, with findings about STOP and STEP alone. Salvage gives the same, with no loss.
- Likewise with each row on one line, or with NPHI, ILD and SP in place of the second three curves. NPHI's readings are then the depths 100.5 and 101.5.

**2. A whole file with no last line end is refused when its last reading is zero.**
- Input: NULL 9999, and `101.0 30 0.0` for the last row, with no line end.
- Right: the file is read. Its STOP is true, and NOTES.md then refuses only a reading that "begins like" the marker. 0.0 has no digit in common with 9999. With 0.1 in its place, the file is read.
- Got: exit 1, `line 16, value 3: the file has no last line end, and may be cut off inside a missing-value marker`. Salvage drops that good row. `-0.0000` under -999.25 is refused too.

**3. A finding says that a declared STEP isn't declared.**
- Input: `~P / STEP.M : tool`.
- Right: the step in ~W is 0.5, and true. So there's no finding, or one about the blank item in ~P.
- Got: `line 17: STEP is not declared, but the step to this depth is 0.5`. The readings are right.

### For the owner to decide

I saw each of these, and each could hurt a user.

- **A header value that's the old marker outlives `--null`.** With `~P / BHT.DEGC -999.25 :` and `--null -9999`, the clean file declares -9999 and still has BHT -999.25, which now looks like a temperature. Nothing is reported. The ticket keeps the rest of the file as it is, but SPEC.md says that the marker never becomes a measurement.
- **Repeated lines in a wrapped file.** With WRAP YES, `100.0 / 10 2.0 / 100.5 / 10 2.0 / 100.5 / 20 2.2 / 101.0 / 30 2.3` gives 100.0's readings at 100.5 too. It exits with 0, and has findings about STEP and a repeat. It looks just like an honest repeat, but Limits names only lost lines.
- **A marker that its writer rounded.** Under NULL -999.99, `-999.989990` is a measurement with no finding, though that's how a 32-bit float prints the marker.
- **Bytes before ~V hide the version.** After two zero bytes or a second byte order mark, VERS and WRAP go to ~O, with nothing reported. LAS 3.0 is then accepted, and LAS 1.2 is read as 2.0, so `COMP. COMPANY: ARAMCO` gets the value COMPANY.
- **The depths' unit from a tool's setting.** With no unit on DEPT, STRT, STOP or STEP, and `~P / STEP.DEG 0.5 : tool`, the clean file's depths are in DEG. Nothing is reported.
- **A title's text is lost.** `~PARAMETER RUN 1 / BS.IN 12.25 : / ~PARAMETER RUN 2 / BS.IN 8.5 :` is written as one section with two bit sizes and no runs. `~OTHER Depths are 2 m too deep` vanishes.
- **Good files that are refused.** A `~COMMENTS` section is taken for a second ~C, even by salvage. `NULL.NaN :` doesn't declare NaN, so a reading of NaN gets the file refused.
- **Freeing as README.md says, after a `las_try_` call.** `las_try_read` with a heap, and then `las_drop_Log(&result.ok)`, aborts with `free(): invalid pointer`. README.md doesn't say that its table doesn't apply to those forms, though the test that it points to frees the heap correctly.
- **Time that grows as the square, on a hostile file.** Name the curves `D D … D 1`, `2` and `3`, with 80,000 Ds, and put 80,000 lines of `~X 1 2 3` after the rows. That's 880 KB and takes 30 s, and half of it takes 8 s.
