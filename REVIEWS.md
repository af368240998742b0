# Reviews

## 2027-01-07, at 22ff38a

I built the release for C, and tried it through the loader:

- 60,000 files with a drawn header line, salvaged, written both ways and read back
- 40,000 draws of a wrapped log, in 11 layouts, that lost a run of lines or was cut off, compared with the true rows
- blocks of 512 and 4,096 bytes zeroed or removed, and by hand, remarks that resemble NULL and STEP lines, and the gaps below
- 10 million readings (2 to 4 s, 1.2 GB), 100,000 curves, 300,000 remarks, and a million rows at three depths
- `las_nearest_float` on 100,000 numbers, compared with Python.

Nothing crashed or was slow, and rules 8 and 9 of NOTES.md held. I found no new bug in the chosen marker.

Each file below begins with these 13 lines, changed as the case says. " / " is a line end, and the last line is ended. Other sections go above ~A. Unless a case gives others, the rows are `100.0 10 2.0 / 100.5 20 2.2 / 101.0 30 2.3`.

    ~V / VERS. 2.0 : / WRAP. NO : / ~W / STRT.M 100.0 : / STOP.M 101.0 : / STEP.M 0.5 : /
    NULL. -999.25 : / ~C / DEPT.M : / GR.GAPI : / RHOB.G/C3 : / ~A

### Bugs, worst first

**1. Salvage gives readings at the wrong depth after a zeroed block.**
- Input: STOP 102.0, rows `100.0 10 2.1 / 100.5 20 2.2 / 101.0 30 2.3 / 101.5 40 2.4 / 102.0 50 2.5`. Overwrite the 26 bytes from the 0 of `20` through the 4 of `40` with zero bytes, as a bad disk block would. Run `--salvage FILE RHOB`.
- Right: 2.4 was measured at 101.5, so it must not be returned at 100.5. SPEC.md says that every reading stays with its own depth, and NOTES.md promises that for salvage too (rules 2 and 11). This wasn't among the damage that README.md says gets through.
- Got: `100.5 2.4`. The only loss is GR at 100.5, and there's a finding about STEP. In a log of six 10-byte columns, a zeroed block of 4,096 bytes misplaced a reading at 301 of 620 offsets. Blocks of 512 misplaced none at that row length.
- The salvage ticket's rule 2 ("whatever its bytes") allows this answer, so the owner may have to choose between the two rules.

**2. A remark that begins with a number is taken to begin with NULL or STEP, so a good file is refused.**
- Input: `~O / 2. Null values are -999.25.` Or `~O / 10 null readings were edited out`.
- Right: the file is read. NOTES.md refuses only a line that "begins with the word NULL", and these begin with a number. The first even agrees with the declared marker, and is accepted without its `2. `.
- Got: exit 1, `line 14: a misplaced or misnamed NULL may declare another missing-value marker`, with `--salvage` too. It takes only one reading of 2 or 10 anywhere in the log.
- Likewise, `~TOPS / 100.7 STEP FAULT` should be kept as it is, but is written as `ORIG_100.7 STEP FAULT`, which spoils that top's depth.

**3. A number in NULL's description overrides a marker that's a word.**
- Input: `NULL. NaN : 10`.
- Right: the marker is NaN, and GR is 10, 20, 30. A measurement never becomes a gap (rule 1).
- Got: GR is missing at 100.0, and the clean file declares NULL as 10. The exit is 0, with no finding.
- Likewise, `NULL. NaN : IEEE 754` should be read, since NULL is one word. It's refused with `NULL isn't one number or one word`, even by salvage. `NULL. NaN : IEEE` is read.

**4. A marker that a remark spells with a leading point becomes a measurement.**
- Input: `~O / Null value = .1E+31`, with `.1E+31` in place of 20.
- Right: refused, by NOTES.md's rule about a remark whose one other number is a reading. It is when both are spelled `0.1E+31`.
- Got: GR is `.1E+31` at 100.5, with exit 0 and no finding. The other way around, `Null value = .5` gets a file refused for a reading of 5, and not for one of 0.5.

### For the owner to decide

I saw each of these, and each could hurt a user. README.md and NOTES.md didn't name the first three.

- **Bytes lost from the middle of one row to the middle of another.** Remove bug 1's 26 bytes, and ordinary reading gives RHOB 2.4 at 100.5. It exits with 0, and has only a finding about STEP. It looks just like an honest skip.
- **A line broken inside its depth.** With `10 / 0.5 20 2.2` for the second row, salvage drops `10` and keeps a row at depth 0.5. There are findings about STEP and order.
- **A very long marker.** With a NULL of 20,000 nines and 20,000 rows like `7 * 1`, salvage turns 209 KB into a clean file of 400 MB. That grows as the square, so a hostile file of a few MB should exhaust memory, against rule 7. I didn't run one that large.
- **Damaged rows below a stray `~` are no loss.** With `100.0 10 NaN / ~ / 100.5 20 NaN / 101.0 30 NaN`, salvage keeps one row, moves two into the header, and writes `dropped lines 0`. Only a finding about STOP shows it.
- **A row that begins with `#` is no loss.** With STEP 0 and `##### 20 2.2` for the second row, as a spreadsheet shows an overflow, salvage drops it, reports nothing and exits with 0.
- **A shortened reading.** Cut the file's last `.3` and line end, and RHOB is 2 at 101.0, with nothing reported. Break `2.2` into `2 / .2`, and salvage keeps RHOB 2 at 100.5.
- **Lost lines in a wrapped file.** With WRAP YES, STOP 101.5 and STEP 0, `100.0 / 10 2.1 / 100.5 / 30 2.3 / 101.5 / 40 2.4` gives 101.0's readings at 100.5, with nothing reported. With a true STEP, lines lost into the last row give only a finding about STOP.
- **Other markers.** A reading of -9999, or a damaged marker such as -99.25, is a measurement with no finding. That includes -9999 under `NULLVALUE. -9999`, which is only reported as no NULL.
- **A file that we write and then refuse.** With NULL -9999, `~O / Null was -999.25 in run 10` and `--null -999.25`, the loader exits with 0, but refuses its own output. This is NOTES.md's second open question. It was the only way that a drawn file failed to read back.
- **Header text in the wrong fields.** In LAS 1.2, `COMP. ARAMCO : COMPANY` is written with the value COMPANY. `BHT=35.5` is written as `BHT=35 .5`. A `~PERFORATIONS` section is taken for ~P, and its line `1000.5 1010.5` is written as `1000  .5  1010.5 :`.
