# Notes

## Rules that must always hold
1. The number of factors is chosen by holding out whole sites. A site is never tested by a fit that has
   learned from it, and repeat scans of one sample are never split between training and testing.
2. A spectrum too unlike the calibration set gets no protein figure. Each sample counts once in that set,
   however often it was scanned. Rounding error aside, a newly fitted model never gives a figure to a scan
   with over four times the Q of every calibration scan.
3. Spectra whose wavelength list differs from the model's are refused outright. So a file is refused if any
   row is a second header, or can't be told from one.
4. In a file that's accepted, no row is lost inside another row's cell. Every load gets one answer, an
   estimate or a laboratory request, and no other load affects it.
5. What a load's `protein` cell says never changes any answer. Rules 3 and 4 come first, so a cell that
   makes its row look like a header, or takes in another row, refuses the file.
6. No model is saved whose error at held-out sites is above the `--max-error` that it was fitted with.
7. Apart from its corrections, a saved model gives the same answers as the one that was fitted, and a
   failed `fit` or `check` never damages it. If either exits with 1 or 2, what was at `--out` is as it
   was, and if nothing was there, nothing is.
8. A correction changes only its own site's figures, and never gives a figure to a load that the
   uncorrected model sends to the laboratory.
9. A sample that the model was fitted on is never compared, and its spectrum and result affect no bias
   or correction.
10. With `--last N`, each site keeps its own N latest samples, whatever the other sites have. The rest are
    set aside: they're never counted or compared, and in a file that's accepted, their spectra and results
    change nothing that's printed or saved. Without `--last`, no sample is set aside.
11. Checking the same results again, with the same options and the model just saved, changes no
    correction.

## Other rules

### Files
- A column that isn't `sample`, `site`, `protein` or a wavelength refuses the file, since it may be a
  mistyped wavelength.
- No sample can be called `sample`, `site` or `protein`, in any spelling, since its row would pass for a header.
- A row can't be told from a header if its site or protein is `sample`, every other cell is a column's name
  or a number, and the numbers all rise or all fall. It refuses the file, though it could be a load that's
  named by a number and has a spectrum with no peak.
- Wavelengths must rise or fall from left to right, and may be unevenly spaced. They're compared as
  numbers, so 850 and 850.0 are the same.
- Every row of a calibration or of results needs a site, and a `protein` above 0 and below 100. Repeat scans
  must give the same result. A flat spectrum refuses a calibration, but not results. A load's `protein`
  may hold any note, quoted as CSV requires.
- If a sample has a flat scan and then a missing or different result, `fit` reports the flat scan's line,
  and `check` reports the result's.
- A sample that's listed at two sites refuses the file. So does one whose site is blank on only some rows.

### Names
- Spaces around a name are dropped. A name with nothing visible in it is blank, and one with a control
  character refuses the file.
- Two spellings are one name if they differ only in case, in invisible characters or in the kind or number
  of spaces between their words. Any other difference makes two names, even `A1` and `A 1`, or a hyphen and
  a dash, or `Muş` and `Mus`.
- `I`, `ı`, `İ` and `i` differ only in case, since a name doesn't say its language. That holds for the names
  in a model that's already saved too.
- Two spellings of one sample or site refuse a file. The sites of loads are the exception, and may be
  spelled in two ways even within one load.
- A ditto mark is a name of nothing but quotation marks, single or double, straight or curly, with or without
  spaces between them. `""` is CSV's empty cell, so it's blank. `Hill "B"`, `»` and `〃` are names.
- A name may begin or end with a line break, but not if it also begins or ends with a comma, as a row
  that's cut short would. Such a row inside a load's `protein` can't be told from a note.
- A name that a spreadsheet would run as a formula is printed in CSV with `'` before it.

### Fitting
- A calibration needs two sites. No model is saved if guessing the mean protein comes within 5% of the
  best held-out error.
- No more factors are tried than every held-out fit can find.
- The Q and T² limits are three robust standard deviations above the calibration scans' median, on a
  cube-root scale. The Q limit is capped at the largest Q times 1 + 30 / samples, or times 4 if that's less.
  It's never below 1e-16, so that rounding error can't cross it.
- A sample is wild, or wildly misread, if its held-out error is over eight times the median, with any number
  of factors. `fit` finds how far such samples widen the Q limit by fitting again without them.
- `--max-error` is a finite number above 0. `fit` compares the chosen factors' unrounded error with it after
  every other reason to refuse. It has no say in choosing the factors, or in the fit without wild samples.
  A refusal for it gives just the error and any misread samples.
- A calibration sample is named for a recheck if a scan is past a limit, or is misread by more than
  three held-out errors, or has a held-out Q that's ten times the limit of all the held-out scans. The model
  still learns from it.

### Models and answers
- A load's scans disagree if one is more than three held-out errors from their mean.
- `predict` and `check` refuse a model in which a correction is outside −1 to 1. A program from before
  `check` existed refuses today's models.
- If an older model has two corrections for what is now one site, such as `Kırıkkale` and `KIRIKKALE`, the
  later stands. That's the one for the spelling that was corrected second.
- A correction that's too small to print still counts as one, and its reason reads `site correction 0.000`.
  A laboratory request never mentions a correction.
- `fit` and `check` print their report first, so a report doesn't show that the model was saved.

### Checking
- Results may come from one site, but are refused if they have no samples.
- A sample is `learned` in any spelling, and from any site. A status is judged before rounding.
- `--out` may be the model that's being checked. Sites that aren't in the results keep their corrections.
- Under `--last`, a sample takes one place, however often it was scanned. Its first row says how late it is,
  and all its scans stay with it. One that's set aside can still refuse the file by a bad row.
- Sites are reported in their order of first appearance in the whole file.
- `check`'s `--max-error` limits only a site's spread, so it never stops `--out` from saving.
- `--last` takes a whole number, so `5.0` exits with 2, and so does a number above 2^63 − 1.
- `check` spells sites and samples as the results do.
