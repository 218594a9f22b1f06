# Notes

## Rules that must always hold
1. The number of factors is chosen by holding out whole sites. A site is never tested by a fit that has
   learned from it, and repeat scans of one sample are never split between training and testing.
2. A spectrum too unlike the calibration set gets no protein figure. Each sample counts once in that set,
   however often it was scanned. Rounding error aside, a newly fitted model never gives a figure to a scan
   with over four times the Q of every calibration scan.
3. Spectra whose wavelength list differs from the model's are refused outright. So a file is refused if any
   row is a second header, or can't be told from one.
4. In a file that's accepted, no row is lost inside another row's cell. Every load gets one answer, an
   estimate or a laboratory request, and no other load affects it.
5. What a load's `protein` cell says never changes any answer. Rules 3 and 4 come first, so a cell that
   makes its row look like a header, or takes in another row, refuses the file.
6. No model is saved whose error at held-out sites is above the `--max-error` that it was fitted with.
7. Apart from its corrections, a saved model gives the same answers as the one that was fitted, and a
   failed `fit` or `check` never damages it. If either exits with 1 or 2, what was at `--out` is as it
   was, and if nothing was there, nothing is.
8. A correction changes only its own site's figures, and never gives a figure to a load that the
   uncorrected model sends to the laboratory.
9. A sample that the model was fitted on is never compared, and its spectrum and result affect no bias
   or correction.
10. With `--last N`, each site keeps its own N latest samples, whatever the other sites have. The rest are
    set aside: they're never counted or compared, and in a file that's accepted, their spectra and results
    change nothing that's printed or saved. Without `--last`, no sample is set aside.
11. Checking the same results again, with the same options and the model just saved, changes no
    correction.

## Other rules

### Files
- One bad row refuses the whole file, and the message gives its line. So does a column that isn't
  `sample`, `site`, `protein` or a wavelength, since it may be a mistyped wavelength.
- A row can't be told from a header if its site or protein is `sample`, every other cell is a column's name
  or a number, and the numbers all rise or all fall. It refuses the file, though it could be a load that's
  named by a number and has a spectrum with no peak.
- Wavelengths must rise or fall from left to right, and may be unevenly spaced. They're compared as
  numbers, so 850 and 850.0 are the same.
- Every row of a calibration or of results needs a site, and a `protein` above 0 and below 100. Repeat scans
  must give the same result. A flat spectrum refuses a calibration.
- If a sample has a flat scan and then a missing or different result, `fit` reports the flat scan's line,
  and `check` reports the result's.
- A sample whose site is blank on only some of its rows refuses the file.

### Names
- Spaces around a name are dropped. A name with nothing visible in it is blank, and one with a control
  character refuses the file.
- Two spellings are one name if they differ only in case, in invisible characters or in the kind or number
  of spaces between their words. Any other difference makes two names, even `A1` and `A 1`, or a hyphen and
  a dash.
- Two spellings of one sample or site refuse a file, except for the sites of loads, even within one load.
- A ditto mark's quotation marks may be single or double, and have spaces between them. `""` is CSV's empty
  cell, so it's blank. Other signs, such as `»` or `〃`, are names.
- A name may begin or end with a line break, but not if it also begins or ends with a comma, as a row
  that's cut short would. Such a row inside a load's `protein` can't be told from a note.
- A name that a spreadsheet would run as a formula is printed in CSV with `'` before it.

### Fitting
- A calibration needs two sites. No model is saved if guessing the mean protein comes within 5% of the
  best held-out error.
- No more factors are tried than every held-out fit can find.
- The Q limit is never below 1e-16, so that rounding error can't cross it.
- A sample is wild if its held-out error is over eight times the median, with any number of factors.
- `--max-error` is a finite number above 0. `fit` compares the chosen factors' unrounded error with it after
  every other reason to refuse. It has no say in choosing the factors, or in the fit without wild samples.
- A calibration sample is named for a recheck if a scan is past a limit, or is misread by more than
  three held-out errors, or has a held-out Q that's ten times the limit of all the held-out scans.

### Models and answers
- `predict` and `check` refuse a model in which a correction is outside −1 to 1.
- If an older model has two corrections for what is now one site, such as `Kırıkkale` and `KIRIKKALE`, the
  later stands. That's the one for the spelling that was corrected second.
- A correction that's too small to print still counts as one, and its reason reads `site correction 0.000`.
  A laboratory request never mentions a correction.
- `fit` and `check` print their report first, so a report doesn't show that the model was saved.

### Checking
- Results with no samples are refused.
- `check`'s `--max-error` limits only a site's spread, so it never stops `--out` from saving.
- `--last 5.0`, or a number above 2^63 − 1, exits with 2.
- `check` spells sites and samples as the results do.
