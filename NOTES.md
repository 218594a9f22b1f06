# Notes

## Open questions
- **Is exit code 3 right for a save that the disk fails at its last step?** The new model is then already
  at `--out`, and may not outlast a power cut. Exit code 2 would promise the earlier model, and writing
  that back to a failing disk could lose both. So `fit` exits with 3, as it does if a disk error leaves
  it unable to tell which model is there.
- **May a load's `protein` cell break the file's form?** It may hold any text, but the file must still be
  CSV in UTF-8, so a note with a comma or a quotation mark has to be quoted, as a spreadsheet does. A
  cell whose quotes take in another whole row, as two bare ditto marks do, refuses the file. Otherwise
  one load would get another's figure, against rule 5.

## Rules that must always hold
1. Repeat scans of one sample are never split between training and testing.
2. The number of factors is chosen by holding out whole sites: a site is never tested by a fit that
   has learned from it.
3. A spectrum too unlike the calibration set gets no protein figure. Each sample counts once in that
   set, however often it was scanned.
4. Spectra whose wavelength list differs from the model's are refused outright.
5. Every load gets one answer, an estimate or a laboratory request, and no other load affects it.
6. A saved model gives the same answers as the one that was fitted, and a failed fit never damages it.
   If `fit` exits with 1 or 2, what was at `--out` is as it was, and if nothing was there, nothing is.
7. No model is saved whose error at held-out sites is above `--max-error`.
8. What a load's `protein` cell says never changes any answer.

## Other rules
- One bad row refuses the whole file, and the message gives its line. So does a column that isn't
  `sample`, `site`, `protein` or a wavelength, since it may be a mistyped wavelength.
- Spaces around a name are dropped. Two sample or site names that differ only in case, in invisible
  characters or in the kind or number of spaces between their words are refused, and so is a name with
  a control character. A name with nothing visible in it is blank. Any other difference makes two names,
  even `A1` and `A 1`, or a hyphen and a dash.
- In a file of loads, site names that differ only in case, invisible characters or spaces aren't refused.
  They're one site, even within one load.
- A sample that's listed at two sites refuses the file. So does one whose site is blank on only some rows.
- Every calibration row needs a site, a protein result and a spectrum that isn't flat. Repeat scans
  must give the same result.
- A calibration's `protein` cell is above 0 and below 100.
- Wavelengths must rise or fall from left to right, and may be unevenly spaced. They're compared as
  numbers, so 850 and 850.0 are the same.
- A calibration needs two sites. No model is saved if guessing the mean protein comes within 5% of the
  best held-out error.
- No more factors are tried than every held-out fit can find, so few samples outside the largest site
  mean few factors.
- No model is saved if its factors would explain every possible smoothed spectrum, since Q could then
  stop nothing. That takes very few wavelengths, and a narrower `--window` or a lower `--max-factors`
  avoids it. `predict` refuses such a model too. The Q limit is never below 1e-16, so that rounding error can't cross it.
- No model is saved if wild samples make the Q limit more than ten times what it is without them. A
  sample is wild if its held-out error is over eight times the median, with any number of factors. If
  the others alone give no model, the fit stands.
- `--max-error` is a finite number above 0. The chosen factors' unrounded error is compared with it after
  every other reason to refuse, and an equal error passes. It has no say in choosing the factors, or in
  the second fit without wild samples. `predict` doesn't apply it, and there's no fewest number of samples.
- `predict` refuses a model in which any number isn't finite.
- A load's estimate is the mean of its scans'. They disagree if one is more than three held-out errors
  from that mean.
- A calibration sample is named for a recheck if a scan is past a limit, or is misread by more than
  three held-out errors, or has a held-out Q that's ten times the limit of all the held-out scans. It's
  never dropped.
- `fit` replaces an earlier model, but won't write over its own input. It prints its report first, so a
  report doesn't show that the model was saved.
- A sample name that a spreadsheet would run as a formula is printed with `'` before it.
