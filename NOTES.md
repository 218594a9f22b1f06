# Notes

## Open questions
- **Is a row a second header if it could also be a load with `sample` for its note?** It's taken to be,
  if every other cell is a column's name or a number, and the numbers all rise or all fall. That takes a
  load that's named by a number, with a spectrum that has no peak. Rule 8 would have it answered, but rules
  4 and 17 refuse the file, and a refusal pays nobody wrongly. The same goes for a site called `sample`.
- **Which correction stands if an older model has two for one Turkish site,** such as `Kırıkkale` and
  `KIRIKKALE`? It's taken to be that of the spelling that was corrected second. The model doesn't say which
  is fresher, and refusing it would stop a saved model from working. Check such a site again.

## Rules that must always hold
1. Repeat scans of one sample are never split between training and testing.
2. The number of factors is chosen by holding out whole sites: a site is never tested by a fit that
   has learned from it.
3. A spectrum too unlike the calibration set gets no protein figure. Each sample counts once in that
   set, however often it was scanned.
4. Spectra whose wavelength list differs from the model's are refused outright.
5. Every load gets one answer, an estimate or a laboratory request, and no other load affects it.
6. Apart from its corrections, a saved model gives the same answers as the one that was fitted, and a
   failed `fit` or `check` never damages it. If either exits with 1 or 2, what was at `--out` is as it
   was, and if nothing was there, nothing is.
7. No model is saved whose error at held-out sites is above the `--max-error` that it was fitted with.
8. What a load's `protein` cell says never changes any answer.
9. A correction changes only its own site's figures, and never gives a figure to a load that the
   uncorrected model sends to the laboratory.
10. A sample that the model was fitted on is never compared, and its spectrum and result affect no bias
    or correction.
11. Checking the same results again, with the same options and the model just saved, changes no
    correction.
12. Without `--last`, no sample is set aside.
13. One site's samples never use up another site's places.
14. In a file that's accepted, the spectrum and result of a sample that's set aside change nothing that's
    printed or saved.
15. Rounding error aside, no newly fitted model gives a figure to a scan with over four times the Q of
    every calibration scan.
16. With `--last N`, only a site's N latest samples are counted or compared.
17. In a file that's accepted, no row is a second header, or is lost inside another row's cell.

## Other rules
- One bad row refuses the whole file, and the message gives its line. So does a column that isn't
  `sample`, `site`, `protein` or a wavelength, since it may be a mistyped wavelength.
- Spaces around a name are dropped. Two sample or site names that differ only in case, in invisible
  characters or in the kind or number of spaces between their words are refused, and so is a name with
  a control character. A name with nothing visible in it is blank. `I`, `ı`, `İ` and `i` differ only in
  case. Any other difference makes two names, even `A1` and `A 1`, or a hyphen and a dash.
- A name's quotation marks may be single or double, and have spaces between them. `""` is CSV's empty
  cell, so it's blank. Other signs, such as `»` or `〃`, are names.
- A name may begin or end with a line break, but not if it also begins or ends with a comma, as a row
  that's cut short would. Such a row inside a load's `protein` can't be told from a note.
- In a file of loads, site names that differ only in case, invisible characters or spaces aren't refused.
  They're one site, even within one load.
- A sample that's listed at two sites refuses the file. So does one whose site is blank on only some rows.
- Every calibration row needs a site, a protein result and a spectrum that isn't flat. Repeat scans
  must give the same result. The rows that `check` reads may be flat, and need all the rest, even those
  of a sample that isn't compared or is set aside.
- A calibration's `protein` cell is above 0 and below 100.
- Wavelengths must rise or fall from left to right, and may be unevenly spaced. They're compared as
  numbers, so 850 and 850.0 are the same.
- A calibration needs two sites. No model is saved if guessing the mean protein comes within 5% of the
  best held-out error.
- No more factors are tried than every held-out fit can find, so few samples outside the largest site
  mean few factors.
- No model is saved if its factors would explain every possible smoothed spectrum, since Q could then
  stop nothing. That takes very few wavelengths, and a narrower `--window` or a lower `--max-factors`
  avoids it. `predict` refuses such a model too. The Q limit is never below 1e-16, so that rounding error can't cross it.
- No model is saved if wild samples make the Q limit more than ten times what it is without them. A
  sample is wild if its held-out error is over eight times the median, with any number of factors. If
  the others alone give no model, the fit stands.
- `--max-error` is a finite number above 0. The chosen factors' unrounded error is compared with it after
  every other reason to refuse, and an equal error passes. It has no say in choosing the factors, or in
  the second fit without wild samples. `predict` doesn't apply it, and there's no fewest number of samples.
- `check`'s `--max-error` limits only a site's spread, so it never stops `--out` from saving.
- Results with no samples are refused.
- `--last` is read like the other whole-number options, so `5.0` and a number above 2^63 − 1 exit with 2.
- `predict` and `check` refuse a model in which any number isn't finite, or a correction is outside −1 to 1.
- A correction that's too small to print still counts as one, and its reason reads `site correction 0.000`.
  A laboratory request never mentions a correction.
- A load's estimate is the mean of its scans'. They disagree if one is more than three held-out errors
  from that mean.
- A calibration sample is named for a recheck if a scan is past a limit, or is misread by more than
  three held-out errors, or has a held-out Q that's ten times the limit of all the held-out scans. It's
  never dropped.
- `fit` and `check` replace an earlier model, but won't write over the spectra that they read. They print
  their report first, so a report doesn't show that the model was saved.
- `check` spells sites and samples as the results do.
- A sample or site name that a spreadsheet would run as a formula is printed in CSV with `'` before it.
