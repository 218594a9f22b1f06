# Grain protein calibration

A growers' cooperative pays for wheat by its protein, but a laboratory test is too slow for a line of
trucks. `protein` reads the figure from a near-infrared scan instead, and asks for a laboratory test when
a load is unlike the wheat that it learned from. It has three commands:

- `fit` learns a model from a *calibration*, which is a file of scans with laboratory results.
- `predict` gives each new load a protein figure or a request for a laboratory test.
- `check` compares a model with later results, and corrects sites whose instruments have drifted.

Read [Limits](#limits) before you pay by it.

## Fitting a model and reading loads

Run these commands from the project's top folder:

    stet build -o tmp/protein
    tmp/protein fit examples/calibration.csv --out tmp/model.json
    tmp/protein predict tmp/model.json examples/loads.csv

`fit` tests itself by holding out each delivery site in turn, and reading that site's samples with a fit
to the others. It reports this *held-out error* and names any samples to recheck. Remove those that are
bad, and fit again. If the error is above `--max-error` (0.4 points of protein by default), it saves nothing.

`predict` then prints one answer for each load:

    sample,scans,result,protein,reason
    truck-1,1,estimate,11.03,
    truck-2,2,estimate,13.57,
    truck-3,1,laboratory,,spectrum has features that the calibration lacks
    truck-4,1,laboratory,,spectrum is too far from the calibration samples
    truck-5,1,laboratory,,protein is outside the calibrated range

### Files and exit codes

Every command reads CSV, with a row for each scan and a column of absorbances for each wavelength:

    sample,site,protein,850,854,858,…

Rows with the same `sample` are repeat scans, and `protein` is the laboratory's percentage. Loads need no
`site` or `protein`, and can come from standard input, as `-`. Loads and later results must have exactly
the model's wavelengths, in the same order. One bad row refuses the whole file, and the message gives its
line. A second header or a ditto mark for a name is such a row, so give each file its own run, and write
names out. [NOTES.md](NOTES.md) has the finer rules.

| Exit code | What it means |
|-|-|
| 0 | The command did its job, even if a load needs the laboratory or a site needs service. |
| 1 | A file's contents were refused, and `--out` is as it was. |
| 2 | The command line was wrong, or a file couldn't be read or written. `--out` is as it was. |
| 3 | The disk failed so late that the new model may be in place. Run the command again once it's sound. |

## How it decides

Each scan is corrected for scatter (standard normal variate) and smoothed (a Savitzky-Golay parabola over
`--window` wavelengths, 11 by default). Partial least squares then condenses the samples' mean scans into
a few *factors*, which are patterns in the spectrum that predict protein. `fit` tries up to `--max-factors`
of them (15 by default), and keeps the fewest whose root-mean-square held-out error is within 5% of the best.

Two numbers say how unfamiliar a scan is:

- **Q** is how much of the spectrum the factors can't explain. Contamination raises it, as for truck-3.
- **T²** is how far the scan lies along the factors from the average calibration sample. Wheat of an
  extreme makeup raises it, as for truck-4.

`fit` learns a limit for each from the calibration's own scans. A load goes to the laboratory if any of its
scans is flat or past a limit, if its scans disagree, or if its figure is outside the *calibrated range*,
which runs from the calibration's lowest result to its highest. Otherwise it gets the mean of its scans'
estimates.

## Checking a model and correcting sites

Give `check` the model and a file of later scans with their laboratory results:

    tmp/protein check tmp/model.json examples/results.csv --out tmp/corrected.json

It prints a row for each site:

    site,learned,laboratory,compared,bias,spread,status,correction,recheck
    Ashby,1,0,8,-0.442,0.108,biased,0.442,
    Brook,0,1,6,-0.020,0.166,ok,0.000,
    Crewe,0,0,6,-0.383,0.846,erratic,0.000,C103
    Denby,0,0,2,0.032,0.075,too few,0.000,

A sample counts as `learned` if the model was fitted on one of that name, or else as `laboratory` if the
uncorrected model gives it no figure. Any other is `compared`, and its difference is its uncorrected figure,
plus its site's present correction, minus the result. The `bias` is the differences' mean, and the `spread`
is their standard deviation. A site gets the first status that fits:

| Status | When it applies |
|-|-|
| `too few` | Fewer than five samples are compared. |
| `erratic` | The spread is above `--max-error` (0.4 by default). `recheck` names the first sample that's furthest from the bias. |
| `ok` | The bias's size is at most 0.1, or at most 3 × spread / √compared. |
| `service` | The present correction minus the bias is above 1 or below −1. |
| `biased` | None of those fits. Only then does `correction` change, to the present one minus the bias. |

`--out` saves the model with those corrections, and nothing is written without it. `predict` then adds each
site's correction to its figures, and gives it as the reason, as in `site correction 0.442`. Once a model
has any correction, a load with no site goes to the laboratory.

In a file that grows all season, early results can hide a late drift. `--last N`, where N is 5 or more,
judges each site on its N latest samples, and sets the earlier ones aside. Only the rows' order tells which
are latest, so add new rows at the end, and don't sort the file.

## Limits

**All test and example spectra are simulated, so the accuracy on real wheat is unmeasured.** The numbers
below come from simulations too.

### Calibrations
- The held-out error is slightly optimistic, since it also chose the number of factors.
- Too few factors let unfamiliar loads through, since Q then takes in wheat's ordinary variation. A low
  `--max-factors` can cause that, and so can having few samples outside the largest site. With one factor
  where three were needed, figures were up to 3.5 points off, though `--max-error` refused those models.
- `--max-error` is only a floor on quality. A very small calibration, or one that's short of factors, can
  meet it and still let unfamiliar loads through.
- With very few wavelengths, the factors may leave Q nothing to measure, and `fit` saves no model. Use a
  narrower `--window` or a lower `--max-factors`.
- One odd sample can let milder loads of its kind through. With one contaminated sample among 240, 7 of 12
  calibrations gave a figure to 41 to 97% of such loads. Those figures were within half a point.
- A bad scan or a mistyped result can widen the Q limit for every contaminant. `fit` refuses only if wildly
  misread samples have widened it more than tenfold, and it may then name a good sample too.
- A mistyped result that's kept widens the calibrated range and the limit on repeat scans. With one 12 typed
  as 21, two scans that were four points apart got a figure. `--max-error` refuses that model, but can miss
  a milder slip, or one among more samples.
- The report can miss several odd samples that are alike and come from different sites.

### Instruments that differ in noise
- All sites share one Q limit, so contamination that a noisy instrument would hide also passes at a quiet
  site, and can be over a point off. With two noisy sites in four, 34% of mildly contaminated loads got a
  figure, against 30% with four and almost none with quiet ones. A smaller calibration leaves more room.
- The Q limit is capped a little above the calibration's largest Q, which costs under 1% of ordinary loads
  their figures. One scan with a high Q lifts that cap for every load, and the report may not name it.
- A model that was saved before that cap existed keeps its wider limit, so fit it again if its instruments
  differ.

### Corrections
- A `service` site goes on getting figures, so stop paying by its instrument until it's mended.
- A `too few` site keeps its old correction, even after a repair. Under `--last`, `laboratory` and `learned`
  samples take places too, so with `--last 5`, one of them is enough to give `too few`.
- The model doesn't remember `--last`, and `check --out` without it can undo a correction that was made
  with it.
- Results that run newest first can hide a drift from `--last`.
- Only its name tells that a sample is `learned`, so give new samples new names, and don't rename old ones.
  Names that have lost their leading zeros in a spreadsheet can hide a drift.
- Refitting drops every correction. If you refit on a drifted site's results, `check` can't restore its
  correction from those results, since they're now `learned`. It needs newer ones.
- Results from before a refit can spoil a correction. Take them out of the file, or use a `--last` that
  doesn't reach back to them.
- A sound site with many loads above the calibrated range may be called `biased`, since figures above the
  range aren't compared.
- A model from before `check` existed doesn't name its samples, so only `predict` takes it.

### Names and files
- Two trucks under one name can be paid their mean, since they pass for repeat scans.
- A load with a mistyped site gets no correction, and no warning.
- A left-to-right mark (U+200E), which pasting can bring into a name, refuses the file.
- `--out` replaces any file but the spectra being read, even one that isn't a model. If two saves to one
  model overlap, the later replaces the other's work.
- On four cores, 50,000 scans of 1,050 wavelengths from 60 sites took about a minute and 2.8 GB to fit, and
  under 3 s and 1.5 GB to check. A wildly misread sample nearly doubles the fit's time, and takes it to 4.2 GB.

## What's proved, and what's only tested

`stet prove --thorough` checks the proofs, and `stet test --thorough --scripts` runs the tests. The proofs
start from the rows and the model as they were read, and end before the answers are printed. They don't say
that a formula is right, or that a good file is accepted.

These are proved of `fit`:
- All scans with one sample name are kept together, and every sample is tested by a fit to all the other
  sites' samples and nothing else.
- The model has the fewest factors whose held-out error is within 5% of the best one tried, and no more
  than `--max-factors`. It isn't saved if that error is above `--max-error`.
- Its limit on repeat scans is three times that error. Its Q limit is at most four times the largest Q of
  its calibration's scans, or else is the 1e-16 that allows for rounding error.
- A fit isn't refused for its wildly misread samples if the others give no model by themselves.
- The model keeps its calibration's wavelengths and window, and the names of all its samples and no others.
- Only a finished model is saved, and no digit of it is lost. It's saved to `--out`, after a check that
  this isn't the file of spectra. Once the save has succeeded, `fit` doesn't fail.

These are proved of `predict`:
- A file is refused if the wavelengths in its first row differ from the model's, and a refused file gets
  no answers.
- Otherwise every load that was read gets exactly one answer, from its own rows alone. Its `protein` cell
  isn't passed on to the code that answers.
- A load gets no figure if any of its scans gives no reading, is past the T² or Q limit, or is too far from
  the mean of its scans. A laboratory request has an empty protein cell.
- Any other load's uncorrected figure is the mean of its scans' estimates, and its corrected one is that plus
  its own site's correction. Each is given just if it's within the calibrated range.
- Corrections never change a laboratory request or its reason, or the answer at a site that has none.
  Once a model has any correction, a load with no site gets no figure. Until then, it needs no site.

These are proved of `check`:
- It refuses results at other wavelengths, a row with no site or result, and a model that doesn't name its
  samples. A refused file gets no report.
- With `--last N`, a sample is set aside just if its own site has N later ones. Without it, none is.
- No sample that's `learned` or set aside is compared. A site's bias and new correction come from its
  present correction and its own compared samples.
- A correction changes only at a `biased` site, and the new one cancels the mean uncorrected error. A
  site is never `biased` without five compared samples, a spread within `--max-error`, and a bias whose
  size is above both 0.1 and 3 × spread / √compared.
- The saved model differs only in its corrections, and has the one that's reported for each site. It's
  saved only to `--out`, after a check that this isn't the file of results. With `--out`, `check`
  succeeds just if the save does.
- Checking the same results again, with the same options and the corrected model, finds no site `biased`.

Two rules are checked on every run, by checks that are proved never to be skipped. A model that's fitted or
used leaves Q something to measure. One that's used has only finite numbers, in lists of the right sizes,
with its limits and corrections in range.

The rest is only tested:
- The tests cover reading the CSV and the model file, including second headers, ditto marks, lost rows,
  notes in a load's `protein`, and which spellings are one name.
- They compare the arithmetic, from scatter correction to T² and Q, with published weights and with two
  other algorithms. They check that a flat scan gives no reading, and that the model and its limits are
  learned from all the samples, counting each once.
- They check that the limits stop contaminated grain and pass ordinary loads, that the Q cap tightens with
  more than ten samples, and what odd samples and mixed instruments do.
- They check which samples are wildly misread, that a fit is refused if those widen its Q limit, and that an
  error equal to `--max-error` passes.
- They try the two checks above on models that leave Q nothing to measure, or hold NaN or an infinity.
- They check that `check` compares every sample that it should, and calls a drifted site `biased`. They
  cover each site's three counts, its spread, its exact status and the bias of a site that isn't `biased`.
- They check that `--last` dates a sample by its first row, keeps the sites' order, and gives the findings
  of a file trimmed by hand.
- They cover what's printed, including which samples are named for a recheck.
- They check that a save that exits with 2 leaves `--out` as it was, and that a failed or interrupted `fit`
  or `check` leaves a whole model, the old or the new.
