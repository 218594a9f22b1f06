# Grain protein calibration

`protein` learns to read wheat protein from near-infrared spectra by partial least squares. It gives
each new load an estimate, or asks for a laboratory test. Later results can be used to check the model,
and to correct sites whose instruments have drifted.

    stet build -o tmp/protein
    tmp/protein fit examples/calibration.csv --out tmp/model.json
    tmp/protein predict tmp/model.json examples/loads.csv
    tmp/protein check tmp/model.json examples/results.csv --out tmp/corrected.json

`fit` prints its error at held-out sites, by the number of factors and by site, and names any samples
to recheck. Read that before you pay by the model. If the error is above `--max-error` (0.4 points of
protein by default), it saves nothing, and gives just the error and any misread samples.
`predict` prints:

    sample,scans,result,protein,reason
    truck-1,1,estimate,11.03,
    truck-2,2,estimate,13.57,
    truck-3,1,laboratory,,spectrum has features that the calibration lacks
    truck-4,1,laboratory,,spectrum is too far from the calibration samples
    truck-5,1,laboratory,,protein is outside the calibrated range

The exit code is 0 if the command did its job, even with a laboratory request or a site that needs
service, 1 if a file's contents were refused, and 2 for a bad command line or a file that can't be read
or written. If `fit` or `check` exits with 1 or 2, `--out` is as it was, even if the report was printed.
Either exits with 3 if the disk failed so late in the save that the new model may be in place. Run the
same command again once the disk is sound.

## Input

All three commands read CSV, with a row for each scan and a column of absorbances for each wavelength:

    sample,site,protein,850,854,858,…

Rows with the same `sample` are repeat scans. `protein` is the laboratory's percentage. Loads need no
`site` or `protein`, and can come from standard input, as `-`. Their wavelengths must be exactly the
model's, in the same order. A load's `protein` may hold any note, quoted as CSV requires, unless its
quotes take in another whole row. Among loads, `North` and `north` are one site. `fit` and `check`
refuse such notes and spellings, and one sample at two different sites refuses any kind of file.

Wherever case is ignored in sample and site names, `I`, `ı`, `İ` and `i` are one letter, since a name doesn't
say its language. So `Kırıkkale`, `KIRIKKALE` and `Kirikkale` are one name, even in a model that's already
saved. Other accents still make two names, such as `Muş` and `Mus`.

**A second header refuses any kind of file,** whatever its wavelengths. So no sample can be called `sample`,
`site` or `protein`, in any spelling. A row that's a whole header, with `sample` in its site or protein
cell, is refused too. Give each file of loads its own run.

**So do ditto marks for a name:** a sample or site that's nothing but quotation marks, straight or curly, or
whose quotes take in another row. Write the name out. `Hill "B"` is fine, quoted as CSV requires.

## Checking a model, and correcting sites

`check MODEL RESULTS [--out NEW] [--max-error POINTS] [--last N]` compares the model's figures with later
laboratory results. RESULTS is read as strictly as a calibration, but one site is enough and flat scans
are allowed. Its wavelengths must be the model's. There's a row for each site:

    site,learned,laboratory,compared,bias,spread,status,correction,recheck
    Ashby,1,0,8,-0.442,0.108,biased,0.442,
    Brook,0,1,6,-0.020,0.166,ok,0.000,
    Crewe,0,0,6,-0.383,0.846,erratic,0.000,C103
    Denby,0,0,2,0.032,0.075,too few,0.000,

Unless `--last` sets it aside, each sample counts once, under the first that fits:
- `learned`: the model was fitted on a sample of that name, in any spelling, from any site. Only the name
  tells, so give new samples new names, and don't rename old ones.
- `laboratory`: without corrections, the model gives it no figure.
- `compared`: its difference is its uncorrected figure, plus its site's present correction, minus the
  laboratory's result. `bias` is the differences' mean, and `spread` is their standard deviation.

The status is the first that fits, judged before rounding:

| Status | When |
|-|-|
| `too few` | Fewer than five are compared. |
| `erratic` | The spread is above `--max-error` (0.4 by default). `recheck` names the first sample that's furthest from the bias. |
| `ok` | The bias's size is at most 0.1, or at most 3 × spread / √compared. |
| `service` | The present correction minus the bias is above 1 or below −1. |
| `biased` | Otherwise. Only then does `correction` change, to the present one minus the bias. |

Nothing is written without `--out`, which saves the same model with those corrections. Sites that aren't
in RESULTS keep theirs. NEW may be MODEL, but never RESULTS. Run one save to a model at a time: if two
overlap, the later one replaces the other's work.

`predict` first judges a load without corrections, and a laboratory request stands. Then it adds the
site's correction, and gives it as the reason, as in `site correction 0.442`. If the sum is outside the
calibrated range, the load goes to the laboratory. **Once a model has any correction, loads need a
site,** and one without goes to the laboratory with `site is missing`. A site with no correction is
answered as usual, and so is a mistyped one.

**Refitting drops the corrections,** since `fit` makes none. Check the new model against results that it
wasn't fitted on. **Without `--last`, results from before a refit can still spoil a correction,** since
every one that isn't `learned` is compared, however old. Take them out of the file, or use a `--last` that
doesn't reach back to them.

A model from before `check` existed doesn't name its samples, so `check` asks you to fit it again.
`predict` still takes it. The older program refuses newer models.

### Judging each site on its latest results

In a file that grows all season, early results can hide a late drift. `--last N`, where N is a whole
number, 5 or more, judges each site on its N latest samples, or on all if it has no more. Its earlier
ones are set aside, and are in none of the counts. The model doesn't remember N, so give it every time.

**RESULTS must run from oldest to newest, since only the rows' order tells which are latest.** Add new
rows at the end, and don't sort the file.

- A sample takes one place, however often it was scanned. Its first row says how late it is, and all its
  scans stay with it.
- A `laboratory` sample takes a place too. So a site whose latest scans get no figures shows `too few`,
  and keeps its present correction. With `--last 5`, one such sample is enough for that.
- So does a `learned` sample. If the model was fitted on all of a site's N latest, the site shows `too few`.
- Sites keep their order of first appearance in the whole file, and a bad row refuses the file even if
  its sample would be set aside.

## Method

1. Each scan is corrected for scatter (standard normal variate) and smoothed (a Savitzky-Golay
   parabola over `--window` wavelengths, 11 by default). Training uses each sample's mean scan.
2. Each site is held out in turn, with up to `--max-factors` factors (15 by default). The model gets
   the fewest whose root-mean-square error is within 5% of the best. Since that error also made the
   choice, it's slightly optimistic.
3. A load goes to the laboratory if any of its scans is flat, has too much that the factors can't
   explain (Q residual), or lies too far along them (Hotelling's T²). Both limits are three robust
   standard deviations above the calibration scans' median, on a cube-root scale, where each sample
   counts the same however often it was scanned. The Q limit is also capped, as described below. A
   load also goes if its scans disagree, or its estimate is outside the calibration's laboratory results.

With very few wavelengths, the factors may use up all that smoothing leaves, so that Q could stop
nothing. `fit` then saves no model. Use a narrower `--window` or a lower `--max-factors`.

**Too few factors let unfamiliar loads through,** since Q then takes in wheat's ordinary variation. With
one factor where three were needed, most contaminated loads got a figure, and figures were up to 3.5
points off. A low `--max-factors` can cause that, and so can having only a few samples outside the
largest site. The held-out error was over a point in those runs, so `--max-error` refuses them.

**That limit is only a floor on quality.** A very small calibration, or one that's short of factors, can
meet it and still let unfamiliar loads through.

### Instruments that differ in noise

If about half the scans are much noisier than the rest, three deviations reach far above them all. So the
Q limit is capped at the largest Q of any calibration scan, times 1 + 30 / samples, or times 4 if that's
less. That's 2.5 times with 20 samples, and 1.25 times with 120. In simulations, the cap took the figure
from under 1% of ordinary loads on average, whether the sites were mixed or alike. **A model that was saved
before the cap keeps its wider limit,** so fit it again if its instruments differ.

**The cap lets through any load whose Q is under it:**
- All sites share one limit, so contamination that a noisy instrument would hide also passes at a quiet
  site. Of 120-sample calibrations, those with two noisy sites in four gave a figure to 34% of mildly
  contaminated loads, and those with four to 30%. Quiet ones stopped nearly all. Such figures can be over a
  point off.
- A small calibration leaves more room. With 48 samples, those shares were 36% and 29%.
- One calibration scan with a high Q lifts the cap for every load, and the report may not name it. Among
  mixed instruments, a scan with twice the noisy ones' noise let most contaminated loads through.

### Odd calibration samples

The model learns from every sample, and **one odd sample can let milder loads of its kind through.**
With one contaminated sample among 240, 7 of 12 simulated calibrations gave a figure to between 41 and
97% of the loads that had a fifth as much contamination. None did without that sample. Those figures
were within half a point.

A bad scan or a mistyped result can also make the model choose too few factors, which widens the Q
limit for every contaminant. So if some samples are wildly misread, `fit` fits a second time without
them. If they've widened the limit more than tenfold, it names them and saves no model. It may name a
good sample too, which a bad one caused to be misread.

A mistyped result that's kept still widens the protein range and the limit on repeat scans. With one 12
typed as 21, two scans that were four points apart got a figure. That model's error of 1.18 is above the
default limit, but a milder slip, or one among more samples, can stay under it.

So remove any bad samples that the report names, and fit again. It can miss several that are alike
and come from different sites, since each then looks usual beside the others.

## What's proved, and what's tested

The proofs start from the rows and the model as they were read, and end before the answers are printed.
They don't say that a formula is right, or that a good file is accepted. **Reading is only tested.**

Proved of `fit`:
- All scans with one sample name are kept together, and nothing of another sample is mixed in.
- Every sample is tested, by a fit to all the other sites' samples and nothing else. So no sample or
  site is on both sides.
- The model has the fewest factors whose held-out error is within 5% of the best one tried, and no more
  than `--max-factors`. Its limit on repeat scans is three times its held-out error.
- Its Q limit is at most four times the largest Q of its calibration's scans, or else is the 1e-16 that
  allows for rounding error. The tighter cap for more than ten samples is only tested.
- No model is saved if that error is above `--max-error`. That an equal error passes is only tested.
- A fit isn't refused for its wild samples if the others give no model by themselves.
- The model keeps the wavelengths and the window that it was calibrated with, and the names of all its
  samples and no others.
- Only a finished model is saved, and no digit of it is lost. It's saved to `--out`, after a check that
  this isn't the file of spectra. Once the save has succeeded, `fit` doesn't fail.

Proved of `predict`:
- A file is refused if the wavelengths in its first row differ from the model's. Nothing is printed on
  standard output for a refused file.
- In a file that's accepted, every load that was read gets exactly one answer, from its own rows alone.
- No load's `protein` is passed on to the code that answers.
- A load gets no figure if any of its scans gives no reading, is past the model's T² or Q limit, or is
  too far from the mean of its scans. A laboratory request has an empty protein cell.
- Before corrections, any other load's figure is the mean of its scans' estimates. It's given if it's
  within the model's protein range, and never otherwise.
- A corrected figure is the uncorrected one plus its own site's correction. It too is given if it's within
  that range before rounding, and never otherwise.
- Corrections never change a laboratory request or its reason, or the answer at a site that has none.
  Once a model has any correction, a load with no site gets no figure. Until then, it needs none.

Proved of `check`:
- Results whose wavelength list differs from the model's are refused, and so is a model that doesn't name
  its samples. Nothing is printed on standard output for a refused file.
- No sample that the model was fitted on is compared, and nor is one that's set aside.
- A site's bias and new correction are worked out from its present correction and its own compared
  samples, by their uncorrected figures and laboratory results. With `--last`, a `laboratory` or
  `learned` sample can still change them, by taking an earlier sample's place.
- Without `--last`, no sample is set aside. With it, a sample is set aside once its own site has N later
  ones of any kind, and not before.
- A row needs a site and a result even if its sample is set aside.
- A correction changes only at a `biased` site, and the new one cancels the mean uncorrected error. A
  site is never `biased` without five compared samples, a spread within `--max-error`, and a bias whose
  size is above both 0.1 and 3 × spread / √compared. That a drifted site is called `biased` is only tested.
- The saved model differs only in those corrections, and has the one that's reported for each site. It's
  saved only to `--out`, after a check that this isn't the file of results. With `--out`, `check`
  succeeds if the save does, and fails otherwise.
- Checking the same results again, with the same options and the corrected model, finds no site `biased`.

Checked on every run, by checks that are proved never to be skipped:
- A model that's saved by `fit`, or used by `predict` or `check`, leaves Q something to measure.
- A model that's used has only finite numbers, in lists of the right sizes, and its limits and
  corrections are in range.

Only tested:
- Reading the CSV and the model file, and handing their contents to the proved code.
- That a second header or a ditto mark refuses the file, and that no row is lost inside another's cell.
- Which spellings are one name, whether to refuse them, to know a learned sample or to find a site's
  correction, in a new model or an older one.
- That a note in a load's `protein`, or another spelling of its site, refuses no file and changes no answer.
- The arithmetic: scatter correction, smoothing, the regression, means, the held-out error, T² and Q,
  and learning their limits. It's compared with published weights and with two other algorithms.
- That a flat scan gives no reading.
- That the saved regression and its limits are learned from all the samples, and count each one once.
- That those limits stop contaminated grain and pass ordinary loads, and what an odd calibration sample
  or a mix of instruments does to them.
- Which samples are wild, and that a fit is refused if they've widened its Q limit.
- That the checks on a model catch every one that leaves Q nothing to measure, or holds NaN or an infinity.
- That `check` compares every sample that it should.
- Each site's three counts, its spread and its exact status, and the bias of a site that isn't `biased`.
- That `--last` dates a sample by its first row, keeps the sites' order, and gives the findings of a file
  trimmed by hand, whatever the spectra and results of the samples that are set aside.
- Printing the answers, the findings and `fit`'s report, and which samples are named for a recheck.
- That a save that fails with exit code 2 leaves `--out` as it was, and that any failed or interrupted
  `fit` or `check` leaves a whole model, the old or the new.

All test and example spectra are simulated, so the accuracy on real wheat is unmeasured. On four cores,
50,000 scans of 1,050 wavelengths from 60 sites took up to a minute and 2.8 GB to fit. A wild sample
nearly doubles the time, and takes the memory to 4.2 GB. Checking as many took under 3 s and 1.5 GB,
with or without `--last`.
