# Reviews

The five bugs below have been fixed, and so has the gap about quoted ditto marks. The other gaps stand.

## 2027-01-07, at 20120fd

**Tried, with nothing wrong:** 200 shuffled seasons with `--last` against files trimmed by hand; 2,000
files and models with odd numbers in them (no panic); a model cut short; `--out` through links, onto its
input and onto a full disk; `predict` during two overlapping saves; names that look like formulas; one
bad scan among many; skewed protein ranges; 200,000 samples; 1,000 sites; and 50,000 scans of 1,050
wavelengths (68 s to fit, 2 s to check).

### Bugs, worst first

Each of these exits with 0 and gives no warning. The commands run in a copy of examples/, after:

    protein fit calibration.csv --out m.json
    protein check m.json results.csv --out c.json    # corrects Ashby by 0.442

**1. After a refit, `--last` corrects a site on stale results.** Here, Ashby's twelve latest samples are
the ones that the model was fitted on:

    (grep -v '^A1,' results.csv; tail -n +2 calibration.csv) > season.csv
    protein check m.json season.csv --last 5

- Right: `Ashby,5,0,0,,,too few,0.000,`. The ticket says that a site is judged on its N latest samples,
  and that earlier ones "are set aside, and appear in none of the counts".
- Got: `Ashby,5,0,5,-0.440,0.125,biased,0.440,`, from five samples that each have twelve or more after them.
- Harm: in 8 simulated seasons, the instruments drifted 0.5 after 20 of each site's 40 results, and the
  model was refitted on the last 20. Ashby's loads were then right to 0.02 on average. `check --last 10
  --out` corrected every site in every season, and left those loads **0.38 to 0.55 too high**.

This is the open question in NOTES.md, and README.md and a test describe it as intended, for the sake of
rule 10. Neither mentions this harm. The owner should say how the two rules meet.

**2. Spectra with other wavelengths get figures if their file is joined to a good one.**

    sed '1s/,850,/,849,/; s/^truck/lorry/' loads.csv > other.csv
    cat loads.csv other.csv | protein predict m.json -

- Right: exit 1 and no answers, as for other.csv alone. SPEC.md has such spectra "refused outright".
- Got: `lorry-1,1,estimate,11.03,` and `lorry-2,2,estimate,13.57,`. The second header is answered as a
  load called `sample`, as it is when the wavelengths match. `check` refuses a joined file.
- Harm: of 300 simulated loads read 0.2 nm lower, under a header that said so, 93 got a figure, up to 0.47
  off. This model sent all that were 0.5 nm or more out to the laboratory.

**3. Ditto marks for a site in the last column, or a sample in the first, swallow a row.**

    sed -n '1s/$/,site/p; 2s/$/,Ashby/p; 3s/$/,"/p; 7s/$/,"/p' loads.csv | protein predict c.json -

- Right: a refusal, as for ditto marks in `protein`. NOTES.md refuses a name with a control character,
  and gives every load one answer.
- Got: **no answer for truck-5**, and `truck-2,1,estimate,13.59,`. With Ashby written out, that's 14.03.

For a sample, here are truck-1 and two repeat scans, of which the first is contaminated:

    (head -2 loads.csv; sed -n '5s/^truck-3/"/p' loads.csv; sed -n '2s/^truck-1/"/p' loads.csv) |
      protein predict m.json -

- Got: `truck-1,1,estimate,11.03,`, and a figure for a load whose name is the contaminated scan's row.
  That scan is never judged. `fit` takes such rows too, and counts one sample as two.

**4. A Turkish name in capitals is taken for another site.**

    sed 's/Ashby/Kırıkkale/' results.csv > k.csv; protein check m.json k.csv --out k.json
    sed -n '1s/$/,site/p; 2s/$/,KIRIKKALE/p' loads.csv | protein predict k.json -

- Right: `11.47,site correction 0.442`, as for `ASHBY`. NOTES.md says that site names that differ only in
  case are one site among loads, and are refused elsewhere.
- Got: `11.03`, uncorrected. So it is with `İzmir` and `İZMİR`. `fit` takes a calibration with only
  `Kırıkkale` and `KIRIKKALE` as two sites, so that site is tested by a fit that has learned from it.

### Gaps, for the owner to decide

These follow README.md or NOTES.md, but can cost a grower or the cooperative.
- **Forgetting `--last` undoes a correction.** With 60 good results and then 10 drifted ones, `--last 10`
  saved 0.448. The next `check --out` without it saved 0.068, and loads were 0.45 low again.
- **A `service` site goes on getting figures.** At one that read 1.33 low, 179 of 200 loads got one.
- **`too few` keeps an old correction.** After a repair, one flat scan among `--last 5` left 0.442 in
  place, and loads were 0.42 high.
- **A mistyped site loses its correction unnoticed.** `Ashbv` gets 11.03, where `Ashby` gets 11.47.
- **A pasted left-to-right mark (U+200E) in one load's site refuses every load,** as a control character,
  though other invisible characters there are ignored.
- **A few alike odd samples let their kind through.** With 3 or 5 contaminated among 240, 95% or more of
  milder loads got a figure, within 0.3. The report did name them all, in all 12 runs.

## 2027-01-07, at 8e5b4c2

The code hasn't changed since the review above, so its four bugs stand. This one looked mostly at
calibrations that are unlike the tests'.

**Tried, with nothing wrong:** 7 to 2,000 wavelengths; windows up to 45; a noisy laboratory; narrow protein
ranges; grain with 14 more ways to vary; 60 unevenly spaced calibrations with their rows shuffled and their
columns reversed; 2,000 sites of one sample (16 s); a load cut short in its last number; repeated columns;
extreme options; pipes and closed outputs; and models passed to and from the program at 99fdecb.

### Bug

**If half the calibration comes from noisier instruments, contaminated loads get figures 3 points high.**
This is make.py. It prints a calibration with a site for each noise level that it's given. Given none, it
prints 100 contaminated loads whose true protein is 11.

    import math, random, sys
    r, W = random.Random(1), [850 + i / 2 for i in range(401)]
    def band(w, at, width): return math.exp(-((w - at) / width) ** 2 / 2)
    def row(name, site, p, noise, foreign=0):
        water, starch = r.gauss(13, 1), r.gauss(65, 2)
        print(name, site, round(r.gauss(p, .15), 2), *(round(2 + .003 * (w - 950) + r.gauss(0, noise)
            + .004 * p * (band(w, 910, 14) + band(w, 1020, 18)) + .008 * water * band(w, 968, 22)
            + .003 * starch * (band(w, 990, 25) + .4 * band(w, 920, 20))
            + foreign * band(w, 910, 8), 5) for w in W), sep=",")
    print("sample,site,protein", *W, sep=",")
    for site, noise in enumerate(sys.argv[1:]):
        for i in range(30): row(f"{site}-{i}", site, r.uniform(9, 15), float(noise))
    if not sys.argv[1:]:
        for i in range(100): row(i, 0, 11, .0004, foreign=.015)

Two of these four sites have five times the others' noise:

    python3 make.py .0004 .0004 .002 .002 > mixed.csv
    python3 make.py > odd.csv
    protein fit mixed.csv --out mixed.json
    protein predict mixed.json odd.csv

- Right: `laboratory` for all 100, as when all four sites are quiet, **and as when all four are noisy**.
  SPEC.md gives no figure to a spectrum that's too unlike the calibration set. Each of these has over four
  times the Q of any calibration scan: 0.031 or more, against 0.0072 at most.
- Got: **98 figures, from 14.23 to 14.36**, with exit 0. The saved Q limit is 0.0425, where four noisy
  sites give 0.0082. The held-out error is 0.183, and the report names one sample, for its T².
- Of ten seeds, nine gave 95 to 99 figures, and one fit was refused. None gave a figure with four alike sites.
- It's worst at an even split, as two equal sites also have. With 48 quiet samples to 60 noisy ones, the limit
  was still twice the largest Q, but these loads were stopped. With 60 to 59, the limit fell to 0.0039, and
  the report named 59 good samples as odd.

The limit is worked out as README.md's Method says, but none of its warnings covers this. The calibration
isn't small, short of factors or spoiled by an odd sample.

### Gaps, for the owner to decide

- **Two trucks under one name are paid their mean.** With examples/calibration.csv's model, 92 of 100 pairs
  that were 0.8 points apart got one figure. The limit is three held-out errors from the mean, so six
  between two scans, which is 2.4 points for a model at the default `--max-error`.
- **A spreadsheet that drops leading zeros hides a drift.** `0007` comes back as `7`, and isn't `learned`.
  With the calibration's rows in the results, a site that read 0.5 low went from `biased` to `ok`.
- **So does a file that runs newest first.** `--last 10` gave `ok` for a site that read 0.5 low.
- **Refitting on a drifted site's results loses its correction.** With Ashby's results added to the example
  calibration, truck-1 at Ashby went from 11.47 to 11.05. Those results are then `learned`, so `check` can't
  put it back.
- **A sound site near the top of the range can be called `biased`,** since figures above the range aren't
  compared. With half its loads above the top and a held-out error of 0.25, it was corrected by 0.11 to 0.18
  in 4 of 8 seasons, and its ordinary loads then read that much higher.
- **Ditto marks that a spreadsheet has quoted (`""""`) are a name.** No row is swallowed, unlike bug 3 above.
  But a contaminated repeat scan isn't held against its truck, a load loses its correction, and `fit` takes
  the marks for one site, so the real ones aren't held out.
- **`--out` replaces a file that isn't a model.** `check m.json results.csv --out calibration.csv` destroys
  the calibration, and exits with 0.
