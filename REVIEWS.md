# Reviews

## 2027-01-07, at 20120fd

**Tried, with nothing wrong:** 200 shuffled seasons with `--last` against files trimmed by hand; 2,000
files and models with odd numbers in them (no panic); a model cut short; `--out` through links, onto its
input and onto a full disk; `predict` during two overlapping saves; names that look like formulas; one
bad scan among many; skewed protein ranges; 200,000 samples; 1,000 sites; and 50,000 scans of 1,050
wavelengths (68 s to fit, 2 s to check).

### Bugs, worst first

Each of these exits with 0 and gives no warning. The commands run in a copy of examples/, after:

    protein fit calibration.csv --out m.json
    protein check m.json results.csv --out c.json    # corrects Ashby by 0.442

**1. After a refit, `--last` corrects a site on stale results.** Here, Ashby's twelve latest samples are
the ones that the model was fitted on:

    (grep -v '^A1,' results.csv; tail -n +2 calibration.csv) > season.csv
    protein check m.json season.csv --last 5

- Right: `Ashby,5,0,0,,,too few,0.000,`. The ticket says that a site is judged on its N latest samples,
  and that earlier ones "are set aside, and appear in none of the counts".
- Got: `Ashby,5,0,5,-0.440,0.125,biased,0.440,`, from five samples that each have twelve or more after them.
- Harm: in 8 simulated seasons, the instruments drifted 0.5 after 20 of each site's 40 results, and the
  model was refitted on the last 20. Ashby's loads were then right to 0.02 on average. `check --last 10
  --out` corrected every site in every season, and left those loads **0.38 to 0.55 too high**.

This is the open question in NOTES.md, and README.md and a test describe it as intended, for the sake of
rule 10. Neither mentions this harm. The owner should say how the two rules meet.

**2. Spectra with other wavelengths get figures if their file is joined to a good one.**

    sed '1s/,850,/,849,/; s/^truck/lorry/' loads.csv > other.csv
    cat loads.csv other.csv | protein predict m.json -

- Right: exit 1 and no answers, as for other.csv alone. SPEC.md has such spectra "refused outright".
- Got: `lorry-1,1,estimate,11.03,` and `lorry-2,2,estimate,13.57,`. The second header is answered as a
  load called `sample`, as it is when the wavelengths match. `check` refuses a joined file.
- Harm: of 300 simulated loads read 0.2 nm lower, under a header that said so, 93 got a figure, up to 0.47
  off. This model sent all that were 0.5 nm or more out to the laboratory.

**3. Ditto marks for a site in the last column, or a sample in the first, swallow a row.**

    sed -n '1s/$/,site/p; 2s/$/,Ashby/p; 3s/$/,"/p; 7s/$/,"/p' loads.csv | protein predict c.json -

- Right: a refusal, as for ditto marks in `protein`. NOTES.md refuses a name with a control character,
  and gives every load one answer.
- Got: **no answer for truck-5**, and `truck-2,1,estimate,13.59,`. With Ashby written out, that's 14.03.

For a sample, here are truck-1 and two repeat scans, of which the first is contaminated:

    (head -2 loads.csv; sed -n '5s/^truck-3/"/p' loads.csv; sed -n '2s/^truck-1/"/p' loads.csv) |
      protein predict m.json -

- Got: `truck-1,1,estimate,11.03,`, and a figure for a load whose name is the contaminated scan's row.
  That scan is never judged. `fit` takes such rows too, and counts one sample as two.

**4. A Turkish name in capitals is taken for another site.**

    sed 's/Ashby/Kırıkkale/' results.csv > k.csv; protein check m.json k.csv --out k.json
    sed -n '1s/$/,site/p; 2s/$/,KIRIKKALE/p' loads.csv | protein predict k.json -

- Right: `11.47,site correction 0.442`, as for `ASHBY`. NOTES.md says that site names that differ only in
  case are one site among loads, and are refused elsewhere.
- Got: `11.03`, uncorrected. So it is with `İzmir` and `İZMİR`. `fit` takes a calibration with only
  `Kırıkkale` and `KIRIKKALE` as two sites, so that site is tested by a fit that has learned from it.

### Gaps, for the owner to decide

These follow README.md or NOTES.md, but can cost a grower or the cooperative.
- **Forgetting `--last` undoes a correction.** With 60 good results and then 10 drifted ones, `--last 10`
  saved 0.448. The next `check --out` without it saved 0.068, and loads were 0.45 low again.
- **A `service` site goes on getting figures.** At one that read 1.33 low, 179 of 200 loads got one.
- **`too few` keeps an old correction.** After a repair, one flat scan among `--last 5` left 0.442 in
  place, and loads were 0.42 high.
- **A mistyped site loses its correction unnoticed.** `Ashbv` gets 11.03, where `Ashby` gets 11.47.
- **A pasted left-to-right mark (U+200E) in one load's site refuses every load,** as a control character,
  though other invisible characters there are ignored.
- **A few alike odd samples let their kind through.** With 3 or 5 contaminated among 240, 95% or more of
  milder loads got a figure, within 0.3. The report did name them all, in all 12 runs.
