#!/bin/sh
# Times the built program on a large calibration: 4,000 samples from 20 sites, each scanned twice at
# 700 wavelengths. The samples are then read back as loads, and checked under new names.
set -eu

awk -v samples=4000 -v sites=20 -v width=700 'BEGIN {
  srand(1)
  printf "sample,site,protein"
  for (w = 0; w < width; w++) {
    printf ",%d", 1100 + 2 * w
    protein_band[w] = exp(-((w - 0.7 * width) / 30) ^ 2)
    water_band[w] = exp(-((w - 0.6 * width) / 50) ^ 2)
  }
  print ""
  for (s = 0; s < samples; s++) {
    protein = 9 + 6 * rand()
    water = 11 + 4 * rand()
    for (scan = 0; scan < 2; scan++) {
      stretch = 0.8 + 0.4 * rand()
      printf "S%d,site%d,%.2f", s, s % sites, protein
      for (w = 0; w < width; w++) {
        bands = 0.004 * protein * protein_band[w] + 0.008 * water * water_band[w]
        printf ",%.5f", stretch * (0.3 + w / width + bands) + 0.001 * rand()
      }
      print ""
    }
  }
}' > spectra.csv

start=$(date +%s)
"$PROGRAM" fit spectra.csv --out model.json > report
"$PROGRAM" predict model.json spectra.csv > answers
echo "fitting and reading 8,000 scans took $(( $(date +%s) - start )) s"

grep -q '^Error at held-out sites: 0\.0' report
[ "$(wc -l < answers)" -eq 4001 ]
[ "$(grep -c ,estimate, answers)" -ge 3800 ]

# The laboratory finds half a point more at one site than its instrument does.
awk -F, -v OFS=, 'NR > 1 { $1 = "later-" $1; if ($2 == "site7") $3 += 0.5 } 1' spectra.csv > results.csv

start=$(date +%s)
"$PROGRAM" check model.json results.csv --out model.json > findings
"$PROGRAM" predict model.json spectra.csv > answers
echo "checking and reading them again took $(( $(date +%s) - start )) s"

[ "$(grep -c ,ok,0.000, findings)" -eq 19 ]
grep -Eq '^site7,0,.*,biased,0\.(49|50)' findings
[ "$(grep -c 'site correction' answers)" -ge 160 ]
[ "$(grep -c 'site correction' answers)" -le 200 ]

# Late in the season, another site drifts. That's 20 of its 200 samples, which the others hide.
awk -F, -v OFS=, 'NR > 7201 && $2 == "site3" { $3 += 0.5 } 1' results.csv > season.csv
"$PROGRAM" check model.json season.csv > findings
[ "$(grep -c ,ok, findings)" -eq 20 ]

"$PROGRAM" check model.json season.csv --last 20 > findings
[ "$(awk -F, '$3 + $4 == 20' findings | wc -l)" -eq 20 ]
[ "$(grep -c ,ok, findings)" -eq 19 ]
grep -Eq '^site3,0,.*,biased,0\.(49|50)' findings
