# Notes

## Open questions
- **What is a sample that's listed at two sites?** Holding out either site would split its scans, and
  it may just as well be two loads with one ticket number. The file is refused.
- **How unlike is "too unlike"?** The spec gives no figure. The limits are three robust
  standard deviations above the calibration's own scans. With 60 simulated samples, that and the
  protein range send about one ordinary load in twenty to the laboratory.
- **Should odd calibration samples be dropped?** They're named in the report and kept, since only a
  person can tell a bad scan from rare wheat.

## Rules that must always hold
1. Repeat scans of one sample are never split between training and testing.
2. The number of factors is chosen by holding out whole sites: a site is never tested by a fit that
   has learned from it.
3. A spectrum too unlike the calibration set gets no protein figure.
4. Spectra whose wavelength list differs from the model's are refused outright.
5. Every load gets one answer, an estimate or a laboratory request, and no other load affects it.
6. A saved model gives the same answers as the one that was fitted, and a failed fit never damages it.
