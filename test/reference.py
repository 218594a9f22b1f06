#!/usr/bin/env python3
"""Works out the examples' errors, answers and corrections another way, and compares the program's."""

import csv
import os
import subprocess
from pathlib import Path
from statistics import fmean, median, stdev

EXAMPLES = Path(__file__).resolve().parent.parent / "examples"
WINDOW, MAX_FACTORS = 11, 15


def dot(a, b):
    return sum(x * y for x, y in zip(a, b))


def minus(a, b, scale=1):
    return [x - scale * y for x, y in zip(a, b)]


def preprocess(values):
    """Standard normal variate, then a parabola through each window by its closed form."""
    level, deviation = fmean(values), stdev(values)
    values = [(v - level) / deviation for v in values]
    half = WINDOW // 2
    linear = range(-half, half + 1)
    square = [x * x - dot(linear, linear) / WINDOW for x in linear]
    smoothed = []
    for at in range(len(values)):
        start = min(max(at - half, 0), len(values) - WINDOW)
        part = values[start : start + WINDOW]
        smoothed.append(
            fmean(part) + sum(dot(part, p) / dot(p, p) * p[at - start] for p in (linear, square))
        )
    return smoothed


def read_samples(name):
    samples = {}
    for row in csv.DictReader((EXAMPLES / name).read_text().splitlines()):
        labels = {"site": row.pop("site", None), "protein": float(row.pop("protein", 0))}
        sample = samples.setdefault(row.pop("sample"), {**labels, "scans": []})
        sample["scans"].append(preprocess([float(v) for v in row.values()]))
    return samples


class Simpls:
    """De Jong's algorithm, which for one response is equivalent to the program's NIPALS."""

    def __init__(self, samples):
        x = [[fmean(column) for column in zip(*s["scans"])] for s in samples]
        y = [s["protein"] for s in samples]
        self.x_mean, self.y_mean, self.n = [fmean(c) for c in zip(*x)], fmean(y), len(y)
        x, y = [minus(row, self.x_mean) for row in x], [v - self.y_mean for v in y]
        covariance = [dot(column, y) for column in zip(*x)]
        self.factors, basis = [], []
        for _ in range(MAX_FACTORS):
            scores = [dot(row, covariance) for row in x]
            length = dot(scores, scores) ** 0.5
            scores = [t / length for t in scores]
            loadings = [dot(column, scores) for column in zip(*x)]
            self.factors.append(([c / length for c in covariance], loadings, dot(y, scores)))
            direction = loadings
            for earlier in basis * 2:
                direction = minus(direction, earlier, dot(direction, earlier))
            basis.append([v / dot(direction, direction) ** 0.5 for v in direction])
            for earlier in basis:
                covariance = minus(covariance, earlier, dot(covariance, earlier))

    def read(self, scan, count):
        centered = left = minus(scan, self.x_mean)
        protein, distance = self.y_mean, 0
        for weights, loadings, slope in self.factors[:count]:
            score = dot(centered, weights)
            protein += slope * score
            distance += score * score * (self.n - 1)
            left = minus(left, loadings, score)
        return protein, distance, dot(left, left)


def limit(values):
    roots = [v ** (1 / 3) for v in values]
    return (median(roots) + 3 * 1.4826 * median(abs(r - median(roots)) for r in roots)) ** 3


def run(*arguments):
    return subprocess.check_output([os.environ["PROGRAM"], *arguments], text=True).splitlines()


known = list(read_samples("calibration.csv").values())
sites = {s["site"] for s in known}
without = {site: Simpls([s for s in known if s["site"] != site]) for site in sites}


def held_out_error(count):
    return fmean(
        fmean((without[s["site"]].read(scan, count)[0] - s["protein"]) ** 2 for scan in s["scans"])
        for s in known
    ) ** 0.5


errors = [held_out_error(count) for count in range(MAX_FACTORS + 1)]
chosen = next(count for count, error in enumerate(errors) if error <= 1.05 * min(errors))
report = [line.split() for line in run("fit", EXAMPLES / "calibration.csv", "--out", "model.json")]
for count, error in enumerate(errors):
    line = [str(count), f"{error:.3f}"] + ["chosen"] * (count == chosen)
    assert line in report, f"the report lacks {line}"

model = Simpls(known)
_, distances, residuals = zip(*(model.read(scan, chosen) for s in known for scan in s["scans"]))
proteins = [s["protein"] for s in known]


def figure(scans):
    estimates, far, unexplained = zip(*(model.read(scan, chosen) for scan in scans))
    protein = fmean(estimates)
    is_familiar = (
        max(far) <= limit(distances)
        and max(unexplained) <= min(limit(residuals), min(1 + 30 / len(known), 4) * max(residuals))
        and all(abs(estimate - protein) <= 3 * errors[chosen] for estimate in estimates)
        and min(proteins) <= protein <= max(proteins)
    )
    return protein if is_familiar else None


def answer(name, scans, correction=0):
    protein = figure(scans)
    is_paid = protein is not None and min(proteins) <= protein + correction <= max(proteins)
    outcome = ["estimate", f"{protein + correction:.2f}"] if is_paid else ["laboratory", ""]
    return [name, str(len(scans)), *outcome]


for file in "loads.csv", "calibration.csv":
    expected = [answer(name, s["scans"]) for name, s in read_samples(file).items()]
    actual = [row[:4] for row in csv.reader(run("predict", "model.json", EXAMPLES / file)[1:])]
    assert actual == expected, f"{file}: expected {expected}, but got {actual}"


def points(number):
    return f"{number:.3f}".replace("-0.000", "0.000")


def finding(site, samples, present):
    """Returns the site's row, and its correction. Every example site has two samples to compare."""
    new = {name: s for name, s in samples.items() if name not in learned}
    differences = {
        name: figure(s["scans"]) + present - s["protein"]
        for name, s in new.items()
        if figure(s["scans"]) is not None
    }
    count, bias, spread = len(differences), fmean(differences.values()), stdev(differences.values())
    correction, recheck = present, ""
    if count < 5:
        status = "too few"
    elif spread > 0.4:
        status, recheck = "erratic", max(differences, key=lambda n: abs(differences[n] - bias))
    elif abs(bias) <= max(0.1, 3 * spread / count**0.5):
        status = "ok"
    elif abs(present - bias) > 1:
        status = "service"
    else:
        status, correction = "biased", present - bias
    counts = [str(n) for n in (len(samples) - len(new), len(new) - count, count)]
    row = [site, *counts, points(bias), points(spread), status, points(correction), recheck]
    return row, correction


learned, results, by_site = read_samples("calibration.csv"), read_samples("results.csv"), {}
for name, s in results.items():
    by_site.setdefault(s["site"], {})[name] = s


def latest(samples, last):
    return dict(list(samples.items())[-last:])


# Each round starts from the corrections that the one before it saved.
corrections = dict.fromkeys(by_site, 0)
for last in None, None, 5, 8:
    expected = []
    for site, samples in by_site.items():
        judged = latest(samples, last) if last else samples
        row, corrections[site] = finding(site, judged, corrections[site])
        expected.append(row)
    options = ["--out", "model.json"] + (["--last", str(last)] if last else [])
    printed = run("check", "model.json", EXAMPLES / "results.csv", *options)
    assert list(csv.reader(printed[1:])) == expected, f"expected {expected}, but got {printed}"

assert any(corrections.values())
expected = [answer(name, s["scans"], corrections[s["site"]]) for name, s in results.items()]
actual = [row[:4] for row in csv.reader(run("predict", "model.json", EXAMPLES / "results.csv")[1:])]
assert actual == expected, f"expected {expected}, but got {actual}"
