#!/usr/bin/env python3
"""Runs a century of wild counts through the built program, and checks what it writes."""
import csv
import datetime
import os
import random
import subprocess
from xml.etree import ElementTree

MAX_COUNT = 10**12
PARTS = ["trend", "term", "weekday", "surprise"]
SVG = "{http://www.w3.org/2000/svg}"

rng = random.Random(1)
first = datetime.date(1950, 1, 1)
counts = {}
for offset in range(36_525):
    is_odd = rng.random() < 0.02
    count = rng.choice(["", 0, 1, MAX_COUNT]) if is_odd else rng.randint(900, 1100)
    counts[str(first + datetime.timedelta(offset))] = count

with open("visits.csv", "w") as file:
    csv.writer(file).writerows([("date", "visits"), *counts.items()])

# Fixed dates start the terms on every day of the week in turn.
with open("calendar.csv", "w") as file:
    print("year,kind,name,start,end", file=file)
    for year in range(1950, 2050):
        print(f"{year},term,<First> & best,{year}-02-01,{year}-05-20", file=file)
        print(f"{year},exam,Finals,{year}-05-15,{year}-06-05", file=file)
        print(f"{year},application,Deadline,{year}-07-15,", file=file)
        print(f"{year},term,Second,{year}-09-01,{year}-12-15", file=file)

for kind in ["csv", "svg", "text"]:
    command = [os.environ["PROGRAM"], "visits.csv", "calendar.csv", "-f", kind, "-o", f"out.{kind}"]
    subprocess.run(command, check=True)

with open("out.csv") as file:
    rows = list(csv.DictReader(file))
assert [row["date"] for row in rows] == list(counts)
for row in rows:
    if counts[row["date"]] in ["", 0]:
        assert all(row[column] == "" for column in ["visits", *PARTS]), row
    else:
        assert sum(int(row[part]) for part in PARTS) == counts[row["date"]], row
    if row["verdict"] in ["high", "low"]:
        assert counts[row["date"]] in [1, MAX_COUNT], row

# Each unusual day has a dot among the surprises and one in its week's panel. The key has another.
dots = [dot.get("class") for dot in ElementTree.parse("out.svg").iter(SVG + "circle")]
for verdict in ["high", "low"]:
    unusual = sum(row["verdict"] == verdict for row in rows)
    assert unusual > 100 and dots.count(verdict) == 2 * unusual + 1

# With holidays, the other days are just as they would be if those were broken.
with open("calendar.csv") as file:
    terms = file.read()
for name, kind in [("holidays", "holiday"), ("outages", "broken")]:
    with open(f"{name}.csv", "w") as file:
        file.write(terms)
        for year in range(1950, 2050):
            print(f"{year},{kind},<Winter> & New Year,{year}-12-20,{year + 1}-01-06", file=file)
            for month in range(1, 13):
                print(f"{year},{kind},Feast {month},{year}-{month:02}-{year % 25 + 1:02},", file=file)


def run(calendar, kind, *options):
    command = [os.environ["PROGRAM"], "visits.csv", calendar, "-f", kind, *options]
    return subprocess.run(command, check=True, capture_output=True, encoding="utf-8").stdout


rows = list(csv.DictReader(run("holidays.csv", "csv").splitlines()))
blanked = list(csv.DictReader(run("outages.csv", "csv").splitlines()))
assert len(rows) == len(blanked) == len(counts)
effects = []
for row, as_if_broken in zip(rows, blanked):
    if counts[row["date"]] in ["", 0]:
        assert all(row[column] == "" for column in ["visits", "holiday_effect", *PARTS]), row
        continue
    assert sum(int(row[part]) for part in ["holiday_effect", *PARTS]) == counts[row["date"]], row
    if row["holiday"]:
        effects.append(int(row["holiday_effect"]))
    else:
        assert row == {**as_if_broken, "holiday": "", "holiday_effect": "0"}, row

total = f"{sum(effects):+,}".replace("-", "−")
sentence = f"Holidays account for {total} visits on {len(effects):,} tracked days."
assert sentence in run("holidays.csv", "text")
assert sentence in ElementTree.fromstring(run("holidays.csv", "svg")).itertext()

# A range has the same rows as the whole, and its picture has just their bars and unusual days.
for start, end in [("1950-01-02", "2049-12-30"), ("2049-09-01", "2049-12-15")]:
    options = ["--from", start, "--to", end]
    inside = [row for row in rows if start <= row["date"] <= end]
    assert list(csv.DictReader(run("holidays.csv", "csv", *options).splitlines())) == inside

    picture = ElementTree.fromstring(run("holidays.csv", "svg", *options))
    bars = picture.find(SVG + "path[@class='visits']").get("d").count("M")
    assert bars == sum(row["verdict"] != "broken" for row in inside)
    dots = [dot.get("class") for dot in picture.iter(SVG + "circle")]
    for verdict in ["high", "low"]:
        assert dots.count(verdict) == 2 * sum(row["verdict"] == verdict for row in inside) + 1
