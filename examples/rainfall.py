"""Seasonal rainfall anomalies for the upper valley. Draft, not for circulation."""
import csv
import io
import math
from collections import defaultdict
from dataclasses import dataclass

READINGS = """\
station,year,month,millimetres
Aldbeck,2021,1,112.4
Aldbeck,2021,4,48.0
Aldbeck,2021,7,71.9
Aldbeck,2022,1,98.2
Aldbeck,2022,4,55.1
Aldbeck,2022,7,23.6
Brackenfell,2021,1,140.7
Brackenfell,2021,4,62.5
Brackenfell,2021,7,80.3
Brackenfell,2022,1,133.0
Brackenfell,2022,4,-999
Brackenfell,2022,7,31.8
"""
SEASONS = {1: "winter", 4: "spring", 7: "summer", 10: "autumn"}
MISSING = -999


@dataclass
class Reading:
    station: str
    year: int
    season: str
    millimetres: float


def load(text):
    readings = []
    for row in csv.DictReader(io.StringIO(text)):
        amount = float(row["millimetres"])
        if amount == MISSING:  # the gauge was out of order
            continue
        readings.append(Reading(row["station"], int(row["year"]), SEASONS[int(row["month"])], amount))
    return readings


def mean(values):
    return sum(values) / len(values)


def deviation(values):
    centre = mean(values)
    return math.sqrt(sum((value - centre) ** 2 for value in values) / (len(values) - 1))


def anomalies(readings):
    groups = defaultdict(list)
    for reading in readings:
        groups[reading.station, reading.season].append(reading.millimetres)

    scores = {}
    for key, amounts in sorted(groups.items()):
        spread = deviation(amounts)
        scores[key] = [(amount - mean(amounts)) / spread for amount in amounts]
    return scores


def main():
    readings = load(READINGS)
    print(f"{len(readings)} readings, mean {mean([r.millimetres for r in readings]):.1f} mm")
    for (station, season), scores in anomalies(readings).items():
        print(station, season, *(f"{score:+.2f}" for score in scores))


if __name__ == "__main__":
    main()
