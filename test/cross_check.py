#!/usr/bin/env python3
"""Checks the windows and each day's sunlight on the cards against a separate calculation.

It uses the Astronomical Almanac's formulas for the sun, Bennett's for refraction, and Python's time
zones. Every offered minute has to have the light, and every run that has it with a degree to spare
has to be offered. The same goes for the times listed as direct sun, shade and unknown.
"""
import os
import random
import re
import subprocess
from datetime import date, datetime, timezone
from functools import cache
from itertools import groupby
from math import asin, atan, atan2, ceil, cos, degrees, radians, sin, tan
from zoneinfo import ZoneInfo

PLACES = [
    (51.5, -0.12, "Europe/London"),
    (34.05, -118.24, "America/Los_Angeles"),
    (-33.87, 151.21, "Australia/Sydney"),
    (27.7, 85.3, "Asia/Kathmandu"),
    (23.1, 113.3, "Asia/Shanghai"),  # The June sun passes overhead.
    (-0.18, -78.47, "America/Guayaquil"),
    (-18.1, 178.4, "Pacific/Fiji"),
    (69.65, 18.96, "Europe/Oslo"),  # It has the midnight sun, and the polar night.
]
# The first three are clock changes. No two are consecutive, so each window is inside one date.
DATES = [date(2025, 3, 9), date(2025, 10, 5), date(2025, 10, 26), date(2025, 6, 21), date(2025, 12, 21)]
SCENES = [(light, facing) for light in ("behind", "side", "shade") for facing in (5, 100, 250)]
MINUTES = 20


def sun_at(latitude, longitude, timestamp):
    days = (timestamp - 946728000) / 86400
    anomaly = radians(357.528 + 0.9856003 * days)
    ecliptic = radians(280.460 + 0.9856474 * days + 1.915 * sin(anomaly) + 0.020 * sin(2 * anomaly))
    tilt = radians(23.439 - 4e-7 * days)
    declination = asin(sin(tilt) * sin(ecliptic))
    sidereal = radians((18.697374558 + 24.06570982441908 * days) * 15 + longitude)
    hour = sidereal - atan2(cos(tilt) * sin(ecliptic), cos(ecliptic))
    north = radians(latitude)
    height = degrees(asin(sin(north) * sin(declination) + cos(north) * cos(declination) * cos(hour)))
    bearing = degrees(atan2(sin(hour), cos(hour) * sin(north) - tan(declination) * cos(north))) + 180
    apparent = height
    for _ in range(5 if height > -1 else 0):
        apparent = height + 1 / tan(radians(apparent + 7.31 / (apparent + 4.4))) / 60
    return bearing, apparent


@cache
def top(left, right, gap):
    """The greatest height of a straight edge, found by looking at each hundredth of a degree."""
    turns = (radians(hundredths / 100) for hundredths in range(1, 100 * gap))
    peak = max(tan(radians(left)) * sin(radians(gap) - turn) + tan(radians(right)) * sin(turn) for turn in turns)
    return max(left, right, ceil(100 * degrees(atan(peak / sin(radians(gap))))) / 100)


def sunlight(skyline, bearing, height):
    left = min(skyline, key=lambda reading: (bearing - reading) % 360)
    right = min(skyline, key=lambda reading: (reading - bearing) % 360 or 360)
    if height <= 0:
        return "sun down"
    gap = (right - left) % 360
    if gap > 45:
        return "unknown"
    if height < min(skyline[left], skyline[right]):
        return "shade"
    return "direct sun" if height > top(skyline[left], skyline[right], gap) else "too close to call"


def has_light(skyline, light, facing, bearing, height):
    if light == "shade":
        return sunlight(skyline, bearing, height) == "shade"
    off_axis = abs((bearing - facing + 180) % 360 - 180)
    is_placed = off_axis <= 45 if light == "behind" else 45 <= off_axis <= 135
    return is_placed and height <= 60 and sunlight(skyline, bearing, height) == "direct sun"


def around(bearing, height):
    spread = 1 / cos(radians(height))
    return [(bearing + spread * across, height + up) for across in (-1, 0, 1) for up in (-1, 1)]


def has_light_to_spare(skyline, light, facing, bearing, height):
    return height < 80 and all(has_light(skyline, light, facing, *near) for near in around(bearing, height))


def instant(day, clock, abbreviation, zone):
    hours, minutes = map(int, clock.split(":"))
    midnight = datetime(day.year, day.month, day.day, tzinfo=timezone.utc).timestamp()
    wall = datetime.fromtimestamp(midnight + 3600 * hours + 60 * minutes, timezone.utc)
    local = wall.replace(tzinfo=zone)
    if abbreviation and local.tzname() != abbreviation:
        local = local.replace(fold=1)
    return int(local.timestamp())


def row_of(section, day):
    row = re.search(rf"<th>{day:%a} {day.day} {day:%b %Y}</th>(.*?)</tr>", section, re.S)
    return row[1] if row else ""


def minutes_of(times, day, zone):
    a, az, b, bz = re.fullmatch(r"(\S+) ?(\w*)–(\S+) ?(\w*)", times).groups()
    return range(instant(day, a, az, zone), instant(day, b, bz, zone), 60)


def offered(section, day, zone):
    return [minutes_of(times, day, zone) for times in re.findall(r"<b>(.*?)</b>", row_of(section, day))]


def check_day(section, day, zone, skyline, suns):
    listed = {}
    for label, spells in re.findall(r"<div><small>(.*?)</small> (.*?)</div>", row_of(section, day)):
        for times in spells.split(", "):
            for at in minutes_of(times, day, zone):
                assert at not in listed, (zone, day, label, times)
                listed[at] = label

    for at in range(min(suns), max(suns), 60):
        label = listed.pop(at, "sun down")
        where = (zone, day, at, label)
        passed = {sunlight(skyline, *suns[at + second]) for second in (0, 30, 60)}
        if label in ("direct sun", "shade"):
            assert passed == {label}, where
        if "unknown" in passed:
            assert label in ("unknown", "sun down"), where

        bearing, height = suns[at + 30]
        nearby = {sunlight(skyline, *near) for near in around(bearing, height)}
        if height < 80 and len(nearby) == 1:
            assert nearby == {label}, where
    assert not listed, (zone, day)


def write_card(latitude, longitude, zone_name, skyline, declination):
    with open("survey.txt", "w") as survey:
        survey.write(f"site: S\nposition: {latitude}, {longitude}\ntime zone: {zone_name}\n")
        survey.write(f"declination: {declination}\n")
        for facing in sorted({facing for _, facing in SCENES}):
            survey.write(f"camera: {facing}, {(facing - declination) % 360}\n")
        for bearing, height in skyline.items():
            survey.write(f"skyline: {(bearing - declination) % 360}, {height}\n")
    with open("scenes.csv", "w") as scenes:
        scenes.write("scene,site,camera,light,minutes\n")
        scenes.writelines(f"1,S,{facing},{light},{MINUTES}\n" for light, facing in SCENES)
    options = ["--scenes", "scenes.csv", "--dates", ",".join(map(str, DATES)), "--out", "cards"]
    subprocess.run([os.environ["PROGRAM"], "survey.txt", *options], check=True, capture_output=True)
    with open("cards/s.html", encoding="utf-8") as card:
        return card.read()


def check(latitude, longitude, zone_name, rng):
    skyline = {bearing: rng.randint(-3, 45) for bearing in rng.sample(range(0, 360, 10), 16)}
    card = write_card(latitude, longitude, zone_name, skyline, rng.randint(-20, 20))
    sections = card.split("<h2>")[1].split("<h3>")[1:]
    zone = ZoneInfo(zone_name)
    count = 0
    for day in DATES:
        start, end = instant(day, "00:00", "", zone), instant(day, "24:00", "", zone)
        suns = {at: sun_at(latitude, longitude, at) for at in range(start, end + 1, 30)}
        check_day(card.split("<h2>")[2], day, zone, skyline, suns)
        for scene, section in zip(SCENES, sections, strict=True):
            where = (zone_name, day, scene)
            windows = offered(section, day, zone)
            count += len(windows)
            for window in windows:
                assert len(window) >= MINUTES, where
                for at in range(window.start, window.stop + 1, 30):
                    assert has_light(skyline, *scene, *suns[at]), (where, at)

            runs = groupby(range(start, end, 60), lambda at: has_light_to_spare(skyline, *scene, *suns[at + 30]))
            for run in (list(run) for is_lit, run in runs if is_lit):
                is_offered = any(run[0] in window and run[-1] in window for window in windows)
                assert is_offered or len(run) < MINUTES, (where, run[0])
    assert count > 10, zone_name


for seed, place in enumerate(PLACES):
    check(*place, random.Random(seed))
