#!/usr/bin/env python3
"""Tries links that lead out of the folder, which the built program's limits refuse."""
import os
import subprocess
from pathlib import Path

from desk import Desk

FILES = {
    "airports.csv": """\
airport,time_zone,handling_minutes
FRA,Europe/Berlin,45
OSL,Europe/Oslo,30
TOS,Europe/Oslo,20
""",
    "flights.csv": """\
flight,from,to,departs,arrives,spare
SK1,FRA,OSL,2027-01-07 14:00,2027-01-07 16:00,1
SK2,FRA,OSL,2027-01-07 19:00,2027-01-07 21:00,1
SK3,OSL,TOS,2027-01-07 21:30,2027-01-07 23:00,2
SK4,FRA,TOS,2027-01-08 08:00,2027-01-08 11:30,6
""",
    "bags.csv": "tag,booking,passenger,destination\nT1,A,Ann,TOS\nT2,B,Bob,TOS\n",
}
OPTIONS = ["--hub", "FRA", "--at", "2027-01-07 12:00"]


def make_folders(name):
    """Returns a new folder with the three files, and an empty one beside it."""
    day, elsewhere = Path(name), Path(f"{name}-elsewhere").absolute()
    day.mkdir()
    elsewhere.mkdir()
    for file, text in FILES.items():
        (day / file).write_text(text)
    return day, elsewhere


def book_both(day):
    desk = Desk(day, *OPTIONS)
    desk.press("11", "Booked 1 bag for Bob on SK1 SK3.")
    return desk


# An input file can't be a link to one outside the folder.
day, elsewhere = make_folders("input")
(day / "flights.csv").rename(elsewhere / "flights.csv")
(day / "flights.csv").symlink_to(elsewhere / "flights.csv")
ended = subprocess.run([os.environ["PROGRAM"], day, *OPTIONS], capture_output=True, text=True)
assert ended.returncode == 1 and "access is denied" in ended.stderr, ended

# rerouted/ itself can be a link.
day, elsewhere = make_folders("output")
(day / "rerouted").symlink_to(elsewhere)
book_both(day).quit()
assert (elsewhere / "plan.json").is_file() and len(list(elsewhere.glob("lists/*.txt"))) == 3

# The lists' folder can't be a link out of rerouted/.
day, elsewhere = make_folders("lists")
(day / "rerouted").mkdir()
(day / "rerouted/lists").symlink_to(elsewhere)
desk = book_both(day)
desk.press("", "NOT SAVED")
desk.quit(exit_code=1)
assert not list(elsewhere.iterdir())
