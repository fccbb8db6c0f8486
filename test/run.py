#!/usr/bin/env python3
"""Books one bag with the built program, while a screen from before starting over is still open."""
import shutil
from pathlib import Path

from desk import Desk

Path("airports.csv").write_text(
    "airport,time_zone,handling_minutes\nFRA,Europe/Berlin,45\nOSL,Europe/Oslo,30\n"
)
Path("flights.csv").write_text(
    "flight,from,to,departs,arrives,spare\nSK1,FRA,OSL,2027-01-07 18:00,2027-01-07 20:00,1\n"
)
Path("bags.csv").write_text("tag,booking,passenger,destination\nA1,AAA,Ada,OSL\n")

arguments = [".", "--hub", "FRA", "--at", "2027-01-07 12:00"]
forgotten = Desk(*arguments)
shutil.rmtree("rerouted")

desk = Desk(*arguments)
desk.press("1", "Booked 1 bag for Ada on SK1.")
desk.quit()

forgotten.press("d", "NOT SAVED: another screen has taken over")
forgotten.quit(exit_code=1)

assert Path("rerouted/lists/2027-01-07-FRA-SK1.txt").read_text() == """\
LOADING LIST
SK1    FRA Thu 07 Jan 18:00 → OSL Thu 07 Jan 20:00
1 bag, of space for 1. Closes Thu 07 Jan 17:15.

Tag  Passenger  Booking  To   Comes off  Goes on
A1   Ada        AAA      OSL  -          deliver
"""
