#!/usr/bin/env python3
"""Works through a day ten times the spec's size, then audits the lists from the input alone."""
import random
import re
import shutil
import time
from collections import Counter, defaultdict, namedtuple
from datetime import datetime, timedelta, timezone
from pathlib import Path
from zoneinfo import ZoneInfo

from desk import Desk

BAGS, AIRPORTS, FLIGHTS = 2000, 60, 2000
ZONES = """Europe/Berlin Europe/London America/New_York America/Los_Angeles Asia/Kolkata
    Asia/Kathmandu Asia/Tokyo Australia/Sydney Pacific/Auckland Pacific/Honolulu""".split()
# Europe's clocks go forward that night.
START = datetime(2027, 3, 27, 19, 0, tzinfo=timezone.utc)
HUB = "P0"

rng = random.Random(1)
zone = {f"P{n}": ZoneInfo(ZONES[n % len(ZONES)]) for n in range(AIRPORTS)}
handling = {code: rng.randrange(25, 95) for code in zone}
outstations = [code for code in zone if code != HUB]

Flight = namedtuple("Flight", "origin to departs arrives spare")
flights = {}
for n in range(FLIGHTS):
    origin, to = (HUB, rng.choice(outstations)) if n % 10 == 0 else rng.sample(outstations, 2)
    departs = START + timedelta(minutes=rng.randrange(24 * 60))
    arrives = departs + timedelta(minutes=rng.randrange(45, 360))
    flights[f"X{n:04}"] = Flight(origin, to, departs, arrives, rng.randrange(25))

bags = {}
while len(bags) < BAGS:
    passenger, destination = f"N{len(bags):04}", rng.choice(outstations)
    for _ in range(rng.randrange(1, 5)):
        bags[f"T{len(bags)}"] = (passenger, destination)


def local(moment, code):
    return f"{moment.astimezone(zone[code]):%Y-%m-%d %H:%M}"


def write_csv(name, header, rows):
    Path(name).write_text("\n".join([header] + [",".join(map(str, row)) for row in rows]) + "\n")


def write_flights():
    write_csv(
        "flights.csv",
        "flight,from,to,departs,arrives,spare",
        [
            (number, origin, to, local(departs, origin), local(arrives, to), spare)
            for number, (origin, to, departs, arrives, spare) in flights.items()
        ],
    )


write_csv(
    "airports.csv",
    "airport,time_zone,handling_minutes",
    [(code, zone[code].key, handling[code]) for code in zone],
)
write_flights()
write_csv(
    "bags.csv",
    "tag,booking,passenger,destination",
    [(tag, owner, owner, destination) for tag, (owner, destination) in bags.items()],
)


def can_board(flight, ready):
    needed = timedelta(minutes=handling[flight.origin])
    return ready is not None and flight.departs - ready >= needed


def audit():
    """Checks the lists on disk, and returns each listed bag's flights."""
    routes = defaultdict(list)
    for path in Path("rerouted/lists").glob("*.txt"):
        number = path.stem.split("-")[-1]
        tags = re.findall(r"^T\d+", path.read_text(), re.MULTILINE)
        assert len(tags) <= flights[number].spare, f"{number} is overloaded"
        for tag in tags:
            routes[tag].append(number)

    for tag, route in routes.items():
        route.sort(key=lambda number: flights[number].departs)
        place, ready = HUB, START
        for number in route:
            flight = flights[number]
            assert flight.origin == place and can_board(flight, ready), f"{tag} misses {number}"
            place, ready = flight.to, flight.arrives
        assert place == bags[tag][1], f"{tag} ends up at {place}"

    first_route = {}
    for tag, (owner, _) in bags.items():
        route = routes.get(tag)
        assert first_route.setdefault(owner, route) == route, f"{owner}'s bags are apart"
    return routes


def reachable(count, load, now):
    """Returns the airports that this many bags can still get to."""
    ready = {HUB: now}
    for number in sorted(flights, key=lambda number: flights[number].departs):
        flight = flights[number]
        if can_board(flight, ready.get(flight.origin)) and load[number] + count <= flight.spare:
            ready[flight.to] = min(flight.arrives, ready.get(flight.to, flight.arrives))
    return ready.keys()


def open_desk(**options):
    return Desk(".", "--hub", HUB, "--at", local(START, HUB), **options)


def written():
    return {path: path.read_bytes() for path in Path("rerouted").rglob("*") if path.is_file()}


# She finds each passenger and picks a route, for some of them the one with fewer transfers.
began = time.monotonic()
passengers = Counter(bags.values())
desk = open_desk()
for turn, (owner, _) in enumerate(passengers):
    desk.press(f"/{owner}\r{'21' if turn % 3 == 0 else '1'}", f'Showing only "{owner}"')
desk.quit()
elapsed = timedelta(seconds=time.monotonic() - began)

routes = audit()
print(f"{len(routes)} of {len(bags)} bags were booked in {elapsed.total_seconds():.1f} s")
load = Counter(number for route in routes.values() for number in route)
within_reach = {count: reachable(count, load, START + elapsed) for count in passengers.values()}
for tag, passenger in bags.items():
    has_route = passenger[1] in within_reach[passengers[passenger]]
    assert tag in routes or not has_route, f"{tag} was left behind, but has a route"

# In a new run, she cancels the hub's busiest flight.
busiest = max((number for number in load if flights[number].origin == HUB), key=load.get)
desk = open_desk()
desk.press(f"\t\t/{busiest}\rcy", f"Canceled {busiest}. {load[busiest]} bags returned")
desk.quit()
assert audit() == {tag: route for tag, route in routes.items() if busiest not in route}

# The next run reinstates it, which puts all of its bags back. The one after cancels it for good.
desk = open_desk()
desk.press(f"\t\t/{busiest}\rr", f"Reinstated {busiest}. {load[busiest]} bags put back.")
desk.quit()
assert audit() == routes

desk = open_desk()
desk.press(f"\t\t/{busiest}\rcy", f"Canceled {busiest}. {load[busiest]} bags returned")
desk.quit()

# Then every flight's space is halved. She quits at the report once, and then accepts it.
before = written()
flights = {number: flight._replace(spare=flight.spare // 2) for number, flight in flights.items()}
write_flights()
open_desk(expected="y accept").quit()
assert written() == before

desk = open_desk(expected="y accept")
shutil.rmtree("rerouted/lists")
desk.quit("y")
kept = audit()
assert kept and all(routes[tag] == route for tag, route in kept.items())

# At the desk, she delays the hub's ten busiest flights, and leaves no space on the next.
load = Counter(number for route in kept.values() for number in route)
*late, full = [number for number, _ in load.most_common() if flights[number].origin == HUB][:11]
listed = Path("flights.csv").read_bytes()
desk = open_desk()
desk.press("\t\t", "Departs")
began = time.monotonic()
for number in late:
    desk.press(f"/{number}\rd200 240\ry", f"Updated {number}.")
    flight = flights[number]
    flights[number] = flight._replace(
        departs=flight.departs + timedelta(minutes=200),
        arrives=flight.arrives + timedelta(minutes=240),
    )
desk.press(f"/{full}\rs0\ry", f"Updated {full}. {load[full]} bags returned")
flights[full] = flights[full]._replace(spare=0)
print(f"11 updates took {time.monotonic() - began:.1f} s")
desk.quit()


def still_holds(route):
    legs = [flights[number] for number in route]
    return full not in route and all(can_board(b, a.arrives) for a, b in zip(legs, legs[1:]))


assert audit() == {tag: route for tag, route in kept.items() if still_holds(route)}

# The next start asks nothing, and changes nothing.
before = written()
desk = open_desk()
desk.press(f"\t\t/{full}\r", "updated")
desk.quit()
assert written() == before and Path("flights.csv").read_bytes() == listed
