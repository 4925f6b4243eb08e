#!/usr/bin/env python3
"""Runs large files through the built program. Comparing every pair of offers would take hours."""
import json
import os
import subprocess
import sys
from datetime import datetime, timedelta
from pathlib import Path

COUNT = int(sys.argv[1]) if len(sys.argv) > 1 else 100_000
TABLE = Path(__file__).parent.parent / "examples" / "airports.json"
START = datetime(2027, 3, 10)
LEAST = 110  # The least minutes from Dubai to Delhi, which are 2,184 km apart.


def flight(number, origin, departs, destination, minutes):
    """Times are minutes after START in Dubai, whose clock is 90 minutes behind Delhi's."""
    def local(code, at):
        return f"{START + timedelta(minutes=at + (90 if code == 'DEL' else 0)):%d %b %Y %I:%M %p}"

    return {"number": number, "from": origin, "departs": local(origin, departs),
            "to": destination, "arrives": local(destination, departs + minutes)}


def offer(price, flights):
    return {"supplier": "Acme", "price": price, "currency": "USD", "flights": flights}


def expect(offers, summary):
    expect_of_source(json.dumps(offers, ensure_ascii=False).encode("latin-1"), summary)


def expect_of_source(source, summary):
    ran = subprocess.run([os.environ["PROGRAM"], "--airports", TABLE], input=source,
                         stdout=subprocess.PIPE, check=True, timeout=120)
    last_line = ran.stdout.decode().splitlines()[-1]
    assert last_line.endswith(summary), last_line


def nonstop(price, number, minutes):
    return offer(price, [flight(f"EK{number}", "DXB", 0, "DEL", minutes)])


# Each is dearer and quicker than the one before, so none can be dropped.
expect([nonstop(1 + i, 1, LEAST + COUNT - 1 - i) for i in range(COUNT)],
       f"{COUNT:,} kept, 0 invalid, 0 merged, 0 beaten")

# All tie, and each is offered twice.
half = COUNT // 2
expect([nonstop(100, i % half, 200) for i in range(2 * half)],
       f"{half:,} kept, 0 invalid, {half:,} merged, 0 beaten")

# The last one beats the rest.
expect([nonstop(COUNT - i, i, 200) for i in range(COUNT)],
       f"1 kept, 0 invalid, 0 merged, {COUNT - 1:,} beaten")

# All but the last are cheaper than it, and a minute too quick.
expect([nonstop(100, i, LEAST - 1) for i in range(COUNT - 1)] + [nonstop(200, 1, LEAST)],
       f"1 kept, {COUNT - 1:,} invalid, 0 merged, 0 beaten")

# Every supplier's name is in Latin-1, and every other price is NaN.
expect([{**nonstop(float("nan") if i % 2 else 100, i, 200), "supplier": "Café"}
        for i in range(2 * half)],
       f"{half:,} kept, {half:,} invalid, 0 merged, 0 beaten")

# Each flight is offered twice in Cyrillic, and then with each fault that should cost only its offer.
careless = []
groups = COUNT // 8
for i in range(groups):
    leg = flight(f"СУ{i}", "DXB", i, "DEL", 200)
    twin = {**leg, "number": f"су 0{i}", "departs": leg["departs"] + " +0400 (+04)"}
    marked = {**leg, "departs": leg["departs"] + "+4"}
    good = offer(100, [leg])
    careless += map(json.dumps, [good, offer(100, [twin]), offer(1, [marked]), offer("1.234", [leg])])
    careless += [repr(good), json.dumps(good).replace('"flights"', "flights"),
                 "Service Unavailable", "\N{NO-BREAK SPACE}" + json.dumps(good)]
expect_of_source(f"[{', '.join(careless)}]".encode(),
                 f"{groups:,} kept, {6 * groups:,} invalid, {groups:,} merged, 0 beaten")

# One bad offer has all the words.
expect_of_source(f"[{'Error: unavailable ' * COUNT}, {json.dumps(nonstop(100, 1, 200))}]".encode(),
                 "1 kept, 1 invalid, 0 merged, 0 beaten")

# One trip has all the flights.
ends = ["DXB", "DEL"]
expect([offer(1, [flight("EK1", ends[i % 2], i * 300, ends[1 - i % 2], 200) for i in range(COUNT)])],
       "1 kept, 0 invalid, 0 merged, 0 beaten")

# Each leaves at its own minute, and is offered again with only a clock for its arrival.
in_full = [flight("EK1", "DXB", i, "DEL", 200) for i in range(half)]
clock_alone = [{**leg, "arrives": leg["arrives"][-len("06:30 AM"):]} for leg in in_full]
expect([offer(100, [leg]) for leg in in_full + clock_alone],
       f"{half:,} kept, 0 invalid, {half:,} merged, 0 beaten")


def pairing(price, out, back, stops=(0, 0)):
    """A return trip, with `out` and `back` minutes to spare in each direction."""
    def flights(origin, departs, spare, count):
        return [flight(f"EK{i}", ends[(origin + i) % 2], departs + i * 300, ends[(origin + i + 1) % 2],
                       LEAST + (spare if i == count else 0)) for i in range(count + 1)]

    return {**offer(price, flights(0, 0, out, stops[0])),
            "return": flights(1, 300 * COUNT, back, stops[1])}


# One search pairs 300 outbounds with 300 returns. Each quicker pair is dearer, so all are kept.
side = int((COUNT * 0.9) ** 0.5)
pairs = [(out, back) for out in range(side) for back in range(side)]
expect([pairing(1 + 2 * side - out - back, out, back) for out, back in pairs],
       f"{len(pairs):,} kept, 0 invalid, 0 merged, 0 beaten")

# The price goes by the outbound alone, so each outbound is kept with the quickest return.
expect([pairing(1 + side - out, out, back) for out, back in pairs],
       f"{side} kept, 0 invalid, 0 merged, {len(pairs) - side:,} beaten")

# Each is quicker out and slower back than the one before, so none stands in for another.
expect([pairing(1 + i, COUNT - i, i) for i in range(COUNT)],
       f"{COUNT:,} kept, 0 invalid, 0 merged, 0 beaten")

# One return trip has all the flights. Trying every pair of numbers of stops would take minutes.
stops = COUNT // 4 * 2
expect([pairing(1, 0, 0, (stops, stops))], "1 kept, 0 invalid, 0 merged, 0 beaten")
