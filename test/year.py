#!/usr/bin/env python3
# Runs $PROGRAM on a year of a chain's records: a reading every ten minutes in each fridge, and
# weekly deliveries of 100 products to every branch. The number of branches is the only argument.
import datetime
import os
import subprocess
import sys
import time

branches = int(sys.argv[1]) if len(sys.argv) > 1 else 20
products, weeks, ticks_per_week = 100, 52, 7 * 24 * 6
start = datetime.datetime(2026, 1, 5)
stamps = [
    f"{start + datetime.timedelta(minutes=10 * tick):%Y-%m-%dT%H:%M:%SZ}"
    for tick in range(weeks * ticks_per_week)
]

# Every other branch's logger has its own label.
labels = {f"b{b}": f"FRIDGE-{b:04}" for b in range(0, branches, 2)}
with open("aliases.csv", "w") as aliases:
    aliases.write("alias,place\n")
    aliases.writelines(f"{label},{place}\n" for place, label in labels.items())


def write_log(place, is_warm):
    with open(f"{place}.log", "w") as log:
        log.write("time,place,celsius\n")
        for tick, stamp in enumerate(stamps):
            log.write(f"{stamp},{labels.get(place, place)},{12.5 if is_warm(tick) else 4.5}\n")
    return f"{place}.log"


# Each week, one warm reading in the tote costs 20 minutes. Branch 0's door is also left open daily.
logs = [write_log("depot", lambda _: False), write_log("tote", lambda t: t % ticks_per_week == 3)]
logs += [write_log(f"b{b}", lambda t: b == 0 and t % 144 == 72) for b in range(branches)]

with open("limits.csv", "w") as limits:
    limits.write("product,warm_above,never_above,frozen_at,max_warm,max_frozen,max_unmonitored,max_gap\n")
    limits.writelines(f"p{p},8,25,0,72h,0m,1h,15m\n" for p in range(products))

with open("scans.csv", "w") as scans:
    scans.write("time,action,product,batch,packs,from,to\n")
    for week in range(weeks):
        loaded, delivered, sold = (stamps[week * ticks_per_week + tick] for tick in (0, 6, 12))
        for p in range(products):
            batch = f"p{p},lot{week // 13}"
            scans.write(f"{loaded},receive,{batch},{3 * branches},,depot\n")
            scans.write(f"{loaded},move,{batch},{3 * branches},depot,tote\n")
            for b in range(branches):
                scans.write(f"{delivered},move,{batch},3,tote,b{b}\n")
                scans.write(f"{sold},dispense,{batch},2,b{b},\n")

began = time.monotonic()
command = [os.environ["PROGRAM"], "--limits", "limits.csv", "--scans", "scans.csv"]
command += ["--aliases", "aliases.csv", *logs]
run = subprocess.run(command, capture_output=True, text=True)
print(f"{len(logs) * len(stamps)} readings took {time.monotonic() - began:.1f} s")

# At 20 minutes a day, only the first two quarters' lots in branch 0 have had more than 72 hours.
deliveries, held = weeks * products * branches, 26 * products
expected = (
    f"{3 * deliveries} packs received = {held} to hold + {deliveries - held} within limits"
    f" + {2 * deliveries} dispensed + 0 discarded"
)
assert run.returncode == 1, run.stderr
assert run.stdout.splitlines()[1] == expected, run.stdout[:500]
assert run.stdout.count("warm for 121h40m, OVER the limit of 72h") == products
