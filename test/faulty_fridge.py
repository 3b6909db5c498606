#!/usr/bin/env python3
# Runs $PROGRAM on a batch that goes on being dispensed long after it's over a limit. The report and
# the time that it takes have to grow with the records, and not with their square.
import datetime
import os
import subprocess

start = datetime.datetime(2026, 1, 5)


def stamp(minute):
    return f"{start + datetime.timedelta(minutes=minute):%Y-%m-%dT%H:%M:%SZ}"


def check(scans, readings, dispensed):
    with open("limits.csv", "w") as file:
        file.write("product,warm_above,never_above,frozen_at,max_warm,max_frozen,max_unmonitored,max_gap\n")
        file.write("p,8,25,0,0m,0m,0m,15m\n")
    with open("scans.csv", "w") as file:
        file.write("time,action,packs,from,to,product,batch,by,allows\n")
        file.write(f"{stamp(0)},receive,{dispensed},,depot,p,b,,\n")
        file.writelines(f"{stamp(minute)},{scan},p,b,Ana,unmonitored 1s\n" for minute, scan in scans)
    with open("log.csv", "w") as file:
        file.write("time,place,celsius\n")
        file.writelines(f"{stamp(minute)},depot,{celsius}\n" for minute, celsius in readings)

    command = [os.environ["PROGRAM"], "--limits", "limits.csv", "--scans", "scans.csv", "log.csv"]
    run = subprocess.run(command, capture_output=True, text=True, timeout=30)
    assert run.returncode == 1, run.stderr
    assert run.stdout.count("OVER the limit") == dispensed
    lines, rows = run.stdout.count("\n"), len(scans) + len(readings)
    assert lines < 10 * rows, f"{rows} rows of records gave a report of {lines} lines"


# For three months, the depot's fridge is too warm once an hour, and a pack is dispensed every hour.
hours = range(60, 90 * 24 * 60, 60)
cycling = [(minute, 8.5 if minute % 60 == 30 else 5) for minute in range(0, hours[-1] + 1, 10)]
check([(minute, "dispense,1,depot,") for minute in hours], cycling, len(hours))

# The same, but each pack is dispensed from a branch of its own.
deliveries = [(m, scan) for m in hours for scan in (f"move,1,depot,b{m}", f"dispense,1,b{m},")]
check(deliveries, cycling, len(hours))

# The log was forgotten, so there's one long spell, which each scan cuts in two.
check([(minute, "dispense,1,depot,") for minute in range(1, 200_001)], [], 200_000)

# The same, but the packs are released before each dispensing, and always for too little.
sales = range(1, 100_001)
scans = [(m, scan) for m in sales for scan in (f"release,{len(sales) + 1 - m},depot,", "dispense,1,depot,")]
check(scans, [], len(sales))
