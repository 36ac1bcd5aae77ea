#!/usr/bin/env python3
"""Plays a made-up shift of about three minutes into a new folder, for the monitor to watch.

Usage: shift.py FOLDER

The plant has four lanes of six, builds a car every 3 seconds, and sends some bodies to be repaired.
"""
import os
import random
import sys
import time
from datetime import datetime, timezone

CARS, LANES, DEPTH, TAKT = 60, 4, 6, 3
HEAD_START = 12  # Takts that the paint shop has worked before the line starts.
TRAVEL = 2  # Takts from paint to the lanes.
REPAIRS = {5: 4, 11: 7, 16: 24, 23: 5, 24: 9, 33: 3, 38: 19, 47: 6}  # Takts, by slot.


def write_plan(folder):
    rng = random.Random(1)
    with open(f"{folder}/plan.csv", "w") as plan:
        plan.write("car,seats,dashboard\n")
        for slot in range(1, CARS + 1):
            seats = rng.choice(["gray cloth", "black leather", "tan leather", "red sport"])
            plan.write(f"K{1000 + slot},{seats},{rng.choice(['oak', 'carbon', 'piano black'])}\n")


def best_lane(lanes, slot):
    """The lane whose last car is closest before this one, or failing that, the shortest."""
    free = [lane for lane in lanes if len(lane) < DEPTH]
    in_order = [lane for lane in free if max(lane, default=0) < slot]
    if in_order:
        return max(in_order, key=lambda lane: max(lane, default=0))
    return min(free, key=len, default=None)


def scans_by_takt():
    """Yields the scans of each takt, as (slot, checkpoint)."""
    lanes, conveyor, built = [[] for _ in range(LANES)], [], 0
    for takt in range(1, 10 * CARS):
        scans = [(takt, "repair")] if takt in REPAIRS else []
        for slot in range(1, CARS + 1):
            if slot + REPAIRS.get(slot, 0) == takt:
                conveyor.append((takt + TRAVEL, slot))
                scans.append((slot, "paint"))

        if takt > HEAD_START and any(lanes):
            scans.append((min(lane for lane in lanes if lane).pop(0), "line"))
            built += 1

        while conveyor and conveyor[0][0] <= takt:
            lane = best_lane(lanes, conveyor[0][1])
            if lane is None:
                break
            lane.append(conveyor.pop(0)[1])
            scans.append((lane[-1], f"lane {lanes.index(lane) + 1}"))

        yield scans
        if built == CARS:
            return


def main():
    if len(sys.argv) != 2 or os.path.exists(sys.argv[1]):
        sys.exit("usage: shift.py FOLDER, which mustn't exist yet")
    folder = sys.argv[1]
    os.makedirs(folder)
    write_plan(folder)

    started = time.time() - HEAD_START * TAKT
    with open(f"{folder}/scans.log", "w", buffering=1) as log:
        for takt, scans in enumerate(scans_by_takt(), 1):
            due = started + takt * TAKT
            time.sleep(max(due - time.time(), 0))
            stamp = datetime.fromtimestamp(due, timezone.utc).isoformat(timespec="milliseconds")
            for slot, checkpoint in scans:
                log.write(f"{stamp} K{1000 + slot} {checkpoint}\n")


main()
