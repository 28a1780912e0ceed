#!/usr/bin/env python3
"""Prints a made-up log for station.json that ends now: make_log.py [HOURS]

P2 wears from 60 down to 45 L/s, P3's check valve lets 900 L back, and a storm comes in the last 25
minutes. It shares no code with the monitor, so the tests use it as a second opinion.
"""
import math
import random
import sys
import time

STOP_LEVEL = 0.7
START_LEVELS = [1.6, 2.0, 2.4]  # for the first, second and third pump
INTERVAL = 5


def area(level):
    if level < 1.0:
        return math.pi * (1.0 + 0.8 * level) ** 2
    return math.pi * 1.8**2 if level < 3.0 else 20.0


def inflow(second, seconds_left):
    rain = min(max((1500 - seconds_left) / 900, 0), 1)
    return 18 + 4 * math.sin(second / 4000) + 180 * rain


def print_log(seconds):
    rng = random.Random(1)
    start = int(time.time()) - seconds
    level, running, next_pump, draining = 1.0, set(), 0, 0
    print("time,level_m,P1,P2,P3")
    for second in range(1, seconds + 1):
        if level <= STOP_LEVEL and running:
            draining = 900 if 2 in running else 0
            running.clear()
        if len(running) < 3 and level >= START_LEVELS[len(running)]:
            running.add(next_pump)
            next_pump = (next_pump + 1) % 3

        # A pump delivers a little more when the water is high, since it has less far to lift it.
        outputs = [60, 60 - 15 * min(1.5 * second / seconds, 1), 80]
        pumped = sum(outputs[pump] for pump in running) * (1 + 0.02 * (level - 1.15))
        drained = min(draining, 45)
        draining -= drained
        level += (inflow(second, seconds - second) + drained - pumped) / 1000 / area(level)

        if second % INTERVAL == 0:
            stamp = time.strftime("%Y-%m-%dT%H:%M:%SZ", time.gmtime(start + second))
            states = ",".join("1" if pump in running else "0" for pump in range(3))
            print(f"{stamp},{level + rng.gauss(0, 0.003):.3f},{states}")


if __name__ == "__main__":
    print_log(3600 * (int(sys.argv[1]) if len(sys.argv) > 1 else 8))
