#!/usr/bin/env python3
"""Sends a slow upload just before the store is compacted, while another truck's dumps arrive.

The first compaction comes a minute after a start, and ends any read that lasts 10 s more. This takes
about 20 minutes and 15 GB of disk. Run it in an empty folder, with the built program in PROGRAM and a
free port in PORT.
"""
import concurrent.futures
import itertools
import os
import random
import sys
import time

sys.path.insert(0, os.path.join(os.path.dirname(os.path.abspath(__file__)), "../test/support"))
from server import history, register, running, upload

SIZE, STEP = 32 << 20, 1000
rng = random.Random(1)
recorded = rng.randbytes(SIZE + 5000 * STEP)
dumps = (recorded[start:start + SIZE] for start in itertools.count(0, STEP))


def time_next_upload(delay=0):
    time.sleep(delay)
    began = time.monotonic()
    upload("T", next(dumps), 0)
    return time.monotonic() - began


with running():
    for truck in ["T", "other"]:
        register(truck, SIZE)
    while time_next_upload() < 25:
        pass

for _ in range(4):
    started = time.monotonic()
    with running(), concurrent.futures.ThreadPoolExecutor(1) as pool:
        slow = pool.submit(time_next_upload, delay=started + 53 - time.monotonic())
        while not slow.done():
            upload("other", rng.randbytes(SIZE), 0)
        print(f"201 after {slow.result():.0f} s")

        shown = history("T")
        [stretch] = shown["stretches"]
        assert len(stretch["dumps"]) == shown["version"]
