#!/usr/bin/env python3
"""Sends the largest dump for 300 trucks at once, which is more than the server holds in memory.

It takes over a minute, and 15 GB of disk. Run it in an empty folder, with the built program in PROGRAM
and a free port in PORT.
"""
import concurrent.futures
import os
import random
import sys

sys.path.insert(0, os.path.join(os.path.dirname(os.path.abspath(__file__)), "../test/support"))
from server import register, running, upload

SIZE = 32 << 20
memory = random.Random(1).randbytes(SIZE)
trucks = [f"T{n}" for n in range(300)]

with running(), concurrent.futures.ThreadPoolExecutor(len(trucks)) as pool:
    for truck in trucks:
        register(truck, SIZE)
    assert list(pool.map(lambda truck: upload(truck, memory, 0), trucks)) == [1] * len(trucks)
