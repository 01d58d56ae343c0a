#!/usr/bin/env python3
"""Fills a truck's quota with shuffled dumps that have two gaps, and then the quota of trucks."""
import concurrent.futures
import json
import os
import random
import sys

sys.path.insert(0, os.path.join(os.path.dirname(os.path.abspath(__file__)), "support"))
from server import call, dump_of, get, history, register, running, upload

SIZE, STEP, LOST = 1024, 700, 500
rng = random.Random(1)
recorded = rng.randbytes(4_000_000)

ends, expected, start = [], [], 0
for count in [3000, 1500, 500]:
    ends += [start + SIZE + i * STEP for i in range(count)]
    expected.append(recorded[start:ends[-1]])
    start = ends[-1] + LOST
rng.shuffle(ends)

with running():
    register("T1", SIZE)
    for end in ends:
        upload("T1", *dump_of(recorded, SIZE, end))

    stretches = history("T1")["stretches"]
    assert [get(stretch["url"]) for stretch in stretches] == expected
    assert all(stretch["before"] == stretch["after"] == "gap" for stretch in stretches)
    assert len(json.loads(get("/trucks/T1/dumps"))["dumps"]) == 5000

    # A full truck refuses a new dump, but still recognizes one that it has.
    assert call("POST", "/trucks/T1/dumps?write_position=0", bytes(SIZE))[0] == 403
    memory, position = dump_of(recorded, SIZE, ends[0])
    assert call("POST", f"/trucks/T1/dumps?write_position={position}", memory)[0] == 200

    with concurrent.futures.ThreadPoolExecutor(8) as pool:
        list(pool.map(lambda n: register(f"T{n}", SIZE), range(2, 10_001)))
    assert len(json.loads(get("/trucks"))["trucks"]) == 10_000
    one_more = json.dumps({"name": "extra", "recorder_bytes": SIZE})
    assert call("POST", "/trucks", one_more, {"content-type": "application/json"})[0] == 403
